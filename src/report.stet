// What the command prints. Listings are sorted by name, and have a line for each item. The reason
// for a failure is worded where that failure is declared.
import ./holds/ledger { Ledger, Name, Placement, Spot }
import ./holds/plans { Request }
import ./holds/storage { Damaged }
import ./holds/units { angle_text }

pub fn added_wall(name: Name, bolt_count: Int) -> Text {
  "added wall {name}, with {bolt_count.with_noun("bolt", "bolts")}\n"
}

pub fn forgot_wall(name: Name) -> Text { "forgot wall {name}\n" }
pub fn forgot_hold(name: Name) -> Text { "forgot hold {name}\n" }

pub fn removed_hold(name: Name, was: Placement) -> Text {
  "{name}: in storage, and no longer on {routes_of(was)}\n"
}

pub fn hold(ledger: Ledger, name: Name) -> Text {
  placed = ledger.placements.get(name) else return "{name}: in storage\n"
  "{name}: {whereabouts(placed)}\n"
}

pub fn each_hold(ledger: Ledger, names: [Name]) -> Text {
  names.map(name => hold(ledger, name)).join("")
}

// For a plan that was just set. A hold that was shifted has its request added.
pub fn planned_holds(ledger: Ledger, plan: [Request]) -> Text {
  plan.map(request => planned_hold(ledger, request)).join("")
}

fn planned_hold(ledger: Ledger, request: Request) -> Text {
  placed = ledger.placements.get(request.hold) else panic("a plan that's set has all its holds up")
  if placed.spot.matches(request.spot) { return hold(ledger, request.hold) }
  "{request.hold}: {whereabouts(placed)} (asked for {bolt_and_angle(request.spot)})\n"
}

fn whereabouts(placed: Placement) -> Text {
  "wall {placed.spot.wall}, {bolt_and_angle(placed.spot)}, on {routes_of(placed)}"
}

fn bolt_and_angle(spot: Spot) -> Text { "bolt {spot.bolt}, {angle_text(spot.angle)} degrees" }

fn routes_of(placed: Placement) -> Text { placed.routes.keys().sorted().join(", ") }

pub fn holds(ledger: Ledger) -> Text { each_hold(ledger, ledger.footprints.keys().sorted()) }

pub fn routes(ledger: Ledger) -> Text {
  by_name = ledger.routes()
  by_name.keys().sorted().map(route => "{route}: {by_name[route].join(", ")}\n").join("")
}

// A wall's bolts stay in the order that they were given.
pub fn walls(ledger: Ledger) -> Text {
  var lines = ""
  for name in ledger.walls.keys().sorted() {
    bolts = ledger.walls[name].bolts.map((bolt, position) => "{bolt}={position}")
    lines.add("{name}: {bolts.join(" ")}\n")
  }

  lines
}

// These two go to standard error, which adds the line break.
pub fn refused<T: Shown>(reason: T) -> Text { "refused: {reason}" }
pub fn damaged(damage: Damaged) -> Text { "the ledger is damaged: {damage}" }
