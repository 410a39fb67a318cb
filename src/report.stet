// What the command prints. Lists are sorted by name, and have a line for each item.
import ./holds/ledger { Ledger, Name, Placement, Spot }
import ./holds/plans { Request }

pub fn hold(ledger: Ledger, name: Name) -> Text {
  placed = ledger.placements.get(name) else return "{name}: in storage\n"
  "{name}: {whereabouts(placed)}\n"
}

// For a plan that was just set. A hold that was shifted has its request added.
pub fn planned_hold(ledger: Ledger, request: Request) -> Text {
  placed = ledger.placements.get(request.hold) else panic("a plan that's set has all its holds up")
  if placed.spot.matches(request.spot) { return hold(ledger, request.hold) }
  "{request.hold}: {whereabouts(placed)} (asked for {bolt_and_angle(request.spot)})\n"
}

fn whereabouts(placed: Placement) -> Text {
  "wall {placed.spot.wall}, {bolt_and_angle(placed.spot)}, on {routes_of(placed)}"
}

fn bolt_and_angle(spot: Spot) -> Text {
  "bolt {spot.bolt}, {spot.angle.text().without_trailing_zeros()} degrees"
}

pub fn routes_of(placed: Placement) -> Text { placed.routes.keys().sorted().join(", ") }

pub fn holds(ledger: Ledger) -> Text {
  ledger.footprints.keys().sorted().map(name => hold(ledger, name)).join("")
}

pub fn routes(ledger: Ledger) -> Text {
  by_name = ledger.routes()
  by_name.keys().sorted().map(route => "{route}: {by_name[route].join(", ")}\n").join("")
}

// A wall's bolts stay in the order that they were given.
pub fn walls(ledger: Ledger) -> Text {
  var lines = ""
  for name in ledger.walls.keys().sorted() {
    bolts = ledger.walls[name].bolts.map((bolt, position) => "{bolt}={position}")
    lines.add("{name}: {bolts.join(" ")}\n")
  }

  lines
}
