// What the command prints. Lists are sorted by name, and have a line for each item.
import ./holds/ledger { Ledger, Name, Placement }

pub fn hold(ledger: Ledger, name: Name) -> Text {
  placed = ledger.placements.get(name) else return "{name}: in storage\n"
  angle = placed.spot.angle.text().without_trailing_zeros()
  on = routes_of(placed)
  "{name}: wall {placed.spot.wall}, bolt {placed.spot.bolt}, {angle} degrees, on {on}\n"
}

pub fn routes_of(placed: Placement) -> Text { placed.routes.keys().sorted().join(", ") }

pub fn holds(ledger: Ledger) -> Text {
  ledger.footprints.keys().sorted().map(name => hold(ledger, name)).join("")
}

pub fn routes(ledger: Ledger) -> Text {
  by_name = ledger.routes()
  by_name.keys().sorted().map(route => "{route}: {by_name[route].join(", ")}\n").join("")
}

// A wall's bolts stay in the order that they were given.
pub fn walls(ledger: Ledger) -> Text {
  var lines = ""
  for name in ledger.walls.keys().sorted() {
    bolts = ledger.walls[name].bolts.map((bolt, position) => "{bolt}={position}")
    lines.add("{name}: {bolts.join(" ")}\n")
  }

  lines
}
