// Writes a ledger as JSON, and reads it back.
pub module

import json { Json }
import ./footprint { Footprint }
import ./ledger { Ledger, Name, Spot, Wall }
import ./units { Degrees, Position }

data Saved { walls: Map<Name, Map<Name, Position>>, holds: Map<Name, SavedHold> }
data SavedHold { outline: List<Position>, placed: SavedPlacement? }
data SavedPlacement { wall: Name, bolt: Name, angle: Degrees, routes: Routes }
type Routes = List<Name> where it.size > 0, "needs a route"

Saved is Json { is_saved = true }

// The text isn't a ledger, or it's one that breaks a rule.
pub data Damaged { reason: Text }

pub Damaged is Shown {
  fn text(self) -> Text { @reason }
}

pub fn encode(ledger: Ledger) -> Text {
  var saved = Saved { walls: Map(), holds: Map() }
  for name, wall in ledger.walls { saved.walls[name] = wall.bolts }
  for name, footprint in ledger.footprints {
    placed = ledger.placements.get(name).map(placement => SavedPlacement {
      wall: placement.spot.wall,
      bolt: placement.spot.bolt,
      angle: placement.spot.angle,
      routes: placement.routes.keys().sorted(),
    })

    saved.holds[name] = SavedHold { outline: footprint.corners, placed }
  }

  json.encode(saved) + "\n"
}

// Places every hold afresh, so a file that was edited by hand can't get around the ledger's rules.
pub fn decode(text: [u8]) -> Ledger fails Damaged {
  saved = json.decode_saved<Saved>(text) catch e { fail Damaged { reason: "{e}" } }
  var ledger = Ledger()
  for name, bolts in saved.walls {
    ledger.add_wall(name, Wall(bolts.map((bolt, position) => (bolt, position)))) catch e {
      fail Damaged { reason: "wall {name}: {e}" }
    }
  }

  for name, hold in saved.holds {
    restore_hold(edit ledger, name, hold) catch e { fail Damaged { reason: "hold {name}: {e}" } }
  }

  ledger
}

fn restore_hold(edit ledger: Ledger, name: Name, hold: SavedHold) {
  ledger.add_hold(name, Footprint(hold.outline))
  placed = hold.placed else return
  spot = Spot { wall: placed.wall, bolt: placed.bolt, angle: placed.angle }
  ledger.place(name, spot, placed.routes[0])
  for route in placed.routes[1..] { ledger.share(name, route) }
}
