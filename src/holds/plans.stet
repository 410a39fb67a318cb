// A route's plan, which says where each of its holds goes, and the text that it's written as.
pub module

import ./ledger { Ledger, Name, Spot }
import ./refusal { Refusal }

// What one line of a plan asks for. Lines are numbered from 1.
pub data Request { line: Int, hold: Name, spot: Spot, is_exact: Bool = false }

const byte_order_mark = "\u{feff}"

// The route as it stands, sorted by wall name, then lowest bolt, then leftmost.
pub fn of_route(ledger: Ledger, route: Name) -> List<Request> fails Refusal {
  holds = ledger.holds_on(route).sorted_by(hold => {
    spot = ledger.placements[hold].spot
    bolt = ledger.walls[spot.wall].bolts[spot.bolt]
    (spot.wall, bolt.y, bolt.x)
  })

  if holds.is_empty() { fail :unknown_route(route) }
  List.filled_by(holds.size, at => {
    Request { line: at + 1, hold: holds[at], spot: ledger.placements[holds[at]].spot }
  })
}

pub fn encode(plan: [Request]) -> Text {
  var text = ""
  for request in plan {
    spot = request.spot
    text.add(
      "{request.hold}\t{spot.wall}\t{spot.bolt}\t{spot.angle.text().without_trailing_zeros()}"
    )
    text.add(if request.is_exact { "\texact\n" } else { "\n" })
  }

  // A name may begin with that character, which a reader would drop from the first line.
  if text.starts_with(byte_order_mark) { "\n" + text } else { text }
}
