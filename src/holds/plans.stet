// A route's plan, which says where each of its holds goes, and the text that it's written as.
pub module

import ./ledger { Ledger, Name, Spot, name_rule }
import ./refusal { Refusal }
import ./units { Degrees, angle_text }

// What one line of a plan asks for. Lines are numbered from 1.
pub data Request { line: Int, hold: Name, spot: Spot, is_exact: Bool = false }

// The text isn't a plan.
pub type BadPlan = no_holds | malformed(line: Int, Flaw)

pub table Flaw | message: Str {
  not_utf8     | "it isn't UTF-8"
  fields       | "it needs a hold, a wall, a bolt and an angle, separated by tabs"
  bad_name     | "a name {name_rule}"
  bad_angle    | "the angle must be a number with at most 2 decimal places"
  bad_ending   | "only the word exact may follow the angle"
}

pub BadPlan is Shown {
  fn text(self) -> Text {
    match self {
      :no_holds => "the plan has no holds"
      :malformed(line, flaw) => "line {line}: {flaw.message}"
    }
  }
}

const byte_order_mark = "\u{feff}"

// The route as it stands, sorted by wall name, then lowest bolt, then leftmost.
pub fn of_route(ledger: Ledger, route: Name) -> List<Request> fails Refusal {
  claim succeeds == any hold: Name { ledger.is_on(hold, route) }
  claim if succeeds { ledger.is_described_by(route, result) }

  by_name = ledger.holds_on(route)
  spec unsorted = by_name
  holds = by_name.sorted_by(hold => {
    spot = ledger.placements[hold].spot
    bolt = ledger.bolt_position(spot)
    (spot.wall, bolt.y, bolt.x)
  })

  proof permutation_distinct(unsorted, holds, hold => hold)
  prove every hold in holds { ledger.is_on(hold, route) }
  prove every hold: Name {
    if ledger.is_on(hold, route) { holds.has(hold) }
  }

  if holds.is_empty() { fail :unknown_route(route) }
  List.filled_by(holds.size, at => {
    Request { line: at + 1, hold: holds[at], spot: ledger.placements[holds[at]].spot }
  })
}

pub fn encode(plan: [Request]) -> Text {
  var text = ""
  for request in plan {
    spot = request.spot
    text.add("{request.hold}\t{spot.wall}\t{spot.bolt}\t{angle_text(spot.angle)}")
    text.add(if request.is_exact { "\texact\n" } else { "\n" })
  }

  // A name may begin with that character, which a reader would drop from the first line.
  if text.starts_with(byte_order_mark) { "\n" + text } else { text }
}

// A line may end in CRLF or in empty fields. One with nothing else is skipped but counted.
pub fn decode(text: [u8]) -> List<Request> fails BadPlan {
  var plan = List<Request>()
  for at, line in (text.strip_prefix(byte_order_mark) else text).split('\n').list() {
    contents = without_ending(line)
    if contents.is_empty() { continue }
    plan.push(read_request(at + 1, contents) catch flaw { fail :malformed(at + 1, flaw) })
  }

  if plan.is_empty() { fail :no_holds }
  plan
}

// Tabs come after the CR if they were added by a tool that only knows LF.
fn without_ending(line: [u8]) -> [u8] {
  trimmed = line.trim_end_chars("\t")
  (trimmed.strip_suffix("\r") else trimmed).trim_end_chars("\t")
}

fn read_request(line: Int, contents: [u8]) -> Request fails Flaw {
  fields = (contents.utf8() else fail :not_utf8).split('\t').list()
  [hold, wall, bolt, degrees, ..] = fields else fail :fields
  is_exact = fields.size > 4
  if is_exact and fields[4..] != ["exact"] { fail :bad_ending }

  angle = Degrees.read(degrees) else fail :bad_angle
  spot = Spot { wall: read_name(wall), bolt: read_name(bolt), angle }
  Request { line, hold: read_name(hold), spot, is_exact }
}

fn read_name(field: Str) -> Name fails Flaw { Name.of(field) else fail :bad_name }
