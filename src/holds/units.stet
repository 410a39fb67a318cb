// The measurements that users give: millimeters and degrees, each to two decimal places. So the
// `units` of either are hundredths.
pub module

pub type Millimeters = Decimal(2)

// A kilometer each way is more than any wall needs, and keeps the geometry's arithmetic exact.
pub type Length = Millimeters where -1_000_000 <= it <= 1_000_000

// Counterclockwise, as seen by someone who faces the wall.
pub type Degrees = Decimal(2)

internal const whole_turn: Degrees = 360

// How an angle is written in a message or a plan, as in "22.5".
pub fn angle_text(angle: Degrees) -> Text { angle.text().without_trailing_zeros() }

// x runs to the right and y runs up. It's written as in "120,-35.5".
pub data Position { x: Length, y: Length }

pub Position is Shown, FromText {
  misfit = "must be X,Y, in millimeters up to 1000000, with at most 2 decimal places"

  fn text(self) -> Text {
    "{@x.text().without_trailing_zeros()},{@y.text().without_trailing_zeros()}"
  }

  fn read(text: Str) -> Position? {
    (x, y) = text.cut(',')
    Position { x: try read_length(x), y: try read_length(try y) }
  }
}

fn read_length(text: Str) -> Length? { Length.of(try Millimeters.read(text)) }

test "a position reads back from its text" (position: Position) {
  expect Position.read(position.text()) == position
}

test "a position is never rounded or guessed" {
  expect Position.read("120,-35.5") == Position { x: 120, y: -35.5 }
  expect Position.read(each("", "1", "1,", "1,2,3", "a,b", "0.001,0", "0,1000000.01")) is none
}
