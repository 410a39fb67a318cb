import ./shapes { corners, crescent, grip, rail }

const origin = Position { x: 0, y: 0 }

test "an outline has to be a polygon around the bolt hole" {
  expect Footprint(corners(each("", "1,1", "1,1 1,1 1,1", "-1,0 1,0 -1,0"))) fails :too_few_corners
  expect Footprint(corners("-5,-5 9,5 9,-5 -5,5")) fails :tangled
  expect Footprint(corners("-5,-5 9,-5 5,-5 0,5")) fails :tangled
  expect Footprint(corners("1,1 5,1 1,5")) fails :bolt_hole_outside
  expect Footprint(corners("0,-5 5,0 0,5")) fails :bolt_hole_outside
  expect Footprint(corners("-5,0 1,0 5,0")) fails :bolt_hole_outside
}

// The same outline, begun at each of its corners and drawn each way around.
fn each_drawing(text: Str) -> List<Position> {
  drawn = if each(false, true) { corners(text).reversed() } else { corners(text) }
  first = each(0..drawn.size)
  List.filled_by(drawn.size, at => drawn[(first + at) % drawn.size])
}

test "an outline that crosses or touches itself is refused, wherever it begins" {
  outline = each(
    "-9,-9 9,-9 9,9 -3,13 3,13 -9,9",        // two edges cross
    "-9,-9 9,-9 9,9 7,9 5,-9 3,9 -9,9",      // a corner touches an edge
    "-9,-9 5,-9 5,0 9,-4 9,4 5,0 5,9 -9,9",  // two corners are the same
    "-9,-9 9,-9 9,0 15,0 12,0 9,9 -9,9",     // an edge doubles back
  )

  expect Footprint(each_drawing(outline)) fails :tangled
}

test "an outline that only comes close to itself is accepted, wherever it begins" {
  outline = each("-9,-9 9,-9 9,9 7,9 5,-8.99 3,9 -9,9", "-9,-9 0,-9 9,-9 9,9 3,9 0,5 -3,9 -9,9")
  drawn = each_drawing(outline)
  expect Footprint(drawn).corners == drawn
}

test "repeated corners are dropped" {
  expect Footprint(corners("-5,-5 5,-5 5,-5 0,5 -5,-5")).corners == corners("-5,-5 5,-5 0,5")
}

test "a footprint turns counterclockwise around its bolt hole" {
  bolt = Position { x: 1000, y: 500 }
  upright = Footprint(corners("10,-10 10,150 -10,150 -10,-10"))
  expect rail().outline_at(bolt, each(90, 450, -270)) == upright.outline_at(bolt, 0)
  expect rail().outline_at(bolt, 90).overlaps(grip().outline_at(Position { x: 1000, y: 650 }, 0))
}

test "a grip fits inside the curve of a crescent, until the crescent turns" {
  nested = grip().outline_at(Position { x: 100, y: 0 }, 0)
  expect not crescent().outline_at(origin, 0).overlaps(nested)
  expect crescent().outline_at(origin, 45).overlaps(nested)
}

test "a turned corner is right to 0.01 mm" {
  // The corner reaches 14.142 mm from the bolt.
  diamond = grip().outline_at(origin, 45)
  expect diamond.overlaps(grip().outline_at(Position { x: 24.14, y: 0 }, 0))
  expect not diamond.overlaps(grip().outline_at(Position { x: 24.15, y: 0 }, 0))
}

test "the largest footprint can go on any bolt at any angle" (bolt: Position, angle: Degrees) {
  huge = Footprint(corners("-1000000,-1000000 1000000,-1000000 1000000,1000000 -1000000,1000000"))
  expect huge.outline_at(bolt, angle).overlaps(grip().outline_at(bolt, angle))
}
