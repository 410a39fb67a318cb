import ./shapes { corners, crescent, grip, rail }

const origin = Position { x: 0, y: 0 }

test "an outline has to be a polygon around the bolt hole" {
  expect Footprint(corners(each("", "1,1", "1,1 1,1 1,1", "-1,0 1,0 -1,0"))) fails :too_few_corners
  expect Footprint(corners("-5,-5 9,5 9,-5 -5,5")) fails :tangled
  expect Footprint(corners("-5,-5 9,-5 5,-5 0,5")) fails :tangled
  expect Footprint(corners("1,1 5,1 1,5")) fails :bolt_hole_outside
  expect Footprint(corners("0,-5 5,0 0,5")) fails :bolt_hole_outside
  expect Footprint(corners("-5,0 1,0 5,0")) fails :bolt_hole_outside
}

test "repeated corners are dropped" {
  expect Footprint(corners("-5,-5 5,-5 5,-5 0,5 -5,-5")).corners == corners("-5,-5 5,-5 0,5")
}

test "a footprint turns counterclockwise around its bolt hole" {
  bolt = Position { x: 1000, y: 500 }
  upright = Footprint(corners("10,-10 10,150 -10,150 -10,-10"))
  expect rail().outline_at(bolt, each(90, 450, -270)) == upright.outline_at(bolt, 0)
  expect rail().outline_at(bolt, 90).overlaps(grip().outline_at(Position { x: 1000, y: 650 }, 0))
}

test "a grip fits inside the curve of a crescent, until the crescent turns" {
  nested = grip().outline_at(Position { x: 100, y: 0 }, 0)
  expect not crescent().outline_at(origin, 0).overlaps(nested)
  expect crescent().outline_at(origin, 45).overlaps(nested)
}

test "a turned corner is right to 0.01 mm" {
  // The corner reaches 14.142 mm from the bolt.
  diamond = grip().outline_at(origin, 45)
  expect diamond.overlaps(grip().outline_at(Position { x: 24.14, y: 0 }, 0))
  expect not diamond.overlaps(grip().outline_at(Position { x: 24.15, y: 0 }, 0))
}

test "the largest footprint can go on any bolt at any angle" (bolt: Position, angle: Degrees) {
  huge = Footprint(corners("-1000000,-1000000 1000000,-1000000 1000000,1000000 -1000000,1000000"))
  expect huge.outline_at(bolt, angle).overlaps(grip().outline_at(bolt, angle))
}
