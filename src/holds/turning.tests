// Checks turning, and README.md's tolerance, at every angle that a user can give. The right answers
// come from integer arithmetic, which shares nothing with the floats that the library turns by.
import ./footprint { Footprint }
import ./shapes { corners, grip, rail }
import ./units { Degrees, Length, Position }

const steps_in_a_turn = 36_000

// A cosine and a sine to 18 places, so that `one` stands for 1.
data Direction { cosine: i128, sine: i128 }

const one: i128 = 1_000_000_000_000_000_000

const hundredth_of_a_degree = Direction {
  cosine: 999_999_984_769_129_049,
  sine: 174_532_924_313_337,
}

// The direction of each angle from 0 to 359.99 degrees, each made by turning the one before it.
fn directions() -> List<Direction> {
  step = hundredth_of_a_degree
  var all = List<Direction>(), now = Direction { cosine: one, sine: 0 }
  for _ in 0..steps_in_a_turn {
    all.push(now)
    now = Direction {
      cosine: (now.cosine * step.cosine - now.sine * step.sine) / one,
      sine: (now.cosine * step.sine + now.sine * step.cosine) / one,
    }
  }

  all
}

// Where the position is once it's turned, in hundredths of a millimeter times `one`.
fn Direction.turned(self, position: Position) -> (i128, i128) {
  x = i128(position.x.units)
  y = i128(position.y.units)
  (x * @cosine - y * @sine, x * @sine + y * @cosine)
}

fn distance(a: i128, b: i128) -> i128 { max(a - b, b - a) }

test "the directions are right to 13 places" {
  all = directions()
  expect distance(all[3000].sine, one / 2) < 100_000
  expect distance(all[9000].sine, one) < 100_000 and distance(all[9000].cosine, 0) < 100_000
  expect distance(all[30_000].cosine, one / 2) < 100_000
}

// Each corner has to be on the nearest 0.01 mm. One that's almost half way between may go to
// either.
fn expect_turned(footprint: Footprint, bolt: Position, angle: Degrees, direction: Direction) {
  slack = one / 2 + one / 10_000
  edges = footprint.outline_at(bolt, angle).edges
  expect edges.size == footprint.corners.size
  for at, corner in footprint.corners {
    (x, y) = direction.turned(corner)
    expect distance(i128(edges[at].start.x - bolt.x.units) * one, x) <= slack
    expect distance(i128(edges[at].start.y - bolt.y.units) * one, y) <= slack
  }
}

// Its corners range from the nearest to the bolt hole that there can be to the farthest.
fn lopsided() -> Footprint {
  Footprint(corners("150,-10.01 1000000,1000000 -999999.99,3.33 -0.01,0 -17.77,-48.6"))
}

test "at every angle, each corner is turned to the nearest 0.01 mm" {
  footprint = lopsided()
  bolt = Position { x: 1234.56, y: -789.01 }
  for step, direction in directions() {
    expect_turned(footprint, bolt, Degrees.units(step), direction)
  }
}

const compass = directions()

test "whole turns either way make no difference, on any bolt" (bolt: Position, angle: Degrees) {
  within_a_turn = (angle.units % steps_in_a_turn + steps_in_a_turn) % steps_in_a_turn
  expect_turned(lopsided(), bolt, angle, compass[within_a_turn])
}

// Bolts are on the 0.01 mm grid too, so this is off by up to 0.0071 mm.
fn Direction.bolt_at(self, along: Length) -> Position {
  (x, y) = @turned(Position { x: along, y: 0 })
  Position { x: Length.units(nearest(x)), y: Length.units(nearest(y)) }
}

fn nearest(scaled: i128) -> Int {
  Int((scaled + if scaled < 0 { -one / 2 } else { one / 2 }) / one)
}

// A grip would just touch the tip of a rail if its bolt were 160 mm along from the rail's.
const near_touching: List<Length> = [159.97, 159.98, 160.02, 160.03]

test "at every angle, a gap or an overlap of 0.02 mm or more is judged rightly" {
  long = rail()
  small = grip()
  var judged = 0
  for step, direction in compass {
    angle = Degrees.units(step)
    outline = long.outline_at(Position { x: 0, y: 0 }, angle)
    for along in near_touching {
      bolt = direction.bolt_at(along)
      gap = i128(bolt.x.units) * direction.cosine
        + i128(bolt.y.units) * direction.sine
        - 16_000 * one
      if distance(gap, 0) >= 2 * one {
        expect outline.overlaps(small.outline_at(bolt, angle)) == (gap < 0)
        judged += 1
      }
    }
  }

  expect judged > 2 * steps_in_a_turn
}
