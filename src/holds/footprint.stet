// A hold's footprint, and the outline that it covers once it's turned and bolted to a wall.
pub module

import ./geometry { Outline, Point }
import ./units { Degrees, Position, whole_turn }

pub table BadFootprint | message: Str {
  too_few_corners      | "an outline needs at least three corners"
  tangled              | "the outline crosses or touches itself"
  bolt_hole_outside    | "the outline has to go around the bolt hole, which is at 0,0"
}

pub BadFootprint is Shown {
  fn text(self) -> Text { @message }
}

// A polygon around a bolt hole at 0,0. It may be concave, but doesn't cross itself.
pub type Footprint { pub readonly corners: List<Position> } where corners.size >= 3
  claim not as_drawn(@corners).touches_itself() and goes_around_bolt_hole(as_drawn(@corners))

// The corners go in order, either way around. One that repeats the corner before it is dropped, and
// so is a last one that repeats the first, as drawing programs often write.
pub fn Footprint.new(take corners: List<Position>) -> Footprint fails BadFootprint {
  spec kept = without_repeats(old corners)
  claim if kept.size < 3 {
    fails :too_few_corners
  } else if as_drawn(kept).touches_itself() {
    fails :tangled
  } else if not goes_around_bolt_hole(as_drawn(kept)) {
    fails :bolt_hole_outside
  } else {
    succeeds and result.corners == kept
  }

  corners.dedup()
  if corners.size > 1 and corners[0] == corners[corners.size - 1] { _ = corners.pop() }
  if corners.size < 3 { fail :too_few_corners }

  outline = as_drawn(corners)
  if outline.is_tangled() { fail :tangled }
  if not outline.surrounds(Point { x: 0, y: 0 }) { fail :bolt_hole_outside }
  Footprint { corners }
}

// The outline before it's turned or moved, in hundredths of a millimeter.
fn as_drawn(corners: [Position]) -> Outline {
  require corners.size >= 3
  claim result.joins(corners.map(corner => Point { x: corner.x.units, y: corner.y.units }))

  Outline(corners.map(corner => Point { x: corner.x.units, y: corner.y.units }))
}

// Turns the footprint around its bolt hole, and puts that hole on the bolt. Rounding each corner to
// the nearest 0.01 mm is the only inexact step in deciding whether holds overlap.
internal fn Footprint.outline_at(self, bolt: Position, angle: Degrees) -> Outline {
  claim result.edges.size == @corners.size

  radians = (F64(angle.units.floor_mod(whole_turn.units)) / 100.0).to_radians()
  sine = radians.sin()
  cosine = radians.cos()
  Outline(@corners.map(corner => {
    x = F64(corner.x.units)
    y = F64(corner.y.units)
    Point {
      x: bolt.x.units + nearest(x * cosine - y * sine),
      y: bolt.y.units + nearest(x * sine + y * cosine),
    }
  }))
}

fn nearest(offset: F64) -> Int {
  offset.round().to_int(-200_000_000, 200_000_000)
    else panic("turning keeps a corner within 2 km of its bolt hole")
}

// The terms that the claims use.

spec fn without_repeats(corners: [Position]) -> [Position] {
  kept = corners.deduped()
  if kept.size > 1 and kept.first() == kept.last() { kept[..kept.size - 1] } else { kept }
}

spec fn goes_around_bolt_hole(outline: Outline) -> Bool {
  hole = Point { x: 0, y: 0 }.place()
  outline.has_inside(hole) and not outline.has_on_border(hole)
}
