// What the geometry's claims mean, in terms of points of the plane. It calls none of the code that
// it judges.
part of geometry

// The point at x / scale, y / scale, which needn't be on the grid. Its numbers have no limit.
pub spec data Place { x: Int, y: Int, scale: Int } where scale > 0

pub spec fn Point.place(self) -> Place { Place { x: @x, y: @y, scale: 1 } }

// The place is in line with the edge's ends, and between them.
pub spec fn Edge.passes_through(self, place: Place) -> Bool {
  (@end.x - @start.x) * (place.y - @start.y * place.scale)
      == (@end.y - @start.y) * (place.x - @start.x * place.scale)
    and is_between(place.x, @start.x * place.scale, @end.x * place.scale)
    and is_between(place.y, @start.y * place.scale, @end.y * place.scale)
}

spec fn is_between(n: Int, a: Int, b: Int) -> Bool { a <= n <= b or b <= n <= a }

pub spec fn Edge.touches(self, other: Edge) -> Bool {
  any place: Place { @passes_through(place) and other.passes_through(place) }
}

// Each edge starts where the one before it ends, and the first starts where the last ends.
spec fn is_closed(edges: [Edge]) -> Bool {
  edges.size > 0
    and edges[0].start == edges[edges.size - 1].end
    and every at in 1..edges.size { edges[at].start == edges[at - 1].end }
}

// Its edges are these corners, joined in order.
pub spec fn Outline.joins(self, corners: [Point]) -> Bool {
  @edges.size == corners.size and every at, edge in @edges {
    edge.start == corners[at]
      and edge.end == corners[if at + 1 < corners.size { at + 1 } else { 0 }]
  }
}

// Some two edges have a point in common, though they aren't neighbors.
pub spec fn Outline.touches_itself(self) -> Bool {
  any i in 0..@edges.size {
    any j in i + 1..@edges.size { 1 < j - i < @edges.size - 1 and @edges[i].touches(@edges[j]) }
  }
}

// The edge is level with the place somewhere to its right. An edge's top end doesn't count.
spec fn Edge.is_right_of(self, place: Place) -> Bool {
  (low, high) = if @start.y < @end.y { (@start, @end) } else { (@end, @start) }
  height = place.y - low.y * place.scale
  0 <= height < (high.y - low.y) * place.scale
    and (place.x - low.x * place.scale) * (high.y - low.y) < height * (high.x - low.x)
}

// The usual even-odd rule: going right from the place, one crosses the border an odd number of
// times.
pub spec fn Outline.has_inside(self, place: Place) -> Bool {
  @edges.count(edge => edge.is_right_of(place)) % 2 == 1
}

pub spec fn Outline.has_on_border(self, place: Place) -> Bool {
  any edge in @edges { edge.passes_through(place) }
}

pub spec fn Outline.covers(self, place: Place) -> Bool {
  @has_on_border(place) or @has_inside(place)
}

pub spec fn Outline.shares_a_point_with(self, other: Outline) -> Bool {
  any place: Place { @covers(place) and other.covers(place) }
}
