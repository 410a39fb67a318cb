// What the geometry's claims mean, in terms of points of the plane. It calls none of the code that
// it judges.
part of geometry

// The point at x / scale, y / scale, which needn't be on the grid. Its numbers have no limit.
pub spec data Place { x: Int, y: Int, scale: Int } where scale > 0

pub spec fn Point.place(self) -> Place { Place { x: @x, y: @y, scale: 1 } }

// The place is in line with the edge's ends, and between them.
pub spec fn Edge.passes_through(self, place: Place) -> Bool {
  (@end.x - @start.x) * (place.y - @start.y * place.scale)
      == (@end.y - @start.y) * (place.x - @start.x * place.scale)
    and is_between(place.x, @start.x * place.scale, @end.x * place.scale)
    and is_between(place.y, @start.y * place.scale, @end.y * place.scale)
}

spec fn is_between(n: Int, a: Int, b: Int) -> Bool { a <= n <= b or b <= n <= a }

pub spec fn Edge.touches(self, other: Edge) -> Bool {
  any place: Place { @passes_through(place) and other.passes_through(place) }
}
