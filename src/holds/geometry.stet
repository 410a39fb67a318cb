// Flat outlines on a grid, and whether two of them overlap. It's all integer arithmetic, so the
// answers are exact even where edges graze or run along each other.
part plane, proofs/edges, proofs/inside, proofs/overlap

// This is as wide as it can be while a cross product still fits in an Int.
pub type Coordinate = Int where -1_000_000_000 <= it <= 1_000_000_000
pub data Point { x: Coordinate, y: Coordinate }
pub type Corners = List<Point> where it.size >= 3

// An upright rectangle, with its border.
data Bounds { left: Coordinate, right: Coordinate, bottom: Coordinate, top: Coordinate }

fn Bounds.around(points: Corners) -> Bounds {
  claim every point in points { result.has(point) }

  first = points[0]
  var bounds = Bounds { left: first.x, right: first.x, bottom: first.y, top: first.y }
  for point in points {
    bounds = Bounds {
      left: min(bounds.left, point.x),
      right: max(bounds.right, point.x),
      bottom: min(bounds.bottom, point.y),
      top: max(bounds.top, point.y),
    }
  }

  bounds
}

fn Bounds.has(self, point: Point) -> Bool {
  @left <= point.x <= @right and @bottom <= point.y <= @top
}

fn Bounds.meets(self, other: Bounds) -> Bool {
  @left <= other.right and other.left <= @right and @bottom <= other.top and other.bottom <= @top
}

// A straight line between two corners, with both ends.
pub data Edge { start: Point, end: Point }

fn Edge.bounds(self) -> Bounds {
  Bounds {
    left: min(@start.x, @end.x),
    right: max(@start.x, @end.x),
    bottom: min(@start.y, @end.y),
    top: max(@start.y, @end.y),
  }
}

// Positive if the point is to the left of the edge, negative to its right, and 0 in line with it.
fn Edge.side(self, point: Point) -> Int {
  (@end.x - @start.x) * (point.y - @start.y) - (@end.y - @start.y) * (point.x - @start.x)
}

fn Edge.has_on_one_side(self, other: Edge) -> Bool {
  first = @side(other.start)
  second = @side(other.end)
  (first > 0 and second > 0) or (first < 0 and second < 0)
}

// The test of the bounds isn't just a shortcut: it's what parts two edges that lie on one line.
fn Edge.meets(self, other: Edge) -> Bool {
  @bounds().meets(other.bounds())
    and not @has_on_one_side(other)
    and not other.has_on_one_side(self)
}

// Two edges are said to meet just when they have a point in common, on the grid or off it.
pub proof fn meeting_is_a_common_point(a: Edge, b: Edge) {
  claim a.meets(b) == a.touches(b)

  if a.meets(b) { edges_that_meet_touch(a, b) }
  prove every place: Place {
    if a.passes_through(place) and b.passes_through(place) { a.meets(b) }
  } by {
    touching_edges_meet(a, b, place)
  }
}

// Whether the edge crosses the ray that runs right from the point. A corner that's level with the
// point counts as below it, so a ray through a corner isn't counted twice.
fn Edge.crosses_ray(self, point: Point) -> Bool {
  if @start.y <= point.y < @end.y { return @side(point) > 0 }
  @end.y <= point.y < @start.y and @side(point) < 0
}

// A polygon, which may be concave. It covers its border and all that's inside.
pub type Outline { pub readonly edges: List<Edge>, bounds: Bounds }
  claim @edges.size >= 3
  claim is_closed(@edges)
  claim every edge in @edges { @bounds.has(edge.start) and @bounds.has(edge.end) }

// Joins the corners in order, and the last one to the first.
pub fn Outline.new(corners: Corners) -> Outline {
  claim result.joins(corners)

  edges = List.filled_by(corners.size, at => Edge {
    start: corners[at],
    end: corners[(at + 1) % corners.size],
  })

  Outline { edges, bounds: Bounds.around(corners) }
}

// Whether the two have any point in common, so outlines that only touch do overlap. That's
// proved by `overlap_is_a_common_point`.
pub fn Outline.overlaps(self, other: Outline) -> Bool {
  if not @bounds.meets(other.bounds) { return false }

  // If the borders never meet, one outline is either wholly inside the other or wholly outside.
  @border_meets(other) or @encloses(other.edges[0].start) or other.encloses(@edges[0].start)
}

// Two outlines are said to overlap just when some point of the plane is under both of them.
pub proof fn overlap_is_a_common_point(a: Outline, b: Outline) {
  claim a.overlaps(b) == a.shares_a_point_with(b)

  if a.overlaps(b) { overlap_is_real(a, b) }
  prove every place: Place {
    if a.covers(place) and b.covers(place) { a.overlaps(b) }
  } by {
    common_point_is_found(a, b, place)
  }
}

// Which of two holds was placed first makes no difference.
pub proof fn overlap_is_mutual(a: Outline, b: Outline) { claim a.overlaps(b) == b.overlaps(a) }

// Whether two edges that aren't next to each other cross or touch.
pub fn Outline.is_tangled(self) -> Bool {
  claim result == @touches_itself()

  for at, edge in @edges {
    // The last edge is next to the first.
    end = if at == 0 { @edges.size - 1 } else { @edges.size }
    for later in at + 2..end {
      proof meeting_is_a_common_point(edge, @edges[later])
      if edge.meets(@edges[later]) { return true }
    }
  }

  false
}

// Whether the point is inside, and not on the border.
pub fn Outline.surrounds(self, point: Point) -> Bool {
  claim result == (@has_inside(point.place()) and not @has_on_border(point.place()))

  dot = Edge { start: point, end: point }
  @encloses(point) and not @edges.any(edge => edge.meets(dot))
}

fn Outline.border_meets(self, other: Outline) -> Bool {
  @edges.any(mine => {
    mine.bounds().meets(other.bounds) and other.edges.any(theirs => mine.meets(theirs))
  })
}

// For a point on the border, this may give either answer.
fn Outline.encloses(self, point: Point) -> Bool {
  claim result == @has_inside(point.place())

  proof count_same(@edges, edge => edge.crosses_ray(point), edge => edge.is_right_of(point.place()))
  @edges.count(edge => edge.crosses_ray(point)) % 2 == 1
}
