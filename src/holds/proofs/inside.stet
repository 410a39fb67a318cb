// Why a point can't pass from inside an outline to outside it without touching its border.
//
// As the point moves along a path, the ray to its right sweeps over some of the outline's corners.
// An edge starts or stops crossing the ray just if one of its ends is swept. Each corner is an end
// of two edges, so the number of crossings changes by an even number.
part of geometry

// `Edge.side` of a place, times the place's scale.
spec fn Edge.offset(self, place: Place) -> Int {
  (@end.x - @start.x) * (place.y - @start.y * place.scale)
    - (@end.y - @start.y) * (place.x - @start.x * place.scale)
}

// An edge, as the heights of its ends and which side of another edge each is on.
spec data Ends { from: Int, to: Int, from_side: Int, to_side: Int }

spec fn Edge.seen_from(self, other: Edge) -> Ends {
  Ends { from: @start.y, to: @end.y, from_side: other.side(@start), to_side: other.side(@end) }
}

// This holds of any two edges, each seen from the other.
spec fn Ends.matches(self, other: Ends) -> Bool {
  @to_side - @from_side == other.from_side - other.to_side
    and @to_side * @from - @from_side * @to
      == other.from_side * other.to - other.to_side * other.from
}

spec fn Ends.is_on_one_side(self) -> Bool {
  (@from_side > 0 and @to_side > 0) or (@from_side < 0 and @to_side < 0)
}

spec fn Ends.is_in_line(self) -> Bool { @from_side == 0 and @to_side == 0 }

spec fn Ends.never_crosses(self, other: Ends) -> Bool {
  @is_on_one_side() or other.is_on_one_side() or (@is_in_line() and other.is_in_line())
}

// Whether an edge from height `from` to height `to` crosses the ray of a point on that side of it.
spec fn crosses(from: Int, to: Int, height: Int, side: Int) -> Bool {
  (from <= height < to and side > 0) or (to <= height < from and side < 0)
}

// Whether the ray sweeps over a corner on that side of its path, as it goes from `from` to `to`.
spec fn sweeps(from: Int, to: Int, height: Int, side: Int) -> Bool {
  (from < height <= to and side < 0) or (to < height <= from and side > 0)
}

proof fn right_by_offset(edge: Edge, place: Place) {
  claim edge.is_right_of(place)
    == crosses(edge.start.y * place.scale, edge.end.y * place.scale, place.y, edge.offset(place))
}

proof fn sweep_whole_way(path: Ends, edge: Ends) {
  require path.matches(edge), path.never_crosses(edge)

  spec crossed_before = crosses(edge.from, edge.to, path.from, path.from_side)
  spec crossed_after = crosses(edge.from, edge.to, path.to, path.to_side)
  spec start_is_swept = sweeps(path.from, path.to, edge.from, edge.from_side)
  spec end_is_swept = sweeps(path.from, path.to, edge.to, edge.to_side)
  claim (crossed_before == crossed_after) == (start_is_swept == end_is_swept)

  // This is `matches`, with heights measured from the edge's end.
  prove path.to_side * (path.from - edge.to) - path.from_side * (path.to - edge.to)
    == edge.to_side * (edge.to - edge.from)
}

// The same for a point that stops part of the way along, at a place with this offset from the edge.
proof fn sweep_part_way(path: Ends, edge: Ends, place: Place, share: Share, offset: Int) {
  spec done = share.done
  spec parts = share.parts
  spec scale = place.scale

  require path.matches(edge), path.never_crosses(edge), parts > 0, 0 <= done <= parts
  require place.y * parts == (path.from * (parts - done) + path.to * done) * scale
  require offset * parts == (path.from_side * (parts - done) + path.to_side * done) * scale

  spec crossed_before = crosses(edge.from, edge.to, path.from, path.from_side)
  spec crossed_after = crosses(edge.from * scale, edge.to * scale, place.y, offset)
  spec start_is_swept = sweeps(path.from * scale, place.y, edge.from * scale, edge.from_side)
  spec end_is_swept = sweeps(path.from * scale, place.y, edge.to * scale, edge.to_side)
  claim (crossed_before == crossed_after) == (start_is_swept == end_is_swept)

  // Cut the path short at the place, and scale everything up so that it's all whole numbers.
  short = Ends {
    from: path.from * scale,
    to: place.y,
    from_side: path.from_side * parts,
    to_side: path.from_side * (parts - done) + path.to_side * done,
  }

  scaled = Ends {
    from: edge.from * scale,
    to: edge.to * scale,
    from_side: edge.from_side * done,
    to_side: edge.to_side * done,
  }

  prove if path.is_on_one_side() { short.is_on_one_side() }
  prove short.to_side.sign() == offset.sign()
  if done > 0 { sweep_whole_way(short, scaled) }
}

// Whether the ray sweeps over the corner as its point goes from this edge's start to the place.
spec fn Edge.sweeps_over(self, corner: Point, place: Place) -> Bool {
  sweeps(@start.y * place.scale, place.y, corner.y * place.scale, @side(corner))
}

proof fn sweep_past_edge(path: Edge, place: Place, edge: Edge) {
  require path.passes_through(place), not path.touches(edge)
  claim (edge.is_right_of(path.start.place()) == edge.is_right_of(place))
    == (path.sweeps_over(edge.start, place) == path.sweeps_over(edge.end, place))

  if not path.seen_from(edge).never_crosses(edge.seen_from(path)) {
    crossing_edges_touch(path, edge)
  }

  share = path.share_at(place)
  passing_is_reaching(path, place)
  sweep_part_way(path.seen_from(edge), edge.seen_from(path), place, share, edge.offset(place))
  right_by_offset(edge, place)
}

// Along a chain of edges, let `f` and `g` differ on just those that have one marked end. Then only
// the marks at the ends of the chain decide whether their counts differ by an even number.
proof fn marks_cancel(
  edges: [Edge],
  f: fn(Edge) -> Bool,
  g: fn(Edge) -> Bool,
  mark: fn(Point) -> Bool,
) {
  require edges.size > 0, every at in 1..edges.size { edges[at].start == edges[at - 1].end }
  require every edge in edges { (f(edge) == g(edge)) == (mark(edge.start) == mark(edge.end)) }
  claim (edges.count(f) % 2 == edges.count(g) % 2)
    == (mark(edges[0].start) == mark(edges[edges.size - 1].end))

  if edges.size > 1 { marks_cancel(edges[..edges.size - 1], f, g, mark) }
}

// A path that touches none of an outline's border is all inside it, or all outside.
proof fn path_stays_on_one_side(outline: Outline, path: Edge, place: Place) {
  require path.passes_through(place), every edge in outline.edges { not path.touches(edge) }
  claim outline.has_inside(place) == outline.has_inside(path.start.place())

  prove every edge in outline.edges {
    (edge.is_right_of(path.start.place()) == edge.is_right_of(place))
      == (path.sweeps_over(edge.start, place) == path.sweeps_over(edge.end, place))
  } by {
    sweep_past_edge(path, place, edge)
  }

  marks_cancel(
    outline.edges,
    edge => edge.is_right_of(path.start.place()),
    edge => edge.is_right_of(place),
    corner => path.sweeps_over(corner, place),
  )
}
