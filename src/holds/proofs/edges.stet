// Why `Edge.meets` is true just when two edges have a point in common.
part of geometry

// The fraction `done / parts` of the way along an edge.
spec data Share { done: Int, parts: Int }

// The place is that share of the way along the edge.
spec fn Edge.reaches(self, place: Place, share: Share) -> Bool {
  Share { done, parts } = share
  parts > 0
    and 0 <= done <= parts
    and place.x * parts == (@start.x * (parts - done) + @end.x * done) * place.scale
    and place.y * parts == (@start.y * (parts - done) + @end.y * done) * place.scale
}

spec fn Edge.share_at(self, place: Place) -> Share {
  if @start.x != @end.x {
    share_of(place.x - @start.x * place.scale, (@end.x - @start.x) * place.scale)
  } else if @start.y != @end.y {
    share_of(place.y - @start.y * place.scale, (@end.y - @start.y) * place.scale)
  } else {
    Share { done: 0, parts: 1 }
  }
}

spec fn share_of(done: Int, parts: Int) -> Share {
  if parts < 0 { Share { done: -done, parts: -parts } } else { Share { done, parts } }
}

proof fn passing_is_reaching(edge: Edge, place: Place) {
  require edge.passes_through(place)
  claim edge.reaches(place, edge.share_at(place))
}

proof fn reaching_is_passing(edge: Edge, place: Place, share: Share) {
  require edge.reaches(place, share)
  claim edge.passes_through(place)
}

proof fn touching_edges_meet(a: Edge, b: Edge, place: Place) {
  require a.passes_through(place), b.passes_through(place)
  claim a.meets(b)

  s = a.share_at(place)
  t = b.share_at(place)
  passing_is_reaching(a, place)
  passing_is_reaching(b, place)
  equal_shares(place.x, place.scale, a.start.x, a.end.x, s, b.start.x, b.end.x, t)
  equal_shares(place.y, place.scale, a.start.y, a.end.y, s, b.start.y, b.end.y, t)
  meet_at_shares(a, b, s.done * t.parts, t.done * s.parts, s.parts * t.parts)
}

// In one dimension, this puts two shares that reach the same number over one denominator.
proof fn equal_shares(n: Int, scale: Int, a0: Int, a1: Int, s: Share, b0: Int, b1: Int, t: Share) {
  require scale > 0
  require n * s.parts == (a0 * (s.parts - s.done) + a1 * s.done) * scale
  require n * t.parts == (b0 * (t.parts - t.done) + b1 * t.done) * scale

  spec left = a0 * (s.parts * t.parts - s.done * t.parts) + a1 * (s.done * t.parts)
  spec right = b0 * (s.parts * t.parts - t.done * s.parts) + b1 * (t.done * s.parts)
  claim left == right
}

// The last step of `touching_edges_meet`, where `s / parts` of the way along `a` is the same spot
// as `t / parts` of the way along `b`.
proof fn meet_at_shares(a: Edge, b: Edge, s: Int, t: Int, parts: Int) {
  require parts > 0, 0 <= s <= parts, 0 <= t <= parts
  require a.start.x * (parts - s) + a.end.x * s == b.start.x * (parts - t) + b.end.x * t
  require a.start.y * (parts - s) + a.end.y * s == b.start.y * (parts - t) + b.end.y * t

  claim a.meets(b)

  spans_meet(a.start.x, a.end.x, s, b.start.x, b.end.x, t, parts)
  spans_meet(a.start.y, a.end.y, s, b.start.y, b.end.y, t, parts)

  // The common spot is in line with each edge, so the other's ends can't both be on one side of it.
  prove a.side(b.start) * (parts - t) + a.side(b.end) * t == 0
  spans_meet(a.side(b.start), a.side(b.end), t, 0, 0, 0, parts)

  // And the same the other way around.
  prove b.side(a.start) * (parts - s) + b.side(a.end) * s == 0
  spans_meet(b.side(a.start), b.side(a.end), s, 0, 0, 0, parts)
}

// The same in one dimension.
proof fn spans_meet(a0: Int, a1: Int, s: Int, b0: Int, b1: Int, t: Int, parts: Int) {
  require parts > 0, 0 <= s <= parts, 0 <= t <= parts
  require a0 * (parts - s) + a1 * s == b0 * (parts - t) + b1 * t

  claim min(a0, a1) <= max(b0, b1) and min(b0, b1) <= max(a0, a1)
}

// Edges that aren't parallel touch, unless one has the other on one side.
proof fn crossing_edges_touch(a: Edge, b: Edge) {
  require not a.has_on_one_side(b), not b.has_on_one_side(a), b.side(a.start) != b.side(a.end)
  claim a.touches(b)

  // Each edge gets to the crossing where its side of the other comes to 0.
  s = share_of(b.side(a.start), b.side(a.start) - b.side(a.end))
  t = share_of(a.side(b.start), a.side(b.start) - a.side(b.end))
  place = Place {
    x: a.start.x * (s.parts - s.done) + a.end.x * s.done,
    y: a.start.y * (s.parts - s.done) + a.end.y * s.done,
    scale: s.parts,
  }

  reaching_is_passing(a, place, s)
  reaching_is_passing(b, place, t)
}

proof fn in_line_and_level_is_on(edge: Edge, point: Point) {
  require edge.side(point) == 0
  claim if edge.start.x != edge.end.x and is_between(point.x, edge.start.x, edge.end.x) {
    is_between(point.y, edge.start.y, edge.end.y)
  }
}

proof fn edges_that_meet_touch(a: Edge, b: Edge) {
  require a.meets(b)
  claim a.touches(b)

  if b.side(a.start) != b.side(a.end) {
    crossing_edges_touch(a, b)
  } else {
    // They lie on one line and their bounds meet, so one has an end on the other.
    in_line_and_level_is_on(a, b.start)
    in_line_and_level_is_on(a, b.end)
    in_line_and_level_is_on(b, a.start)
    prove a.passes_through(b.start.place())
      or a.passes_through(b.end.place())
      or b.passes_through(a.start.place())
  }
}
