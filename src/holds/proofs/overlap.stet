// Why `Outline.overlaps` is true just when two outlines have a point in common.
//
// The hard case is a point inside both, when their borders don't touch. Going right from there, one
// comes to the border of one outline while still inside the other. That whole border is then inside
// the other outline, and so is the one corner of it that the code tries.
part of geometry

spec fn borders_touch(a: Outline, b: Outline) -> Bool {
  any mine in a.edges {
    any theirs in b.edges { mine.touches(theirs) }
  }
}

proof fn meeting_borders_touch(a: Outline, b: Outline) {
  claim borders_touch(a, b) == any mine in a.edges {
    any theirs in b.edges { mine.meets(theirs) }
  }

  prove every mine in a.edges {
    every theirs in b.edges { mine.meets(theirs) == mine.touches(theirs) }
  } by {
    meeting_is_a_common_point(mine, theirs)
  }
}

proof fn overlap_is_real(a: Outline, b: Outline) {
  require a.overlaps(b)
  claim a.shares_a_point_with(b)

  meeting_borders_touch(a, b)

  // The common point is a corner that's enclosed, or a point where the borders touch.
  prove b.edges[0].passes_through(b.edges[0].start.place())
  prove a.covers(a.edges[0].start.place()) and b.covers(b.edges[0].start.place())
  prove every place: Place {
    if a.has_on_border(place) and b.has_on_border(place) { a.covers(place) and b.covers(place) }
  }
}

proof fn covered_is_within_bounds(outline: Outline, place: Place) {
  require outline.covers(place)
  claim outline.bounds.left * place.scale <= place.x <= outline.bounds.right * place.scale
  claim outline.bounds.bottom * place.scale <= place.y <= outline.bounds.top * place.scale

  prove every edge in outline.edges { edge.is_hemmed_in(outline.bounds, place) } by {
    edge_within_bounds(edge, outline.bounds, place)
  }

  count_range(outline.edges, edge => edge.is_right_of(place))

  // From the left of the whole outline, the ray crosses it as often going up as going down.
  if place.x < outline.bounds.left * place.scale {
    marks_cancel(
      outline.edges,
      edge => edge.is_right_of(place),
      _ => false,
      corner => corner.y * place.scale > place.y,
    )
  }
}

spec fn Edge.is_hemmed_in(self, bounds: Bounds, place: Place) -> Bool {
  is_left = place.x < bounds.left * place.scale
  is_near = place.x <= bounds.right * place.scale
    and bounds.bottom * place.scale <= place.y <= bounds.top * place.scale
  is_level = (@start.y * place.scale > place.y) != (@end.y * place.scale > place.y)
  (not @passes_through(place) or (is_near and not is_left))
    and (not @is_right_of(place) or is_near)
    and (not is_left or @is_right_of(place) == is_level)
}

proof fn edge_within_bounds(edge: Edge, bounds: Bounds, place: Place) {
  require bounds.has(edge.start), bounds.has(edge.end)
  claim edge.is_hemmed_in(bounds, place)
}

proof fn corners_stay_on_one_side(a: Outline, b: Outline, at: Int) {
  require not borders_touch(a, b), 0 <= at < a.edges.size
  claim b.has_inside(a.edges[at].start.place()) == b.has_inside(a.edges[0].start.place())

  if at > 0 {
    corners_stay_on_one_side(a, b, at - 1)
    path_stays_on_one_side(b, a.edges[at - 1], a.edges[at].start.place())
  }
}

proof fn border_is_enclosed(a: Outline, b: Outline, place: Place) {
  require not borders_touch(a, b), a.has_on_border(place), b.covers(place)
  claim b.has_inside(a.edges[0].start.place())

  if a.edges.find_where(edge => edge.passes_through(place)) is some(at) {
    path_stays_on_one_side(b, a.edges[at], place)
    corners_stay_on_one_side(a, b, at)
  }
}

// An edge that's to the right of a place is `run / rise` away from it, at the place's scale.
spec fn Edge.rise(self) -> Int {
  if @start.y < @end.y { @end.y - @start.y } else { @start.y - @end.y }
}

spec fn Edge.run(self, place: Place) -> Int {
  if @start.y < @end.y { @offset(place) } else { -@offset(place) }
}

spec fn Edge.is_no_farther(self, other: Edge, place: Place) -> Bool {
  @run(place) * other.rise() <= other.run(place) * @rise()
}

// The first edge that's met going right from the place is no farther than any other.
spec fn Edge.is_first(self, edges: [Edge], place: Place) -> Bool {
  @is_right_of(place)
    and every other in edges { not other.is_right_of(place) or @is_no_farther(other, place) }
}

proof fn no_farther_is_transitive(a: Edge, b: Edge, c: Edge, place: Place) {
  require b.is_right_of(place), a.is_no_farther(b, place), b.is_no_farther(c, place)
  claim a.is_no_farther(c, place)

  fractions_in_order(a.run(place), a.rise(), b.run(place), b.rise(), c.run(place), c.rise())
}

proof fn fractions_in_order(a: Int, p: Int, b: Int, q: Int, c: Int, r: Int) {
  require p >= 0, q > 0, r >= 0, a * q <= b * p, b * r <= c * q
  claim a * r <= c * p
}

proof fn some_edge_is_first(edges: [Edge], place: Place) {
  claim if any edge in edges { edge.is_right_of(place) } {
    any edge in edges { edge.is_first(edges, place) }
  }

  if edges.last() is some(last) {
    earlier = edges[..edges.size - 1]
    some_edge_is_first(earlier, place)
    if earlier.first_where(edge => edge.is_first(earlier, place)) is some(best) {
      if last.is_right_of(place) and last.is_no_farther(best, place) {
        prove every other in earlier {
          not other.is_right_of(place) or last.is_no_farther(other, place)
        } by {
          if other.is_right_of(place) { no_farther_is_transitive(last, best, other, place) }
        }
      } else {
        prove best.is_first(edges, place)
      }
    }
  }
}

// Where one comes to the edge, going right from the place.
spec fn Edge.hit_from(self, place: Place) -> Place {
  require @rise() > 0

  Place { x: place.x * @rise() + @run(place), y: place.y * @rise(), scale: place.scale * @rise() }
}

proof fn hit_is_on_edge(edge: Edge, place: Place) {
  require edge.is_right_of(place)
  claim edge.rise() > 0 and edge.passes_through(edge.hit_from(place))

  reaching_is_passing(
    edge,
    edge.hit_from(place),
    share_of(place.y - edge.start.y * place.scale, (edge.end.y - edge.start.y) * place.scale),
  )
}

// An edge that's no nearer than the first is still ahead on getting there, unless it's there too.
proof fn edge_is_still_ahead(first: Edge, edge: Edge, place: Place) {
  require first.is_right_of(place), first.rise() > 0
  require not edge.is_right_of(place) or first.is_no_farther(edge, place)

  spec hit = first.hit_from(place)
  claim edge.passes_through(hit) or edge.is_right_of(hit) == edge.is_right_of(place)

  right_by_offset(edge, place)
  right_by_offset(edge, hit)
  prove first.run(place) > 0
  prove edge.run(hit) == edge.run(place) * first.rise() - first.run(place) * edge.rise()
  scaling_keeps_order(edge.start.y * place.scale, place.y, first.rise())
  scaling_keeps_order(edge.end.y * place.scale, place.y, first.rise())
  if edge.is_right_of(place) and edge.run(hit) == 0 {
    reaching_is_passing(
      edge,
      hit,
      share_of(hit.y - edge.start.y * hit.scale, (edge.end.y - edge.start.y) * hit.scale),
    )
  }
}

proof fn first_hit_is_covered(outline: Outline, first: Edge, place: Place) {
  require outline.has_inside(place), first.is_first(outline.edges, place), first.rise() > 0
  claim outline.covers(first.hit_from(place))

  hit = first.hit_from(place)
  if not outline.has_on_border(hit) {
    prove every edge in outline.edges { edge.is_right_of(hit) == edge.is_right_of(place) } by {
      edge_is_still_ahead(first, edge, place)
    }
  }
}

proof fn one_encloses_the_other(a: Outline, b: Outline, place: Place) {
  require not borders_touch(a, b), a.covers(place), b.covers(place)
  claim b.has_inside(a.edges[0].start.place()) or a.has_inside(b.edges[0].start.place())

  if a.has_on_border(place) {
    // The place is on one border already.
    border_is_enclosed(a, b, place)
  } else if b.has_on_border(place) {
    // Or it's on the other.
    border_is_enclosed(b, a, place)
  } else {
    // It's inside both, so go right to the first edge of either.
    edges = a.edges + b.edges
    some_edge_is_first(edges, place)
    if edges.find_where(edge => edge.is_first(edges, place)) is some(at) {
      first = edges[at]
      hit_is_on_edge(first, place)
      if at < a.edges.size {
        first_hit_is_covered(b, first, place)
        border_is_enclosed(a, b, first.hit_from(place))
      } else {
        first_hit_is_covered(a, first, place)
        border_is_enclosed(b, a, first.hit_from(place))
      }
    }
  }
}

proof fn common_point_is_found(a: Outline, b: Outline, place: Place) {
  require a.covers(place), b.covers(place)
  claim a.overlaps(b)

  covered_is_within_bounds(a, place)
  covered_is_within_bounds(b, place)
  prove a.bounds.meets(b.bounds)
  meeting_borders_touch(a, b)
  if not borders_touch(a, b) { one_encloses_the_other(a, b, place) }
}
