// What the ledger's claims about overlap come to, in terms of the points of a wall.
part of ledger

// No point of a wall is under two holds.
pub proof fn no_point_is_under_two_holds(ledger: Ledger, hold: Name, other: Name) {
  require hold != other, ledger.placements.has(hold), ledger.placements.has(other)

  spec a = ledger.placements[hold]
  spec b = ledger.placements[other]
  claim if a.spot.wall == b.spot.wall { not a.outline.shares_a_point_with(b.outline) }

  overlap_is_a_common_point(a.outline, b.outline)
}

// Another hold is in the way just if it's on that wall, and has the bolt or a point in common.
pub proof fn in_the_way_is_a_collision(ledger: Ledger, other: Name, hold: Name, spot: Spot) {
  require hold != other, ledger.knows(hold, spot), ledger.placements.has(other)

  spec placed = ledger.placements[other]
  spec bolt = ledger.walls[spot.wall].bolts[spot.bolt]
  claim if ledger.footprints[hold].outline_at(bolt, spot.angle) returns outline {
    collides = placed.spot.bolt == spot.bolt or placed.outline.shares_a_point_with(outline)
    ledger.is_in_the_way(other, hold, spot) == (placed.spot.wall == spot.wall and collides)
  }

  if ledger.footprints[hold].outline_at(bolt, spot.angle) returns outline {
    overlap_is_a_common_point(placed.outline, outline)
  }
}
