// The terms that the ledger's claims use. They spell out what they mean, and share no helper with
// the code that they judge, apart from the geometry.
part of ledger

// Whether a hold fits, and why not.

spec fn Ledger.knows(self, hold: Name, spot: Spot) -> Bool {
  @footprints.has(hold) and @walls.has(spot.wall) and @walls[spot.wall].bolts.has(spot.bolt)
}

spec fn Ledger.is_in_the_way(self, other: Name, hold: Name, spot: Spot) -> Bool {
  placed = @placements.get(other) else return false
  if other == hold or placed.spot.wall != spot.wall or not @knows(hold, spot) { return false }
  outline = @footprints[hold].outline_at(@walls[spot.wall].bolts[spot.bolt], spot.angle)
  placed.spot.bolt == spot.bolt or placed.outline.overlaps(outline)
}

spec fn Ledger.fits(self, hold: Name, spot: Spot) -> Bool {
  @knows(hold, spot) and every other, _ in @placements { not @is_in_the_way(other, hold, spot) }
}

// Both holds are up on one wall, and would overlap if the second had that footprint.
spec fn Ledger.would_overlap(self, other: Name, hold: Name, footprint: Footprint) -> Bool {
  placed = @placements.get(other) else return false
  spot = @placements.get(hold)?.spot else return false
  if other == hold or placed.spot.wall != spot.wall { return false }
  placed.outline.overlaps(footprint.outline_at(@walls[spot.wall].bolts[spot.bolt], spot.angle))
}

spec fn Ledger.has_room_for(self, hold: Name, footprint: Footprint) -> Bool {
  every other, _ in @placements { not @would_overlap(other, hold, footprint) }
}

// What the refusal says is true. One that's for a collision names all the holds in the way, and no
// others.
spec fn Ledger.is_reason_against_spot(self, refusal: Refusal, hold: Name, spot: Spot) -> Bool {
  match refusal {
    :blocked(named) => @knows(hold, spot)
      and every other: Name { named.has(other) == @is_in_the_way(other, hold, spot) }
    :unknown_hold(name) => name == hold and not @footprints.has(hold)
    :unknown_wall(name) => name == spot.wall and not @walls.has(spot.wall)
    :unknown_bolt(wall, bolt) => wall == spot.wall
      and bolt == spot.bolt
      and @walls.has(spot.wall)
      and not @walls[spot.wall].bolts.has(spot.bolt)
    else => false
  }
}

spec fn Ledger.has_nothing_on(self, wall: Name) -> Bool {
  every _, placed in @placements { placed.spot.wall != wall }
}

// What a change leaves alone.

// Only that hold's spot or routes may have changed, or whether it's up.
spec fn Ledger.differs_only_in_placement(self, hold: Name, before: Ledger) -> Bool {
  identical(@walls, before.walls)
    and identical(@footprints, before.footprints)
    and every other: Name {
      other == hold or identical(@placements.get(other), before.placements.get(other))
    }
}

// Only that wall's record may have been added, dropped or changed.
spec fn Ledger.differs_only_in_wall(self, wall: Name, before: Ledger) -> Bool {
  identical(@footprints, before.footprints)
    and identical(@placements, before.placements)
    and every other: Name {
      other == wall or identical(@walls.get(other), before.walls.get(other))
    }
}

// Only that hold's record may have been added, dropped or changed, and nothing on any wall.
spec fn Ledger.differs_only_in_hold_record(self, hold: Name, before: Ledger) -> Bool {
  identical(@walls, before.walls)
    and identical(@placements, before.placements)
    and every other: Name {
      other == hold or @footprints.get(other) == before.footprints.get(other)
    }
}

// Only that hold's footprint may have changed, and so what it covers. Every hold, even that one, is
// in storage or in the same spot on the same routes, as it was.
spec fn Ledger.differs_only_by_remeasuring(self, hold: Name, before: Ledger) -> Bool {
  identical(@walls, before.walls)
    and @placements.get(hold)?.spot == before.placements.get(hold)?.spot
    and identical(@placements.get(hold)?.routes, before.placements.get(hold)?.routes)
    and every other: Name {
      other == hold
        or (@footprints.get(other) == before.footprints.get(other)
          and identical(@placements.get(other), before.placements.get(other)))
    }
}

spec fn Ledger.is_moved(self, hold: Name, spot: Spot, before: Ledger) -> Bool {
  now = @placements.get(hold) else return false
  was = before.placements.get(hold) else return false
  now.spot == spot
    and identical(now.routes, was.routes)
    and @differs_only_in_placement(hold, before)
}

// Every hold that's up now was up before, in the same spot, and no wall or footprint has changed.
spec fn Ledger.has_moved_nothing(self, before: Ledger) -> Bool {
  identical(@walls, before.walls)
    and identical(@footprints, before.footprints)
    and every hold, now in @placements {
      before.placements.get(hold) is some(was) and was.spot == now.spot
    }
}

// What a listing has.

spec fn lists(routes: Map<Name, List<Name>>, route: Name, hold: Name) -> Bool {
  routes.get(route) is some(holds) and holds.has(hold)
}
