// Records the walls and holds that a gym has.
part of ledger

pub fn Ledger.add_wall(edit self, name: Name, take wall: Wall) fails Refusal {
  claim fails == (old @walls).has(name)
  claim if fails { identical(self, old self) }
  claim if succeeds { identical(@walls.get(name), some(wall)) }
  claim @differs_only_in_wall(name, old self)

  if @walls.has(name) { fail :wall_exists(name) }
  @walls[name] = wall
}

// Drops the record of a wall that has no holds on it.
pub fn Ledger.forget_wall(edit self, name: Name) fails Refusal {
  claim succeeds == ((old @walls).has(name) and (old self).has_nothing_on(name))
  claim if fails { identical(self, old self) } else { not @walls.has(name) }
  claim @differs_only_in_wall(name, old self)
  claim if fails Refusal(refusal) {
    if @walls.has(name) { refusal == :wall_in_use(name) } else { refusal == :unknown_wall(name) }
  }

  if not @walls.has(name) { fail :unknown_wall(name) }
  if @placements.any((_, placed) => placed.spot.wall == name) { fail :wall_in_use(name) }
  @walls.swap_remove(name)
}

// Records one physical hold. Two holds of the same shape need a name each.
pub fn Ledger.add_hold(edit self, name: Name, take footprint: Footprint) fails Refusal {
  claim fails == (old @footprints).has(name)
  claim if fails { identical(self, old self) }
  claim if succeeds { @footprints.get(name) == footprint }
  claim @differs_only_in_hold_record(name, old self)

  if @footprints.has(name) { fail :hold_exists(name) }
  @footprints[name] = footprint
}

// Replaces a hold's footprint. One that's up stays just where it is, so it has to fit there.
pub fn Ledger.remeasure(edit self, hold: Name, take footprint: Footprint) fails Refusal {
  claim succeeds == ((old @footprints).has(hold) and (old self).has_room_for(hold, footprint))
  claim if fails { identical(self, old self) }
  claim if succeeds { @footprints.get(hold) == footprint }
  claim @differs_only_by_remeasuring(hold, old self)
  claim if (old @footprints).get(hold) == footprint { succeeds and self == old self }
  claim if fails Refusal(refusal) {
    match refusal {
      :blocked(named) => @placements.has(hold)
        and every other: Name { named.has(other) == @would_overlap(other, hold, footprint) }
      :unknown_hold(name) => name == hold and not @footprints.has(hold)
      else => false
    }
  }

  if not @footprints.has(hold) { fail :unknown_hold(hold) }
  if @placements.get(hold)?.spot is some(spot) {
    outline = footprint.outline_at(@bolt_position(spot), spot.angle)
    @check_clear(hold, spot, outline)
    @placements[hold].outline = outline
  }

  @footprints[hold] = footprint
}

// Drops the record of a hold that isn't on a wall, such as one that broke.
pub fn Ledger.forget_hold(edit self, name: Name) fails Refusal {
  claim succeeds == ((old @footprints).has(name) and not (old @placements).has(name))
  claim if fails { identical(self, old self) } else { not @footprints.has(name) }
  claim @differs_only_in_hold_record(name, old self)
  claim if fails Refusal(refusal) {
    if @placements.get(name) is some(placed) {
      refusal == :still_placed(name, placed.spot.wall, placed.spot.bolt)
    } else {
      refusal == :unknown_hold(name)
    }
  }

  if not @footprints.has(name) { fail :unknown_hold(name) }
  if @placements.get(name) is some(placed) {
    fail :still_placed(name, placed.spot.wall, placed.spot.bolt)
  }

  @footprints.swap_remove(name)
}
