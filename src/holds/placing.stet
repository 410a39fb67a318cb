// Puts holds on walls, moves them and takes them off, and decides whether one fits.
part of ledger

// Bolts on a hold that isn't on any wall, and adds it to the route, which may be a new one.
pub fn Ledger.place(edit self, hold: Name, spot: Spot, route: Name) fails Refusal {
  claim succeeds == (not (old @placements).has(hold) and (old self).fits(hold, spot))
  claim if fails { identical(self, old self) }
  claim if succeeds { @placements.has(hold) and @placements[hold].spot == spot }
  claim if succeeds {
    every name: Name { @placements[hold].routes.has(name) == (name == route) }
  }

  claim @differs_only_in_placement(hold, old self)
  claim if fails Refusal(refusal) {
    if @placements.get(hold) is some(placed) {
      refusal == :already_placed(hold, placed.spot.wall, placed.spot.bolt)
    } else {
      @is_reason_against_spot(refusal, hold, spot)
    }
  }

  if @placements.get(hold) is some(placed) {
    fail :already_placed(hold, placed.spot.wall, placed.spot.bolt)
  }

  outline = @outline_if_fits(hold, spot)
  var routes = Set<Name>()
  routes.add(route)
  @placements[hold] = Placement { spot, routes, outline }
}

// Moves a placed hold to a bolt on any wall. It stays on all of its routes.
pub fn Ledger.move(edit self, hold: Name, spot: Spot) fails Refusal {
  claim succeeds == ((old @placements).has(hold) and (old self).fits(hold, spot))
  claim if fails { identical(self, old self) }
  claim if succeeds { @is_moved(hold, spot, old self) }
  claim if fails Refusal(refusal) and @placements.has(hold) {
    @is_reason_against_spot(refusal, hold, spot)
  }

  routes = copy @placement(hold).routes
  outline = @outline_if_fits(hold, spot)
  @placements[hold] = Placement { spot, routes, outline }
}

// Sets a placed hold's angle. It doesn't add to the angle that the hold had.
pub fn Ledger.turn(edit self, hold: Name, angle: Degrees) fails Refusal {
  claim if (old @placements).get(hold) is some(was) {
    turned = Spot { ..was.spot, angle }
    succeeds == (old self).fits(hold, turned) and if succeeds { @is_moved(hold, turned, old self) }
  } else {
    fails
  }

  claim if fails { identical(self, old self) }
  claim if fails Refusal(refusal) and @placements.get(hold) is some(placed) {
    @is_reason_against_spot(refusal, hold, Spot { ..placed.spot, angle })
  }

  @move(hold, Spot { ..@placement(hold).spot, angle })
}

// Takes a hold off its wall, and so off all of its routes. It can be placed again.
pub fn Ledger.remove(edit self, hold: Name) fails Refusal {
  claim succeeds == (old @placements).has(hold)
  claim if fails { identical(self, old self) }
  claim not @placements.has(hold) and @differs_only_in_placement(hold, old self)

  _ = @placement(hold)
  @placements.swap_remove(hold)
}

// Returns what the hold would cover at that spot, or fails if it can't go there.
fn Ledger.outline_if_fits(self, hold: Name, spot: Spot) -> Outline fails Refusal {
  claim succeeds == @fits(hold, spot)
  claim if succeeds {
    result == @footprints[hold].outline_at(@walls[spot.wall].bolts[spot.bolt], spot.angle)
  }

  claim if fails Refusal(refusal) { @is_reason_against_spot(refusal, hold, spot) }

  @check_known(hold, spot)
  outline = @footprints[hold].outline_at(@bolt_position(spot), spot.angle)
  @check_clear(hold, spot, outline)
  outline
}

fn Ledger.check_known(self, hold: Name, spot: Spot) fails Refusal {
  claim succeeds == @knows(hold, spot)
  claim if fails Refusal(refusal) { @is_reason_against_spot(refusal, hold, spot) }

  if not @footprints.has(hold) { fail :unknown_hold(hold) }
  wall = @walls.get(spot.wall) else fail :unknown_wall(spot.wall)
  if not wall.bolts.has(spot.bolt) { fail :unknown_bolt(spot.wall, spot.bolt) }
}

// Fails if any other hold has that spot's bolt, or overlaps the outline on its wall.
fn Ledger.check_clear(self, hold: Name, spot: Spot, outline: Outline) fails Refusal {
  claim succeeds
    == every other, placed in @placements { other == hold or not placed.blocks(spot, outline) }

  // The code only checks the others against this outline, but the ledger's rule goes both ways.
  claim every other, placed in @placements {
    if succeeds and other != hold and placed.spot.wall == spot.wall {
      not outline.overlaps(placed.outline)
    }
  } by {
    overlap_is_mutual(outline, placed.outline)
  }

  claim if fails Refusal(refusal) {
    refusal is :blocked(named) and every other: Name {
      named.has(other)
        == (other != hold
          and @placements.get(other) is some(placed)
          and placed.blocks(spot, outline))
    }
  }

  var in_the_way = List<Text>()
  for other, placed in @placements {
    if placed.blocks(spot, outline) and other != hold { in_the_way.push(other) }
  }

  if not in_the_way.is_empty() { fail :blocked(in_the_way) }
}

fn Placement.blocks(self, spot: Spot, outline: Outline) -> Bool {
  @spot.wall == spot.wall and (@spot.bolt == spot.bolt or @outline.overlaps(outline))
}
