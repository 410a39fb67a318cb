// The ledger of a gym's walls, its holds, and where each hold is bolted.
pub module

part setting, room, proofs/setting

import ./footprint { Footprint }
import ./geometry { Outline, overlap_is_a_common_point, overlap_is_mutual }
import ./plans { Request }
import ./refusal { FailedLine, Refusal, RefusedPlan }
import ./units { Degrees, Millimeters, Position }

// Names are compared exactly, so two that look the same may still be different names.
pub type Name = Text
  where is_name(it), "can't be empty, have a space at either end or have control characters"

// That message, for code that reads a name itself. A `where` can't take its message from a
// constant, so the command's tests check that the two agree.
pub const name_rule: Literal =
  "can't be empty, have a space at either end or have control characters"

fn is_name(text: Str) -> Bool {
  not text.is_empty()
    and text.trim() == text
    and not text.char_list().any(c => c.is_unsafe_to_print())
}

pub type Wall { pub readonly bolts: Map<Name, Position> }
  // No two bolts have the same position.
  claim every bolt, a in @bolts {
    every other, b in @bolts { bolt == other or a != b }
  }

pub fn Wall.new(bolts: [(Name, Position)]) -> Wall fails Refusal {
  claim succeeds == every j in 0..bolts.size {
    every i in 0..j { bolts[i].0 != bolts[j].0 and bolts[i].1 != bolts[j].1 }
  }

  // It has the bolts that it was given, and no others.
  claim if succeeds {
    every bolt in bolts { result.bolts.get(bolt.0) == bolt.1 }
  }

  claim if succeeds { result.bolts.size == bolts.size }

  var positions = Map<Name, Position>(), names = Map<Position, Name>()
  for at, (name, position) in bolts {
    invariant every known, _ in positions {
      any i in 0..at { bolts[i].0 == known }
    }

    invariant every known, _ in names {
      any i in 0..at { bolts[i].1 == known }
    }

    invariant every i in 0..at {
      positions.get(bolts[i].0) == bolts[i].1 and names.has(bolts[i].1)
    }

    invariant every known, place in positions { names.get(place) == known }

    if positions.put(name, position) is not none { fail :repeated_bolt(name) }
    if names.put(position, name) is some(first) { fail :same_position(first, name) }
  }

  Wall { bolts: positions }
}

// Where a hold is bolted, and how far it's turned from the way that its footprint was drawn.
pub data Spot { wall: Name, bolt: Name, angle: Degrees = 0 }

// Whether it's the same bolt and angle, give or take whole turns.
pub fn Spot.matches(self, other: Spot) -> Bool {
  @wall == other.wall
    and @bolt == other.bolt
    and @angle.units.floor_mod(36_000) == other.angle.units.floor_mod(36_000)
}

// The routes that share a hold share its one Placement, so they can't disagree about where it is.
pub type Placement { pub readonly spot: Spot, pub readonly routes: Set<Name>, outline: Outline }

fn Placement.blocks(self, spot: Spot, outline: Outline) -> Bool {
  @spot.wall == spot.wall and (@spot.bolt == spot.bolt or @outline.overlaps(outline))
}

pub type Ledger {
  pub readonly walls: Map<Name, Wall> = Map(),
  pub readonly footprints: Map<Name, Footprint> = Map(),  // for every hold, placed or not
  pub readonly placements: Map<Name, Placement> = Map(),  // by hold, so none can be in two places
}
  // Each placed hold is on a real bolt, and the outline that's kept for it is never stale.
  claim every hold, placed in @placements {
    @footprints.has(hold)
      and @walls.has(placed.spot.wall)
      and @walls[placed.spot.wall].bolts.has(placed.spot.bolt)
      and placed.outline == @footprints[hold].outline_at(
        @walls[placed.spot.wall].bolts[placed.spot.bolt],
        placed.spot.angle,
      )
  }

  // No two holds on a wall overlap or share a bolt.
  claim every hold, a in @placements {
    every other, b in @placements {
      if hold != other and a.spot.wall == b.spot.wall {
        a.spot.bolt != b.spot.bolt and not a.outline.overlaps(b.outline)
      }
    }
  }

  // Every placed hold is on a route.
  claim every _, placed in @placements { not placed.routes.is_empty() }

pub fn Ledger.new() -> Ledger { Ledger {} }

pub fn Ledger.add_wall(edit self, name: Name, take wall: Wall) fails Refusal {
  claim fails == (old @walls).has(name)
  claim if fails { identical(self, old self) }
  claim if succeeds { identical(@walls.get(name), some(wall)) }
  claim @differs_only_in_wall(name, old self)

  if @walls.has(name) { fail :wall_exists(name) }
  @walls[name] = wall
}

// Records one physical hold. Two holds of the same shape need a name each.
pub fn Ledger.add_hold(edit self, name: Name, take footprint: Footprint) fails Refusal {
  claim fails == (old @footprints).has(name)
  claim if fails { identical(self, old self) }
  claim if succeeds { @footprints.get(name) == footprint }
  claim @differs_only_in_footprint(name, old self)

  if @footprints.has(name) { fail :hold_exists(name) }
  @footprints[name] = footprint
}

// Replaces a hold's footprint. One that's up stays just where it is, so it has to fit there.
pub fn Ledger.remeasure(edit self, hold: Name, take footprint: Footprint) fails Refusal {
  claim succeeds == ((old @footprints).has(hold) and (old self).has_room_for(hold, footprint))
  claim if fails { identical(self, old self) }
  claim if succeeds { @footprints.get(hold) == footprint }
  claim @differs_only_in_shape(hold, old self)
  claim if (old @footprints).get(hold) == footprint { succeeds and self == old self }
  claim if fails Refusal(refusal) {
    match refusal {
      :blocked(named) => @placements.has(hold)
        and every other: Name { named.has(other) == @would_overlap(other, hold, footprint) }
      :unknown_hold(name) => name == hold and not @footprints.has(hold)
      else => false
    }
  }

  if not @footprints.has(hold) { fail :unknown_hold(hold) }
  if @placements.get(hold)?.spot is some(spot) {
    outline = footprint.outline_at(@walls[spot.wall].bolts[spot.bolt], spot.angle)
    @check_clear(hold, spot, outline)

    // The others were only checked against this outline, and not the other way around.
    prove every _, placed in @placements {
      outline.overlaps(placed.outline) == placed.outline.overlaps(outline)
    } by {
      overlap_is_mutual(outline, placed.outline)
    }

    @placements[hold].outline = outline
  }

  @footprints[hold] = footprint
}

// Drops the record of a wall that has no holds on it.
pub fn Ledger.forget_wall(edit self, name: Name) fails Refusal {
  claim succeeds == ((old @walls).has(name) and (old self).has_nothing_on(name))
  claim if fails { identical(self, old self) } else { not @walls.has(name) }
  claim @differs_only_in_wall(name, old self)
  claim if fails Refusal(refusal) {
    if @walls.has(name) { refusal == :wall_in_use(name) } else { refusal == :unknown_wall(name) }
  }

  if not @walls.has(name) { fail :unknown_wall(name) }
  if @placements.any((_, placed) => placed.spot.wall == name) { fail :wall_in_use(name) }
  @walls.swap_remove(name)
}

// Drops the record of a hold that isn't on a wall, such as one that broke.
pub fn Ledger.forget_hold(edit self, name: Name) fails Refusal {
  claim succeeds == ((old @footprints).has(name) and not (old @placements).has(name))
  claim if fails { identical(self, old self) } else { not @footprints.has(name) }
  claim @differs_only_in_footprint(name, old self)
  claim if fails Refusal(refusal) {
    if @placements.get(name) is some(placed) {
      refusal == :still_placed(name, placed.spot.wall, placed.spot.bolt)
    } else {
      refusal == :unknown_hold(name)
    }
  }

  if not @footprints.has(name) { fail :unknown_hold(name) }
  if @placements.get(name) is some(placed) {
    fail :still_placed(name, placed.spot.wall, placed.spot.bolt)
  }

  @footprints.swap_remove(name)
}

// Bolts on a hold that isn't on any wall, and adds it to the route, which may be a new one.
pub fn Ledger.place(edit self, hold: Name, spot: Spot, route: Name) fails Refusal {
  claim succeeds == (not (old @placements).has(hold) and (old self).fits(hold, spot))
  claim if fails { identical(self, old self) }
  claim if succeeds { @placements.has(hold) and @placements[hold].spot == spot }
  claim if succeeds {
    every name: Name { @placements[hold].routes.has(name) == (name == route) }
  }

  claim @differs_only_in(hold, old self)
  claim if fails Refusal(refusal) {
    if @placements.get(hold) is some(placed) {
      refusal == :already_placed(hold, placed.spot.wall, placed.spot.bolt)
    } else {
      @is_explained_by(refusal, hold, spot)
    }
  }

  if @placements.get(hold) is some(placed) {
    fail :already_placed(hold, placed.spot.wall, placed.spot.bolt)
  }

  outline = @clear_outline(hold, spot)
  var routes = Set<Name>()
  routes.add(route)
  @placements[hold] = Placement { spot, routes, outline }
}

// Where the hold is. It fails for a hold that isn't on a wall.
pub fn Ledger.placement(self, hold: Name) -> read Placement fails Refusal {
  if not @footprints.has(hold) { fail :unknown_hold(hold) }
  @placements.get(hold) else fail :not_placed(hold)
}

// Moves a placed hold to a bolt on any wall. It stays on all of its routes.
pub fn Ledger.move(edit self, hold: Name, spot: Spot) fails Refusal {
  claim succeeds == ((old @placements).has(hold) and (old self).fits(hold, spot))
  claim if fails { identical(self, old self) }
  claim if succeeds { @is_moved(hold, spot, old self) }
  claim if fails Refusal(refusal) and @placements.has(hold) {
    @is_explained_by(refusal, hold, spot)
  }

  routes = copy @placement(hold).routes
  outline = @clear_outline(hold, spot)

  // The others were only checked against this outline, and not the other way around.
  prove every _, placed in @placements {
    outline.overlaps(placed.outline) == placed.outline.overlaps(outline)
  } by {
    overlap_is_mutual(outline, placed.outline)
  }

  @placements[hold] = Placement { spot, routes, outline }
}

// Sets a placed hold's angle. It doesn't add to the angle that the hold had.
pub fn Ledger.turn(edit self, hold: Name, angle: Degrees) fails Refusal {
  claim if (old @placements).get(hold) is some(was) {
    turned = Spot { ..was.spot, angle }
    succeeds == (old self).fits(hold, turned) and if succeeds { @is_moved(hold, turned, old self) }
  } else {
    fails
  }

  claim if fails { identical(self, old self) }
  claim if fails Refusal(refusal) and @placements.get(hold) is some(placed) {
    @is_explained_by(refusal, hold, Spot { ..placed.spot, angle })
  }

  @move(hold, Spot { ..@placement(hold).spot, angle })
}

// Takes a hold off its wall, and so off all of its routes. It can be placed again.
pub fn Ledger.remove(edit self, hold: Name) fails Refusal {
  claim succeeds == (old @placements).has(hold)
  claim if fails { identical(self, old self) }
  claim not @placements.has(hold) and @differs_only_in(hold, old self)

  _ = @placement(hold)
  @placements.swap_remove(hold)
}

// Adds a placed hold to a route, which may be a new one, or one that has it already.
pub fn Ledger.share(edit self, hold: Name, route: Name) fails Refusal {
  claim succeeds == (old @placements).has(hold)
  claim if fails { identical(self, old self) }
  claim @differs_only_in(hold, old self) and @has_moved_nothing(old self)
  claim if succeeds {
    every name: Name {
      @is_on(hold, name) == (name == route or (old self).is_on(hold, name))
    }
  }

  _ = @placement(hold)
  @placements[hold].routes.add(route)
}

// Takes a hold off one route. It comes off its wall too, unless another route uses it.
pub fn Ledger.release(edit self, hold: Name, route: Name) fails Refusal {
  claim succeeds == (old self).is_on(hold, route)
  claim if fails { identical(self, old self) }
  claim @differs_only_in(hold, old self) and @has_moved_nothing(old self)
  claim every name: Name {
    @is_on(hold, name) == (name != route and (old self).is_on(hold, name))
  }

  if not @placement(hold).routes.has(route) { fail :not_on_route(hold, route) }
  edit routes = @placements[hold].routes
  routes.swap_remove(route)
  if routes.is_empty() { @placements.swap_remove(hold) }
}

// Takes down a route. The holds that other routes use stay where they are.
pub fn Ledger.take_down(edit self, route: Name) fails Refusal {
  claim succeeds == any _, placed in old @placements { placed.routes.has(route) }
  claim if fails { identical(self, old self) }
  claim @has_moved_nothing(old self)
  claim every hold: Name {
    every name: Name {
      @is_on(hold, name) == (name != route and (old self).is_on(hold, name))
    }
  }

  if not @placements.any((_, placed) => placed.routes.has(route)) { fail :unknown_route(route) }
  for _, edit placed in @placements { placed.routes.swap_remove(route) }
  @placements.retain((_, placed) => not placed.routes.is_empty())
}

pub fn Ledger.is_on(self, hold: Name, route: Name) -> Bool {
  @placements.get(hold) is some(placed) and placed.routes.has(route)
}

// The route's holds, sorted by name. A route exists for as long as it has any.
pub fn Ledger.holds_on(self, route: Name) -> List<Name> {
  claim every hold: Name { result.has(hold) == @is_on(hold, route) }
  claim result.all_distinct(hold => hold)

  @placements.keys().filter(hold => @is_on(hold, route)).sorted()
}

// Every route, with its holds sorted by name.
pub fn Ledger.routes(self) -> Map<Name, List<Name>> {
  claim every route: Name {
    every hold: Name { lists(result, route, hold) == @is_on(hold, route) }
  }

  claim every _, holds in result { not holds.is_empty() }

  var routes = Map<Name, List<Name>>()
  placed = @placements.keys().sorted()
  for at, hold in placed {
    invariant every name: Name {
      every other: Name {
        lists(routes, name, other) == (placed[..at].has(other) and @is_on(other, name))
      }
    }

    its_routes = @placements[hold].routes.keys()
    for done, route in its_routes {
      invariant every name: Name {
        every other: Name {
          is_done = placed[..at].has(other) or (other == hold and its_routes[..done].has(name))
          lists(routes, name, other) == (is_done and @is_on(other, name))
        }
      }

      routes.get_or_insert(route, []).push(hold)
    }
  }

  routes
}

// Returns what the hold would cover at that spot, or fails if it can't go there.
fn Ledger.clear_outline(self, hold: Name, spot: Spot) -> Outline fails Refusal {
  claim succeeds == @fits(hold, spot)
  claim if succeeds {
    result == @footprints[hold].outline_at(@walls[spot.wall].bolts[spot.bolt], spot.angle)
  }

  claim if fails Refusal(refusal) { @is_explained_by(refusal, hold, spot) }

  @check_known(hold, spot)
  outline = @footprints[hold].outline_at(@walls[spot.wall].bolts[spot.bolt], spot.angle)
  @check_clear(hold, spot, outline)
  outline
}

// Fails if any other hold has that spot's bolt, or overlaps the outline on its wall.
fn Ledger.check_clear(self, hold: Name, spot: Spot, outline: Outline) fails Refusal {
  claim succeeds
    == every other, placed in @placements { other == hold or not placed.blocks(spot, outline) }

  claim if fails Refusal(refusal) {
    refusal is :blocked(named) and every other: Name {
      named.has(other)
        == (other != hold
          and @placements.get(other) is some(placed)
          and placed.blocks(spot, outline))
    }
  }

  var in_the_way = List<Text>()
  for other, placed in @placements {
    if placed.blocks(spot, outline) and other != hold { in_the_way.push(other) }
  }

  if not in_the_way.is_empty() { fail :blocked(in_the_way) }
}

fn Ledger.check_known(self, hold: Name, spot: Spot) fails Refusal {
  claim succeeds == @knows(hold, spot)
  claim if fails Refusal(refusal) { @is_explained_by(refusal, hold, spot) }

  if not @footprints.has(hold) { fail :unknown_hold(hold) }
  wall = @walls.get(spot.wall) else fail :unknown_wall(spot.wall)
  if not wall.bolts.has(spot.bolt) { fail :unknown_bolt(spot.wall, spot.bolt) }
}

// No point of a wall is under two holds.
pub proof fn no_point_is_under_two_holds(ledger: Ledger, hold: Name, other: Name) {
  require hold != other, ledger.placements.has(hold), ledger.placements.has(other)

  spec a = ledger.placements[hold]
  spec b = ledger.placements[other]
  claim if a.spot.wall == b.spot.wall { not a.outline.shares_a_point_with(b.outline) }

  overlap_is_a_common_point(a.outline, b.outline)
}

// Another hold is in the way just if it's on that wall, and has the bolt or a point in common.
pub proof fn in_the_way_is_a_collision(ledger: Ledger, other: Name, hold: Name, spot: Spot) {
  require hold != other, ledger.knows(hold, spot), ledger.placements.has(other)

  spec placed = ledger.placements[other]
  spec bolt = ledger.walls[spot.wall].bolts[spot.bolt]
  claim if ledger.footprints[hold].outline_at(bolt, spot.angle) returns outline {
    collides = placed.spot.bolt == spot.bolt or placed.outline.shares_a_point_with(outline)
    ledger.is_in_the_way(other, hold, spot) == (placed.spot.wall == spot.wall and collides)
  }

  if ledger.footprints[hold].outline_at(bolt, spot.angle) returns outline {
    overlap_is_a_common_point(placed.outline, outline)
  }
}

// The terms that the claims use.

spec fn Ledger.knows(self, hold: Name, spot: Spot) -> Bool {
  @footprints.has(hold) and @walls.has(spot.wall) and @walls[spot.wall].bolts.has(spot.bolt)
}

spec fn Ledger.is_in_the_way(self, other: Name, hold: Name, spot: Spot) -> Bool {
  placed = @placements.get(other) else return false
  if other == hold or placed.spot.wall != spot.wall or not @knows(hold, spot) { return false }
  outline = @footprints[hold].outline_at(@walls[spot.wall].bolts[spot.bolt], spot.angle)
  placed.spot.bolt == spot.bolt or placed.outline.overlaps(outline)
}

spec fn Ledger.fits(self, hold: Name, spot: Spot) -> Bool {
  @knows(hold, spot) and every other, _ in @placements { not @is_in_the_way(other, hold, spot) }
}

// Both holds are up on one wall, and would overlap if the second had that footprint.
spec fn Ledger.would_overlap(self, other: Name, hold: Name, footprint: Footprint) -> Bool {
  placed = @placements.get(other) else return false
  spot = @placements.get(hold)?.spot else return false
  if other == hold or placed.spot.wall != spot.wall { return false }
  placed.outline.overlaps(footprint.outline_at(@walls[spot.wall].bolts[spot.bolt], spot.angle))
}

spec fn Ledger.has_room_for(self, hold: Name, footprint: Footprint) -> Bool {
  every other, _ in @placements { not @would_overlap(other, hold, footprint) }
}

// What the refusal says is true. One that's for a collision names all the holds in the way, and no
// others.
spec fn Ledger.is_explained_by(self, refusal: Refusal, hold: Name, spot: Spot) -> Bool {
  match refusal {
    :blocked(named) => @knows(hold, spot)
      and every other: Name { named.has(other) == @is_in_the_way(other, hold, spot) }
    :unknown_hold(name) => name == hold and not @footprints.has(hold)
    :unknown_wall(name) => name == spot.wall and not @walls.has(spot.wall)
    :unknown_bolt(wall, bolt) => wall == spot.wall
      and bolt == spot.bolt
      and @walls.has(spot.wall)
      and not @walls[spot.wall].bolts.has(spot.bolt)
    else => false
  }
}

spec fn Ledger.differs_only_in(self, hold: Name, before: Ledger) -> Bool {
  identical(@walls, before.walls)
    and identical(@footprints, before.footprints)
    and every other: Name {
      other == hold or identical(@placements.get(other), before.placements.get(other))
    }
}

spec fn Ledger.differs_only_in_wall(self, wall: Name, before: Ledger) -> Bool {
  identical(@footprints, before.footprints)
    and identical(@placements, before.placements)
    and every other: Name {
      other == wall or identical(@walls.get(other), before.walls.get(other))
    }
}

spec fn Ledger.differs_only_in_footprint(self, hold: Name, before: Ledger) -> Bool {
  identical(@walls, before.walls)
    and identical(@placements, before.placements)
    and every other: Name {
      other == hold or @footprints.get(other) == before.footprints.get(other)
    }
}

// Every hold, even that one, is in storage or in the same spot on the same routes, as it was.
spec fn Ledger.differs_only_in_shape(self, hold: Name, before: Ledger) -> Bool {
  identical(@walls, before.walls)
    and @placements.get(hold)?.spot == before.placements.get(hold)?.spot
    and identical(@placements.get(hold)?.routes, before.placements.get(hold)?.routes)
    and every other: Name {
      other == hold
        or (@footprints.get(other) == before.footprints.get(other)
          and identical(@placements.get(other), before.placements.get(other)))
    }
}

spec fn Ledger.has_nothing_on(self, wall: Name) -> Bool {
  every _, placed in @placements { placed.spot.wall != wall }
}

spec fn Ledger.is_moved(self, hold: Name, spot: Spot, before: Ledger) -> Bool {
  now = @placements.get(hold) else return false
  was = before.placements.get(hold) else return false
  now.spot == spot and identical(now.routes, was.routes) and @differs_only_in(hold, before)
}

// Every hold that's up now was up before, in the same spot, and no wall or footprint has changed.
spec fn Ledger.has_moved_nothing(self, before: Ledger) -> Bool {
  identical(@walls, before.walls)
    and identical(@footprints, before.footprints)
    and every hold, now in @placements {
      before.placements.get(hold) is some(was) and was.spot == now.spot
    }
}

spec fn lists(routes: Map<Name, List<Name>>, route: Name, hold: Name) -> Bool {
  routes.get(route) is some(holds) and holds.has(hold)
}
