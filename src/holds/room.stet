// Finds room for a hold that's blocked where it asked to go.
part of ledger

// How far a hold may be shifted: to another bolt in a straight line, and in its angle either way.
pub data Leeway { within: Distance = 0, swing: Swing = 0 }

pub type Distance = Millimeters where it >= 0, "can't be negative"
pub type Swing = Degrees where 0 <= it <= 180, "must be from 0 to 180"

const turn_step: Degrees = 5

// A bolt of the wall, with its place in the wall's list. The distance that's squared here and below
// is from the bolt that was asked for, in hundredths of a millimeter.
data NearBolt { name: Name, listed: Int, distance_squared: Int }

// The best that a hold can do on one bolt. Its turn is in hundredths of a degree, either way.
data Choice { spot: Spot, distance_squared: Int, turn: Int, listed: Int }

fn Choice.beats(self, other: Choice) -> Bool {
  (@distance_squared, @turn, @listed) < (other.distance_squared, other.turn, other.listed)
}

// The best spot that's free for a stored hold, of those that the leeway allows.
fn Ledger.find_room(self, hold: Name, asked: Spot, leeway: Leeway) -> Spot? {
  proved require @knows(hold, asked), not @placements.has(hold)
  claim if result is some(found) { @allows(leeway, asked, found) and @fits(hold, found) }
  claim every spot: Spot {
    if @allows(leeway, asked, spot) and @fits(hold, spot) {
      result is some(found) and not @prefers(asked, spot, found)
    }
  }

  neighbors = @placements_on(asked.wall)
  near = @walls[asked.wall].bolts_near(asked.bolt, leeway.within)
  var best: Choice? = none
  for at, bolt in near {
    invariant if best is some(leader) {
      @allows(leeway, asked, leader.spot)
        and @fits(hold, leader.spot)
        and leader.turn == (leader.spot.angle.units - asked.angle.units).abs()
        and any i in 0..at {
          near[i].name == leader.spot.bolt
            and near[i].distance_squared == leader.distance_squared
            and near[i].listed == leader.listed
        }
    }

    invariant every i in 0..at {
      every spot: Spot {
        if spot.bolt == near[i].name and @allows(leeway, asked, spot) and @fits(hold, spot) {
          best is some(leader) and not @prefers(asked, spot, leader.spot)
        }
      }
    }

    // No angle could make up for being farther away.
    if best is some(leader) and leader.distance_squared < bolt.distance_squared { continue }

    spot =
      @turn_to_fit(hold, Spot { ..asked, bolt: bolt.name }, leeway.swing, neighbors) else continue
    turn = (spot.angle - asked.angle).units.abs()
    choice = Choice { spot, distance_squared: bolt.distance_squared, turn, listed: bolt.listed }
    if best is some(leader) and not choice.beats(leader) { continue }
    best = choice
  }

  best?.spot
}

// Stays on the bolt, and takes the smallest turn that fits. A tie goes counterclockwise.
fn Ledger.turn_to_fit(
  self,
  hold: Name,
  start: Spot,
  swing: Swing,
  neighbors: [read Placement],
) -> Spot? {
  proved require @knows(hold, start), not @placements.has(hold), @has_just(neighbors, start.wall)
  claim if result is some(found) { swings_to(start, swing, found) and @fits(hold, found) }
  claim every spot: Spot {
    if swings_to(start, swing, spot) and @fits(hold, spot) {
      result is some(found) and not turns_better(start, spot, found)
    }
  }

  if neighbors.any(placed => placed.spot.bolt == start.bolt) { return none }
  for steps in 0..swing.units / turn_step.units + 1 {
    // No smaller turn fits.
    invariant every spot: Spot {
      if swings_to(start, swing, spot) and @fits(hold, spot) {
        (spot.angle.units - start.angle.units).abs() >= steps * turn_step.units
      }
    }

    if @turned_if_clear(hold, start, turn_step * steps, neighbors) is some(spot) { return spot }
    if steps == 0 { continue }
    if @turned_if_clear(hold, start, -turn_step * steps, neighbors) is some(spot) { return spot }
  }

  none
}

// Returns none if the hold would overlap a neighbor, or its angle would be too large to record.
fn Ledger.turned_if_clear(
  self,
  hold: Name,
  start: Spot,
  turn: Degrees,
  neighbors: [read Placement],
) -> Spot? {
  proved require @knows(hold, start), not @placements.has(hold), @has_just(neighbors, start.wall)
  proved require every placed in neighbors { placed.spot.bolt != start.bolt }
  claim if result is some(found) { is_turned(start, turn, found) and @fits(hold, found) }
  claim every spot: Spot {
    if is_turned(start, turn, spot) and @fits(hold, spot) { result == spot }
  }

  angle = try start.angle.checked_add(turn)
  outline = @footprints[hold].outline_at(@bolt_position(start), angle)
  if neighbors.any(placed => placed.outline.overlaps(outline)) { return none }
  Spot { ..start, angle }
}

// A search tries thousands of spots, so it doesn't go through the other walls' holds for each.
fn Ledger.placements_on(self, wall: Name) -> List<read Placement> {
  from self
  claim @has_just(result, wall)

  var found = List<read Placement>()
  for _, placed in @placements {
    if placed.spot.wall == wall { found.push(placed) }
  }

  found
}

// The bolts that are at most that far from this one, nearest first.
fn Wall.bolts_near(self, bolt: Name, within: Distance) -> List<NearBolt> {
  proved require @bolts.has(bolt)
  claim every each in result {
    0 <= each.listed < @bolts.size
      and @bolts.keys()[each.listed] == each.name
      and @bolts.has(each.name)
      and each.distance_squared == @distance_squared(bolt, each.name)
      and each.distance_squared <= within.units * within.units
  }

  claim every name, _ in @bolts {
    if @distance_squared(bolt, name) <= within.units * within.units {
      any each in result { each.name == name }
    }
  }

  center = @bolts[bolt]
  var near = List<NearBolt>()
  names = @bolts.keys()
  for listed, name in names {
    invariant every i in 0..listed {
      if @distance_squared(bolt, names[i]) <= within.units * within.units {
        any each in near { each.name == names[i] }
      }
    }

    across = @bolts[name].x.units - center.x.units
    up = @bolts[name].y.units - center.y.units
    distance_squared = across * across + up * up
    if distance_squared <= i128(within.units) * within.units {
      near.push(NearBolt { name, listed, distance_squared })
    }
  }

  near.sort_by(each => each.distance_squared)
  near
}

// The terms that the claims use.

spec fn Wall.distance_squared(self, a: Name, b: Name) -> Int {
  from_a = @bolts.get(a) else return 0
  to_b = @bolts.get(b) else return 0
  (to_b.x.units - from_a.x.units) * (to_b.x.units - from_a.x.units)
    + (to_b.y.units - from_a.y.units) * (to_b.y.units - from_a.y.units)
}

spec fn Wall.lists_first(self, a: Name, b: Name) -> Bool {
  (@bolts.keys().find(a) else 0) < (@bolts.keys().find(b) else 0)
}

spec fn Ledger.has_just(self, neighbors: [read Placement], wall: Name) -> Bool {
  (every _, placed in @placements {
    if placed.spot.wall == wall {
      any each in neighbors { identical(each, placed) }
    }
  })
    and every each in neighbors {
      each.spot.wall == wall and any _, placed in @placements { identical(each, placed) }
    }
}

// The turn is in hundredths of a degree. This has its own number, so a slip in `turn_step` shows.
spec fn is_multiple_of_5_degrees(turn: Int) -> Bool { turn % 500 == 0 }

spec fn is_turned(start: Spot, turn: Degrees, spot: Spot) -> Bool {
  spot.wall == start.wall
    and spot.bolt == start.bolt
    and spot.angle.units == start.angle.units + turn.units
}

spec fn swings_to(start: Spot, swing: Swing, spot: Spot) -> Bool {
  turn = spot.angle.units - start.angle.units
  spot.wall == start.wall
    and spot.bolt == start.bolt
    and is_multiple_of_5_degrees(turn)
    and turn.abs() <= swing.units
}

spec fn turns_better(start: Spot, a: Spot, b: Spot) -> Bool {
  a_turn = a.angle.units - start.angle.units
  b_turn = b.angle.units - start.angle.units
  a_turn.abs() < b_turn.abs() or (a_turn.abs() == b_turn.abs() and a_turn > b_turn)
}

// The spot is on a bolt of the same wall that's near enough, and is turned by a multiple of 5
// degrees that's small enough.
spec fn Ledger.allows(self, leeway: Leeway, asked: Spot, spot: Spot) -> Bool {
  wall = @walls.get(asked.wall) else return false
  turn = spot.angle.units - asked.angle.units
  spot.wall == asked.wall
    and wall.bolts.has(spot.bolt)
    and wall.distance_squared(asked.bolt, spot.bolt) <= leeway.within.units * leeway.within.units
    and is_multiple_of_5_degrees(turn)
    and turn.abs() <= leeway.swing.units
}

// Whether `a` is a better spot than `b`, for a hold that can't have the one that it asked for.
spec fn Ledger.prefers(self, asked: Spot, a: Spot, b: Spot) -> Bool {
  wall = @walls.get(asked.wall) else return false
  a_squared = wall.distance_squared(asked.bolt, a.bolt)
  b_squared = wall.distance_squared(asked.bolt, b.bolt)
  a_turn = a.angle.units - asked.angle.units
  b_turn = b.angle.units - asked.angle.units
  if a_squared != b_squared { return a_squared < b_squared }
  if a_turn.abs() != b_turn.abs() { return a_turn.abs() < b_turn.abs() }
  if a.bolt != b.bolt { return wall.lists_first(a.bolt, b.bolt) }
  a_turn > b_turn
}
