// Finds room for a hold that's blocked where it asked to go.
part of ledger

// How far a hold may be shifted: to another bolt in a straight line, and in its angle either way.
pub data Leeway { within: Distance = 0, swing: Swing = 0 }

pub type Distance = Millimeters where it >= 0, "can't be negative"
pub type Swing = Degrees where 0 <= it <= 180, "must be from 0 to 180"

const turn_step: Degrees = 5

// A bolt of the wall, with its place in the wall's list and the square of how far away it is.
data NearBolt { name: Name, listed: Int, distance: Int }

// A way to shift a hold. Its turn is a count of steps, counterclockwise.
data Shift { distance: Int, steps: Int, listed: Int }

// The nearest bolt wins, then the smallest turn, the bolt that's listed first, and
// counterclockwise.
fn Shift.beats(self, other: Shift) -> Bool {
  (@distance, @steps.abs(), @listed, -@steps)
    < (other.distance, other.steps.abs(), other.listed, -other.steps)
}

// The best spot that's free for a stored hold, of those that the leeway allows.
fn Ledger.find_room(self, hold: Name, asked: Spot, leeway: Leeway) -> Spot? {
  wall = @walls[asked.wall]
  neighbors = @placements_on(asked.wall)
  most_steps = leeway.swing.units / turn_step.units

  var best: (Shift, Spot)? = none
  for bolt in wall.bolts_near(asked.bolt, leeway.within) {
    // These two save trying every angle.
    if best is some((leader, _)) and leader.distance < bolt.distance { continue }
    if neighbors.any(placed => placed.spot.bolt == bolt.name) { continue }

    for steps in -most_steps..most_steps + 1 {
      shift = Shift { distance: bolt.distance, steps, listed: bolt.listed }
      if best is some((leader, _)) and not shift.beats(leader) { continue }

      // An angle that's too large to record is no use.
      angle = asked.angle.checked_add(turn_step * steps) else continue
      outline = @footprints[hold].outline_at(wall.bolts[bolt.name], angle)
      if not neighbors.any(placed => placed.outline.overlaps(outline)) {
        best = (shift, Spot { wall: asked.wall, bolt: bolt.name, angle })
      }
    }
  }

  best?.1
}

fn Ledger.placements_on(self, wall: Name) -> List<read Placement> {
  from self

  var found = List<read Placement>()
  for _, placed in @placements {
    if placed.spot.wall == wall { found.push(placed) }
  }

  found
}

// The bolts that are at most that far from this one, nearest first.
fn Wall.bolts_near(self, bolt: Name, within: Distance) -> List<NearBolt> {
  center = @bolts[bolt]
  var near = List<NearBolt>()
  for listed, name in @bolts.keys() {
    across = @bolts[name].x.units - center.x.units
    up = @bolts[name].y.units - center.y.units
    distance = across * across + up * up
    if distance <= i128(within.units) * within.units {
      near.push(NearBolt { name, listed, distance })
    }
  }

  near.sort_by(each => each.distance)
  near
}
