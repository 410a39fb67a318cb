// A wall's bolts, and the spots that they give a hold.
part of ledger

pub type Wall { pub readonly bolts: Map<Name, Position> }
  // No two bolts have the same position.
  claim every bolt, a in @bolts {
    every other, b in @bolts { bolt == other or a != b }
  }

pub fn Wall.new(bolts: [(Name, Position)]) -> Wall fails Refusal {
  claim succeeds == every j in 0..bolts.size {
    every i in 0..j { bolts[i].0 != bolts[j].0 and bolts[i].1 != bolts[j].1 }
  }

  // It has the bolts that it was given, and no others.
  claim if succeeds {
    every bolt in bolts { result.bolts.get(bolt.0) == bolt.1 }
  }

  claim if succeeds { result.bolts.size == bolts.size }

  var positions = Map<Name, Position>(), names = Map<Position, Name>()
  for at, (name, position) in bolts {
    invariant every known, _ in positions {
      any i in 0..at { bolts[i].0 == known }
    }

    invariant every known, _ in names {
      any i in 0..at { bolts[i].1 == known }
    }

    invariant every i in 0..at {
      positions.get(bolts[i].0) == bolts[i].1 and names.has(bolts[i].1)
    }

    invariant every known, place in positions { names.get(place) == known }

    if positions.put(name, position) is not none { fail :repeated_bolt(name) }
    if names.put(position, name) is some(first) { fail :same_position(first, name) }
  }

  Wall { bolts: positions }
}

// Where a hold is bolted, and how far it's turned from the way that its footprint was drawn.
pub data Spot { wall: Name, bolt: Name, angle: Degrees = 0 }

// Whether it's the same bolt and angle, give or take whole turns.
pub fn Spot.matches(self, other: Spot) -> Bool {
  @wall == other.wall
    and @bolt == other.bolt
    and @angle.units.floor_mod(whole_turn.units) == other.angle.units.floor_mod(whole_turn.units)
}
