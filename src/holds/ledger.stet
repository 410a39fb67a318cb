// The ledger of a gym's walls, its holds, and where each hold is bolted. This file has its data and
// the rules that it always keeps, and its parts have the rest.
pub module

part name, wall                     // what it's made of
part inventory, placing, routes     // the changes to one wall, hold or route, and the listings
part setting, room, proofs/setting  // setting a whole route from a plan
part terms, theorems                // what the claims mean

import ./footprint { Footprint }
import ./geometry { Outline, overlap_is_a_common_point, overlap_is_mutual }
import ./plans { Request }
import ./refusal { FailedLine, Refusal, RefusedPlan }
import ./units { Degrees, Millimeters, Position, whole_turn }

// The routes that share a hold share its one Placement, so they can't disagree about where it is.
pub type Placement { pub readonly spot: Spot, pub readonly routes: Set<Name>, outline: Outline }

pub type Ledger {
  pub readonly walls: Map<Name, Wall> = Map(),
  pub readonly footprints: Map<Name, Footprint> = Map(),  // for every hold, placed or not
  pub readonly placements: Map<Name, Placement> = Map(),  // by hold, so none can be in two places
}
  // Each placed hold is on a real bolt, and the outline that's kept for it is never stale.
  claim every hold, placed in @placements {
    @footprints.has(hold)
      and @walls.has(placed.spot.wall)
      and @walls[placed.spot.wall].bolts.has(placed.spot.bolt)
      and placed.outline == @footprints[hold].outline_at(
        @walls[placed.spot.wall].bolts[placed.spot.bolt],
        placed.spot.angle,
      )
  }

  // No two holds on a wall overlap or share a bolt.
  claim every hold, a in @placements {
    every other, b in @placements {
      if hold != other and a.spot.wall == b.spot.wall {
        a.spot.bolt != b.spot.bolt and not a.outline.overlaps(b.outline)
      }
    }
  }

  // Every placed hold is on a route.
  claim every _, placed in @placements { not placed.routes.is_empty() }

pub fn Ledger.new() -> Ledger { Ledger {} }

// Where the hold is. It fails for a hold that isn't on a wall.
pub fn Ledger.placement(self, hold: Name) -> read Placement fails Refusal {
  if not @footprints.has(hold) { fail :unknown_hold(hold) }
  @placements.get(hold) else fail :not_placed(hold)
}

// Where the spot's bolt is. It's inline so that each caller has to show that the ledger has it.
internal inline fn Ledger.bolt_position(self, spot: Spot) -> Position {
  @walls[spot.wall].bolts[spot.bolt]
}
