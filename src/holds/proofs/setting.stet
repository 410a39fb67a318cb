// Why what's found for one line of a plan stays true as the other lines' holds go up.
part of ledger

// Adding holds never makes room.
proof fn no_room_appears(before: Ledger, now: Ledger, route: Name, hold: Name, spot: Spot) {
  require now.keeps(route, before)
  claim if now.fits(hold, spot) { before.fits(hold, spot) }

  prove every other, _ in before.placements {
    before.is_in_the_way(other, hold, spot) == now.is_in_the_way(other, hold, spot)
  }
}

proof fn search_stays_true(
  before: Ledger,
  now: Ledger,
  route: Name,
  request: Request,
  leeway: Leeway,
) {
  require now.keeps(route, before)
  claim if before.is_well_shifted(request, leeway) { now.is_well_shifted(request, leeway) }
  claim if before.has_no_room(request, leeway) { now.has_no_room(request, leeway) }

  prove every spot: Spot {
    if now.fits(request.hold, spot) { before.fits(request.hold, spot) }
  } by {
    no_room_appears(before, now, route, request.hold, spot)
  }
}

proof fn outcome_stays_true(
  before: Ledger,
  now: Ledger,
  route: Name,
  added: Name,
  plan: [Request],
  at: Int,
  outcome: Refusal?,
) {
  require now.only_adds_hold(route, added, before), 0 <= at < plan.size
  require before.is_outcome_of_line(route, plan, at, outcome), plan[at].hold != added
  claim now.is_outcome_of_line(route, plan, at, outcome)

  no_room_appears(before, now, route, plan[at].hold, plan[at].spot)
}

// Holds that were all up at once can't block each other.
proof fn own_line_is_accepted(
  original: Ledger,
  draft: Ledger,
  route: Name,
  plan: [Request],
  at: Int,
  outcome: Refusal?,
) {
  require original.is_described_by(route, plan), draft.has_moved_nothing(original)
  require 0 <= at < plan.size, draft.is_outcome_of_line(route, plan, at, outcome)
  claim outcome is none

  prove original.fits(plan[at].hold, plan[at].spot)
  prove every other, _ in draft.placements {
    draft.is_in_the_way(other, plan[at].hold, plan[at].spot)
      == original.is_in_the_way(other, plan[at].hold, plan[at].spot)
  }

  prove draft.fits(plan[at].hold, plan[at].spot)
}
