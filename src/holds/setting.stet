// Sets a whole route from a plan.
part of ledger

// Makes the route, new or old, have just the plan's holds. All those that fit where they ask go up
// first. Then each one that was blocked looks for room, unless it's exact.
pub fn Ledger.set_route(edit self, route: Name, plan: [Request], leeway: Leeway = Leeway {})
    fails RefusedPlan {
  claim if fails { identical(self, old self) }
  claim @spares_other_routes(route, old self)
  claim if succeeds {
    every hold: Name {
      @is_on(hold, route) == any request in plan { request.hold == hold }
    }
  }

  claim if succeeds {
    every request in plan { @is_as_asked(request) or @is_well_shifted(request, leeway) }
  }

  // A plan of the route as it stands changes nothing.
  claim if (old self).is_described_by(route, plan) { succeeds and @has_same_holds_as(old self) }

  var draft = copy self
  draft.take_down(route) catch _ {}  // A new route has nothing to give up.
  refusals = draft.put_all_as_asked(route, plan)
  prove if @is_described_by(route, plan) { draft.has_moved_nothing(self) }
  prove if @is_described_by(route, plan) {
    every i in 0..plan.size { refusals[i] is none }
  } by {
    prove every i in 0..plan.size { refusals[i] is none } by {
      own_line_is_accepted(self, draft, route, plan, i, refusals[i])
    }
  }

  failures = draft.shift_blocked(route, plan, refusals, leeway)
  if not failures.is_empty() { fail RefusedPlan { failures } }
  self = draft
}

// Returns why each line was refused, or none for one whose hold is now on the route.
fn Ledger.put_all_as_asked(edit self, route: Name, plan: [Request]) -> List<Refusal?> {
  claim @only_adds(route, plan, old self)
  claim result.size == plan.size
    and every i in 0..plan.size { @is_outcome_of_line(route, plan, i, result[i]) }
  claim every hold, now in @placements {
    (old @placements).has(hold)
      or any request in plan { request.hold == hold and request.spot == now.spot }
  }

  var refusals = List<Refusal?>(), listed = Set<Name>()
  for at, request in plan {
    invariant @only_adds(route, plan, old self)
    invariant refusals.size == at
      and every i in 0..at { @is_outcome_of_line(route, plan, i, refusals[i]) }
    invariant every hold: Name {
      listed.has(hold) == any i in 0..at { plan[i].hold == hold }
    }

    invariant every hold, now in @placements {
      (old @placements).has(hold)
        or any i in 0..at { plan[i].hold == hold and plan[i].spot == now.spot }
    }

    if listed.has(request.hold) {
      refusals.push(:listed_twice(request.hold))
      continue
    }

    listed.add(request.hold)
    prove is_first(plan, at)
    spec before = self
    @put_as_asked(route, request) catch refusal {
      refusals.push(refusal)
      continue
    }

    prove every i in 0..at { @is_outcome_of_line(route, plan, i, refusals[i]) } by {
      outcome_stays_true(before, self, route, request.hold, plan, i, refusals[i])
    }

    refusals.push(none)
  }

  refusals
}

// Places a stored hold, or shares one that's already up at that spot.
fn Ledger.put_as_asked(edit self, route: Name, request: Request) fails Refusal {
  claim @only_adds_hold(route, request.hold, old self)
  claim if succeeds { @is_on(request.hold, route) and @is_as_asked(request) }
  claim if succeeds and not (old @placements).has(request.hold) {
    @placements[request.hold].spot == request.spot
  }

  claim if fails Refusal(refusal) {
    identical(self, old self) and @is_reason_against_request(request, refusal)
  }

  Request { hold, spot, .. } = request
  placed = @placements.get(hold) else return @place(hold, spot, route)
  @check_known(hold, spot)
  if not placed.spot.matches(spot) {
    routes = placed.routes.keys().map(name => Text(name))
    fail :in_use(hold, routes, placed.spot.wall, placed.spot.bolt, placed.spot.angle)
  }

  @share(hold, route)
}

// Gives each blocked hold its turn to look for room. Returns the lines that are still refused.
fn Ledger.shift_blocked(
  edit self,
  route: Name,
  plan: [Request],
  refusals: [Refusal?],
  leeway: Leeway,
) -> List<FailedLine> {
  proved require refusals.size == plan.size
  proved require every i in 0..plan.size { @is_outcome_of_line(route, plan, i, refusals[i]) }
  claim @only_adds(route, plan, old self)
  claim if result.is_empty() {
    every request in plan {
      @is_on(request.hold, route) and (@is_as_asked(request) or @is_well_shifted(request, leeway))
    }
  }

  claim if every refusal in refusals { refusal is none } {
    result.is_empty() and identical(self, old self)
  }

  claim every failure in result {
    any i in 0..plan.size { @is_fair(failure, plan[i], refusals[i], leeway) }
  }

  var failures = List<FailedLine>()
  for at, request in plan {
    invariant every failure in failures {
      any i in 0..at { @is_fair(failure, plan[i], refusals[i], leeway) }
    }

    invariant @only_adds(route, plan, old self)
    invariant every i in at..plan.size { @is_outcome_of_line(route, plan, i, refusals[i]) }
    invariant if failures.is_empty() {
      every i in 0..at {
        @is_on(plan[i].hold, route) and (@is_as_asked(plan[i]) or @is_well_shifted(plan[i], leeway))
      }
    }

    invariant if every i in 0..at { refusals[i] is none } {
      failures.is_empty() and identical(self, old self)
    }

    reason = refusals[at] else continue
    spec before = self
    if reason is :blocked(_) and not request.is_exact and @shift(route, request, leeway) {
      prove every i in 0..at {
        if before.is_well_shifted(plan[i], leeway) { @is_well_shifted(plan[i], leeway) }
      } by {
        search_stays_true(before, self, route, plan[i], leeway)
      }

      prove every i in 0..at {
        if before.has_no_room(plan[i], leeway) { @has_no_room(plan[i], leeway) }
      } by {
        search_stays_true(before, self, route, plan[i], leeway)
      }

      continue
    }

    failures.push(FailedLine { line: request.line, reason })
  }

  failures
}

// Places a stored hold in the best spot that the leeway allows. Returns false if there's no room.
fn Ledger.shift(edit self, route: Name, request: Request, leeway: Leeway) -> Bool {
  proved require @is_blocked(request), not request.is_exact
  claim @only_adds_hold(route, request.hold, old self)
  claim if result {
    @is_on(request.hold, route) and @is_well_shifted(request, leeway)
  } else {
    identical(self, old self) and @has_no_room(request, leeway)
  }

  spot = @find_room(request.hold, request.spot, leeway) else return false
  @place(request.hold, spot, route) catch _ { panic("a stored hold fits where there's room") }
  true
}

// The terms that the claims use.

// Every other route has the same holds in the same spots, and no wall or footprint has changed.
spec fn Ledger.spares_other_routes(self, route: Name, before: Ledger) -> Bool {
  identical(@walls, before.walls)
    and identical(@footprints, before.footprints)
    and every hold: Name {
      every other: Name {
        other == route
          or (@is_on(hold, other) == before.is_on(hold, other)
            and if before.is_on(hold, other) {
              @placements[hold].spot == before.placements[hold].spot
            })
      }
    }
}

// The hold is up on that bolt and at that angle, give or take whole turns.
spec fn Ledger.is_as_asked(self, request: Request) -> Bool {
  placed = @placements.get(request.hold) else return false
  spot = placed.spot
  hundredths_in_a_turn = 36_000
  spot.wall == request.spot.wall
    and spot.bolt == request.spot.bolt
    and (spot.angle.units - request.spot.angle.units) % hundredths_in_a_turn == 0
}

// The hold isn't exact, and doesn't fit where it asked. It's in an allowed spot, and fits in no
// better one.
spec fn Ledger.is_well_shifted(self, request: Request, leeway: Leeway) -> Bool {
  placed = @placements.get(request.hold) else return false
  not request.is_exact
    and @knows(request.hold, request.spot)
    and not @fits(request.hold, request.spot)
    and @allows(leeway, request.spot, placed.spot)
    and every spot: Spot {
      if @allows(leeway, request.spot, spot) and @prefers(request.spot, spot, placed.spot) {
        not @fits(request.hold, spot)
      }
    }
}

spec fn Ledger.is_blocked(self, request: Request) -> Bool {
  @knows(request.hold, request.spot)
    and not @placements.has(request.hold)
    and not @fits(request.hold, request.spot)
}

spec fn Ledger.has_no_room(self, request: Request, leeway: Leeway) -> Bool {
  every spot: Spot {
    if @allows(leeway, request.spot, spot) { not @fits(request.hold, spot) }
  }
}

// The line fails for the reason that it was first refused, and for room only if it may have none.
spec fn Ledger.is_fair(
  self,
  failure: FailedLine,
  request: Request,
  refusal: Refusal?,
  leeway: Leeway,
) -> Bool {
  failure.line == request.line
    and refusal == failure.reason
    and if failure.reason is :blocked(_) { request.is_exact or @has_no_room(request, leeway) }
}

// The plan lists each of the route's holds once, just where it is, and no others.
pub spec fn Ledger.is_described_by(self, route: Name, plan: [Request]) -> Bool {
  (every i in 0..plan.size {
    is_first(plan, i)
      and @is_on(plan[i].hold, route)
      and @placements[plan[i].hold].spot == plan[i].spot
  })
    and every hold: Name {
      if @is_on(hold, route) {
        any request in plan { request.hold == hold }
      }
    }
}

spec fn Ledger.has_same_holds_as(self, before: Ledger) -> Bool {
  @has_moved_nothing(before) and every hold: Name {
    every route: Name { @is_on(hold, route) == before.is_on(hold, route) }
  }
}

spec fn is_first(plan: [Request], at: Int) -> Bool {
  0 <= at < plan.size and every i in 0..at { plan[i].hold != plan[at].hold }
}

// What became of this line when it asked for its own spot still holds.
spec fn Ledger.is_outcome_of_line(
  self,
  route: Name,
  plan: [Request],
  at: Int,
  outcome: Refusal?,
) -> Bool {
  request = plan.get(at) else return false
  if not is_first(plan, at) { return outcome is some(:listed_twice(_)) }
  refusal = outcome else return @is_on(request.hold, route) and @is_as_asked(request)
  @is_reason_against_request(request, refusal)
}

// The request can't be met as it stands, for that kind of reason. Unlike `is_reason_against_spot`,
// this doesn't look at the holds that a refusal names, because more may have gone up since.
spec fn Ledger.is_reason_against_request(self, request: Request, refusal: Refusal) -> Bool {
  match refusal {
    :blocked(_) => @is_blocked(request)
    :in_use(_, _, _, _, _) => @placements.has(request.hold) and not @is_as_asked(request)
    else => not @knows(request.hold, request.spot)
  }
}

// No hold has moved or left a route, and only the plan's holds have joined one, which is this one.
spec fn Ledger.only_adds(self, route: Name, plan: [Request], before: Ledger) -> Bool {
  @keeps(route, before) and every hold: Name {
    if @is_on(hold, route) {
      before.is_on(hold, route) or any request in plan { request.hold == hold }
    }
  }
}

spec fn Ledger.only_adds_hold(self, route: Name, hold: Name, before: Ledger) -> Bool {
  @keeps(route, before) and @differs_only_in_placement(hold, before)
}

spec fn Ledger.keeps(self, route: Name, before: Ledger) -> Bool {
  identical(@walls, before.walls)
    and identical(@footprints, before.footprints)
    and (every hold, was in before.placements {
      @placements.get(hold) is some(now) and now.spot == was.spot
    })
    and every hold: Name {
      every name: Name {
        if before.is_on(hold, name) {
          @is_on(hold, name)
        } else {
          name == route or not @is_on(hold, name)
        }
      }
    }
}
