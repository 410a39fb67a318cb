// Sets a whole route from a plan.
part of ledger

// Makes the route, new or old, have just the plan's holds. All those that fit where they ask go up
// first. Then each one that was blocked looks for room, unless it's exact.
pub fn Ledger.set_route(edit self, route: Name, plan: [Request], leeway: Leeway = Leeway {})
    fails RefusedPlan {
  var draft = copy self
  draft.take_down(route) catch _ {}  // A new route has nothing to give up.
  refusals = draft.put_all_as_asked(route, plan)

  var failures = List<FailedLine>()
  for at, request in plan {
    reason = refusals[at] else continue
    if reason is :blocked(_) and not request.is_exact and draft.shift(route, request, leeway) {
      continue
    }

    failures.push(FailedLine { line: request.line, reason })
  }

  if not failures.is_empty() { fail RefusedPlan { failures } }
  self = draft
}

// Returns why each line was refused, or none for one whose hold is now on the route.
fn Ledger.put_all_as_asked(edit self, route: Name, plan: [Request]) -> List<Refusal?> {
  var refusals = List<Refusal?>(), listed = Set<Name>()
  for request in plan {
    if listed.has(request.hold) {
      refusals.push(:listed_twice(request.hold))
      continue
    }

    listed.add(request.hold)
    @put_as_asked(route, request.hold, request.spot) catch refusal {
      refusals.push(refusal)
      continue
    }

    refusals.push(none)
  }

  refusals
}

// Places a stored hold, or shares one that's already up at that spot.
fn Ledger.put_as_asked(edit self, route: Name, hold: Name, spot: Spot) fails Refusal {
  placed = @placements.get(hold) else return @place(hold, spot, route)
  @check_known(hold, spot)
  if not placed.spot.matches(spot) {
    routes = placed.routes.keys().map(name => Text(name))
    fail :in_use(hold, routes, placed.spot.wall, placed.spot.bolt, placed.spot.angle)
  }

  @share(hold, route)
}

// Places a stored hold in the best spot that the leeway allows. Returns false if there's no room.
fn Ledger.shift(edit self, route: Name, request: Request, leeway: Leeway) -> Bool {
  spot = @find_room(request.hold, request.spot, leeway) else return false
  @place(request.hold, spot, route) catch _ { panic("a stored hold fits where there's room") }
  true
}
