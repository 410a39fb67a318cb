// Sets a whole route from a plan.
part of ledger

// Makes the route, new or old, have just the plan's holds.
pub fn Ledger.set_route(edit self, route: Name, plan: [Request]) fails RefusedPlan {
  var draft = copy self
  draft.take_down(route) catch _ {}  // A new route has nothing to give up.
  refusals = draft.put_all_as_asked(route, plan)

  var failures = List<FailedLine>()
  for at, request in plan {
    reason = refusals[at] else continue
    failures.push(FailedLine { line: request.line, reason })
  }

  if not failures.is_empty() { fail RefusedPlan { failures } }
  self = draft
}

// Returns why each line was refused, or none for one whose hold is now on the route.
fn Ledger.put_all_as_asked(edit self, route: Name, plan: [Request]) -> List<Refusal?> {
  var refusals = List<Refusal?>(), listed = Set<Name>()
  for request in plan {
    if listed.has(request.hold) {
      refusals.push(:listed_twice(request.hold))
      continue
    }

    listed.add(request.hold)
    @put_as_asked(route, request.hold, request.spot) catch refusal {
      refusals.push(refusal)
      continue
    }

    refusals.push(none)
  }

  refusals
}

// Places a stored hold, or shares one that's already up at that spot.
fn Ledger.put_as_asked(edit self, route: Name, hold: Name, spot: Spot) fails Refusal {
  placed = @placements.get(hold) else return @place(hold, spot, route)
  @check_known(hold, spot)
  if not placed.spot.matches(spot) {
    routes = placed.routes.keys().map(name => Text(name))
    fail :in_use(hold, routes, placed.spot.wall, placed.spot.bolt, placed.spot.angle)
  }

  @share(hold, route)
}
