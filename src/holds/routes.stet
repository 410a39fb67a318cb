// Changes and lists the routes that placed holds are on.
part of ledger

// Adds a placed hold to a route, which may be a new one, or one that has it already.
pub fn Ledger.share(edit self, hold: Name, route: Name) fails Refusal {
  claim succeeds == (old @placements).has(hold)
  claim if fails { identical(self, old self) }
  claim @differs_only_in_placement(hold, old self) and @has_moved_nothing(old self)
  claim if succeeds {
    every name: Name {
      @is_on(hold, name) == (name == route or (old self).is_on(hold, name))
    }
  }

  _ = @placement(hold)
  @placements[hold].routes.add(route)
}

// Takes a hold off one route. It comes off its wall too, unless another route uses it.
pub fn Ledger.release(edit self, hold: Name, route: Name) fails Refusal {
  claim succeeds == (old self).is_on(hold, route)
  claim if fails { identical(self, old self) }
  claim @differs_only_in_placement(hold, old self) and @has_moved_nothing(old self)
  claim every name: Name {
    @is_on(hold, name) == (name != route and (old self).is_on(hold, name))
  }

  if not @placement(hold).routes.has(route) { fail :not_on_route(hold, route) }
  edit routes = @placements[hold].routes
  routes.swap_remove(route)
  if routes.is_empty() { @placements.swap_remove(hold) }
}

// Takes down a route. The holds that other routes use stay where they are.
pub fn Ledger.take_down(edit self, route: Name) fails Refusal {
  claim succeeds == any _, placed in old @placements { placed.routes.has(route) }
  claim if fails { identical(self, old self) }
  claim @has_moved_nothing(old self)
  claim every hold: Name {
    every name: Name {
      @is_on(hold, name) == (name != route and (old self).is_on(hold, name))
    }
  }

  if not @placements.any((_, placed) => placed.routes.has(route)) { fail :unknown_route(route) }
  for _, edit placed in @placements { placed.routes.swap_remove(route) }
  @placements.retain((_, placed) => not placed.routes.is_empty())
}

pub fn Ledger.is_on(self, hold: Name, route: Name) -> Bool {
  @placements.get(hold) is some(placed) and placed.routes.has(route)
}

// The route's holds, sorted by name. A route exists for as long as it has any.
pub fn Ledger.holds_on(self, route: Name) -> List<Name> {
  claim every hold: Name { result.has(hold) == @is_on(hold, route) }
  claim result.all_distinct(hold => hold)

  @placements.keys().filter(hold => @is_on(hold, route)).sorted()
}

// Every route, with its holds sorted by name.
pub fn Ledger.routes(self) -> Map<Name, List<Name>> {
  claim every route: Name {
    every hold: Name { lists(result, route, hold) == @is_on(hold, route) }
  }

  claim every _, holds in result { not holds.is_empty() }

  var routes = Map<Name, List<Name>>()
  placed = @placements.keys().sorted()
  for at, hold in placed {
    invariant every name: Name {
      every other: Name {
        lists(routes, name, other) == (placed[..at].has(other) and @is_on(other, name))
      }
    }

    its_routes = @placements[hold].routes.keys()
    for done, route in its_routes {
      invariant every name: Name {
        every other: Name {
          is_done = placed[..at].has(other) or (other == hold and its_routes[..done].has(name))
          lists(routes, name, other) == (is_done and @is_on(other, name))
        }
      }

      routes.get_or_insert(route, []).push(hold)
    }
  }

  routes
}
