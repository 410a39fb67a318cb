// Runs random changes to routes through the real command, and compares what it lists with a plain
// model. The library's claims can't see a command that drops an argument or makes the wrong call.
import server/scenarios { CommandResult, run_command }
import ./harness { in_empty_folder }

// Each hold has a bolt of the same name, so none is ever in the way. Both lists are in order.
type Hold = crimp | jug
type Route = blue | green | pink | red | white

type Step =
  | place(Hold, Route, more: List<Route>)
  | share(Hold, Route)
  | remove(Hold, List<Route>)
  | take_down(Route)

fn route_options(routes: [Route]) -> Text { routes.map(route => " --route {route.name}").join("") }

fn Step.arguments(self) -> Text {
  match self {
    :place(hold, route, more) =>
      "place {hold.name} cave {hold.name} --route {route.name}{route_options(more)}"
    :share(hold, route) => "share {hold.name} {route.name}"
    :remove(hold, routes) => "remove {hold.name}{route_options(routes)}"
    :take_down(route) => "take-down {route.name}"
  }
}

data Model { uses: List<(Route, Hold)> = [] }

fn Model.is_up(self, hold: Hold) -> Bool { @uses.any(use => use.1 == hold) }

// Returns false if the step should be refused.
fn Model.apply(edit self, step: Step) -> Bool {
  match step {
    :place(hold, route, more) => {
      if @is_up(hold) { return false }
      @uses.push((route, hold))
      for other in more { @uses.push((other, hold)) }
    }
    :share(hold, route) => {
      if not @is_up(hold) { return false }
      @uses.push((route, hold))
    }
    :remove(hold, routes) => {
      if not @is_up(hold) or not routes.all(route => @uses.has((route, hold))) { return false }
      @uses.retain(use => use.1 != hold or not (routes.is_empty() or routes.has(use.0)))
    }
    :take_down(route) => {
      if not @uses.any(use => use.0 == route) { return false }
      @uses.retain(use => use.0 != route)
    }
  }

  true
}

fn Model.listing(self) -> Text {
  var lines = ""
  for route in Route.all {
    holds = Hold.all.filter(hold => @uses.has((route, hold))).map(hold => Text(hold.name))
    if not holds.is_empty() { lines.add("{route.name}: {holds.join(", ")}\n") }
  }

  lines
}

test "each route has just the holds that the commands gave it" (
  first: [(Hold, Route, List<Route>); 2],
  later: [Step; 6],
) with scenarios {
  set_time_limit(120s)
  in_empty_folder(() => {
    _ = run_command("add-wall cave crimp=0,0 jug=100,0")
    for hold in Hold.all { _ = run_command("add-hold {hold.name} -5,-5 5,-5 0,5") }

    var model = Model {}
    for step in first.map(((hold, route, more)) => Step.place(hold, route, more)) + later {
      expect run_command(step.arguments()).exit_code == if model.apply(step) { 0 } else { 1 }
      expect run_command("routes") == CommandResult { stdout: model.listing() }
    }
  })
}
