// The command that drives the library in holds/. Each run makes one change to a ledger file, or
// lists what's in it.
must only panic explicitly

import cli
import io
import system
import ./holds/footprint { BadFootprint, Footprint }
import ./holds/ledger { Distance, Ledger, Leeway, Name, Spot, Swing, Wall }
import ./holds/plans { BadPlan, Request }
import ./holds/refusal { Refusal, RefusedPlan }
import ./holds/storage { Damaged }
import ./holds/units { Degrees, Position }
import ./names { LookAlike }
import ./report

// Every write goes through `io.update`, which takes turns with other runs and replaces a file
// whole.
claim never uses files except [files.read, io.update]

// Tracks the climbing holds on a gym's walls. Positions are X,Y in millimeters, and angles are in
// degrees, counterclockwise. Both can have two decimal places.
data Options {
  ledger: cli.File?,  // the ledger's file, in place of holds.json
  command: Command,
}

type Command =
  | add_wall(wall: Name, bolts: Bolts)  // record a wall, with each bolt as NAME=X,Y
  // record a hold's outline, with its bolt hole at 0,0
  | add_hold(hold: Name, corners: List<Position>)
  // replace a hold's outline, and leave the hold where it is
  | remeasure(hold: Name, corners: List<Position>)
  | place(hold: Name, wall: Name, bolt: Name, Place)  // bolt a hold on for a route
  | turn(hold: Name, angle: Degrees)  // set a hold's angle
  | move(hold: Name, wall: Name, bolt: Name, Move)  // move a hold to a bolt on any wall
  | share(hold: Name, route: Name)  // add a placed hold to another route
  | remove(hold: Name, Remove)  // take a hold off its wall, and all of its routes
  | take_down(route: Name)  // take down a route, leaving the holds that others use
  // give a route just a plan's holds
  // Each line has a hold, wall, bolt, angle and optionally `exact`, with tabs between.
  | set(route: Name, file: cli.File, SetRoute)
  | forget_wall(wall: Name)  // drop the record of an empty wall
  | forget_hold(hold: Name)  // drop the record of a hold that's in storage
  | plan(route: Name)        // print a route's plan, with a line for each hold
  | holds                    // list every hold, and where it is
  | routes                   // list each route's holds
  | walls                    // list each wall's bolts

data Place {
  routes: Routes,      // a route that it's for, which may be a new one
  angle: Degrees = 0,  // how far to turn it
}

data Move {
  angle: Degrees?,  // a new angle, in place of the one that it has
}

data Remove {
  routes: List<Name>,  // take it off just this route, and leave it up if another uses it
}

data SetRoute {
  within: Distance = 0,  // how far a blocked hold may go to another bolt
  swing: Swing = 0,      // how far a blocked hold may turn either way, in steps of 5
  is_trial: Bool,        // say what would happen, and save nothing
}

Options is cli.Cli { ledger as "--ledger FILE", command as "COMMAND" }
Place is cli.Cli { routes as "--route NAME", angle as "--angle DEGREES" }
Move is cli.Cli { angle as "--angle DEGREES" }
Remove is cli.Cli { routes as "--route NAME" }

SetRoute is cli.Cli {
  within as "--within MM", swing as "--swing DEGREES", is_trial as "--try"
}

type Routes = List<Name> where it.size > 0
type Bolts = List<Text> where it.size > 0

fn read_bolt(argument: Str) -> (Name, Position) fails cli.Error {
  (name, some(position)) = argument.cut_last('=') else fail malformed_bolt()
  (names.read_new(:bolt, name), Position.read(position) else fail malformed_bolt())
}

fn malformed_bolt() -> cli.Error {
  cli.invalid(
    "holds",
    "BOLTS must be NAME=X,Y, in millimeters up to 1000000, with at most 2 decimal places",
  )
}

// Returns what to tell the user.
fn run(command: Command, path: Path) -> Text {
  match command {
    :add_wall(name, arguments) => {
      wall = names.read_new(:wall, name)
      bolts = arguments.map(argument => read_bolt(argument))
      change(path, (edit ledger) => {
        names.check_look_alikes([wall], ledger.walls.keys())
        names.check_look_alikes(bolts.map(((bolt, _)) => bolt), [])
        ledger.add_wall(wall, Wall(bolts))
        "added wall {wall}, with {bolts.size.with_noun("bolt", "bolts")}\n"
      })
    }
    :add_hold(name, corners) => {
      hold = names.read_new(:hold, name)
      change(path, (edit ledger) => {
        names.check_look_alikes([hold], ledger.footprints.keys())
        ledger.add_hold(hold, Footprint(corners))
        report.hold(ledger, hold)
      })
    }
    :remeasure(hold, corners) => change(path, (edit ledger) => {
      ledger.remeasure(hold, Footprint(corners))
      report.hold(ledger, hold)
    })
    :place(hold, wall, bolt, place) => change(path, (edit ledger) => {
      names.check_routes(:route_option, place.routes, ledger.routes().keys())
      ledger.place(hold, Spot { wall, bolt, angle: place.angle }, place.routes[0])
      for route in place.routes[1..] { ledger.share(hold, route) }
      report.hold(ledger, hold)
    })
    :turn(hold, angle) => change(path, (edit ledger) => {
      ledger.turn(hold, angle)
      report.hold(ledger, hold)
    })
    :move(hold, wall, bolt, move) => change(path, (edit ledger) => {
      angle = move.angle else ledger.placement(hold).spot.angle
      ledger.move(hold, Spot { wall, bolt, angle })
      report.hold(ledger, hold)
    })
    :share(hold, route) => change(path, (edit ledger) => {
      names.check_routes(:route, [route], ledger.routes().keys())
      ledger.share(hold, route)
      report.hold(ledger, hold)
    })
    :remove(hold, Remove { routes: [] }) => change(path, (edit ledger) => {
      routes = report.routes_of(ledger.placement(hold))
      ledger.remove(hold)
      "{hold}: in storage, and no longer on {routes}\n"
    })
    :remove(hold, Remove { routes }) => change(path, (edit ledger) => {
      // This comes first, or a release could take the hold down and hide the real mistake.
      for route in routes {
        if not ledger.placement(hold).routes.has(route) { fail Refusal.not_on_route(hold, route) }
      }

      for route in Set.of(routes) { ledger.release(hold, route) }
      report.hold(ledger, hold)
    })
    :take_down(route) => change(path, (edit ledger) => {
      holds = ledger.holds_on(route)
      ledger.take_down(route)
      holds.map(hold => report.hold(ledger, hold)).join("")
    })
    :set(route, file, set) => {
      plan = read_plan(file.path())
      leeway = Leeway { within: set.within, swing: set.swing }
      if set.is_trial {
        rehearse(path, (edit ledger) => set_route(edit ledger, route, plan, leeway))
      } else {
        change(path, (edit ledger) => set_route(edit ledger, route, plan, leeway))
      }
    }
    :forget_wall(wall) => change(path, (edit ledger) => {
      ledger.forget_wall(wall)
      "forgot wall {wall}\n"
    })
    :forget_hold(hold) => change(path, (edit ledger) => {
      ledger.forget_hold(hold)
      "forgot hold {hold}\n"
    })
    :plan(route) => plans.encode(plans.of_route(load(path), route))
    :holds => report.holds(load(path))
    :routes => report.routes(load(path))
    :walls => report.walls(load(path))
  }
}

fn set_route(edit ledger: Ledger, route: Name, plan: [Request], leeway: Leeway) -> Text {
  names.check_routes(:route, [route], ledger.routes().keys())
  old_holds = ledger.holds_on(route)
  ledger.set_route(route, plan, leeway)
  left = old_holds.filter(hold => not ledger.is_on(hold, route))
  plan.map(request => report.planned_hold(ledger, request)).join("")
    + left.map(hold => report.hold(ledger, hold)).join("")
}

// This has another exit code than a ledger that can't be read.
data UnreadablePlan { error: io.Error }

fn read_plan(path: Path) -> List<Request> {
  plans.decode(io.read(path) catch error { fail UnreadablePlan { error } })
}

fn load(path: Path) -> Ledger { storage.decode(io.read(path)) }

// Runs take turns here, and the file is replaced whole, and only if the change succeeds.
fn change<E>(path: Path, apply: pure fn(edit Ledger) -> Text fails E) -> Text {
  // There's no message to print unless the change was saved.
  claim if succeeds { io.update returned _ }

  var message = ""
  io.update(path, contents => {
    var ledger = if contents is some(saved) { storage.decode(saved) } else { Ledger() }
    message = apply(edit ledger)
    storage.encode(ledger).into_bytes()
  })

  message
}

// Does all that `change` does, except save.
fn rehearse<E>(path: Path, apply: pure fn(edit Ledger) -> Text fails E) -> Text {
  claim never uses files except [files.read]

  var ledger = load(path) catch io.Error { reason: :missing, .. } { Ledger() }
  apply(edit ledger)
}

fn report_error(exit_code: u8, message: Str) -> u8 {
  io.report(exit_code, "holds: {system.unquoted_line(message)}")
}

fn main() -> u8 {
  options = cli.read<Options>("holds") catch e { return cli.report(e) }
  path: Path = if options.ledger is some(file) { file.path() } else { "holds.json" }
  output = run(options.command, path) catch failure {
    return match failure {
      Refusal(refusal) => report_error(1, "refused: {refusal}")
      BadFootprint(problem) => report_error(1, "refused: {problem}")
      LookAlike(twins) => report_error(1, "refused: {twins}")
      RefusedPlan(refused) => {
        for line in refused.failures { _ = report_error(1, "refused: {line}") }
        1
      }
      cli.Error(error) => cli.report(error)
      BadPlan(problem) => report_error(2, "{problem}")
      UnreadablePlan(plan) => report_error(2, "{plan.error}")
      Damaged(damage) => report_error(3, "the ledger is damaged: {damage}")
      io.Error(error) => report_error(3, "{error}")
    }
  }

  // `lines` would drop a byte order mark from the start of the first name.
  if output.strip_suffix("\n") is some(text) {
    for line in text.split('\n') { Console.print(line) }
  }

  0
}
