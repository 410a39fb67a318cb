// The command that drives the library in holds/. Each run makes one change to a ledger file, or
// lists what's in it.
must only panic explicitly

import cli
import io
import system
import ./command_line { Command, Options, Remove }
import ./holds/footprint { BadFootprint, Footprint }
import ./holds/ledger { Ledger, Leeway, Name, Spot, Wall }
import ./holds/plans { BadPlan, Request }
import ./holds/refusal { Refusal, RefusedPlan }
import ./holds/storage { Damaged }
import ./holds/units { Position }
import ./ledger_file
import ./names { LookAlike }
import ./report

// Every write goes through `io.update`, which takes turns with other runs and replaces a file
// whole.
claim never uses files except [files.read, io.update]

fn read_bolt(argument: Str) -> (Name, Position) fails cli.Error {
  (name, some(position)) = argument.cut_last('=') else fail malformed_bolt()
  (names.read_new(:bolt, name), Position.read(position) else fail malformed_bolt())
}

fn malformed_bolt() -> cli.Error {
  cli.invalid(
    "holds",
    "BOLTS must be NAME=X,Y, in millimeters up to 1000000, with at most 2 decimal places",
  )
}

// Returns what to tell the user.
fn run(command: Command, path: Path) -> Text {
  match command {
    :add_wall(name, arguments) => {
      wall = names.read_new(:wall, name)
      bolts = arguments.map(argument => read_bolt(argument))
      ledger_file.change(path, (edit ledger) => {
        names.check_look_alikes([wall], ledger.walls.keys())
        names.check_look_alikes(bolts.map(((bolt, _)) => bolt), [])
        ledger.add_wall(wall, Wall(bolts))
        "added wall {wall}, with {bolts.size.with_noun("bolt", "bolts")}\n"
      })
    }
    :add_hold(name, corners) => {
      hold = names.read_new(:hold, name)
      ledger_file.change(path, (edit ledger) => {
        names.check_look_alikes([hold], ledger.footprints.keys())
        ledger.add_hold(hold, Footprint(corners))
        report.hold(ledger, hold)
      })
    }
    :remeasure(hold, corners) => ledger_file.change(path, (edit ledger) => {
      ledger.remeasure(hold, Footprint(corners))
      report.hold(ledger, hold)
    })
    :place(hold, wall, bolt, place) => ledger_file.change(path, (edit ledger) => {
      names.check_routes(:route_option, place.routes, ledger.routes().keys())
      ledger.place(hold, Spot { wall, bolt, angle: place.angle }, place.routes[0])
      for route in place.routes[1..] { ledger.share(hold, route) }
      report.hold(ledger, hold)
    })
    :turn(hold, angle) => ledger_file.change(path, (edit ledger) => {
      ledger.turn(hold, angle)
      report.hold(ledger, hold)
    })
    :move(hold, wall, bolt, move) => ledger_file.change(path, (edit ledger) => {
      angle = move.angle else ledger.placement(hold).spot.angle
      ledger.move(hold, Spot { wall, bolt, angle })
      report.hold(ledger, hold)
    })
    :share(hold, route) => ledger_file.change(path, (edit ledger) => {
      names.check_routes(:route, [route], ledger.routes().keys())
      ledger.share(hold, route)
      report.hold(ledger, hold)
    })
    :remove(hold, Remove { routes: [] }) => ledger_file.change(path, (edit ledger) => {
      routes = report.routes_of(ledger.placement(hold))
      ledger.remove(hold)
      "{hold}: in storage, and no longer on {routes}\n"
    })
    :remove(hold, Remove { routes }) => ledger_file.change(path, (edit ledger) => {
      // This comes first, or a release could take the hold down and hide the real mistake.
      for route in routes {
        if not ledger.placement(hold).routes.has(route) { fail Refusal.not_on_route(hold, route) }
      }

      for route in Set.of(routes) { ledger.release(hold, route) }
      report.hold(ledger, hold)
    })
    :take_down(route) => ledger_file.change(path, (edit ledger) => {
      holds = ledger.holds_on(route)
      ledger.take_down(route)
      holds.map(hold => report.hold(ledger, hold)).join("")
    })
    :set(route, file, set) => {
      plan = read_plan(file.path())
      leeway = Leeway { within: set.within, swing: set.swing }
      if set.is_trial {
        ledger_file.rehearse(path, (edit ledger) => set_route(edit ledger, route, plan, leeway))
      } else {
        ledger_file.change(path, (edit ledger) => set_route(edit ledger, route, plan, leeway))
      }
    }
    :forget_wall(wall) => ledger_file.change(path, (edit ledger) => {
      ledger.forget_wall(wall)
      "forgot wall {wall}\n"
    })
    :forget_hold(hold) => ledger_file.change(path, (edit ledger) => {
      ledger.forget_hold(hold)
      "forgot hold {hold}\n"
    })
    :plan(route) => plans.encode(plans.of_route(ledger_file.load(path), route))
    :holds => report.holds(ledger_file.load(path))
    :routes => report.routes(ledger_file.load(path))
    :walls => report.walls(ledger_file.load(path))
  }
}

fn set_route(edit ledger: Ledger, route: Name, plan: [Request], leeway: Leeway) -> Text {
  names.check_routes(:route, [route], ledger.routes().keys())
  old_holds = ledger.holds_on(route)
  ledger.set_route(route, plan, leeway)
  left = old_holds.filter(hold => not ledger.is_on(hold, route))
  plan.map(request => report.planned_hold(ledger, request)).join("")
    + left.map(hold => report.hold(ledger, hold)).join("")
}

// This has another exit code than a ledger that can't be read.
data UnreadablePlan { error: io.Error }

fn read_plan(path: Path) -> List<Request> {
  plans.decode(io.read(path) catch error { fail UnreadablePlan { error } })
}

fn report_error(exit_code: u8, message: Str) -> u8 {
  io.report(exit_code, "holds: {system.unquoted_line(message)}")
}

fn main() -> u8 {
  options = cli.read<Options>("holds") catch e { return cli.report(e) }
  path: Path = if options.ledger is some(file) { file.path() } else { "holds.json" }
  output = run(options.command, path) catch failure {
    return match failure {
      Refusal(refusal) => report_error(1, "refused: {refusal}")
      BadFootprint(problem) => report_error(1, "refused: {problem}")
      LookAlike(twins) => report_error(1, "refused: {twins}")
      RefusedPlan(refused) => {
        for line in refused.failures { _ = report_error(1, "refused: {line}") }
        1
      }
      cli.Error(error) => cli.report(error)
      BadPlan(problem) => report_error(2, "{problem}")
      UnreadablePlan(plan) => report_error(2, "{plan.error}")
      Damaged(damage) => report_error(3, "the ledger is damaged: {damage}")
      io.Error(error) => report_error(3, "{error}")
    }
  }

  // `lines` would drop a byte order mark from the start of the first name.
  if output.strip_suffix("\n") is some(text) {
    for line in text.split('\n') { Console.print(line) }
  }

  0
}
