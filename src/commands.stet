// Carries out each command, and returns what to tell the user.
import io
import ./command_line { Command, Move, Place, SetRoute }
import ./holds/footprint { Footprint }
import ./holds/ledger { Ledger, Leeway, Name, Spot, Wall }
import ./holds/plans { Request }
import ./holds/refusal { Refusal }
import ./holds/units { Degrees, Position }
import ./ledger_file { change, load, rehearse }
import ./names
import ./report

// The path is that of the ledger's file.
pub fn run(command: Command, path: Path) -> Text {
  match command {
    :add_wall(wall, bolts) => add_wall(path, wall, bolts)
    :add_hold(hold, corners) => add_hold(path, hold, corners)
    :remeasure(hold, corners) => remeasure(path, hold, corners)
    :place(hold, wall, bolt, options) => place(path, hold, wall, bolt, options)
    :turn(hold, angle) => turn(path, hold, angle)
    :move(hold, wall, bolt, options) => move(path, hold, wall, bolt, options)
    :share(hold, route) => share(path, hold, route)
    :remove(hold, options) if options.routes.is_empty() => remove(path, hold)
    :remove(hold, options) => release(path, hold, options.routes)
    :take_down(route) => take_down(path, route)
    :set(route, file, options) => set(path, route, read_plan(file.path()), options)
    :forget_wall(wall) => forget_wall(path, wall)
    :forget_hold(hold) => forget_hold(path, hold)
    :plan(route) => plans.encode(plans.of_route(load(path), route))
    :holds => report.holds(load(path))
    :routes => report.routes(load(path))
    :walls => report.walls(load(path))
  }
}

fn add_wall(path: Path, name: Name, arguments: [Text]) -> Text {
  wall = names.read_new(:wall, "WALL", name)
  bolts = arguments.map(argument => command_line.read_bolt(argument))
  change(path, (edit ledger) => {
    names.check_look_alikes([wall], ledger.walls.keys())
    names.check_look_alikes(bolts.map(((bolt, _)) => bolt), [])
    ledger.add_wall(wall, Wall(bolts))
    report.added_wall(wall, bolts.size)
  })
}

fn add_hold(path: Path, name: Name, corners: List<Position>) -> Text {
  hold = names.read_new(:hold, "HOLD", name)
  change(path, (edit ledger) => {
    names.check_look_alikes([hold], ledger.footprints.keys())
    ledger.add_hold(hold, Footprint(corners))
    report.hold(ledger, hold)
  })
}

fn remeasure(path: Path, hold: Name, corners: List<Position>) -> Text {
  change(path, (edit ledger) => {
    ledger.remeasure(hold, Footprint(corners))
    report.hold(ledger, hold)
  })
}

fn place(path: Path, hold: Name, wall: Name, bolt: Name, options: Place) -> Text {
  change(path, (edit ledger) => {
    check_new_routes(ledger, "--route", options.routes)
    ledger.place(hold, Spot { wall, bolt, angle: options.angle }, options.routes[0])
    for route in options.routes[1..] { ledger.share(hold, route) }
    report.hold(ledger, hold)
  })
}

// A command may name a new route or an old one, and only the ledger can say which names are new.
fn check_new_routes(ledger: Ledger, label: Literal, routes: [Name]) {
  in_use = ledger.routes().keys()
  unknown = routes.filter(route => not in_use.has(route))
  new_routes = unknown.map(route => names.read_new(:route, label, route))
  names.check_look_alikes(new_routes, in_use)
}

fn turn(path: Path, hold: Name, angle: Degrees) -> Text {
  change(path, (edit ledger) => {
    ledger.turn(hold, angle)
    report.hold(ledger, hold)
  })
}

fn move(path: Path, hold: Name, wall: Name, bolt: Name, options: Move) -> Text {
  change(path, (edit ledger) => {
    angle = options.angle else ledger.placement(hold).spot.angle
    ledger.move(hold, Spot { wall, bolt, angle })
    report.hold(ledger, hold)
  })
}

fn share(path: Path, hold: Name, route: Name) -> Text {
  change(path, (edit ledger) => {
    check_new_routes(ledger, "ROUTE", [route])
    ledger.share(hold, route)
    report.hold(ledger, hold)
  })
}

fn remove(path: Path, hold: Name) -> Text {
  change(path, (edit ledger) => {
    message = report.removed_hold(hold, ledger.placement(hold))
    ledger.remove(hold)
    message
  })
}

// Takes the hold off just those routes, for `remove --route`.
fn release(path: Path, hold: Name, routes: [Name]) -> Text {
  change(path, (edit ledger) => {
    // This comes first, or a release could take the hold down and hide the real mistake.
    for route in routes {
      if not ledger.placement(hold).routes.has(route) { fail Refusal.not_on_route(hold, route) }
    }

    for route in Set.of(routes) { ledger.release(hold, route) }
    report.hold(ledger, hold)
  })
}

fn take_down(path: Path, route: Name) -> Text {
  change(path, (edit ledger) => {
    holds = ledger.holds_on(route)
    ledger.take_down(route)
    report.each_hold(ledger, holds)
  })
}

fn set(path: Path, route: Name, plan: [Request], options: SetRoute) -> Text {
  leeway = Leeway { within: options.within, swing: options.swing }
  if options.is_trial {
    rehearse(path, (edit ledger) => apply_plan(edit ledger, route, plan, leeway))
  } else {
    change(path, (edit ledger) => apply_plan(edit ledger, route, plan, leeway))
  }
}

fn apply_plan(edit ledger: Ledger, route: Name, plan: [Request], leeway: Leeway) -> Text {
  check_new_routes(ledger, "ROUTE", [route])
  old_holds = ledger.holds_on(route)
  ledger.set_route(route, plan, leeway)
  left = old_holds.filter(hold => not ledger.is_on(hold, route))
  report.planned_holds(ledger, plan) + report.each_hold(ledger, left)
}

// This has another exit code than a ledger that can't be read.
pub data UnreadablePlan { error: io.Error }

fn read_plan(path: Path) -> List<Request> {
  plans.decode(io.read(path) catch error { fail UnreadablePlan { error } })
}

fn forget_wall(path: Path, wall: Name) -> Text {
  change(path, (edit ledger) => {
    ledger.forget_wall(wall)
    report.forgot_wall(wall)
  })
}

fn forget_hold(path: Path, hold: Name) -> Text {
  change(path, (edit ledger) => {
    ledger.forget_hold(hold)
    report.forgot_hold(hold)
  })
}
