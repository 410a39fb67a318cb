// The command line. The comments on its commands and options are the text of `--help`.
import cli
import ./holds/ledger { Distance, Name, Swing }
import ./holds/units { Degrees, Position }
import ./names

// Tracks the climbing holds on a gym's walls. Positions are X,Y in millimeters, and angles are in
// degrees, counterclockwise. Both can have two decimal places.
pub data Options {
  ledger: cli.File?,  // the ledger's file, in place of holds.json
  command: Command,
}

pub type Command =
  | add_wall(wall: Name, bolts: Bolts)  // record a wall, with each bolt as NAME=X,Y
  // record a hold's outline, with its bolt hole at 0,0
  | add_hold(hold: Name, corners: List<Position>)
  // replace a hold's outline, and leave the hold where it is
  | remeasure(hold: Name, corners: List<Position>)
  | place(hold: Name, wall: Name, bolt: Name, Place)  // bolt a hold on for a route
  | turn(hold: Name, angle: Degrees)  // set a hold's angle
  | move(hold: Name, wall: Name, bolt: Name, Move)  // move a hold to a bolt on any wall
  | share(hold: Name, route: Name)  // add a placed hold to another route
  | remove(hold: Name, Remove)  // take a hold off its wall, and all of its routes
  | take_down(route: Name)  // take down a route, leaving the holds that others use
  // give a route just a plan's holds
  // Each line has a hold, wall, bolt, angle and optionally `exact`, with tabs between.
  | set(route: Name, file: cli.File, SetRoute)
  | forget_wall(wall: Name)  // drop the record of an empty wall
  | forget_hold(hold: Name)  // drop the record of a hold that's in storage
  | plan(route: Name)        // print a route's plan, with a line for each hold
  | holds                    // list every hold, and where it is
  | routes                   // list each route's holds
  | walls                    // list each wall's bolts

pub data Place {
  routes: Routes,      // a route that it's for, which may be a new one
  angle: Degrees = 0,  // how far to turn it
}

pub data Move {
  angle: Degrees?,  // a new angle, in place of the one that it has
}

pub data Remove {
  routes: List<Name>,  // take it off just this route, and leave it up if another uses it
}

pub data SetRoute {
  within: Distance = 0,  // how far a blocked hold may go to another bolt
  swing: Swing = 0,      // how far a blocked hold may turn either way, in steps of 5
  is_trial: Bool,        // say what would happen, and save nothing
}

pub Options is cli.Cli { ledger as "--ledger FILE", command as "COMMAND" }
pub Place is cli.Cli { routes as "--route NAME", angle as "--angle DEGREES" }
pub Move is cli.Cli { angle as "--angle DEGREES" }
pub Remove is cli.Cli { routes as "--route NAME" }

pub SetRoute is cli.Cli {
  within as "--within MM", swing as "--swing DEGREES", is_trial as "--try"
}

pub type Routes = List<Name> where it.size > 0
pub type Bolts = List<Text> where it.size > 0

// Reads one of `add-wall`'s BOLTS, such as A1=0,100.
pub fn read_bolt(argument: Str) -> (Name, Position) fails cli.Error {
  (name, some(position)) = argument.cut_last('=') else fail malformed_bolt()
  (names.read_new(:bolt, "BOLTS", name), Position.read(position) else fail malformed_bolt())
}

fn malformed_bolt() -> cli.Error {
  cli.invalid(
    "holds",
    "BOLTS must be NAME=X,Y, in millimeters up to 1000000, with at most 2 decimal places",
  )
}
