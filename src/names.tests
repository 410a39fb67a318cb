// Tries the command's rules for names. The helpers that several rules share come first, and then
// each rule has a heading, with its own helpers and tests below it.
import server/scenarios { CommandResult, read_file, run_command, write_file }
import ./harness {
  edit_ledger, in_empty_folder, prints, read_ledger, refused, rejected, run_all, with_gym,
  with_ledger, write_ledger,
}
import ./holds/ledger { Ledger, Spot, Wall }
import ./holds/footprint { Footprint }
import ./holds/storage
import ./holds/units { Position }

const triangle = "-5,-5 5,-5 0,5"

const setup: List<Text> = [
  "add-wall cave a=0,0 b=100,0",
  "add-hold jug -5,-5 5,-5 0,5",
  "add-hold crimp -5,-5 5,-5 0,5",
  "place jug cave a --route red",
]

// What names are drawn from: the characters that mean something to a command line, a plan, a
// listing or a rule for names.
table Piece       | text: Str {
  letter          | "x"
  comma           | ","
  equals          | "="
  dash            | "-"
  space           | " "
  no_break_space  | "\u{a0}"
  byte_order_mark | "\u{feff}"
  line_break      | "\n"
}

type Pieces = List<Piece> where it.size <= 4

type NamePieces = Pieces where Name.of(joined(it)) is not none

fn joined(pieces: [Piece]) -> Text { pieces.map(piece => piece.text).join("") }

// Rule: a new name shows something, and has no space at either end.

test "a new name can't begin or end with a space of any kind" with scenarios {
  name = each("\u{a0}", "red\u{a0}", "\u{3000}red")
  with_gym(setup, () => {
    for command in [
      "add-wall '{name}' a=0,0",
      "add-wall roof '{name}=0,0'",
      "add-hold '{name}' -5,-5 5,-5 0,5",
      "place crimp cave b --route '{name}'",
      "share jug '{name}'",
    ] {
      expect run_command(command).exit_code == 2
    }
  })
}

test "a new name has to show something" with scenarios {
  name = each("\u{200b}", "\u{feff} \u{ad}")
  with_gym(setup, () => { expect run_command("share jug '{name}'").exit_code == 2 })
}

test "a name that no ledger could have gets the same reason wherever it's given" with scenarios {
  reason = "can't be empty, have a space at either end or have control characters"
  with_gym(setup, () => {
    expect run_command("add-wall 'roof ' a=0,0") == rejected("WALL: {reason}")
    expect run_command("add-wall roof 'a =0,0'") == rejected("BOLTS: {reason}")
    expect run_command("share jug 'red '") == rejected("ROUTE: {reason}")
    write_file("plan.tsv", "jug \tcave\ta\t0\n")
    expect run_command("set red plan.tsv").stderr == "holds: line 1: a name {reason}\n"
  })
}

test "of all bad names, only a route's and a look-alike wait for the ledger to be read"
    with scenarios {
  with_ledger("not a ledger", () => {
    expect run_command("add-wall 'roof\u{a0}' a=0,0").exit_code == 2
    expect run_command("add-wall roof 'a\u{a0}=0,0'").exit_code == 2
    expect run_command("add-hold 'jug\u{a0}' {triangle}").exit_code == 2
    expect run_command("share jug 'red\u{a0}'").exit_code == 3
    expect run_command("add-wall roof a=0,0 'a\u{200b}=1,1'").exit_code == 3
  })
}

test "a new route's bad name is reported before any refusal" with scenarios {
  reason = "can't be invisible or have a space at either end"
  with_gym(setup, () => {
    write_file("plan.tsv", "pinch\tcave\ta\t0\n")
    expect run_command("set 'red\u{a0}' plan.tsv") == rejected("ROUTE: {reason}")
    expect run_command("place jug cave a --route 'red\u{200b}' --route 'red\u{a0}'")
      == rejected("--route: {reason}")
    expect run_command("--ledger new.json share jug 'red\u{a0}'") == rejected("ROUTE: {reason}")
    expect read_file("new.json") is none
  })
}

// Rule: a new bolt's name has no =.

const several_bolts = "BOLTS: a name can't have =, so give each bolt as its own argument"

test "several bolts in one argument are rejected" with scenarios {
  gap = each(" ", "\u{a0}", "\n")
  with_gym(setup, () => {
    expect run_command("add-wall roof 'A1=0,0{gap}A2=100,0{gap}A3=200,0'")
      == rejected(several_bolts)
    expect run_command("add-wall roof 'A1=0,0{gap}A2=100,0{gap}'") == rejected(several_bolts)
  })
}

test "a bolt's position is blamed only if it's at fault" with scenarios {
  with_gym(setup, () => {
    expect run_command("add-wall roof A1=0,0 'A2\u{a0}=100,0'")
      == rejected("BOLTS: can't be invisible or have a space at either end")
    for bolt in ["A2", "A2=", "A2=100", "A2=100,0.001"] {
      expect run_command("add-wall roof A1=0,0 {bolt}") == rejected(
        "BOLTS must be NAME=X,Y, in millimeters up to 1000000, with at most 2 decimal places"
      )
    }
  })
}

test "a bolt is listed as one bolt, and its name is otherwise judged as a wall's" (pieces: Pieces)
    with scenarios {
  set_time_limit(120s)
  name = joined(pieces)
  in_empty_folder(() => {
    as_wall = run_command("--ledger other.json add-wall -- '{name}' a=0,0")
    as_bolt = run_command("add-wall -- roof a=0,0 '{name}=1,1'")
    if name.has('=') {
      expect as_bolt == rejected(several_bolts)
    } else {
      expect as_bolt.exit_code == as_wall.exit_code
      expect as_bolt.stderr == as_wall.stderr.replace("WALL", "BOLTS")
    }

    expect run_command("walls").stdout.count("=") == if as_bolt.exit_code == 0 { 2 } else { 0 }
  })
}

// Rule: a new hold's or route's name has no comma.

test "a new route or hold can't have a comma" with scenarios {
  with_gym(setup, () => {
    expect run_command("place crimp cave b --route 'red, blue'")
      == rejected("--route: can't have a comma")
    expect run_command("add-hold 'crimp, small' {triangle}") == rejected("HOLD: can't have a comma")
  })
}

test "a new hold or route reads as one name in a list, and is otherwise judged as a wall is" (
  pieces: NamePieces,
) with scenarios {
  set_time_limit(120s)
  name = joined(pieces)
  with_gym(setup, () => {
    as_wall = run_command("add-wall -- '{name}' a=0,0")
    before = read_ledger() else panic("the gym was saved")
    write_file("plan.tsv", "crimp\tcave\tb\t0\n")
    for (label, command) in [
      ("HOLD", "add-hold -- '{name}' {triangle}"),
      ("--route", "place crimp cave b '--route={name}'"),
      ("--route", "place crimp cave b --route red '--route={name}'"),
      ("ROUTE", "share -- jug '{name}'"),
      ("ROUTE", "set -- '{name}' plan.tsv"),
    ] {
      write_ledger(before)
      outcome = run_command(command)
      if name.has(',') {
        expect outcome == rejected("{label}: can't have a comma")
      } else {
        expect outcome.exit_code == as_wall.exit_code
        expect outcome.stderr == as_wall.stderr.replace("WALL", label)
      }

      expect (read_ledger() != before) == (outcome.exit_code == 0)
    }
  })
}

test "a wall or a bolt may have a comma, and all but a bolt may have =" with scenarios {
  with_gym(setup, () => {
    expect run_command("add-wall 'a=b, c' 1,2=0,0").exit_code == 0
    expect run_command("add-hold size=S {triangle}").exit_code == 0
    expect run_command("place size=S 'a=b, c' 1,2 --route grade=6a").exit_code == 0
  })
}

// Rule: a new name doesn't look like another of its kind.

test "a hold can't be recorded twice under names that look the same" with scenarios {
  with_gym(setup, () => {
    expect run_command("add-hold 'jug\u{200b}' -5,-5 5,-5 0,5")
      == refused([`jug\u{200b} looks just like jug, which is spelled differently`])
  })
}

test "an accent that's typed another way doesn't start a second route" with scenarios {
  with_gym(setup, () => {
    _ = run_command("share jug d\u{e9}vers")
    expect run_command("place crimp cave a --route de\u{301}vers")
      == refused([`de\u{301}vers looks just like d\u{e9}vers, which is spelled differently`])
  })
}

// Each takes the first name, and then tries to give out the second beside it.
type Use = wall | bolt | hold | placed_route | shared_route | two_routes

fn Use.commands(self, first: Str, second: Str) -> List<Text> {
  match self {
    :wall => ["add-wall '{first}' a=0,0", "add-wall '{second}' a=0,0"]
    :bolt => ["add-wall roof '{first}=0,0' '{second}=1,1'"]
    :hold => ["add-hold '{first}' {triangle}", "add-hold '{second}' {triangle}"]
    :placed_route => ["share jug '{first}'", "place crimp cave b --route '{second}'"]
    :shared_route => ["place crimp cave b --route '{first}'", "share jug '{second}'"]
    :two_routes => ["place crimp cave b --route '{first}' --route '{second}'"]
  }
}

fn expect_second_name(use: Use, first: Str, second: Str, is_accepted: Bool) {
  commands = use.commands(first, second)
  with_gym(setup, () => {
    run_all(commands[..commands.size - 1])
    before = read_ledger()
    expect run_command(commands[commands.size - 1]).exit_code == if is_accepted { 0 } else { 1 }
    expect (read_ledger() != before) == is_accepted
  })
}

table Unseen         | text: Str {
  nothing            | ""
  soft_hyphen        | "\u{ad}"
  zero_width_space   | "\u{200b}"
  joiner             | "\u{200d}"
  word_joiner        | "\u{2060}"
  variation_selector | "\u{fe0f}"
  byte_order_mark    | "\u{feff}"
  tag                | "\u{e0041}"
}

table Gap  | text: Str {
  space    | " "
  doubled  | "  "
  no_break | "\u{a0}"
  narrow   | "\u{202f}"
}

// One of the ways to write what a reader sees as "le dé".
data Spelling { unseen: [Unseen; 4], gap: Gap, has_separate_accent: Bool }

fn Spelling.written(self) -> Text {
  [a, b, c, d] = @unseen
  ending = if @has_separate_accent { "e{d.text}\u{301}" } else { "\u{e9}{d.text}" }
  "{a.text}l{b.text}e{@gap.text}{c.text}d{ending}"
}

test "no two names of one kind look the same" (use: Use, a: Spelling, b: Spelling) with scenarios {
  set_time_limit(120s)
  if a.written() != b.written() {
    expect_second_name(use, a.written(), b.written(), is_accepted: false)
  }
}

test "a name that looks different is accepted, in any script" with scenarios {
  (first, second) = each(
    ("Blue", "blue"),
    ("le dé", "le de"),
    ("le dé", "ledé"),
    ("V2", "V²"),
    ("🧗\u{200d}♀\u{fe0f}", "🧗\u{200d}♂\u{fe0f}"),
    ("می\u{200c}رود", "赤\u{3000}一"),
  )

  expect_second_name(each(Use.all), first, second, is_accepted: true)
}

// Rule: a name that the ledger has can be used, even if it couldn't be new.

test "a route that ends in a no-break space can be taken down" with scenarios {
  with_gym(setup, () => {
    edit_ledger("\"red\"", "\"red\u{a0}\"")
    expect run_command("take-down 'red\u{a0}'") == prints(["jug: in storage"])
  })
}

test "a route that ends in a no-break space can be set and added to" with scenarios {
  with_gym(setup, () => {
    edit_ledger("\"red\"", "\"red\u{a0}\"")
    write_file("plan.tsv", "jug\tcave\ta\t0\n")
    for command in [
      "set 'red\u{a0}' plan.tsv",
      "share jug 'red\u{a0}'",
      "place crimp cave b --route 'red\u{a0}'",
    ] {
      expect run_command(command).exit_code == 0
    }

    expect run_command("routes").stdout == "red\u{a0}: crimp, jug\n"
  })
}

test "a ledger that already has names that look the same can still be used" with scenarios {
  with_gym(setup, () => {
    edit_ledger("\"red\"", "\"red\",\"red\u{200b}\"")
    expect run_command("place crimp cave b --route red --route 'red\u{200b}'").exit_code == 0
    expect run_command("take-down 'red\u{200b}'").exit_code == 0
    expect run_command("routes").stdout == "red: crimp, jug\n"
  })
}

test "a name that begins with a byte order mark is listed with it" with scenarios {
  in_empty_folder(() => {
    expect run_command("add-hold '\u{feff}jug' {triangle}").exit_code == 0
    expect run_command("holds").stdout == "\u{feff}jug: in storage\n"
  })
}

test "several names that couldn't be new are used together" with scenarios {
  square = `"outline":["-10,-10","10,-10","10,10","-10,10"]`
  saved = `{"walls":{"cave":{"A1":"0,0","A2=B2":"100,0","A3":"200,0"}},`
    + `"holds":{"crimp, small":{`
    + square
    + `},"jug":{`
    + square
    + `,"placed":{"wall":"cave","bolt":"A1","angle":0,"routes":["green, gold","red\u00a0"]}}}}`
  crimp = "crimp, small: wall cave, bolt A2=B2, 0 degrees, on green, gold, red\u{a0}\n"
  with_ledger(saved, () => {
    write_file("plan.tsv", "crimp, small\tcave\tA2=B2\t0\n")
    expect run_command("place 'crimp, small' cave A2=B2 --route 'red\u{a0}' --route 'green, gold'")
      == CommandResult { stdout: crimp }
    expect run_command("set 'red\u{a0}' plan.tsv")
      == CommandResult { stdout: "{crimp}jug: wall cave, bolt A1, 0 degrees, on green, gold\n" }
  })
}

// The library gives that one name to a wall, a bolt, a hold and the route that the jug is on.
fn save_gym_with(name: Name) {
  var ledger = Ledger()
  ledger.add_wall(name, Wall([(name, Position { x: 0, y: 0 }), ("b", Position { x: 100, y: 0 })]))
  footprint =
    Footprint([Position { x: -5, y: -5 }, Position { x: 5, y: -5 }, Position { x: 0, y: 5 }])
  ledger.add_hold(name, footprint)
  ledger.add_hold("jug", footprint)
  ledger.place("jug", Spot { wall: name, bolt: "b" }, name)
  write_ledger(storage.encode(ledger))
}

test "every command can use any name that a ledger has" (pieces: NamePieces) with scenarios {
  set_time_limit(120s)
  name: Name = joined(pieces)
  in_empty_folder(() => {
    save_gym_with(name)
    spot = "'{name}' '{name}'"
    placed = CommandResult { stdout: "{name}: wall {name}, bolt {name}, 0 degrees, on {name}\n" }
    expect run_command("place '--route={name}' -- '{name}' {spot}") == placed
    expect run_command("remove jug '--route={name}'").stdout == "jug: in storage\n"
    write_file("plan.tsv", run_command("plan -- '{name}'").stdout)
    for command in [
      "set --try -- '{name}' plan.tsv",
      "set -- '{name}' plan.tsv",
      "share -- '{name}' '{name}'",
      "move -- '{name}' {spot}",
      "turn -- '{name}' 0",
      "remeasure -- '{name}' {triangle}",
    ] {
      expect run_command(command) == placed
    }

    expect run_command("share -- '{name}' red").exit_code == 0
    for command in ["take-down", "remove", "forget-hold", "forget-wall"] {
      expect run_command("{command} -- '{name}'").exit_code == 0
    }
  })
}
