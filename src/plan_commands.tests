// Tries `plan` and `set` through the real main, on a simulated machine.
import server/scenarios {
  CommandResult, check_all_or_nothing, check_concurrent, run_command, write_file,
}
import ./harness {
  edit_ledger, in_empty_folder, prints, read_ledger, refused, run_all, with_gym, write_ledger,
}

const square = "-10,-10 10,-10 10,10 -10,10"

// Two rows of three bolts, 100 mm apart. Only the pinch is up, in the middle of the lower row.
const setup: List<Text> = [
  "add-wall cave A1=0,0 A2=100,0 A3=200,0 B1=0,100 B2=100,100 B3=200,100",
  "add-hold 'big jug' -10,-10 10,-10 10,10 -10,10",
  "add-hold crimp -10,-10 10,-10 10,10 -10,10",
  "add-hold pinch -10,-10 10,-10 10,10 -10,10",
  "add-hold rail -10,-10 150,-10 150,10 -10,10",
  "place pinch cave A2 --route blue",
]

test "a plan is sorted by wall name, then lowest bolt, then leftmost" with scenarios {
  with_gym(setup, () => {
    run_all([
      "add-wall arch top=-5,900",
      "add-hold sloper {square}",
      "add-hold pocket {square}",
      "place 'big jug' cave B1 --route red --angle -22.5",
      "place crimp cave A3 --route red --angle 400",
      "share pinch red",
      "place sloper arch top --route red",
      "place pocket cave A1 --route green",
    ])

    expect run_command("plan red") == prints([
      "sloper\tarch\ttop\t0",
      "pinch\tcave\tA2\t0",
      "crimp\tcave\tA3\t400",
      "big jug\tcave\tB1\t-22.5",
    ])
  })
}

test "an unknown route has no plan" with scenarios {
  with_gym(setup, () => {
    expect run_command("plan red") == refused(["there's no route named red"])
  })
}

// Runs `set` with and without --try, which have to say the same. Only a success may be saved.
fn set(route: Str, plan: Str, options: Str = "") -> CommandResult {
  write_file("plan.tsv", plan)
  before = read_ledger()
  tried = run_command("set '{route}' plan.tsv {options} --try")
  expect read_ledger() == before
  expect run_command("set '{route}' plan.tsv {options}") == tried
  if tried.exit_code != 0 { expect read_ledger() == before and tried.stdout == "" }

  tried
}

test "a route is set, printed, and set again with two holds swapped" with scenarios {
  with_gym(setup, () => {
    expect set(
      "red",
      "crimp\tcave\tB1\t22.5\r\n\r\nbig jug\tcave\tA3\t0\r\npinch\tcave\tA2\t360\r\n",
    )
      == prints([
        "crimp: wall cave, bolt B1, 22.5 degrees, on red",
        "big jug: wall cave, bolt A3, 0 degrees, on red",
        "pinch: wall cave, bolt A2, 0 degrees, on blue, red",
      ])
    expect run_command("plan red")
      == prints(["pinch\tcave\tA2\t0", "big jug\tcave\tA3\t0", "crimp\tcave\tB1\t22.5"])
    expect set("red", "crimp\tcave\tA3\t0\nbig jug\tcave\tB1\t-90\n") == prints([
      "crimp: wall cave, bolt A3, 0 degrees, on red",
      "big jug: wall cave, bolt B1, -90 degrees, on red",
      "pinch: wall cave, bolt A2, 0 degrees, on blue",
    ])
    expect set("red", "rail\tcave\tB1\t0") == prints([
      "rail: wall cave, bolt B1, 0 degrees, on red",
      "big jug: in storage",
      "crimp: in storage",
    ])
  })
}

test "every failed line is reported, and the route keeps its old holds" with scenarios {
  with_gym(setup, () => {
    run_all(["share pinch green", "place crimp cave B3 --route red"])
    expect set(
      "red",
      "rail\tcave\tA1\t0\npinch\tcave\tA3\t0\n\nrail\troof\tA1\t0\njug\tcave\tB1\t0",
    )
      == refused([
        "line 1: pinch is in the way",
        "line 2: pinch is in use on blue, green, at wall cave, bolt A2, 0 degrees",
        "line 4: rail is listed twice",
        "line 5: there's no hold named jug",
      ])
  })
}

test "a line's unknown wall or bolt is reported before its hold being in use" with scenarios {
  with_gym(setup, () => {
    run_all(["remove pinch", "place pinch cave A2 --angle 90 --route green --route blue"])
    expect set("red", "pinch\tcave\tZ9\t0\n") == refused(["line 1: wall cave has no bolt named Z9"])
    expect set("red", "pinch\troof\tA2\t0\n") == refused(["line 1: there's no wall named roof"])
    expect set("red", "pinch\tcave\tA3\t0\n")
      == refused(["line 1: pinch is in use on blue, green, at wall cave, bolt A2, 90 degrees"])
  })
}

// The command saves a hold's routes in order, so only an edited ledger has them out of order.
test "the routes that a hold is in use on are sorted, however the ledger lists them"
    with scenarios {
  with_gym(setup, () => {
    edit_ledger(`["blue"]`, `["green","blue"]`)
    expect set("red", "pinch\tcave\tA3\t0\n")
      == refused(["line 1: pinch is in use on blue, green, at wall cave, bolt A2, 0 degrees"])
  })
}

test "a hold that's turned to fit says what it asked for" with scenarios {
  with_gym(setup, () => {
    plan = "rail\tcave\tA1\t0\n"
    expect set("red", plan, "--swing 14.99") == refused(["line 1: pinch is in the way"])
    expect set("red", plan, "--within 100 --swing 30")
      == prints(["rail: wall cave, bolt A1, 15 degrees, on red (asked for bolt A1, 0 degrees)"])
    expect set("red", "rail\tcave\tA1\t-363.5", "--swing 180") == prints([
      "rail: wall cave, bolt A1, -373.5 degrees, on red (asked for bolt A1, -363.5 degrees)",
    ])
  })
}

test "a hold goes to the nearest bolt that's left, unless it's exact" with scenarios {
  with_gym(setup, () => {
    blocked = "crimp\tcave\tB1\t0\n\nbig jug\tcave\tA2\t0\texact\npinch\tcave\tA3\t0\n"
    expect set("red", blocked, "--within 100") == refused([
      "line 3: pinch is in the way",
      "line 4: pinch is in use on blue, at wall cave, bolt A2, 0 degrees",
    ])

    near = "big jug\tcave\tA2\t0\ncrimp\tcave\tA1\t0\n"
    expect set("red", near, "--within 99.99") == refused(["line 1: pinch is in the way"])
    expect set("red", near, "--within 100") == prints([
      "big jug: wall cave, bolt A3, 0 degrees, on red (asked for bolt A2, 0 degrees)",
      "crimp: wall cave, bolt A1, 0 degrees, on red",
    ])
  })
}

test "a bad option exits with 2" with scenarios {
  with_gym(setup, () => {
    for option in [
      "--within -0.01",
      "--within 0.001",
      "--within far",
      "--swing -5",
      "--swing 180.01",
      "--swing 0.125",
    ] {
      expect set("red", "crimp\tcave\tB1\t0", option).exit_code == 2
    }
  })
}

test "a plan that's malformed, empty or unreadable exits with 2" with scenarios {
  with_gym(setup, () => {
    expect set("red", "crimp\tcave\tB1\t0\nbig jug\tcave\tA1\t0.125\n") == CommandResult {
      exit_code: 2,
      stderr: "holds: line 2: the angle must be a number with at most 2 decimal places\n",
    }

    expect set("blue", "\n\r\n")
      == CommandResult { exit_code: 2, stderr: "holds: the plan has no holds\n" }
    expect run_command("set red lost.tsv")
      == CommandResult { exit_code: 2, stderr: "holds: \"lost.tsv\": no such file or folder\n" }
  })
}

test "a plan that was saved from a spreadsheet is set" with scenarios {
  with_gym(setup, () => {
    sheet = "crimp\tcave\tA3\t15\texact\t\r\n\t\t\t\t\t\r\nbig jug\tcave\tA2\t0\t\t\r\n"
    expect set("red", sheet, "--within 100") == prints([
      "crimp: wall cave, bolt A3, 15 degrees, on red",
      "big jug: wall cave, bolt A1, 0 degrees, on red (asked for bolt A2, 0 degrees)",
    ])
    expect set("red", "crimp\tcave\tA3\t15\t\n\t\t\t\t\npinch\tcave\tA2\t0\t\texact\n")
      == CommandResult {
        exit_code: 2,
        stderr: "holds: line 3: only the word exact may follow the angle\n",
      }
  })
}

test "a route's name is checked as it is for place" with scenarios {
  plan = "crimp\tcave\tB1\t0"
  with_gym(setup, () => {
    expect set("blue\u{200b}", plan)
      == refused([`blue\u{200b} looks just like blue, which is spelled differently`])
    for name in ["", "\u{200b}", "red\u{a0}"] { expect set(name, plan).exit_code == 2 }
  })
}

test "a trial says the same of a missing or damaged ledger" with scenarios {
  plan = "crimp\tcave\tB1\t0"
  in_empty_folder(() => {
    expect set("red", plan) == refused(["line 1: there's no hold named crimp"])
    write_ledger("not a ledger")
    expect set("red", plan).exit_code == 3
  })
}

test "setting a route from its printed plan leaves the file as it was" with scenarios {
  with_gym(setup, () => {
    run_all([
      "add-hold '\u{feff}sloper' {square}",
      "place '\u{feff}sloper' cave A1 --route red --angle -400.25",
      "place rail cave B1 --route red",
      "share pinch red",
    ])

    before = read_ledger()
    expect set("red", run_command("plan red").stdout).exit_code == 0
    expect read_ledger() == before
  })
}

test "a plan and another command at once act as if one ran after the other" with scenarios {
  set_time_limit(120s)
  other = each("set green green.tsv", "take-down blue", "move pinch cave B1", "plan red")
  with_gym(setup, () => {
    write_file("red.tsv", "crimp\tcave\tB1\t0\npinch\tcave\tA2\t0")
    write_file("green.tsv", "big jug\tcave\tA1\t0\nrail\tcave\tB1\t0")
    check_concurrent("set red red.tsv", other, reads: ["holds"])
  })
}

test "whatever fails, a plan is set whole or not at all" with scenarios {
  with_gym(setup, () => {
    write_file("plan.tsv", "crimp\tcave\tA2\t0\nrail\tcave\tB1\t0")
    check_all_or_nothing("set blue plan.tsv", reads: ["holds"])
  })
}
