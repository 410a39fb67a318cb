// Tries `remeasure` through the real main, on a simulated machine.
import server/scenarios {
  CommandResult, check_all_or_nothing, check_concurrent, run_command, write_file,
}
import ./harness { prints, read_ledger, refused, with_ledger }

const square = "-10,-10 10,-10 10,10 -10,10"
const long = "-10,-10 120,-10 120,10 -10,10"
const tangled = "-10,-10 30,10 30,-10 -10,10"
const pinch_line = "pinch: wall cave, bolt A2, 90 degrees, on blue, green"

// Two rows of three bolts, 100 mm apart. Only the pinch is up, turned to point at bolt B2.
const saved_gym = `{"walls":{"cave":{"A1":"0,0","A2":"100,0","A3":"200,0",`
  + `"B1":"0,100","B2":"100,100","B3":"200,100"}},"holds":{`
  + `"crimp":{"outline":["-10,-10","10,-10","10,10","-10,10"]},`
  + `"pinch":{"outline":["-10,-10","10,-10","10,10","-10,10"],`
  + `"placed":{"wall":"cave","bolt":"A2","angle":90,"routes":["green","blue"]}},`
  + `"rail":{"outline":["-10,-10","150,-10","150,10","-10,10"]}}}`

test "only a hold's new outline counts in later runs, whether it's stored or up" with scenarios {
  with_ledger(saved_gym, () => {
    expect run_command("remeasure rail -10,-10 50,-10 50,10 -10,10") == prints(["rail: in storage"])
    expect run_command("place rail cave A1 --route red")
      == prints(["rail: wall cave, bolt A1, 0 degrees, on red"])

    expect run_command("remeasure pinch {long} -10,-10") == prints([pinch_line])
    expect run_command("place crimp cave B2 --route red") == refused(["pinch is in the way"])
    write_file("plan.tsv", "crimp\tcave\tB2\t0")
    expect run_command("set pink plan.tsv") == refused(["line 1: pinch is in the way"])

    expect run_command("remeasure pinch {square}") == prints([pinch_line])
    expect run_command("set pink plan.tsv")
      == prints(["crimp: wall cave, bolt B2, 0 degrees, on pink"])
  })
}

test "a bad outline is reported before an unknown hold, and neither is saved" with scenarios {
  with_ledger(saved_gym, () => {
    for hold in ["crimp", "pinch", "moon"] {
      expect run_command("remeasure {hold} {tangled}")
        == refused(["the outline crosses or touches itself"])
    }

    expect run_command("remeasure moon {square}") == refused(["there's no hold named moon"])
    expect read_ledger() == saved_gym
  })
}

test "bad corners get the same answer as from add-hold" with scenarios {
  (corners, exit_code) = each(
    ("", 1),
    ("-5,-5 5,5 5,5", 1),
    ("5,5 9,5 5,9", 1),
    ("-5,-5 5,-5 0,5.001", 2),
    ("-5,-5 5,-5 0,1000001", 2),
    ("-5,-5 5,-5 top", 2),
  )

  with_ledger(saved_gym, () => {
    added = run_command("add-hold moon {corners}")
    expect Int(added.exit_code) == exit_code
    expect run_command("remeasure pinch {corners}")
      == CommandResult { ..added, stderr: added.stderr.replace("add-hold", "remeasure") }
  })
}

test "an outline that would overlap a neighbor is refused, until it's gone" with scenarios {
  with_ledger(saved_gym, () => {
    _ = run_command("place crimp cave B2 --route red")
    before = read_ledger()
    expect run_command("remeasure pinch {long}") == refused(["crimp is in the way"])
    expect read_ledger() == before

    _ = run_command("move crimp cave B3")
    expect run_command("remeasure pinch {long}") == prints([pinch_line])
  })
}

test "giving a hold the outline that it has leaves the file as it was" with scenarios {
  with_ledger(saved_gym, () => {
    _ = run_command("place crimp cave B2 --route red")
    before = read_ledger()
    expect run_command("remeasure pinch {square}") == prints([pinch_line])
    expect run_command("remeasure rail -10,-10 150,-10 150,10 -10,10")
      == prints(["rail: in storage"])
    expect read_ledger() == before
  })
}

test "the help lists remeasure" with scenarios {
  with_ledger(saved_gym, () => { expect run_command("--help").stdout.contains("remeasure") })
}

// A listing has no outlines, so this shows whether the pinch is the long one.
const probe = "set pink probe.tsv --try"

test "remeasuring and another command at once act as if one ran after the other" with scenarios {
  set_time_limit(120s)
  other = each("place crimp cave B2 --route red", "move pinch cave A1", "remeasure pinch {square}")
  with_ledger(saved_gym, () => {
    write_file("probe.tsv", "rail\tcave\tB1\t0")
    check_concurrent("remeasure pinch {long}", other, reads: ["holds", probe])
  })
}

test "whatever fails, a hold has its old outline or its new one" with scenarios {
  with_ledger(saved_gym, () => {
    write_file("probe.tsv", "rail\tcave\tB1\t0")
    check_all_or_nothing("remeasure pinch {long}", reads: ["holds", probe])
  })
}
