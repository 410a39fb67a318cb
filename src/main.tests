// Tries the command as a whole, and those of its commands that have no file of tests to themselves.
import server/scenarios { CommandResult, check_all_or_nothing, check_concurrent, run_command }
import ./harness {
  edit_ledger, in_empty_folder, prints, read_ledger, refused, with_gym, with_ledger, write_ledger,
}

const setup: List<Text> = [
  "add-wall cave a=0,0 b=100,0 c=200,0",
  "add-wall slab a=0,0 b=-100,0.5",
  "add-hold jug -10,-10 10,-10 10,10 -10,10",
  "add-hold crimp -10,-10 10,-10 0,10",
  "add-hold rail -10,-10 150,-10 150,10 -10,10",
  "place jug cave b --route red",
]

test "what's placed is listed" with scenarios {
  with_gym(setup, () => {
    rail = "rail: wall cave, bolt a, -22.5 degrees, on Blue Monday"
    expect run_command("place rail cave a --route 'Blue Monday' --angle -22.5") == prints([rail])
    expect run_command("holds")
      == prints(["crimp: in storage", "jug: wall cave, bolt b, 0 degrees, on red", rail])
    expect run_command("routes") == prints(["Blue Monday: rail", "red: jug"])
    expect run_command("walls") == prints(["cave: a=0,0 b=100,0 c=200,0", "slab: a=0,0 b=-100,0.5"])
  })
}

test "a refusal says why, and leaves the file alone" with scenarios {
  with_gym(setup, () => {
    before = read_ledger()
    expect run_command("place rail cave a --route blue") == refused(["jug is in the way"])
    expect run_command("place jug slab a --route blue")
      == refused(["jug is already on wall cave, at bolt b"])
    expect run_command("add-hold bow -5,-5 9,5 9,-5 -5,5")
      == refused(["the outline crosses or touches itself"])
    expect run_command("add-wall roof a=0,0 a=1,1") == refused(["bolt a is listed twice"])
    expect run_command("add-wall slab c=0,0") == refused(["there's already a wall named slab"])
    expect run_command("add-hold jug -5,-5 5,-5 0,5")
      == refused(["there's already a hold named jug"])
    expect read_ledger() == before
  })
}

test "a refusal names all the holds in the way" with scenarios {
  with_gym(setup, () => {
    _ = run_command("place crimp cave a --route blue")
    expect run_command("place rail cave a --route green") == refused(["crimp, jug are in the way"])
  })
}

// The rail's lower edge touches the jug's corner at twice the arctangent of 1/9, or 12.68 degrees.
test "a fraction of a degree decides a turn, and is kept" with scenarios {
  with_gym(setup, () => {
    _ = run_command("place rail cave a --route blue --angle 90")
    expect run_command("turn rail 12.66") == refused(["jug is in the way"])
    rail = "rail: wall cave, bolt a, 12.7 degrees, on blue"
    expect run_command("turn rail 12.7") == prints([rail])
    expect run_command("holds").stdout.contains(rail)
  })
}

test "a move keeps the hold's angle unless it's given one, and a failed one keeps it all"
    with scenarios {
  with_gym(setup, () => {
    _ = run_command("place rail cave a --route blue --angle 90")
    expect run_command("turn rail 0") == refused(["jug is in the way"])
    expect run_command("turn rail -90") == prints(["rail: wall cave, bolt a, -90 degrees, on blue"])
    expect run_command("move rail slab a")
      == prints(["rail: wall slab, bolt a, -90 degrees, on blue"])
    expect run_command("move rail cave c --angle 180") == refused(["jug is in the way"])
    expect run_command("holds").stdout.contains("rail: wall slab, bolt a, -90 degrees, on blue")
    expect run_command("move rail cave c --angle 0")
      == prints(["rail: wall cave, bolt c, 0 degrees, on blue"])
  })
}

test "taking down a route says what became of each of its holds" with scenarios {
  with_gym(setup, () => {
    _ = run_command("place crimp cave a --route red")
    expect run_command("share jug blue")
      == prints(["jug: wall cave, bolt b, 0 degrees, on blue, red"])
    expect run_command("take-down red")
      == prints(["crimp: in storage", "jug: wall cave, bolt b, 0 degrees, on blue"])
    expect run_command("take-down red") == refused(["there's no route named red"])
  })
}

test "a hold is removed from one route, or from all of them" with scenarios {
  with_gym(setup, () => {
    for route in ["blue", "green"] { _ = run_command("share jug {route}") }
    expect run_command("remove jug --route red")
      == prints(["jug: wall cave, bolt b, 0 degrees, on blue, green"])
    expect run_command("remove jug --route red") == refused(["jug isn't on route red"])
    expect run_command("remove jug") == prints(["jug: in storage, and no longer on blue, green"])
    expect run_command("remove jug") == refused(["jug isn't on a wall"])
    expect run_command("routes") == CommandResult {}
  })
}

test "a hold that's placed for two routes stays up when one is taken down" with scenarios {
  with_gym(setup, () => {
    expect run_command("place crimp cave a --route blue --route green")
      == prints(["crimp: wall cave, bolt a, 0 degrees, on blue, green"])
    expect run_command("take-down green")
      == prints(["crimp: wall cave, bolt a, 0 degrees, on blue"])
  })
}

test "a hold is removed from each route that's named, or from none of them" with scenarios {
  with_gym(setup, () => {
    expect run_command("remove jug --route red --route pink")
      == refused(["jug isn't on route pink"])
    for route in ["blue", "green"] { _ = run_command("share jug {route}") }
    expect run_command("remove jug --route red --route pink")
      == refused(["jug isn't on route pink"])
    expect run_command("remove jug --route red --route green")
      == prints(["jug: wall cave, bolt b, 0 degrees, on blue"])
  })
}

test "a wall or a hold can be forgotten once it's out of use" with scenarios {
  with_gym(setup, () => {
    expect run_command("forget-wall cave") == refused(["wall cave still has holds on it"])
    expect run_command("forget-hold jug") == refused(["jug is still on wall cave, at bolt b"])
    _ = run_command("remove jug")
    expect run_command("forget-wall cave") == prints(["forgot wall cave"])
    expect run_command("forget-hold jug") == prints(["forgot hold jug"])
    expect run_command("forget-wall cave") == refused(["there's no wall named cave"])
    expect run_command("forget-hold jug") == refused(["there's no hold named jug"])
    expect run_command("walls") == prints(["slab: a=0,0 b=-100,0.5"])
    expect run_command("holds") == prints(["crimp: in storage", "rail: in storage"])
  })
}

test "a malformed command line exits with 2" with scenarios {
  with_gym(setup, () => {
    for command in [
      "place rail slab a",
      "place rail slab a --route ''",
      "place rail slab a --route red --angle nan",
      "add-wall roof",
      "add-wall roof =0,0",
      "add-wall roof a=0,1000001",
      "add-hold pinch -5,-5 5,-5 0,5.001",
    ] {
      expect run_command(command).exit_code == 2
    }
  })
}

test "--ledger names another file" with scenarios {
  with_gym(setup, () => {
    expect run_command("--ledger annex.json walls")
      == CommandResult { exit_code: 3, stderr: "holds: \"annex.json\": no such file or folder\n" }
    expect run_command("--ledger annex.json add-wall roof a=1,2")
      == prints(["added wall roof, with 1 bolt"])
    expect run_command("--ledger annex.json walls") == prints(["roof: a=1,2"])
  })
}

// The moon is up, and curves around bolt A2. Nothing in the file is in order.
const handwritten_gym = `{"walls":{"slab":{"S1":"-0.50,20.25"},"cave":{"A2":"100,0","A1":"0,0"}},`
  + `"holds":{"moon":{"outline":["150,80","60,100","-10,50","-20,0","-10,-50","60,-100",`
  + `"150,-80","70,-60","30,0","70,60"],`
  + `"placed":{"wall":"cave","bolt":"A1","angle":0,"routes":["red"]}},`
  + `"jug":{"outline":["-10,-10","10,-10","10,10","-10,10"]}}}`

test "a ledger that was written by hand is changed and listed" with scenarios {
  with_ledger(handwritten_gym, () => {
    expect run_command("place jug cave A2 --route red --route blue --angle 15")
      == prints(["jug: wall cave, bolt A2, 15 degrees, on blue, red"])
    expect run_command("turn moon 45") == refused(["jug is in the way"])
    expect run_command("move jug slab S1")
      == prints(["jug: wall slab, bolt S1, 15 degrees, on blue, red"])
    expect run_command("remove jug --route blue --route pink")
      == refused(["jug isn't on route pink"])
    expect run_command("share jug 'blue\u{200b}'")
      == refused([`blue\u{200b} looks just like blue, which is spelled differently`])
    expect run_command("take-down red")
      == prints(["jug: wall slab, bolt S1, 15 degrees, on blue", "moon: in storage"])
    expect run_command("walls") == prints(["cave: A2=100,0 A1=0,0", "slab: S1=-0.5,20.25"])
  })
}

test "a ledger that was edited to make two holds overlap is damaged" with scenarios {
  with_ledger(handwritten_gym, () => {
    expect run_command("place jug cave A2 --route blue --angle 15").exit_code == 0
    edit_ledger(`"angle":0.00`, `"angle":45`)
    expect run_command("forget-wall slab") == CommandResult {
      exit_code: 3,
      stderr: "holds: the ledger is damaged: hold jug: moon is in the way\n",
    }
  })
}

// The last has two holds on one bolt.
const damaged_files = [
  "not a ledger",
  "",
  "\{\}",
  `{"walls":{"w":{"a":"0,0"}},"holds":{`
    + `"x":{"outline":["-5,-5","5,-5","0,5"],`
    + `"placed":{"wall":"w","bolt":"a","angle":0,"routes":["r"]}},`
    + `"y":{"outline":["-5,-5","5,-5","0,5"],`
    + `"placed":{"wall":"w","bolt":"a","angle":0,"routes":["r"]}}}}`,
]

test "a damaged ledger is reported, and never overwritten" with scenarios {
  damaged = each(damaged_files)
  with_gym(setup, () => {
    write_ledger(damaged)
    outcome = run_command("add-wall roof a=0,0")
    expect outcome.exit_code == 3 and outcome.stderr.starts_with("holds: the ledger is damaged: ")
    expect read_ledger() == damaged
  })
}

// Most of these compete for a hold or for room.
table Concurrent | arguments: Str {
  place_rail     | "place rail slab b --route blue"
  rail_elsewhere | "place rail cave c --route green"
  place_crimp    | "place crimp slab a --route green"
  move_jug       | "move jug slab a"
  share_jug      | "share jug blue"
  take_down      | "take-down red"
  list           | "holds"
}

test "two commands at once act as if one ran after the other" with scenarios {
  set_time_limit(120s)
  first = each(Concurrent.all)
  second = each(Concurrent.all)
  with_gym(setup, () => check_concurrent(first.arguments, second.arguments, reads: ["holds"]))
}

test "two first changes at once are both kept, though there's no file yet" with scenarios {
  second = each("add-wall slab a=0,0", "add-wall cave b=1,1")
  in_empty_folder(() => {
    check_concurrent("add-wall cave a=0,0", second, reads: ["walls"])
  })
}

test "whatever fails, the ledger is the old one or the new one" with scenarios {
  command = each("place rail slab a --route blue", "move jug slab a", "take-down red")
  with_gym(setup, () => check_all_or_nothing(command, reads: ["holds"]))
}

test "whatever fails, the first change leaves a whole ledger or none" with scenarios {
  in_empty_folder(() => {
    check_all_or_nothing("add-wall cave a=0,0", reads: ["walls"])
  })
}
