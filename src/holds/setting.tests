import ./gym { cave, gym, slab }
import ./ledger { Ledger, Leeway }
import ./plans
import ./refusal { RefusedPlan }

// Sets red from lines whose fields are separated by spaces, and returns why any of them failed.
fn set_red(edit ledger: Ledger, lines: [Str], leeway: Leeway = Leeway {}) -> List<Text> {
  plan = plans.decode(lines.join("\n").replace(" ", "\t"))
  before = copy ledger
  ledger.set_route("red", plan, leeway) catch RefusedPlan { failures } {
    expect ledger == before
    return failures.map(failure => failure.text())
  }

  []
}

test "two holds swap, and one that's left out comes down" {
  var ledger = gym()
  expect set_red(edit ledger, ["jug cave a 0", "crimp cave b 0", "rail slab a 0"]) == []
  expect set_red(edit ledger, ["jug cave b 10", "crimp cave a 0"]) == []
  expect ledger.placement("jug").spot == cave("b", 10)
  expect ledger.placement("crimp").spot == cave("a")
  expect ledger.holds_on("red") == ["crimp", "jug"] and not ledger.placements.has("rail")
}

test "another route's hold is shared as it stands, give or take whole turns" {
  var ledger = gym()
  ledger.place("rail", cave("a", 90), "blue")
  expect set_red(edit ledger, ["rail cave a {each(90, 450, -270)}"]) == []
  expect ledger.placement("rail").spot == cave("a", 90) and ledger.is_on("rail", "red")
  expect set_red(edit ledger, ["jug slab a 0"]) == []
  expect ledger.holds_on("blue") == ["rail"] and ledger.holds_on("red") == ["jug"]
}

test "a hold that other routes use never moves, and the refusal names just them" {
  var ledger = gym()
  ledger.place("jug", slab("a", 22.5), "red")
  for route in ["green", "blue"] { ledger.share("jug", route) }
  line = each("jug cave a 22.5", "jug slab b 22.5", "jug slab a 22.51", "jug slab a -22.5")
  expect set_red(edit ledger, [line])
    == ["line 1: jug is in use on blue, green, at wall slab, bolt a, 22.5 degrees"]
}

test "every failed line is reported in order, and takes up no room" {
  var ledger = gym()
  ledger.place("moon", slab("a"), "blue")
  expect set_red(edit ledger, [
    "pinch cave a 0",
    "jug cave a 0",
    "",
    "rail cave a 0",
    "crimp cave b 0",
    "moon roof a 0",
    "jug cave a 0",
    "pinch roof a 0",
  ])
    == [
      "line 1: there's no hold named pinch",
      "line 4: jug is in the way",
      "line 6: there's no wall named roof",
      "line 7: jug is listed twice",
      "line 8: pinch is listed twice",
    ]
}

test "a hold's second line is refused even if its first one failed" {
  var ledger = gym()
  expect set_red(edit ledger, ["jug cave z 0", "jug cave a 0", "crimp cave a 0"])
    == ["line 1: wall cave has no bolt named z", "line 2: jug is listed twice"]
}

test "a blocked hold doesn't take the spot that a later line asks for" {
  var ledger = gym()
  ledger.place("rail", cave("b", 90), "blue")
  expect set_red(edit ledger, ["jug cave b 0", "crimp cave a 0"], Leeway { within: 100 }) == []
  expect ledger.placement("jug").spot == cave("c") and ledger.placement("crimp").spot == cave("a")
}

test "blocked holds look for room in the plan's order" {
  var ledger = gym()
  ledger.place("rail", cave("a", 90), "blue")
  lines = ["jug cave a 0", "crimp cave a 0"]

  // The jug takes the only room, but it isn't what blocked the crimp.
  expect set_red(edit ledger, lines, Leeway { within: 199.99 }) == ["line 2: rail is in the way"]
  expect set_red(edit ledger, lines, Leeway { within: 200 }) == []
  expect ledger.placement("jug").spot == cave("b") and ledger.placement("crimp").spot == cave("c")
}

test "neither an exact hold nor another route's looks for room" {
  var ledger = gym()
  ledger.place("jug", cave("a"), "blue")
  expect set_red(edit ledger, ["crimp cave a 0 exact", "jug cave b 0"], Leeway {
    within: 300,
    swing: 180,
  })
    == [
      "line 1: jug is in the way",
      "line 2: jug is in use on blue, at wall cave, bolt a, 0 degrees",
    ]
}
