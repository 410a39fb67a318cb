import ./gym { cave, gym, slab }
import ./shapes { corners, crescent, grip, rail }

test "a wall's bolts each have their own name and position" {
  left = Position { x: 0, y: 0 }
  right = Position { x: 100, y: 0 }
  expect Wall([("a", left), ("a", right)]) fails :repeated_bolt("a")
  expect Wall([("a", left), ("b", right), ("c", left)]) fails :same_position("a", "c")
}

test "a name is one visible line" {
  expect is_name("Blue Monday") and is_name("dévers")
  expect not is_name(each("", " ", "red ", " red", "a\nb", "a\u{1b}b"))
}

test "a wall or a hold can't be replaced by another of the same name" {
  var ledger = gym()
  expect ledger.add_wall("cave", Wall([])) fails :wall_exists("cave")
  expect ledger.add_hold("rail", grip()) fails :hold_exists("rail")
}

test "a placement needs a known hold, wall and bolt" {
  var ledger = gym()
  expect ledger.place("pinch", cave("a"), "red") fails :unknown_hold("pinch")
  expect ledger.place("jug", Spot { wall: "roof", bolt: "a" }, "red") fails :unknown_wall("roof")
  expect ledger.place("jug", cave("z"), "red") fails :unknown_bolt("cave", "z")
}

test "a hold on any route is in the way, but only on its own wall" {
  var ledger = gym()
  ledger.place("jug", cave("b"), "red")
  expect ledger.place("rail", cave("a"), each("red", "blue")) fails :blocked(["jug"])
  ledger.place("rail", each(slab("a"), cave("a", 90)), "blue")
}

test "a refusal names every hold in the way" {
  var ledger = gym()
  ledger.place("jug", cave("a"), "red")
  ledger.place("crimp", cave("b"), "blue")
  expect ledger.place("rail", cave("a"), "green") fails :blocked(["jug", "crimp"])
}

test "a grip sits inside the curve of a crescent" {
  var ledger = gym()
  ledger.place("moon", cave("a"), "red")
  ledger.place("jug", cave("b"), "blue")
}

test "a hold can't be placed twice, on one wall or two" {
  var ledger = gym()
  ledger.place("jug", cave("a"), "red")
  expect ledger.place(
    "jug",
    each(cave("a"), cave("d"), slab("a")),
    each("red", "blue"),
  ) fails :already_placed("jug", "cave", "a")
}

test "a turn is refused if the turned outline would overlap" {
  var ledger = gym()
  ledger.place("rail", cave("b", 90), "red")
  ledger.place("jug", cave("c"), "blue")
  expect ledger.turn("rail", 0) fails :blocked(["jug"])
  expect ledger.placement("rail").spot == cave("b", 90)

  // The rail would hit the jug if it swung that way, but only where it ends up matters.
  ledger.turn("rail", -90)
  expect ledger.placement("rail").spot == cave("b", -90)
}

test "a hold is never in its own way" {
  var ledger = gym()
  ledger.place("rail", cave("a"), "red")
  ledger.move("rail", each(cave("a"), cave("a", 1), cave("b")))
}

test "a move frees the old bolt, and takes the new one" {
  var ledger = gym()
  ledger.place("jug", cave("a"), "red")
  ledger.move("jug", slab("a"))
  expect ledger.place("crimp", slab("a"), "red") fails :blocked(["jug"])
  ledger.place("crimp", cave("a"), "red")
}

test "a failed move leaves the hold where it was" {
  var ledger = gym()
  ledger.place("jug", cave("a"), "red")
  ledger.place("rail", slab("a"), "blue")
  before = copy ledger
  expect ledger.move("jug", slab("b")) fails :blocked(["rail"])
  expect ledger.move("jug", slab("z")) fails :unknown_bolt("slab", "z")
  expect ledger == before
}

test "only a placed hold can be moved or turned" {
  var ledger = gym()
  expect ledger.move("jug", cave("a")) fails :not_placed("jug")
  expect ledger.turn("jug", 90) fails :not_placed("jug")
  expect ledger.turn("pinch", 90) fails :unknown_hold("pinch")
}

// The jug is on both routes, the crimp only on red, and the rail only on blue.
fn crossing_routes() -> Ledger {
  var ledger = gym()
  ledger.place("jug", cave("a"), "red")
  ledger.place("crimp", cave("b"), "red")
  ledger.place("rail", cave("c"), "blue")
  ledger.share("jug", "blue")
  ledger
}

test "taking down a route leaves the holds that others use" {
  var ledger = crossing_routes()
  ledger.take_down("red")
  expect ledger.routes().keys() == ["blue"] and ledger.holds_on("blue") == ["jug", "rail"]
  expect ledger.placement("jug").spot == cave("a")
  expect ledger.placement("crimp") fails :not_placed("crimp")
  expect ledger.take_down("red") fails :unknown_route("red")
  ledger.take_down("blue")
  expect ledger == gym()
}

test "a shared hold moves on all of its routes" {
  var ledger = crossing_routes()
  ledger.move("jug", slab("a"))
  expect ledger.is_on("jug", "red") and ledger.is_on("jug", "blue")
}

test "a hold comes down when its last route releases it" {
  var ledger = crossing_routes()
  ledger.release("jug", "red")
  expect ledger.placement("jug").spot == cave("a")
  expect ledger.release("jug", "red") fails :not_on_route("jug", "red")
  ledger.release("jug", "blue")
  expect ledger.placement("jug") fails :not_placed("jug")
}

test "a removed hold leaves all of its routes, and can go up elsewhere" {
  var ledger = crossing_routes()
  ledger.remove("jug")
  expect ledger.holds_on("red") == ["crimp"] and ledger.holds_on("blue") == ["rail"]
  expect ledger.remove("jug") fails :not_placed("jug")
  expect ledger.share("jug", "red") fails :not_placed("jug")
  ledger.place("jug", slab("a"), "green")
}

test "a stored hold is remeasured, and stays in storage" {
  var ledger = gym()
  ledger.place("jug", cave("b"), "red")
  ledger.remeasure("rail", grip())
  expect ledger.placement("rail") fails :not_placed("rail")
  ledger.place("rail", cave("a"), "red")
}

test "an unknown hold isn't added by remeasuring it" {
  var ledger = gym()
  expect ledger.remeasure("pinch", grip()) fails :unknown_hold("pinch")
  expect ledger == gym()
}

test "a hold that's remeasured smaller keeps its spot and routes, and frees its room" {
  var ledger = crossing_routes()
  ledger.share("rail", "green")
  expect ledger.move("crimp", cave("d")) fails :blocked(["rail"])
  ledger.remeasure("rail", grip())
  expect ledger.placement("rail").spot == cave("c")
  expect ledger.placement("rail").routes == Set.of(["blue", "green"])
  ledger.move("crimp", cave("d"))
}

test "a hold that's remeasured larger takes up room at its own angle" {
  var ledger = gym()
  ledger.place("jug", cave("b", 180), "red")
  ledger.place("crimp", cave("c"), "blue")
  ledger.remeasure("jug", rail())
  expect ledger.move("crimp", cave("a")) fails :blocked(["jug"])
  expect ledger.turn("jug", 0) fails :blocked(["crimp"])
}

test "a new outline that overlaps other holds is refused, and changes nothing" {
  var ledger = crossing_routes()
  before = copy ledger
  expect ledger.remeasure("jug", rail()) fails :blocked(["crimp"])

  // It would swallow the crimp whole, and just touch the rail.
  volume = Footprint(corners("-20,-20 190,-20 190,20 -20,20"))
  expect ledger.remeasure("jug", volume) fails :blocked(["crimp", "rail"])
  expect ledger == before
}

test "a new outline may curve around a neighbor, and ignores other walls" {
  var ledger = gym()
  ledger.place("jug", cave("a"), "red")
  ledger.place("crimp", cave("b"), "blue")
  ledger.place("rail", slab("a"), "blue")
  ledger.remeasure("jug", crescent())
}

test "remeasuring a hold with its own outline changes nothing" {
  var ledger = crossing_routes()
  hold = each("jug", "rail", "moon")
  ledger.remeasure(hold, crossing_routes().footprints[hold])
  expect ledger == crossing_routes()
}
