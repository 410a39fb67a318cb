import ./gym { cave, gym, slab }
import ./shapes { grip }

test "a wall's bolts each have their own name and position" {
  left = Position { x: 0, y: 0 }
  right = Position { x: 100, y: 0 }
  expect Wall([("a", left), ("a", right)]) fails :repeated_bolt("a")
  expect Wall([("a", left), ("b", right), ("c", left)]) fails :same_position("a", "c")
}

test "a name is one visible line" {
  expect is_name("Blue Monday") and is_name("dévers")
  expect not is_name(each("", " ", "red ", " red", "a\nb", "a\u{1b}b"))
}

test "a wall or a hold can't be replaced by another of the same name" {
  var ledger = gym()
  expect ledger.add_wall("cave", Wall([])) fails :wall_exists("cave")
  expect ledger.add_hold("rail", grip()) fails :hold_exists("rail")
}

test "a placement needs a known hold, wall and bolt" {
  var ledger = gym()
  expect ledger.place("pinch", cave("a"), "red") fails :unknown_hold("pinch")
  expect ledger.place("jug", Spot { wall: "roof", bolt: "a" }, "red") fails :unknown_wall("roof")
  expect ledger.place("jug", cave("z"), "red") fails :unknown_bolt("cave", "z")
}

test "a hold on any route is in the way, but only on its own wall" {
  var ledger = gym()
  ledger.place("jug", cave("b"), "red")
  expect ledger.place("rail", cave("a"), each("red", "blue")) fails :blocked(["jug"])
  ledger.place("rail", each(slab("a"), cave("a", 90)), "blue")
}

test "a refusal names every hold in the way" {
  var ledger = gym()
  ledger.place("jug", cave("a"), "red")
  ledger.place("crimp", cave("b"), "blue")
  expect ledger.place("rail", cave("a"), "green") fails :blocked(["jug", "crimp"])
}

test "a grip sits inside the curve of a crescent" {
  var ledger = gym()
  ledger.place("moon", cave("a"), "red")
  ledger.place("jug", cave("b"), "blue")
}

test "a hold can't be placed twice, on one wall or two" {
  var ledger = gym()
  ledger.place("jug", cave("a"), "red")
  expect ledger.place(
    "jug",
    each(cave("a"), cave("d"), slab("a")),
    each("red", "blue"),
  ) fails :already_placed("jug", "cave", "a")
}
