// README.md's example, which uses the library from outside its folder.
import ./holds/footprint { Footprint }
import ./holds/ledger { Ledger, Spot, Wall }
import ./holds/units { Length, Position }

test "a rail doesn't fit until it's turned away from the jug" {
  var gym = Ledger()
  gym.add_wall("cave", Wall([("A1", at(0, 0)), ("A2", at(100, 0))]))
  gym.add_hold("jug", Footprint([at(-10, -10), at(10, -10), at(0, 10)]))
  gym.add_hold("rail", Footprint([at(-10, -10), at(150, 0), at(-10, 10)]))

  gym.place("jug", Spot { wall: "cave", bolt: "A2" }, "red")
  expect gym.place("rail", Spot { wall: "cave", bolt: "A1" }, "blue") fails :blocked(["jug"])
  gym.place("rail", Spot { wall: "cave", bolt: "A1", angle: 90 }, "blue")
}

fn at(x: Length, y: Length) -> Position { Position { x, y } }
