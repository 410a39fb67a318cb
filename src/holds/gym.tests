// A small gym that several files of tests use.
import ./ledger { Ledger, Name, Spot, Wall }
import ./shapes { crescent, grip, rail }
import ./units { Degrees, Position }

// Its walls, cave and slab, each have a row of bolts 100 mm apart, named a to d from the left.
pub fn gym() -> Ledger {
  var ledger = Ledger()
  wall = Wall([
    ("a", Position { x: 0, y: 0 }),
    ("b", Position { x: 100, y: 0 }),
    ("c", Position { x: 200, y: 0 }),
    ("d", Position { x: 300, y: 0 }),
  ])

  ledger.add_wall("cave", wall)
  ledger.add_wall("slab", wall)
  ledger.add_hold("jug", grip())
  ledger.add_hold("crimp", grip())
  ledger.add_hold("rail", rail())
  ledger.add_hold("moon", crescent())
  ledger
}

pub fn cave(bolt: Name, angle: Degrees = 0) -> Spot { Spot { wall: "cave", bolt, angle } }
pub fn slab(bolt: Name, angle: Degrees = 0) -> Spot { Spot { wall: "slab", bolt, angle } }
