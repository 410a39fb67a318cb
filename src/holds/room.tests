import random
import ./gym { gym }
import ./ledger { Ledger, Leeway, Name, Spot, Wall }
import ./plans { Request }
import ./shapes { corners, grip }
import ./units { Degrees, Millimeters }

// Its wall, roof, has these bolts, which are named for their positions. The jug is on one.
fn roof_with_jug(bolts: Str, jug_at: Name) -> Ledger {
  var ledger = gym()
  ledger.add_wall("roof", Wall(corners(bolts).map(position => (Name(position.text()), position))))
  ledger.place("jug", roof(jug_at), "blue")
  ledger
}

fn roof(bolt: Name, angle: Degrees = 0) -> Spot { Spot { wall: "roof", bolt, angle } }

// Where the rail ends up, if anywhere.
fn rail_spot(take ledger: Ledger, asked: Spot, leeway: Leeway) -> Spot? {
  ledger.set_route("red", [Request { line: 1, hold: "rail", spot: asked }], leeway) catch _ {
    return none
  }

  ledger.placements["rail"].spot
}

// The rail clears a jug that's 100 mm along it once it's turned by 12.68 degrees.
test "a hold turns by the fewest steps of 5 degrees that the swing allows" {
  (angle, swing, expected): (Degrees, Degrees, Degrees?) = each(
    (0, 14.99, none),
    (0, 15, 15),  // Both ways work, so it goes counterclockwise.
    (0, 180, 15),
    (-3.25, 180, -13.25),
    (358, 180, 373),
    (-360, 180, -345),
    (13, 180, 13),
  )

  expect rail_spot(roof_with_jug("0,0 100,0", "100,0"), roof("0,0", angle), Leeway { swing })
    == expected.map(turned => roof("0,0", turned))
}

test "the distance to a bolt is a straight line, and may be just what's allowed" {
  ledger = roof_with_jug("0,0 30,40", "0,0")
  expect rail_spot(ledger, roof("0,0"), Leeway { within: 49.99 }) is none
  expect rail_spot(ledger, roof("0,0"), Leeway { within: 50 }) == roof("30,40")
}

test "the nearest bolt wins, then the smallest turn, then the bolt that's listed first" {
  (bolts, expected) = each(
    ("0,0 0,100.01 -100,0", roof("-100,0", 15)),
    ("0,0 -100,0 0,100", roof("0,100")),
    ("0,0 0,-100 0,100", roof("0,-100")),
    ("0,0 0,100 0,-100", roof("0,100")),
    // The first of these has to turn clockwise, and the second counterclockwise.
    ("0,0 -100,-10 -100,10", roof("-100,-10", -10)),
    ("0,0 -100,10 -100,-10", roof("-100,10", 10)),
  )

  expect rail_spot(roof_with_jug(bolts, "0,0"), roof("0,0"), Leeway { within: 500, swing: 90 })
    == expected
}

test "the largest distance and angles don't overflow" {
  leeway = Leeway { within: Millimeters.units(Int.max_value()), swing: 180 }
  far = roof_with_jug("-1000000,-1000000 1000000,1000000", "1000000,1000000")
  angle = Degrees.units(each(Int.min_value(), Int.max_value()))
  expect rail_spot(far, roof("1000000,1000000", angle), leeway) == roof("-1000000,-1000000", angle)

  // The largest angle points at this jug, and can only be turned clockwise.
  largest = Degrees.units(Int.max_value())
  expect rail_spot(roof_with_jug("0,0 -114,-37", "-114,-37"), roof("0,0", largest), leeway)
    == roof("0,0", largest - 15)
}

// A plain model of the search: it lists every allowed spot, best first, and tries the rail at each.
fn plain_rail_spot(take ledger: Ledger, asked: Spot, leeway: Leeway) -> Spot? {
  bolts = copy ledger.walls["roof"].bolts
  var choices = List<(Int, Int, Int, Bool, Spot)>()
  for listed, bolt in bolts.keys() {
    squared = (bolts[bolt].x - bolts[asked.bolt].x).units.pow(2)
      + (bolts[bolt].y - bolts[asked.bolt].y).units.pow(2)
    for turn in -180..=180 by 5 {
      if squared <= leeway.within.units.pow(2) and Degrees(turn.abs()) <= leeway.swing {
        choices.push(
          (squared, turn.abs(), listed, turn < 0, roof(bolt, asked.angle + Degrees(turn)))
        )
      }
    }
  }

  for choice in choices.sorted_by(each => (each.0, each.1, each.2, each.3)) {
    ledger.place("rail", choice.4, "red") catch _ { continue }
    return choice.4
  }

  none
}

test "the spot that's found is the one that a plain search finds" (seed: u64) {
  var rng = random.new(seed)
  var bolts: List<Name> = List.filled_by(16, at => "{at % 4 * 50},{at / 4 * 50}")
  rng.shuffle(edit bolts)
  var ledger = roof_with_jug(bolts.join(" "), bolts[rng.below(16)])
  for number in 0..rng.below(24) {
    hold: Name = "grip {number}"
    ledger.add_hold(hold, grip())
    ledger.place(hold, roof(bolts[rng.below(16)]), "blue") catch :blocked(_) {}
  }

  for bolt in bolts {
    asked = roof(bolt, Degrees.units(rng.below(144) * 750 - 36_000))
    leeway = Leeway { within: Millimeters(rng.below(16) * 10), swing: Degrees(rng.below(181)) }
    expect rail_spot(ledger, asked, leeway) == plain_rail_spot(ledger, asked, leeway)
  }
}
