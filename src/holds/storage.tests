import ./gym { cave, gym }
import ./shapes { corners }

const sample = `{"walls":{"cave":{"a":"0,0","b":"100,0.5"}},"holds":{`
  + `"jug":{"outline":["-5,-5","5,-5","0,5"],`
  + `"placed":{"wall":"cave","bolt":"a","angle":22.50,"routes":["blue","red"]}},`
  + `"rail":{"outline":["-5,-5","150,0","-5,5"],`
  + `"placed":{"wall":"cave","bolt":"b","angle":0.00,"routes":["red"]}},`
  + `"spare":{"outline":["-5,-5","5,-5","0,5"]}}}`

test "a saved ledger is read, and written back the same" {
  ledger = decode(sample)
  expect ledger.placement("jug").spot == cave("a", 22.5)
  expect ledger.holds_on("red") == ["jug", "rail"] and ledger.footprints.has("spare")
  expect encode(ledger) == "{sample}\n"
}

test "any angle and any route's name survive saving" (angle: Degrees, route: Name) {
  var ledger = gym()
  ledger.place("moon", cave("a", angle), route)
  expect decode(encode(ledger)) == ledger
}

test "any names, bolt and outline survive saving" (name: Name, bolt: Position, tip: Position) {
  outline = [Position { x: max(tip.x.abs(), 1), y: tip.y }] + corners("0,0.01 -0.01,0 0,-0.01")
  var ledger = Ledger()
  ledger.add_wall(name, Wall([(name, bolt)]))
  ledger.add_hold(name, Footprint(outline))
  ledger.place(name, Spot { wall: name, bolt: name }, name)
  expect decode(encode(ledger)) == ledger
}

test "a file with a bad wall or outline is refused" {
  expect decode(sample.replace("100,0.5", "0,0")) fails Damaged {
    reason: "wall cave: bolts a and b have the same position",
  }

  expect decode(sample.replace(`"b":`, `"a":`)) fails Damaged { .. }
  expect decode(sample.replace(`"150,0"`, `"150,5","150,-5"`)) fails Damaged {
    reason: "hold rail: the outline crosses or touches itself",
  }

  expect decode(sample.replace(`"150,0"`, `"-1,0"`)) fails Damaged {
    reason: "hold rail: the outline has to go around the bolt hole, which is at 0,0",
  }
}

test "a number in a file is never rounded" {
  expect decode(sample.replace("22.50", "22.505")) fails Damaged { .. }
  expect decode(sample.replace("100,0.5", "100,0.505")) fails Damaged { .. }
}

test "a file that breaks a rule is refused" {
  expect decode(sample.replace("0.00", "180")) fails Damaged {
    reason: "hold rail: jug is in the way",
  }

  expect decode(sample.replace(`"bolt":"b"`, `"bolt":"z"`)) fails Damaged {
    reason: "hold rail: wall cave has no bolt named z",
  }

  expect decode(sample.replace(`["red"]`, "[]")) fails Damaged { .. }
  expect decode(sample.replace(`"rail"`, `"jug"`)) fails Damaged { .. }
}

test "a file with a field from a later version is refused, since saving would erase it" {
  expect decode(sample.replace(`"routes"`, `"grade":5,"routes"`)) fails Damaged { .. }
}

test "a file that's cut short is refused" {
  for size in 0..sample.size { expect decode(sample[..size]) fails Damaged { .. } }
}

test "a file with a changed byte is refused, or is still a ledger" (position: u16, byte: u8) {
  var text = copy sample.bytes
  text[Int(position) % text.size] = byte
  ledger = decode(text) catch _ { return }
  expect decode(encode(ledger)) == ledger
}
