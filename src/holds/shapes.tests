// Footprints that several files of tests use.
import ./footprint { Footprint }
import ./units { Position }

// Reads corners such as "0,1 2,3 4,5".
pub fn corners(text: Str) -> List<Position> {
  text.words().map(word => Position.read(word) else panic("not a position: {word}"))
}

// A square that's 20 mm wide.
pub fn grip() -> Footprint { Footprint(corners("-10,-10 10,-10 10,10 -10,10")) }

// It reaches 150 mm to the right of its bolt hole, and 10 mm every other way.
pub fn rail() -> Footprint { Footprint(corners("-10,-10 150,-10 150,10 -10,10")) }

// It opens to the right, and curves around a spot 100 mm from its bolt hole.
pub fn crescent() -> Footprint {
  Footprint(corners("150,80 60,100 -10,50 -20,0 -10,-50 60,-100 150,-80 70,-60 30,0 70,60"))
}
