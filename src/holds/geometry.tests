fn outline(corners: [(Coordinate, Coordinate)]) -> Outline {
  Outline(corners.map(((x, y)) => Point { x, y }))
}

fn rectangle(left: Int, bottom: Int, right: Int, top: Int) -> Outline {
  outline([(left, bottom), (right, bottom), (right, top), (left, top)])
}

test "a cross overlaps, though no corner of either bar is inside the other" {
  expect rectangle(-9, -1, 9, 1).overlaps(rectangle(-1, -9, 1, 9))
}

test "an outline overlaps one that's inside it, around it or the same" {
  large = rectangle(0, 0, 9, 9)
  small = rectangle(4, 4, 5, 5)
  expect large.overlaps(small) and small.overlaps(large) and small.overlaps(small)
}

test "touching is overlapping, and the smallest gap isn't" {
  square = rectangle(0, 0, 5, 5)
  expect square.overlaps(rectangle(5, 0, 9, 5)) and square.overlaps(rectangle(5, 5, 9, 9))
  expect not square.overlaps(rectangle(6, 0, 9, 5))
}

test "the hollow of a concave outline is free" {
  cup = outline([(0, 0), (9, 0), (9, 9), (7, 9), (7, 2), (2, 2), (2, 9), (0, 9)])
  expect not cup.overlaps(rectangle(3, 3, 6, 9))
  expect cup.overlaps(rectangle(3, 1, 6, 9))
}

test "the largest outlines are still exact" {
  far = 1_000_000_000
  below = outline([(-far, -far), (far, -far), (far, far)])
  expect not below.overlaps(outline([(-far, 1 - far), (far - 1, far), (-far, far)]))
  expect below.overlaps(outline([(-far, 1 - far), (far - 1, far - 1), (-far, far)]))
}

// The model works another way: it splits each outline into triangles, and two triangles are apart
// if their shadows are apart in the direction across some side.
fn triangles_overlap(a: [Point], b: [Point]) -> Bool {
  for triangle in [a, b] {
    for at, start in triangle {
      end = triangle[(at + 1) % 3]
      shadow_a = a.map(p => p.x * (start.y - end.y) + p.y * (end.x - start.x))
      shadow_b = b.map(p => p.x * (start.y - end.y) + p.y * (end.x - start.x))
      if shadow_a.max() is some(top) and shadow_b.all(s => s > top) { return false }
      if shadow_b.max() is some(top) and shadow_a.all(s => s > top) { return false }
    }
  }

  true
}

// An outline with a corner on each of eight spokes. The numbers are small so that corners and edges
// often line up exactly.
type Reach = Int where 1 <= it <= 6
type Offset = Int where -7 <= it <= 7
data Star { x: Offset, y: Offset, reaches: [Reach; 8], is_clockwise: Bool }

const spokes = [(1, 0), (1, 1), (0, 1), (-1, 1), (-1, 0), (-1, -1), (0, -1), (1, -1)]

fn Star.corners(self) -> List<Point> {
  corners = List.filled_by(8, at => Point {
    x: @x + spokes[at].0 * @reaches[at],
    y: @y + spokes[at].1 * @reaches[at],
  })

  if @is_clockwise { corners.reversed() } else { corners }
}

fn Star.triangles(self) -> List<List<Point>> {
  corners = @corners()
  List.filled_by(8, at => [Point { x: @x, y: @y }, corners[at], corners[(at + 1) % 8]])
}

test "concave outlines overlap just when some of their triangles do" (a: Star, b: Star) {
  expected = a.triangles().any(mine => b.triangles().any(theirs => triangles_overlap(mine, theirs)))
  expect Outline(a.corners()).overlaps(Outline(b.corners())) == expected
}

test "a speck overlaps a concave outline just where it overlaps one of its triangles" (star: Star) {
  shape = Outline(star.corners())
  triangles = star.triangles()
  for x in star.x - 7..=star.x + 7 {
    for y in star.y - 7..=star.y + 7 {
      speck = [Point { x, y }, Point { x: x + 1, y }, Point { x, y: y + 1 }]
      expected = triangles.any(triangle => triangles_overlap(triangle, speck))
      expect shape.overlaps(Outline(copy speck[..])) == expected
    }
  }
}

// Whether a chess queen could move from one to the other.
fn is_queen_move(from: Point, to: Point) -> Bool {
  across = (to.x - from.x).abs()
  up = (to.y - from.y).abs()
  from != to and (across == 0 or up == 0 or across == up)
}

// The model of a tangle: a walk around the border comes to some point twice. It's for queen's moves
// between even coordinates, which can only cross on the grid.
fn revisits_a_point(corners: [Point]) -> Bool {
  var seen = Set<Point>(), here = corners[corners.size - 1]
  for corner in corners {
    while here != corner {
      here = Point {
        x: here.x + (corner.x - here.x).sign(),
        y: here.y + (corner.y - here.y).sign(),
      }

      if seen.has(here) { return true }
      seen.add(here)
    }
  }

  false
}

test "every small outline is tangled just when its border comes to a point twice" {
  board = List.filled_by(9, at => Point { x: at % 3 * 2, y: at / 3 * 2 })
  var paths: List<List<Point>> = board.map(start => [start])
  for size in 2..=6 {
    paths = paths.flat_map(path => {
      board.filter(next => is_queen_move(path[size - 2], next)).map(next => path + [next])
    })

    // A triangle has only neighbors for edges. One that's flat has no inside for a bolt hole.
    for path in paths {
      if size > 3 and is_queen_move(path[size - 1], path[0]) {
        expect Outline(path).is_tangled() == revisits_a_point(path)
      }
    }
  }
}
