// Runs random changes on a Ledger and on a plain model of the spec, and compares the two. The model
// uses none of the library's geometry: its holds are made of square tiles, and turn by quarters.
import ./footprint { Footprint }
import ./ledger { Ledger, Leeway, Name, Spot, Wall }
import ./plans { Request }
import ./refusal { Refusal, RefusedPlan }
import ./shapes { corners }
import ./storage
import ./units { Degrees, Millimeters, Position }

// Tiles are 10 mm wide, and bolts are 20 mm apart.
table Shape | outline: Str {
  square    | "-5,-5 5,-5 5,5 -5,5"
  bar       | "-5,-5 25,-5 25,5 -5,5"
  elbow     | "-5,-5 5,-5 5,15 25,15 25,25 -5,25"
}

fn Shape.tiles(self) -> List<(Int, Int)> {
  match self {
    :square => [(0, 0)]
    :bar => [(0, 0), (1, 0), (2, 0)]
    :elbow => [(0, 0), (0, 1), (0, 2), (1, 2), (2, 2)]
  }
}

fn Shape.footprint(self) -> Footprint {
  Footprint(corners(@outline)) catch _ { panic("every shape is a good outline") }
}

table Hold | first_shape: Shape {
  jug      | :square
  crimp    | :square
  rail     | :bar
  hook     | :elbow
}

table Bolt | x: Int | y: Int {
  a        | 0      | 0
  b        | 2      | 0
  c        | 0      | 2
  d        | 2      | 2
  e        | 4      | 0
}

type WallName = cave | slab
type Route = red | blue | green
type Quarters = Int where 0 <= it <= 3
data Site { wall: WallName, bolt: Bolt, quarters: Quarters }
data Line { hold: Hold, site: Site, is_exact: Bool }
type Lines = List<Line> where it.size <= 5
type Tiles = Int where 0 <= it <= 5

type Step =
  | place(Hold, Site, Route)
  | move(Hold, Site)
  | turn(Hold, Quarters)
  | remove(Hold)
  | share(Hold, Route)
  | release(Hold, Route)
  | take_down(Route)
  | set(Route, Lines, within: Tiles)
  | remeasure(Hold, Shape)

data Model {
  shapes: List<Shape> = Hold.all.map(hold => hold.first_shape),
  sites: List<(Hold, Site)> = [],
  uses: List<(Route, Hold)> = [],
}

fn Model.covered_tiles(self, hold: Hold, site: Site) -> List<(Int, Int)> {
  var tiles = @shapes[Int(hold)].tiles()
  for _ in 0..site.quarters { tiles = tiles.map(((x, y)) => (-y, x)) }
  tiles.map(((x, y)) => (x + site.bolt.x, y + site.bolt.y))
}

fn Model.site(self, hold: Hold) -> Site? { @sites.first_where(entry => entry.0 == hold)?.1 }

// Tiles that are side by side or corner to corner touch, which counts as overlapping.
fn Model.in_the_way(self, hold: Hold, site: Site) -> List<Text> {
  tiles = @covered_tiles(hold, site)
  var names = List<Text>()
  for (other, there) in @sites {
    touches = @covered_tiles(other, there).any(a => {
      tiles.any(b => (a.0 - b.0).abs() <= 1 and (a.1 - b.1).abs() <= 1)
    })

    if other != hold and there.wall == site.wall and touches { names.push(other.name) }
  }

  names.sorted()
}

type Outcome = done | blocked(List<Text>) | refused | failed_lines(List<(Int, Outcome)>)

fn Model.put(edit self, hold: Hold, site: Site) -> Outcome {
  names = @in_the_way(hold, site)
  if not names.is_empty() { return :blocked(names) }
  @sites.retain(entry => entry.0 != hold)
  @sites.push((hold, site))
  :done
}

fn Model.drop_uses(edit self, is_dropped: fn(Route, Hold) -> Bool) -> Outcome {
  kept = @uses.filter(((route, hold)) => not is_dropped(route, hold))
  if kept.size == @uses.size { return :refused }
  @sites.retain(entry => kept.any(use => use.1 == entry.0))
  @uses = kept
  :done
}

// The route gives up its holds, and shares those that are still up. Holds that fit go up next, and
// then blocked ones look for room. Tiles can't turn by 5 degrees, so room.tests models a swing.
fn Model.set(edit self, route: Route, lines: [Line], within: Tiles) -> Outcome {
  var draft = copy self
  _ = draft.drop_uses((user, _) => user == route)

  var outcomes = List.filled(lines.size, Outcome.done), stored = List<Int>()
  for at, line in lines {
    if lines[..at].any(earlier => earlier.hold == line.hold) {
      outcomes[at] = :refused
    } else if draft.site(line.hold) is some(site) {
      if site != line.site { outcomes[at] = :refused }
    } else {
      stored.push(at)
    }
  }

  for at in stored { outcomes[at] = draft.put(lines[at].hold, lines[at].site) }
  for at, line in lines {
    if outcomes[at] is not :blocked(_) or line.is_exact { continue }
    for bolt in Bolt.all.sorted_by(bolt => bolt.distance_squared(line.site.bolt)) {
      if bolt.distance_squared(line.site.bolt) > within * within { break }
      if draft.put(line.hold, Site { ..line.site, bolt }) is :done {
        outcomes[at] = :done
        break
      }
    }
  }

  var failed = List<(Int, Outcome)>()
  for at, outcome in outcomes {
    if outcome is not :done { failed.push((at + 1, outcome)) }
  }

  if not failed.is_empty() { return :failed_lines(failed) }
  for line in lines { draft.uses.push((route, line.hold)) }
  self = draft
  :done
}

fn Bolt.distance_squared(self, other: Bolt) -> Int { (@x - other.x).pow(2) + (@y - other.y).pow(2) }

// It's refused if it would leave two holds overlapping.
fn Model.remeasure(edit self, hold: Hold, shape: Shape) -> Outcome {
  var draft = copy self
  draft.shapes[Int(hold)] = shape
  outcome = if @site(hold) is some(site) { draft.put(hold, site) } else { Outcome.done }
  if outcome is :done { self = draft }
  outcome
}

fn Model.apply(edit self, step: Step) -> Outcome {
  match step {
    :place(hold, site, route) => {
      if @site(hold) is not none { return :refused }
      outcome = @put(hold, site)
      if outcome is :done { @uses.push((route, hold)) }
      outcome
    }
    :move(hold, site) => if @site(hold) is none { :refused } else { @put(hold, site) }
    :turn(hold, quarters) => {
      site = @site(hold) else return :refused
      @put(hold, Site { ..site, quarters })
    }
    :share(hold, route) => {
      if @site(hold) is none { return :refused }
      @uses.push_unique((route, hold))
      :done
    }
    :remove(hold) => @drop_uses((_, used) => used == hold)
    :release(hold, route) => @drop_uses((user, used) => user == route and used == hold)
    :take_down(route) => @drop_uses((user, _) => user == route)
    :set(route, lines, within) => @set(route, lines, within)
    :remeasure(hold, shape) => @remeasure(hold, shape)
  }
}

fn Site.spot(self) -> Spot {
  Spot { wall: @wall.name, bolt: @bolt.name, angle: Degrees(90 * @quarters) }
}

fn empty_gym() -> Ledger {
  var ledger = Ledger()
  bolts: List<(Name, Position)> =
    Bolt.all.map(bolt => (bolt.name, corners("{bolt.x * 10},{bolt.y * 10}")[0]))
  for wall in WallName.all { ledger.add_wall(wall.name, Wall(bolts)) }
  for hold in Hold.all { ledger.add_hold(hold.name, hold.first_shape.footprint()) }
  ledger
}

fn apply(edit ledger: Ledger, step: Step) -> Outcome {
  {
    match step {
      :place(hold, site, route) => ledger.place(hold.name, site.spot(), route.name)
      :move(hold, site) => ledger.move(hold.name, site.spot())
      :turn(hold, quarters) => ledger.turn(hold.name, Degrees(90 * quarters))
      :remove(hold) => ledger.remove(hold.name)
      :share(hold, route) => ledger.share(hold.name, route.name)
      :release(hold, route) => ledger.release(hold.name, route.name)
      :take_down(route) => ledger.take_down(route.name)
      :set(route, lines, within) =>
        ledger.set_route(route.name, plan_of(lines), Leeway { within: Millimeters(10 * within) })
      :remeasure(hold, shape) => ledger.remeasure(hold.name, shape.footprint())
    }
  } catch failure {
    return match failure {
      Refusal(refusal) => outcome_of(refusal)
      RefusedPlan(plan) =>
        :failed_lines(plan.failures.map(each => (each.line, outcome_of(each.reason))))
    }
  }

  :done
}

fn outcome_of(refusal: Refusal) -> Outcome {
  if refusal is :blocked(names) { :blocked(names.sorted()) } else { :refused }
}

fn plan_of(lines: [Line]) -> List<Request> {
  List.filled_by(lines.size, at => Request {
    line: at + 1,
    hold: lines[at].hold.name,
    spot: lines[at].site.spot(),
    is_exact: lines[at].is_exact,
  })
}

test "the ledger agrees with a plain model" (first: [(Hold, Site, Route); 4], later: List<Step>) {
  var ledger = empty_gym(), model = Model {}
  for step in first.map(((hold, site, route)) => Step.place(hold, site, route)) + later {
    expect apply(edit ledger, step) == model.apply(step)
    expect storage.decode(storage.encode(ledger)) == ledger
    for hold in Hold.all {
      expect ledger.footprints[hold.name] == model.shapes[Int(hold)].footprint()
      expect ledger.placements.get(hold.name)?.spot == model.site(hold).map(site => site.spot())
    }

    for route in Route.all {
      holds = model.uses.filter(use => use.0 == route).map(use => Text(use.1.name))
      expect ledger.holds_on(route.name) == holds.sorted()
      expect ledger.routes().has(route.name) == not holds.is_empty()
      if ledger.routes().get(route.name) is some(listed) { expect listed == holds.sorted() }
    }
  }
}

// Random steps seldom make a plan whose holds compete for room, so here they all share one wall.
test "a plan for a crowded wall agrees with the model" (
  sites: [(Bolt, Quarters); 4],
  up_first: Hold,
  exact: Hold?,
  within: Tiles,
) {
  lines = Hold.all.map(hold => {
    (bolt, quarters) = sites[Int(hold)]
    Line { hold, site: Site { wall: :cave, bolt, quarters }, is_exact: exact == hold }
  })

  var ledger = empty_gym(), model = Model {}
  for step in [Step.set(:blue, [lines[Int(up_first)]], 0), :set(:red, lines, within)] {
    expect apply(edit ledger, step) == model.apply(step)
    for hold in Hold.all {
      expect ledger.placements.get(hold.name)?.spot == model.site(hold).map(site => site.spot())
    }
  }
}

// Random steps seldom remeasure a hold that has neighbors, either.
test "remeasuring on a crowded wall agrees with the model" (
  sites: [(Bolt, Quarters); 4],
  changes: [(Hold, Shape, Quarters); 4],
) {
  var steps = Hold.all.map(hold => {
    (bolt, quarters) = sites[Int(hold)]
    Step.place(hold, Site { wall: :cave, bolt, quarters }, :red)
  })

  for (hold, shape, quarters) in changes {
    steps.push(:remeasure(hold, shape))
    for other in Hold.all { steps.push(:turn(other, quarters)) }
  }

  var ledger = empty_gym(), model = Model {}
  for step in steps {
    expect apply(edit ledger, step) == model.apply(step)
    expect storage.decode(storage.encode(ledger)) == ledger
  }
}

test "setting a route from its printed plan changes nothing" (
  placed: [(Hold, Site, Route); 4],
  later: List<Step>,
  leeway: Leeway,
) {
  var ledger = empty_gym()
  for step in placed.map(((hold, site, route)) => Step.place(hold, site, route)) + later {
    _ = apply(edit ledger, step)
  }

  before = copy ledger
  for route in before.routes().keys() {
    ledger.set_route(route, plans.decode(plans.encode(plans.of_route(ledger, route))), leeway)
    expect ledger == before and storage.encode(ledger) == storage.encode(before)
  }
}
