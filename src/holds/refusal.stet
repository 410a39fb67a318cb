// Why the ledger refused a change.
pub module

import ./units { Degrees, angle_text }

pub type Refusal =
  | blocked(holds: List<Text>)
  | already_placed(hold: Text, wall: Text, bolt: Text)
  | still_placed(hold: Text, wall: Text, bolt: Text)
  | not_placed(Text)
  | not_on_route(hold: Text, route: Text)
  | unknown_route(Text)
  | unknown_hold(Text)
  | unknown_wall(Text)
  | unknown_bolt(wall: Text, bolt: Text)
  | hold_exists(Text)
  | wall_exists(Text)
  | wall_in_use(Text)
  | repeated_bolt(Text)
  | same_position(first: Text, second: Text)
  | in_use(hold: Text, routes: List<Text>, wall: Text, bolt: Text, angle: Degrees)
  | listed_twice(Text)

pub Refusal is Shown {
  fn text(self) -> Text {
    match self {
      :blocked([hold]) => "{hold} is in the way"
      :blocked(holds) => "{holds.sorted().join(", ")} are in the way"
      :already_placed(hold, wall, bolt) => "{hold} is already on wall {wall}, at bolt {bolt}"
      :still_placed(hold, wall, bolt) => "{hold} is still on wall {wall}, at bolt {bolt}"
      :not_placed(hold) => "{hold} isn't on a wall"
      :not_on_route(hold, route) => "{hold} isn't on route {route}"
      :unknown_route(route) => "there's no route named {route}"
      :unknown_hold(hold) => "there's no hold named {hold}"
      :unknown_wall(wall) => "there's no wall named {wall}"
      :unknown_bolt(wall, bolt) => "wall {wall} has no bolt named {bolt}"
      :hold_exists(hold) => "there's already a hold named {hold}"
      :wall_exists(wall) => "there's already a wall named {wall}"
      :wall_in_use(wall) => "wall {wall} still has holds on it"
      :repeated_bolt(bolt) => "bolt {bolt} is listed twice"
      :same_position(first, second) => "bolts {first} and {second} have the same position"
      :in_use(hold, routes, wall, bolt, angle) => {
        place = "wall {wall}, bolt {bolt}, {angle_text(angle)} degrees"
        "{hold} is in use on {routes.sorted().join(", ")}, at {place}"
      }
      :listed_twice(hold) => "{hold} is listed twice"
    }
  }
}

// Every line of a plan that failed, in the plan's order.
pub data RefusedPlan { failures: List<FailedLine> }
pub data FailedLine { line: Int, reason: Refusal }

pub FailedLine is Shown {
  fn text(self) -> Text { "line {@line}: {@reason}" }
}

test "the message names every hold in the way, however many there are" (holds: List<Text>) {
  message = Refusal.blocked(holds).text()
  expect holds.all(hold => message.contains(hold))
}
