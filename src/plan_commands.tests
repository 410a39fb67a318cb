// Tries `plan` and `set` through the real main, on a simulated machine.
import server/scenarios { CommandResult, run_command }
import ./main

const square = "-10,-10 10,-10 10,10 -10,10"

// The gym of the ticket's cases.
const setup = [
  "add-wall cave A1=0,0 A2=100,0 A3=200,0 B1=0,100 B2=100,100 B3=200,100",
  "add-hold 'big jug' -10,-10 10,-10 10,10 -10,10",
  "add-hold crimp -10,-10 10,-10 10,10 -10,10",
  "add-hold pinch -10,-10 10,-10 10,10 -10,10",
  "add-hold rail -10,-10 150,-10 150,10 -10,10",
  "place pinch cave A2 --route blue",
]

fn run_all(commands: [Str]) {
  for command in commands { expect run_command(command).exit_code == 0 }
}

fn with_gym(scene: fn()) {
  scenarios.run(main.main, autostart: false, () => {
    run_all(setup)
    scene()
  })
}

fn prints(lines: [Str]) -> CommandResult { CommandResult { stdout: lines.join("\n") + "\n" } }

fn refused(reasons: [Str]) -> CommandResult {
  CommandResult { exit_code: 1, stderr: reasons.map(why => "holds: refused: {why}\n").join("") }
}

test "a plan is sorted by wall name, then lowest bolt, then leftmost" with scenarios {
  with_gym(() => {
    run_all([
      "add-wall arch top=-5,900",
      "add-hold sloper {square}",
      "add-hold pocket {square}",
      "place 'big jug' cave B1 --route red --angle -22.5",
      "place crimp cave A3 --route red --angle 400",
      "share pinch red",
      "place sloper arch top --route red",
      "place pocket cave A1 --route green",
    ])

    expect run_command("plan red") == prints([
      "sloper\tarch\ttop\t0",
      "pinch\tcave\tA2\t0",
      "crimp\tcave\tA3\t400",
      "big jug\tcave\tB1\t-22.5",
    ])
  })
}

test "an unknown route has no plan" with scenarios {
  with_gym(() => {
    expect run_command("plan red") == refused(["there's no route named red"])
  })
}
