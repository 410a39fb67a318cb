// What the command's tests share. They run the real main on a simulated machine.
import server/scenarios { CommandResult, read_file, run_command, write_file }
import ./main

pub fn in_empty_folder(scene: fn()) { scenarios.run(main.main, autostart: false, scene: scene) }

// The scene starts with the gym that these commands set up.
pub fn with_gym(setup: [Text], scene: fn()) {
  in_empty_folder(() => {
    run_all(setup)
    scene()
  })
}

// The scene starts with this text in the ledger's file.
pub fn with_ledger(saved: Str, scene: fn()) {
  in_empty_folder(() => {
    write_ledger(saved)
    scene()
  })
}

// Each command has to succeed.
pub fn run_all(commands: [Text]) {
  for command in commands { expect run_command(command).exit_code == 0 }
}

pub fn read_ledger() -> Text? { read_file("holds.json") }
pub fn write_ledger(saved: Str) { write_file("holds.json", saved) }

// Changes the file's text, to get a ledger that the command itself wouldn't save.
pub fn edit_ledger(original: Str, replacement: Str) {
  saved = read_ledger() else panic("the gym was saved")
  expect saved.contains(original)
  write_ledger(saved.replace(original, replacement))
}

pub fn prints(lines: [Str]) -> CommandResult {
  CommandResult { stdout: lines.map(line => "{line}\n").join("") }
}

pub fn refused(reasons: [Str]) -> CommandResult {
  CommandResult { exit_code: 1, stderr: reasons.map(why => "holds: refused: {why}\n").join("") }
}

// The answer to a malformed command line.
pub fn rejected(reason: Str) -> CommandResult {
  CommandResult { exit_code: 2, stderr: "holds: {reason} (see --help)\n" }
}
