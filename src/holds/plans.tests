import ./gym { cave, slab }

test "empty lines are skipped but counted, and lines may end in CRLF" {
  expect decode(
    "\nbig jug\tcave\ta\t22.5\r\n\r\nrail\tslab\tb\t-400\texact" + each("", "\n", "\r\n")
  )
    == [
      Request { line: 2, hold: "big jug", spot: cave("a", 22.5) },
      Request { line: 4, hold: "rail", spot: slab("b", -400), is_exact: true },
    ]
}

test "a plan needs a hold" {
  expect decode(each("", "\n", "\r\n\n", "\u{feff}", "\u{feff}\t\t\r\n\t")) fails :no_holds
}

test "a malformed line is reported by its number" {
  (line, flaw) = each(
    (" ", Flaw.fields),
    ("jug cave a 0", Flaw.fields),
    ("jug\tcave\ta", Flaw.fields),
    ("jug\tcave\ta\t", Flaw.fields),
    ("\tcave\ta\t0", Flaw.bad_name),
    ("jug\t cave\ta\t0", Flaw.bad_name),
    ("jug\tcave\ta\u{1b}\t0", Flaw.bad_name),
    ("jug\tcave\ta\t\texact", Flaw.bad_angle),
    ("jug\tcave\ta\t0 \t", Flaw.bad_angle),
    ("jug\tcave\ta\t0.125", Flaw.bad_angle),
    ("jug\tcave\ta\tnan", Flaw.bad_angle),
    ("jug\tcave\ta\t1e30", Flaw.bad_angle),
    ("jug\tcave\ta\t0\t\texact", Flaw.bad_ending),
    ("jug\tcave\ta\t0\t \t", Flaw.bad_ending),
    ("jug\tcave\ta\t0\tExact", Flaw.bad_ending),
    ("jug\tcave\ta\t0\texact\texact", Flaw.bad_ending),
  )

  expect decode("rail\tcave\tb\t0\n\n{line}\nnor is this one\n") fails :malformed(3, flaw)
}

test "a line that isn't UTF-8 is malformed" {
  expect decode(concat(["\nd", [0xe9], "\tcave\ta\t0\n"])) fails :malformed(2, :not_utf8)
}

test "a byte order mark is dropped, but not from a name in a printed plan" {
  expect decode("\u{feff}jug\tcave\ta\t0")[0].hold == "jug"
  marked = Request { line: 1, hold: "\u{feff}jug", spot: cave("a") }
  expect decode(encode([marked]))[0].hold == marked.hold
}

test "a plan reads back from its text" (first: Request, more: List<Request>) {
  plan = [first] + more
  expect decode(encode(plan)).map(request => Request { ..request, line: 0 })
    == plan.map(request => Request { ..request, line: 0 })
}

// Lines that are good, blank and malformed.
table Row  | text: Str {
  plain    | "jug\tcave\ta\t0"
  exact    | "rail\tslab\tb\t15\texact"
  blank    | ""
  space    | " "
  no_angle | "jug\tcave\ta"
  no_hold  | "\tjug\tcave\ta\t0"
  gap      | "jug\tcave\ta\t0\t\texact"
  spaced   | "jug\tcave\ta\t0\t "
}

type Tabs = Int where 0 <= it <= 6

// A tool that only knows LF puts the tabs that it adds after a CR.
data PaddedRow { row: Row, tabs: Tabs, has_cr: Bool, tabs_after_cr: Tabs }

fn answer(text: Str) -> (List<Request>, BadPlan?) {
  (decode(text) catch problem { return ([], problem) }, none)
}

test "tabs at the end of a plan's lines never change the answer" (rows: List<PaddedRow>) {
  var bare = List<Text>(), padded = List<Text>()
  for line in rows {
    cr = if line.has_cr { "\r" } else { "" }
    bare.push(line.row.text + cr)
    padded.push(line.row.text + "\t".repeat(line.tabs) + cr + "\t".repeat(line.tabs_after_cr))
  }

  expect answer(padded.join("\n")) == answer(bare.join("\n"))
}
