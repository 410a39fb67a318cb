// Keeps the command from giving out a name that a reader would take for another, or for several.
// The library compares names exactly, and doesn't ask this of them, so that any saved ledger can
// still be read.
import cli
import unicode
import ./holds/ledger { Name }

// Where on the command line a new name is given, and what `--help` calls it.
pub table Argument | label: Literal {
  wall             | "WALL"
  bolt             | "BOLTS"
  hold             | "HOLD"
  route            | "ROUTE"
  route_option     | "--route"
}

fn Argument.error(self, reason: Literal) -> cli.Error { cli.invalid("holds", "{@label}: {reason}") }

// Fails unless the command may give out that name.
pub fn read_new(argument: Argument, text: Str) -> Name fails cli.Error {
  if argument is :bolt and text.has('=') {
    fail argument.error("a name can't have =, so give each bolt as its own argument")
  }

  if argument is :hold | :route | :route_option and text.has(',') {
    fail argument.error("can't have a comma")
  }

  name = Name.of(text) else fail argument.error(
    "can't be empty, have a space at either end or have control characters"
  )

  if unicode.trim(name) != name or appearance(name).is_empty() {
    fail argument.error("can't be invisible or have a space at either end")
  }

  name
}

// A command may name a new route or an old one, and only a new one's name is judged.
pub fn check_routes(argument: Argument, routes: [Name], in_use: [Name])
    fails cli.Error | LookAlike {
  for route in routes {
    if not in_use.has(route) { _ = read_new(argument, route) }
  }

  check_look_alikes(routes, in_use)
}

pub data LookAlike { name: Name, other: Name }

pub LookAlike is Shown {
  fn text(self) -> Text {
    "{spelled_out(@name)} looks just like {spelled_out(@other)}, which is spelled differently"
  }
}

// Fails if one of the names is new, and looks like another of them or one that's in use.
pub fn check_look_alikes(names: [Name], in_use: [Name]) fails LookAlike {
  var seen: Map<Text, Name> = Map.of(in_use, name => (appearance(name), name))
  for name in names {
    if in_use.has(name) { continue }
    if seen.put(appearance(name), name) is some(other) and other != name {
      fail LookAlike { name, other }
    }
  }
}

// The name without its invisible characters, and with one way to write a gap or an accent.
fn appearance(name: Str) -> Text {
  var visible = ""
  for c in name.chars {
    if not unicode.is_default_ignorable(c) { visible.push_char(c) }
  }

  unicode.nfc(unicode.words(visible).join(" "))
}

// Shows the characters that aren't ASCII by their numbers, as in d\u{e9}vers.
fn spelled_out(name: Str) -> Text {
  name.char_list().map(c => if Int(c) < 128 { "{c}" } else { "\\u\{{Int(c).hex(1)}\}" }).join("")
}
