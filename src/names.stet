// Keeps the command from giving out a name that a reader would take for another, or for several.
// The library compares names exactly, and doesn't ask this of them, so that any saved ledger can
// still be read.
//
// Every new name is judged in the same two steps. `read_new` judges it alone, and needs no ledger.
// What that returns goes to `check_look_alikes`, with the names that are in use.
import cli
import unicode
import ./holds/ledger { Name }

pub type Kind = wall | bolt | hold | route

// A character that would make one name read as several in a listing, and how to reject it.
data Separator { mark: Str, reason: Literal }

const one_bolt_each = "a name can't have =, so give each bolt as its own argument"

table separator_of(kind: Kind) -> Separator? {
  :wall           => none
  :bolt           => Separator { mark: "=", reason: one_bolt_each }
  :hold or :route => Separator { mark: ",", reason: "can't have a comma" }
}

// Fails unless the command may give out that name. The label is what `--help` calls its argument.
pub fn read_new(kind: Kind, label: Literal, text: Str) -> Name fails cli.Error {
  if separator_of(kind) is some(separator) and text.contains(separator.mark) {
    fail bad_name(label, separator.reason)
  }

  name = Name.of(text) else fail bad_name(label, ledger.name_rule)
  if unicode.trim(name) != name or appearance(name).is_empty() {
    fail bad_name(label, "can't be invisible or have a space at either end")
  }

  name
}

fn bad_name(label: Literal, reason: Literal) -> cli.Error {
  cli.invalid("holds", "{label}: {reason}")
}

pub data LookAlike { name: Name, other: Name }

pub LookAlike is Shown {
  fn text(self) -> Text {
    "{spelled_out(@name)} looks just like {spelled_out(@other)}, which is spelled differently"
  }
}

// Fails if one of the names is new, and looks like another of them or one that's in use.
pub fn check_look_alikes(names: [Name], in_use: [Name]) fails LookAlike {
  var seen: Map<Text, Name> = Map.of(in_use, name => (appearance(name), name))
  for name in names {
    if in_use.has(name) { continue }
    if seen.put(appearance(name), name) is some(other) and other != name {
      fail LookAlike { name, other }
    }
  }
}

// The name without its invisible characters, and with one way to write a gap or an accent.
fn appearance(name: Str) -> Text {
  var visible = ""
  for c in name.chars {
    if not unicode.is_default_ignorable(c) { visible.push_char(c) }
  }

  unicode.nfc(unicode.words(visible).join(" "))
}

// Shows the characters that aren't ASCII by their numbers, as in d\u{e9}vers.
fn spelled_out(name: Str) -> Text {
  name.char_list().map(c => if Int(c) < 128 { "{c}" } else { "\\u\{{Int(c).hex(1)}\}" }).join("")
}
