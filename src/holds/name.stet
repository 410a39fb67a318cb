// What a wall, a bolt, a hold or a route may be called.
part of ledger

// Names are compared exactly, so two that look the same may still be different names.
pub type Name = Text
  where is_name(it), "can't be empty, have a space at either end or have control characters"

// That message, for code that reads a name itself. A `where` can't take its message from a
// constant, so the command's tests check that the two agree.
pub const name_rule: Literal =
  "can't be empty, have a space at either end or have control characters"

fn is_name(text: Str) -> Bool {
  not text.is_empty()
    and text.trim() == text
    and not text.char_list().any(c => c.is_unsafe_to_print())
}
