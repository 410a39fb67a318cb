// Keeps the ledger in a file, from one run of the command to the next.
import io
import ./holds/ledger { Ledger }
import ./holds/storage

pub fn load(path: Path) -> Ledger { storage.decode(io.read(path)) }

// Runs take turns here, and the file is replaced whole, and only if the change succeeds.
pub fn change<E>(path: Path, apply: pure fn(edit Ledger) -> Text fails E) -> Text {
  // There's no message to print unless the change was saved.
  claim if succeeds { io.update returned _ }

  var message = ""
  io.update(path, contents => {
    var ledger = if contents is some(saved) { storage.decode(saved) } else { Ledger() }
    message = apply(edit ledger)
    storage.encode(ledger).into_bytes()
  })

  message
}

// Does all that `change` does, except save.
pub fn rehearse<E>(path: Path, apply: pure fn(edit Ledger) -> Text fails E) -> Text {
  claim never uses files except [files.read]

  var ledger = load(path) catch io.Error { reason: :missing, .. } { Ledger() }
  apply(edit ledger)
}
