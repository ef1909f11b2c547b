// Where a side's versions belong. A version's own file never changes, so its name only gives the id
// of a place here. The ledger is saved whole, and a place is in it before any version names it.
import bytes { Bytes }
import io
import ./names
import ./replica { Replica }

pub data Place { path: Text }

pub data Ledger { places: Map<Text, Place> = Map() }

pub Ledger is Bytes { is_saved = true }

const ledger_path = "{names.versions_folder}/ledger"

pub fn load(side: Replica) -> Ledger {
  saved = side.top.read(ledger_path) catch io.Error { reason: :missing, .. } { return Ledger {} }
  if bytes.try_decode<Ledger>(saved) is some(ledger) { return ledger }
  Log.line("alike: {side.label}: the list of versions is damaged")
  Ledger {}
}

pub fn Ledger.save(self, side: Replica) {
  // This fails if the side has been wiped, and doesn't give it a new record folder.
  side.top.with_parent(
    names.versions_folder,
    (above, name) => above.make_folders(name, mode: 0o700),
  )
  side.top.save(ledger_path, bytes.encode(self))
}
