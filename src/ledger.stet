// Where a side's versions belong. A version's own file never changes, so its name only gives the id
// of a place here. The ledger is saved whole, and a place is in it before any version names it.
import bytes { Bytes }
import io
import ./path_map { PathMap }
import ./names
import ./replica { Replica }
import ./seals { Seals }

// A version is restricted if its place has any seal.
pub data Place { path: Text, seals: List<Int> = [] }

// All that a round needs to tell that there's nothing to do, however many versions there are.
pub data Summary {
  oldest: Moment? = none,     // No version was kept before this.
  followed_in: Text? = none,  // the round in which the paths last followed renames
  seals: Seals = Seals {},
  needs_resealing: Bool = false,  // A path may have moved into a restricted folder.
}

pub Summary is Bytes { is_saved = true }

pub data Ledger {
  summary: Summary = Summary {},
  places: Map<Text, Place> = Map(),
  followed: PathMap = PathMap {},  // from the journal's keys to the paths here, as of that round
}

pub Ledger is Bytes { is_saved = true }

// The file has the size of the summary, a copy of the summary, and then the whole ledger.
const ledger_path = "{names.versions_folder}/ledger"
const header_size = 4

// Returns none if the side has never kept anything.
pub fn load(replica: Replica) -> Ledger? {
  saved = replica.top.read(ledger_path) catch io.Error { reason: :missing, .. } { return none }
  if saved.le32(0) is some(size)
      and saved.slice(header_size + size, saved.size) is some(whole)
      and bytes.try_decode<Ledger>(whole) is some(ledger) {
    return ledger
  }

  Log.line("alike: {replica.label}: the list of versions is damaged")
  Ledger {}
}

// A damaged summary says that some version is overdue, so that the ledger is saved anew.
pub fn load_summary(replica: Replica) -> Summary {
  file = replica.top.open(ledger_path) catch io.Error { reason: :missing, .. } { return Summary {} }
  if file.read_exact(0, header_size)?.le32(0) is some(size)
      and size <= file.size()
      and file.read_exact(header_size, size) is some(saved)
      and bytes.try_decode<Summary>(saved) is some(summary) {
    return summary
  }

  Summary { oldest: Moment.epoch() }
}

pub fn Ledger.save(self, replica: Replica) {
  // This fails if the side has been wiped, and doesn't give it a new record folder.
  replica.top.subfolder(names.record_folder)
    .make_folders(names.last(names.versions_folder), mode: 0o700)
  summary = bytes.encode(@summary)
  replica.top.save(ledger_path, concat([u32(summary.size).le_bytes(), summary, bytes.encode(self)]))
}

// Gives each place the seals of the restricted folders that it's in, and takes off those that
// `next` has lifted.
pub fn Ledger.reseal(edit self, next: Seals) {
  // No place loses a seal that hasn't been lifted.
  claim every id, was in old @places {
    @places.get(id) is some(place) and every seal in was.seals {
      if next.folders.has(seal) { place.seals.has(seal) }
    }
  }

  cover = next.cover()
  for _, edit place in @places {
    place.seals.retain(id => next.folders.has(id))
    for id in cover.over(place.path) { place.seals.push_unique(id) }
  }

  @summary.seals = next
  @summary.needs_resealing = false
}
