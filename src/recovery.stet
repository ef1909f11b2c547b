// Works out what the records would have said if the rounds in the journal had been recorded.
import ./journal { Arrival, Noted }
import ./names
import ./record { Record }
import ./sides { Both, Side, both }
import ./tree { Entry, Tree }

// `keys` has what the journal calls each origin, or is empty if that's the origin itself.
pub data Recovered { agreed: Both<Record>, keys: Map<Text, Text> = Map() }

// A copy gets its name within this time of its note, even by a coarse clock.
const landing_time = 3s

// A copy counts as agreed if that very file or folder is on its side. A missing one may never have
// got its name, so it's no deletion, and one that only matches is a person's.
pub fn recover(take agreed: Both<Record>, notes: [Noted], trees: Both<Tree>) -> Recovered {
  if notes.is_empty() { return Recovered { agreed } }
  places = both(side => places_by_inode(trees.on(side)))
  var by_key = agreed, ranks = Map<Text, Int>()
  for index, noted in notes {
    Noted { side, note } = noted
    :arrival(arrival) = note
    candidates = places.on(side).get(arrival.made.stamp.inode) else continue
    if candidates.any(place => is_copy(arrival, place, trees.on(side).entry(place))) {
      by_key.on(side).entries[arrival.key] = arrival.made
      by_key.on(side.other()).entries[arrival.key] = arrival.original
      ranks[arrival.key] = index + 1
    }
  }

  keys = keys_by_path(by_key.left.entries, ranks)
  Recovered { agreed: both(side => by_path(by_key.on(side), keys)), keys }
}

fn places_by_inode(found: Tree) -> Map<Int, List<Text>> {
  var places = Map<Int, List<Text>>()
  for (path, entry) in found.entries.pairs() {
    places.get_or_insert(entry.stamp.inode, []).push(path)
  }

  places
}

// Whether `entry`, which has the inode of the watcher's copy, is that copy. Without times of
// creation, a person's may have reused the inode, so only one that's untouched can be told.
fn is_copy(arrival: Arrival, place: Str, entry: Entry) -> Bool {
  made = arrival.made
  if entry.is_folder != made.is_folder or entry.born != made.born { return false }
  if entry.born is not none { return true }
  if entry.is_folder { return names.last(place) == journal.name_in(arrival.key) }
  entry.stamp.is_unedited_since(made.stamp)
    and entry.stamp.changed.moment() <= arrival.noted + landing_time
}

// If several things come to one path, the one that was noted last has taken the others' place.
fn keys_by_path(entries: Map<Text, Entry>, ranks: Map<Text, Int>) -> Map<Text, Text> {
  all = names.with_ancestors(entries.keys())
  var keys = Map<Text, Text>()
  for key in all.sorted_by(key => (entries.has(key), ranks.get(key) else 0)) {
    keys[names.lineage(key).map(journal.name_in).join("/")] = key
  }

  keys
}

fn by_path(by_key: Record, keys: Map<Text, Text>) -> Record {
  var renamed = Record {}
  for path, key in keys {
    if by_key.entries.get(key) is some(entry) { renamed.entries[path] = entry }
    if by_key.superseded.has(key) { renamed.superseded.add(path) }
  }

  renamed
}
