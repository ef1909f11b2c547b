// Works out what the records would have said if the rounds in the journal had been recorded.
import ./journal { Arrival, Move, Noted, Spot }
import ./names
import ./patterns { Patterns }
import ./record { Record }
import ./sides { Both, Side, both }
import ./tree { Entry, Tree }
import ./verdict { Content }

pub data Recovered {
  agreed: Both<Record>,
  keys: Map<Text, Text> = Map(),  // what the journal calls each origin, unless that's the origin
  unconfirmed: Both<Map<Text, Arrival>> = Both { left: Map(), right: Map() },  // by path
}

// A copy gets its name within this time of its note, even by a coarse clock.
const landing_time = 3s

pub fn recover(take agreed: Both<Record>, notes: [Noted], trees: Both<Tree>) -> Recovered {
  // It agrees to nothing but what was agreed already, or is in a note.
  claim every side: Side {
    every content: Content {
      if result.agreed.on(side).has_anywhere(content) {
        (old agreed).on(side).has_anywhere(content) or journal.has_copy_of(notes, content)
      }
    }
  }

  var recovered = Recovered { agreed }
  if notes.is_empty() { return recovered }
  sightings = Both { left: Sightings.new(trees.left), right: Sightings.new(trees.right) }
  var layout = Layout.after(notes, sightings)
  for index, noted in notes {
    Noted { side, note } = noted
    :arrival(arrival) = note else continue
    Placed { path, .. } = layout.place(arrival.key) else continue

    // A later round has found it already, if that set out to move it, or knew its original to have
    // been altered.
    was_found =
      layout.homes.has(arrival.key) or recovered.agreed.on(side.other()).altered.has(arrival.key)

    if was_found or sightings.on(side).show_arrival(arrival, path) {
      recovered.agreed.on(side).entries[arrival.key] = arrival.made
      recovered.agreed.on(side.other()).entries[arrival.key] = arrival.original
      _ = layout.ranks.get_or_insert(arrival.key, index + 1)

      if sightings.on(side).show_rewrite(arrival, path) {
        recovered.agreed.on(side).altered.add(arrival.key)
      }
    } else {
      recovered.unconfirmed.on(side)[path] = arrival
    }
  }

  recovered.keys = layout.keys_by_path(recovered.agreed.left.entries)
  recovered.agreed = both(side => by_path(recovered.agreed.on(side), recovered.keys))
  recovered
}

// What's ignored loses its agreement. So it isn't taken for deleted, and it's new on both sides
// once its pattern is dropped.
pub fn Recovered.forget_ignored(edit self, patterns: Patterns) {
  claim every side: Side {
    every content: Content {
      if @agreed.on(side).has_anywhere(content) { (old @agreed).on(side).has_anywhere(content) }
    }
  }

  for side in Side.all {
    @agreed.on(side).entries.retain((path, _) => not patterns.ignore(path))
    @unconfirmed.on(side).retain((path, _) => not patterns.ignore(path))
  }
}

// What a scan found, by inode.
type Sightings { found: read Tree, places: Map<Int, List<Text>> }

fn Sightings.new(found: Tree) -> Sightings {
  var places = Map<Int, List<Text>>()
  for (path, entry) in found.entries.pairs() {
    places.get_or_insert(entry.stamp.inode, []).push(path)
  }

  for path, entry in found.marked { places.get_or_insert(entry.stamp.inode, []).push(path) }
  Sightings { found, places }
}

// Whether the thing that `noted` describes is anywhere that `fits`.
fn Sightings.any(self, noted: Entry, fits: fn(Str, Entry) -> Bool) -> Bool {
  places = @places.get(noted.stamp.inode) else return false
  places.any(place => {
    entry = @found.marked.get(place) else @found.entry(place)
    entry.is_folder == noted.is_folder and entry.born == noted.born and fits(place, entry)
  })
}

// A rename was made if the thing has left its spot, and has the name that it was to get.
fn Sightings.show_move(self, move: Move) -> Bool {
  @any(move.seen, (place, _) => {
    names.last(place) == journal.name_in(move.to) and Spot.of(place, @found) != move.from
  })
}

// A copy was made if that very file or folder is there. A missing one may never have got its name,
// so it's no deletion, and one that only matches is a person's. Without times of creation, a
// person's may have reused the inode, so the watcher's can only be told while it's untouched.
fn Sightings.show_arrival(self, arrival: Arrival, path: Str) -> Bool {
  @any(arrival.made, (place, entry) => {
    if entry.born is not none { return true }
    is_untouched = entry.stamp.is_unedited_since(arrival.made.stamp)
      and entry.stamp.changed.moment() <= arrival.noted + landing_time

    place == path and (entry.is_folder or is_untouched)
  })
}

// Someone who copies the original over the watcher's copy changes only its time, but that's their
// work. Without times of creation, a file elsewhere may only have reused the inode.
fn Sightings.show_rewrite(self, arrival: Arrival, path: Str) -> Bool {
  not arrival.made.is_folder and @any(arrival.made, (place, entry) => {
    (entry.born is not none or place == path)
      and not entry.stamp.is_unedited_since(arrival.made.stamp)
  })
}

// Where the keys lead, now that the watcher has moved some things.
type Layout {
  homes: Map<Text, Text> = Map(),   // where each of those went
  ranks: Map<Text, Int> = Map(),    // how late the watcher moved or made each thing
  merged: Map<Text, Text> = Map(),  // the old folder that a new one's contents were put in
  placed: Map<Text, Placed?> = Map(),
}

// A new folder isn't made if the side has one at that path already. What's put in it then goes
// wherever the watcher moves that one.
fn Layout.after(notes: [Noted], sightings: Both<Sightings>) -> Layout {
  made =
    Set.of(notes.filter_map(noted => if noted.note is :arrival(one) { copy one.key } else { none }))
  var layout = Layout {}, unmade = Map<(Side, Text), Set<Text>>()  // by name
  for index, noted in notes {
    Noted { side, note } = noted
    if note is :move(move) {
      if not sightings.on(side).show_move(move) { continue }
      if unmade.get((side, copy move.from.name)) is some(keys) { layout.merge(keys, move.key) }
      layout.homes[move.key] = move.to
      layout.ranks[move.key] = index + 1
    }

    key: Str = match note {
      :move(move) => move.to
      :arrival(arrival) => arrival.key
    }

    for folder in names.lineage(names.parent(key)) {
      name = journal.name_in(folder)
      if name != names.last(folder) and not made.has(folder) {
        unmade.get_or_insert((side, copy name), Set()).add(folder)
      }
    }
  }

  layout
}

// Merges into `folder` those of these new ones that have its path at this point.
fn Layout.merge(edit self, keys: Set<Text>, folder: Str) {
  if @place(folder) is some(placed) {
    for key in keys {
      if @place(key)?.path == placed.path { _ = @merged.get_or_insert(key, folder) }
    }
  }

  @placed.clear()
}

// `rank` is the highest on the way down to it.
data Placed { path: Text, rank: Int }

// Returns none if the moves put the thing inside itself, so that its agreement is forgotten.
fn Layout.place(edit self, key: Str) -> Placed? {
  if key.is_empty() { return Placed { path: "", rank: 0 } }
  if @merged.get(key) is some(folder) { return @place(folder) }
  if @placed.get(key) is some(known) { return known }
  @placed[key] = none
  home: Text = @homes.get(key) else key
  folder = try @place(names.parent(home))
  placed = Placed {
    path: names.join(folder.path, journal.name_in(home)),
    rank: max(folder.rank, @rank(key)),
  }

  @placed[key] = placed
  placed
}

fn Layout.rank(self, key: Str) -> Int { @ranks.get(key) else 0 }

// If several things come to one path, the last that the watcher put there has replaced the others.
fn Layout.keys_by_path(edit self, entries: Map<Text, Entry>) -> Map<Text, Text> {
  for key in entries.keys() { _ = @place(key) }
  var all = @placed.filter_map((key, placed) => (copy key, try placed))
  all.sort_by(((key, placed)) => (entries.has(key), @rank(key), placed.rank))
  Map.of(all, ((key, placed)) => (copy placed.path, copy key))
}

fn by_path(by_key: Record, keys: Map<Text, Text>) -> Record {
  claim every content: Content {
    if result.has_anywhere(content) { by_key.has_anywhere(content) }
  }

  var renamed = Record {}
  for path, key in keys {
    if by_key.entries.get(key) is some(entry) { renamed.entries[path] = entry }
    if by_key.altered.has(key) { renamed.altered.add(path) }
    if by_key.unseen.has(key) { renamed.unseen.add(path) }
    if by_key.owed_markers.get(key) is some(staged) { renamed.owed_markers[path] = staged }
  }

  renamed
}
