// Works out where each agreed file and folder is now, on one side. It goes by inodes and not by
// events, so a rename is recognized just as well after downtime.
//
// A thing's *origin* is the path that it had in the agreed state, and its *place* is where it is.
import ./names
import ./sides { Both, both }
import ./tree { Entry, Tree }

pub type Trail { places: Map<Text, Text>, origins: Map<Text, Text> }

// `recorded` is this side's entry for each agreed path.
pub fn Trail.new(recorded: Map<Text, Entry>, found: Tree) -> Trail {
  identified = identify(recorded, found)
  taken = Set.of(identified.values())
  var trail = Trail { places: Map(), origins: Map() }
  trail.link("", "")
  for origin in names.with_ancestors(recorded.keys()) {
    is_folder = recorded.get(origin)?.is_folder else true
    by_inode: Text? = identified.get(origin)
    var by_name: Text? = none
    if trail.home(origin) is some(home) and not taken.has(home) {
      if found.entries.get(home)?.is_folder == is_folder { by_name = home }
    }

    // Many editors save by renaming the file to a backup and writing a new one. That's an edit.
    place = if is_folder { by_inode else by_name } else { by_name else by_inode }
    if place is some(path) { trail.link(origin, path) }
  }

  trail
}

// Returns the place of each origin whose very file or folder is still there.
fn identify(recorded: Map<Text, Entry>, found: Tree) -> Map<Text, Text> {
  origins = by_inode(recorded.map((path, entry) => (entry.stamp.inode, copy path)))
  places = by_inode(found.entries.iter().map((path, entry) => (entry.stamp.inode, copy path)))
  var identified = Map<Text, Text>()
  for inode, origin in origins {
    place = places.get(inode) else continue
    was = recorded[origin]
    entry = found.entry(place)
    is_same = match (was.born, entry.born) {
      _ if was.is_folder != entry.is_folder or place.is_empty() => false
      (some(then), some(now)) => then == now
      _ if entry.is_folder => origin == place or holds_same_name(recorded, origin, found, place)
      else => entry.stamp.is_unedited_since(was.stamp)
    }

    if is_same { identified[origin] = place }
  }

  identified
}

// An inode with several names, as hard links have, identifies none of them.
fn by_inode(take paths: List<(Int, Text)>) -> Map<Int, Text> {
  var counts = Map<Int, Int>()
  for (inode, _) in paths { counts.increment(inode) }
  paths.retain(((inode, _)) => counts[inode] == 1)
  Map.of_pairs(paths)
}

fn holds_same_name(recorded: Map<Text, Entry>, origin: Str, found: Tree, place: Str) -> Bool {
  found.below(place).any(path => recorded.has(names.moved(path, place, origin)))
}

fn Trail.link(edit self, origin: Str, place: Str) {
  @places[origin] = place
  @origins[place] = origin
}

pub fn Trail.place(self, origin: Str) -> Text? { @places.get(origin) }

pub fn Trail.origin(self, place: Str) -> Text? { @origins.get(place) }

// Where a thing would be if it had only gone along with its folder.
fn Trail.home(self, origin: Str) -> Text? {
  names.join(try @places.get(names.parent(origin)), names.last(origin))
}

// The origins of the things that were themselves renamed or moved.
pub fn Trail.moved(self) -> List<Text> {
  @places.filter_map((origin, place) => if @home(origin) == place { none } else { copy origin })
}

// Treats the thing as deleted, and what's in its place as new.
pub fn Trail.forget(edit self, origin: Str) {
  if @places.swap_remove(origin) is some(place) { @origins.swap_remove(place) }
}

// Follows one entry that the watcher has moved.
pub fn Trail.relocate(edit self, from: Str, to: Str) {
  if @origins.swap_remove(from) is some(origin) { @link(origin, to) }
}

// `path` is where the sides now agree that a thing belongs. Anywhere else it counts as new work,
// which is why a rename wins over a deletion, and rival renames leave both names.
pub data Whereabouts { path: Text, places: Both<Text?> }

// Returns the whereabouts of each origin, once the renames have been carried.
pub fn whereabouts(trails: Both<Trail>, origins: [Text]) -> Map<Text, Whereabouts> {
  var all = Map<Text, Whereabouts>()
  for origin in names.with_ancestors(origins) {
    places = both(side => trails.on(side).place(origin))
    path = if places.left is some(place) and places.right == place {
      copy place
    } else {
      names.join(all.get(names.parent(origin))?.path else "", names.last(origin))
    }

    all[origin] = Whereabouts { path, places }
  }

  all
}
