// Follows each restricted folder from round to round, to tell when it's shared again.
//
// A version that's found in one gets its *seal*. Paths can't say when to lift that, since the
// folder may be renamed or deleted and another take its name. So a seal knows the folder by inode.
import ./holds { Holds }
import ./names
import ./sides { Both, Side }
import ./tree { Entry, Tree }

// One side's copy of a restricted folder, and the path at which it last had a marker. `is_ours`
// says whether it's on the side that has the seal, since the sides may be named either way round.
pub data Folder { is_ours: Bool, inode: Int, born: Int?, path: Text, is_marked: Bool = true }

// A seal that has no folders left can never be lifted.
pub data Seals { folders: Map<Int, List<Folder>> = Map() }

// What a round has found, from one side's point of view.
type Survey {
  side: Side,
  trees: read Both<Tree>,
  holds: read Holds,
  marked: Map<(Bool, Int), Folder>,  // by `is_ours` and inode
  marked_at: Map<Text, List<Folder>>,
  unmarked: Map<(Bool, Int), Text>,  // the paths of the other folders, if a seal may need them
}

fn Survey.new(side: Side, trees: Both<Tree>, holds: Holds, seals: Seals) -> Survey {
  var marked = Map<(Bool, Int), Folder>(), unmarked = Map<(Bool, Int), Text>()
  for either in Side.all {
    for path, entry in trees.on(either).marked {
      folder = Folder { is_ours: either == side, inode: entry.stamp.inode, born: entry.born, path }
      marked[folder.key()] = folder
    }
  }

  if seals.folders.any((_, known) => known.any(folder => marked.get(folder.key()) != folder)) {
    for either in Side.all {
      for (path, entry) in trees.on(either).entries.pairs() {
        if entry.is_folder { unmarked[(either == side, entry.stamp.inode)] = path }
      }
    }
  }

  marked_at = marked.values().group_by(folder => copy folder.path)
  Survey { side, trees, holds, marked, marked_at, unmarked }
}

fn Folder.key(self) -> (Bool, Int) { (@is_ours, @inode) }

fn Survey.tree_of(self, folder: Folder) -> read Tree {
  @trees.on(if folder.is_ours { @side } else { @side.other() })
}

// Where the folder is, if it has no marker. Without times of creation, one that has the inode
// anywhere else may be a new one.
fn Survey.place_of(self, folder: Folder) -> Text? {
  path = try @unmarked.get(folder.key())
  is_same = @tree_of(folder).entry(path).born == folder.born
  if is_same and (folder.born is not none or path == folder.path) { path } else { none }
}

// Returns none if nothing could show the folder to be the same one any more.
fn Survey.track(self, folder: Folder) -> Folder? {
  if @marked.get(folder.key()) is some(found) and found.born == folder.born { return found }
  ours = @tree_of(folder)
  may_be_hidden = ours.skipped.has("")
    or names.lineage(folder.path).any(above => ours.skipped.has(above) or ours.ignored.has(above))

  if folder.born is none and @place_of(folder) is none and not may_be_hidden { return none }
  Folder { ..folder, is_marked: false }
}

// What's marked where the folder was a round ago is its other copy, or has taken its place.
fn Survey.track_all(self, known: [Folder]) -> List<Folder> {
  var now = known.filter_map(folder => @track(folder))
  for was in known.filter(folder => folder.is_marked) {
    for heir in @marked_at.get(was.path) else [] {
      if not now.any(folder => folder.is_ours == heir.is_ours and folder.is_marked) {
        now.retain(folder => folder.is_ours != heir.is_ours)
        now.push(heir)
      }
    }
  }

  now
}

// A folder that's held may be restricted by the other side, or be partway through an `rm -r`. And
// its other copy may be in a part that the scan missed.
fn Survey.is_shared(self, folders: [Folder]) -> Bool {
  claim if result {
    (every folder in folders { not folder.is_marked }) and any folder in folders {
      @unmarked.get(folder.key()) is some(path) and not @holds.is_over(path)
    }
  }

  not folders.any(folder => folder.is_marked)
    and folders.any(folder => @place_of(folder) is some(path) and not @holds.covers(path))
    and not (@trees.left.may_have_missed_marker() or @trees.right.may_have_missed_marker())
}

// Returns a side's seals after a round that found these trees. Those that are lifted are left out,
// and each folder that has a marker is in one.
pub fn Seals.after(self, side: Side, trees: Both<Tree>, holds: Holds) -> Seals {
  survey = Survey.new(side, trees, holds, self)
  var next = Seals {}, known = Set<Folder>()
  for id, folders in @folders {
    now = survey.track_all(folders)
    if survey.is_shared(now) { continue }
    known.extend(now)
    next.folders[id] = now
  }

  var id = @folders.keys().max() else 0
  for _, folders in survey.marked_at {
    if not folders.all(folder => known.has(folder)) {
      id += 1
      next.folders[id] = folders
    }
  }

  next
}

// Drops the seals that no version has, unless their folders are still restricted.
pub fn Seals.prune(edit self, in_use: Set<Int>) {
  @folders.retain((id, folders) => in_use.has(id) or folders.any(folder => folder.is_marked))
}

// The seals of the folders that are restricted now, by path.
pub type Cover { ids: Map<Text, List<Int>> }

pub fn Seals.cover(self) -> Cover {
  var ids = Map<Text, List<Int>>()
  for id, folders in @folders {
    for folder in folders {
      if folder.is_marked { ids.get_or_insert(folder.path, []).push_unique(id) }
    }
  }

  Cover { ids }
}

// The seals that a version at this path gets.
pub fn Cover.over(self, path: Str) -> List<Int> {
  above = names.lineage(names.parent(path)) + [""]
  above.flat_map(folder => copy @ids.get(folder) else [])
}
