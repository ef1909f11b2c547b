// What one side held when it was scanned.
import sorted { SortedMap }
import system { FileTime }
import unix
import ./holds { Reason }
import ./names
import ./verdict { Content, Digest }

// What the system says of a file without reading it. Any write moves `changed`, and no program can
// set that back.
pub data Stamp { inode: Int, size: Int, modified: FileTime, changed: FileTime }

pub fn Stamp.of(metadata: unix.Metadata) -> Stamp {
  unix.Metadata { inode, size, modified, changed, .. } = metadata
  Stamp { inode, size, modified, changed }
}

// Whether this is the same file with the same contents, though it may have been renamed.
pub fn Stamp.is_unedited_since(self, earlier: Stamp) -> Bool {
  Stamp { ..self, changed: earlier.changed } == earlier
}

// A regular file or a folder.
pub data Entry {
  is_folder: Bool,
  stamp: Stamp,
  born: Int? = none,  // Its time of creation tells it from a later one that reuses its inode.
  // Whether it had been left alone for a while. If not, someone may be partway through a change,
  // and another write could still leave the same stamp.
  is_settled: Bool,
  digest: Digest? = none,  // This is none for a folder, and for a file that hasn't been read.
}

// Without times of creation, this is also true of a new thing that has reused the inode.
pub fn Entry.may_be(self, earlier: Entry) -> Bool {
  if @born is none { @stamp.inode == earlier.stamp.inode } else { @born == earlier.born }
}

// Returns none on a disk that doesn't keep such times.
pub fn birth_of(handle: system.OpenFile) -> Int? {
  if unix.FileInfo.id_of(handle) is :ok(identity) { identity.created } else { none }
}

pub spec fn Entry.has(self, content: Content) -> Bool {
  match content {
    :absent => false
    :folder => @is_folder
    :file(digest) => not @is_folder and @digest == digest
  }
}

pub fn Entry.content(self) -> Content {
  claim @has(result)

  if @is_folder {
    :folder
  } else {
    :file(@digest else panic("a file is read before it's compared"))
  }
}

// It's unsettled if it has only just changed, or anything in it has.
pub data Ignored { is_settled: Bool = true }

// A scan leaves things out in two ways. What's *skipped* is held and reported. What's *ignored*
// isn't, but it's searched, so `left_out` has the parts of it that are restricted or unknown.
pub type Tree {
  pub entries: SortedMap<Text, Entry> = SortedMap.new(),
  pub skipped: Map<Text, Reason> = Map(),  // Nothing is known of what's at or below these.
  pub marked: Map<Text, Entry> = Map(),  // The restricted folders themselves, as they were scanned.
  // Nothing at or below these is an entry, or skipped.
  pub readonly ignored: SortedMap<Text, Ignored> = SortedMap.new(),
  // The parts of those that are restricted, or that couldn't be searched for markers.
  unsearched: Map<Text, Reason> = Map(),
}

pub fn Tree.new() -> Tree { Tree {} }

pub fn Tree.note_ignored(edit self, path: Str) { _ = @ignored.put(path, Ignored {}) }

// `path` is ignored, or is in an ignored folder.
pub fn Tree.note_ignored_change(edit self, path: Str) {
  for above in names.lineage(path) {
    if edit @ignored.get(above) is some(thing) { thing.is_settled = false }
  }
}

pub fn Tree.note_unsearched(edit self, path: Str, reason: Reason) {
  @unsearched[path] = reason
  if reason is :changing { @note_ignored_change(path) }
}

// Each part that the scan didn't look into, whether or not it's ignored, and why.
pub fn Tree.left_out(self) -> List<(Text, Reason)> {
  @skipped.map((path, reason) => (copy path, reason))
    + @unsearched.map((path, reason) => (copy path, reason))
}

// The first condition is SortedMap's own rule, which all of its methods keep.
pub spec fn Tree.has(self, path: Text, content: Content) -> Bool {
  @entries.is_valid() and @entries.get(path) is some(entry) and entry.has(content)
}

pub spec fn Tree.restricts(self, path: [u8]) -> Bool {
  any top, reason in @skipped { reason is :restricted and names.is_within(path, top) }
}

// Whether each folder that was restricted in `earlier` still is, under the same path.
pub spec fn Tree.keeps_restricted(self, earlier: Tree) -> Bool {
  every top, reason in earlier.skipped {
    if reason is :restricted { @skipped.get(top) == :restricted }
  }
}

pub spec fn Tree.has_restricted_below(self, folder: Str) -> Bool {
  (any top, reason in @skipped { reason is :restricted and names.is_below(top, folder) })
    or any top, reason in @unsearched { reason is :restricted and names.is_below(top, folder) }
}

// The paths of all the entries below a folder other than the top, in order.
pub fn Tree.below(self, folder: Str) -> List<Text> {
  sorted.with_prefix(@entries.iter(), "{folder}/").map((path, _) => copy path)
}

fn Tree.ignored_below(self, folder: Str) -> sorted.Iter<Text, Ignored> {
  sorted.with_prefix(@ignored.iter(), "{folder}/")
}

pub fn Tree.has_ignored_below(self, folder: Str) -> Bool {
  not @ignored.is_empty() and @ignored_below(folder).any((_, _) => true)
}

pub fn Tree.entry(self, path: Str) -> Entry {
  @entries.get(path) else panic("this path came from the tree")
}

// Whether the scan skipped this path or a folder above it, for this reason.
pub fn Tree.skips(self, path: Str, reason: Reason) -> Bool {
  @skipped.get("") == reason or names.lineage(path).any(above => @skipped.get(above) == reason)
}

// The parts that the scan missed and a later one may see. A folder that's denied doesn't count, or
// lost+found would be a gap for good.
pub fn Tree.gaps(self) -> List<Text> { @skipped.filter((_, reason) => is_gap(reason)).keys() }

fn is_gap(reason: Reason) -> Bool { reason.is_unfinished() and reason != :failed(:denied) }

pub fn Tree.has_gaps(self) -> Bool { not @gaps().is_empty() }

// Whether a later scan may find a marker that this one missed, even in an ignored folder.
pub fn Tree.may_have_missed_marker(self) -> Bool {
  @left_out().any(((_, reason)) => is_gap(reason))
}

// Whether a folder has to stay where it is, since something in it is restricted or may be. Ignored
// things that come and go don't count.
pub fn Tree.is_pinned(self, folder: Str) -> Bool {
  @skipped.any((path, reason) => reason.may_be_restricted() and names.is_below(path, folder))
    or @unsearched.any((path, reason) => reason is not :changing and names.is_below(path, folder))
}

// Moves an entry and all that's below it, and returns the paths that those entries had.
pub fn Tree.rename(edit self, from: Str, to: Str) -> List<Text> {
  proved require not @has_restricted_below(from)
  claim @keeps_restricted(old self)

  var paths = @below(from)
  paths.push(from)
  for path in paths {
    entry = @entries.remove(path) else panic("this path came from the tree")
    _ = @entries.put(names.moved(path, from, to), entry)
  }

  for path in @ignored_below(from).map((path, _) => copy path) {
    thing = @ignored.remove(path) else panic("this path came from the tree")
    _ = @ignored.put(names.moved(path, from, to), thing)
  }

  for path, reason in @skipped.filter((path, _) => names.is_below(path, from)) {
    @skipped.swap_remove(path)
    _ = @skipped.get_or_insert(names.moved(path, from, to), reason)
  }

  paths
}
