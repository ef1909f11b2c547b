// Paths below a side's top folder, such as "2027/spring/list.csv", and the names that mean
// something to the watcher. The top folder's own path is "".
import time

// A folder that holds anything of this name is restricted.
pub const marker = ".restricted"

// Where each side keeps its record of the last agreed state.
pub const record_folder = ".alike"

// Where each side keeps the files that the program has deleted or overwritten there.
pub const versions_folder = "{record_folder}/versions"

pub const max_name_bytes = 255  // This limit is Linux's.
const max_label_bytes = 60
const max_extension_bytes = 20

pub fn join(folder: Str, name: Str) -> Text {
  if folder.is_empty() { name } else { "{folder}/{name}" }
}

// Whether `path` is `top`, or is anywhere below it.
pub spec fn is_within(path: [u8], top: [u8]) -> Bool {
  top.is_empty() or path == top or (top.is_prefix_of(path) and path[top.size] == '/')
}

pub fn parent(path: Str) -> Str {
  // It's the nearest folder above the path, so a walk up to it passes all the others.
  claim is_within(path, result) and (result != path or path.is_empty())
  claim every top: Text {
    if top != path and is_within(path, top) { is_within(result, top) }
  }

  if path.cut_last('/') is (folder, some(_)) { folder } else { "" }
}

pub fn last(path: Str) -> Str { path.cut_last('/').1 else path }

pub fn is_below(path: Str, folder: Str) -> Bool {
  claim if not folder.is_empty() { result == (path != folder and is_within(path, folder)) }

  path.strip_prefix(folder)?.starts_with("/") == true
}

// Returns the paths on the way down to `path`, which is the last of them. The top isn't one.
pub fn lineage(path: Str) -> List<Str> {
  claim every above in result { not above.is_empty() and is_within(path, above) }
  claim every top: Text {
    if not top.is_empty() and is_within(path, top) { result.has(top) }
  }

  var paths = List<Str>(), rest = path[..]
  while not rest.is_empty() {
    invariant is_within(path, rest)
    invariant every top: Text {
      if not top.is_empty() and is_within(path, top) { paths.has(top) or is_within(rest, top) }
    }

    paths.push(rest)
    rest = parent(rest)
  }

  paths.reverse()
  paths
}

// Returns these paths and every folder above them but the top, with each folder before its
// contents.
pub fn with_ancestors(paths: [Text]) -> List<Text> {
  var all = Set<Text>()
  for path in paths {
    var rest = path[..]
    while not rest.is_empty() and all.add(rest) { rest = parent(rest) }
  }

  all.keys().sorted()
}

// Returns what becomes of `path`, which is at or below `from`, when that's renamed to `to`.
pub fn moved(path: Str, from: Str, to: Str) -> Text { to + path[from.size..] }

// Returns what to call the folder at the absolute path `ours`. It's the last name that tells it
// from `theirs`, so /srv/studio/catalog is "studio" beside /srv/gallery/catalog.
pub fn label(ours: Str, theirs: Str) -> Text {
  var our_rest = ours[..], their_rest = theirs[..]
  while not parent(our_rest).is_empty() and last(our_rest) == last(their_rest) {
    (our_rest, their_rest) = (parent(our_rest), parent(their_rest))
  }

  last(our_rest)
}

// Returns the name for a labeled copy. It keeps the extension, so that the copy still opens, and
// shortens the rest if it has to. `attempt` counts from 1, for when a name is taken.
pub fn labeled(name: Str, side_label: Str, day: time.Date, attempt: Int) -> Text {
  (stem, extension) = split_extension(name)
  number = if attempt == 1 { "" } else { " {attempt}" }
  ending = " (conflict from {side_label.first_bytes(max_label_bytes)} {day}{number}){extension}"
  stem.first_bytes(max_name_bytes - ending.size) + ending
}

fn split_extension(name: Str) -> (Str, Str) {
  (stem, some(extension)) = name.cut_last('.') else return (name, "")
  if stem.is_empty() or extension.size > max_extension_bytes { return (name, "") }
  (stem, name[stem.size..])
}
