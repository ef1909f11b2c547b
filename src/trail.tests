import ./testing/samples { blank_stamp }
import ./tree { Entry, Tree }

// Reads a listing such as "d/#1 d/a#2@7", which gives each inode and perhaps a time of birth.
fn entries_of(listing: Str) -> Map<Text, Entry> {
  var entries = Map<Text, Entry>()
  for word in listing.words() {
    (named, born) = word.cut('@')
    (path, number) = named.cut('#')
    inode = number?.to_int() else panic("each entry has an inode")
    entries[path.trim_suffix("/")] = Entry {
      is_folder: path.ends_with("/"),
      stamp: blank_stamp(inode),
      born: born?.to_int(),
      is_settled: true,
    }
  }

  entries
}

fn trail_of(before: Str, after: Str) -> Trail {
  var found = Tree.new()
  for path, entry in entries_of(after) { _ = found.entries.put(path, entry) }
  Trail.new(entries_of(before), found)
}

test "a renamed folder is one move, and takes even a saved file along" {
  trail = trail_of("d/#1 d/a#2 d/b#3", "e/#1 e/a#2 e/b#9")
  expect trail.moved() == ["d"]
  expect trail.place("d/b") == "e/b" and trail.origin("e/a") == "d/a"
}

test "a file can leave a folder that's deleted" {
  trail = trail_of("d/#1 d/a#2", "a#2")
  expect trail.moved() == ["d/a"] and trail.place("d") is none
}

test "an editor's backup is no rename, but a folder that makes way for a new one is" {
  expect trail_of("a#1", "a~#1 a#2").place("a") == "a"
  expect trail_of("d/#1@5", "old/#1@5 d/#2@6").place("d") == "old"
}

test "a reused inode is no rename" {
  expect trail_of("a#1@5", "b#1@6").place("a") is none
  expect trail_of("a#1", "b/#1").place("a") is none
  expect trail_of("d/#1 d/a#2", "e/#1 e/b#3").place("d") is none
}

test "deleting one of two hard links is no rename" {
  trail = trail_of("a#1 b#1", "b#1")
  expect trail.place("a") is none and trail.place("b") == "b"
}
