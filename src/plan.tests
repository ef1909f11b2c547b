import sha256
import ./sides { Both, both }
import ./testing/samples { blank_stamp }
import ./tree { Entry, Tree }
import ./waiting { Activity }

// Reads a listing such as "d/ d/a=1 b=2*", where a star marks what hasn't settled.
fn tree_of(listing: Str) -> Tree {
  var built = Tree.new()
  for word in "/ {listing}".words() {
    (path, text) = word.trim_suffix("*").cut('=')
    _ = built.entries.put(path.trim_suffix("/"), Entry {
      is_folder: text is none,
      stamp: blank_stamp(0),
      is_settled: not word.ends_with("*"),
      digest: text.map(bytes => sha256.sha256(bytes)),
    })
  }

  built
}

fn comparison_of(agreed: Str, left: Str, right: Str) -> Comparison {
  before = tree_of(agreed).entries
  Comparison {
    trees: Both { left: tree_of(left), right: tree_of(right) },
    expected: both(
      _ => Map.of(before.keys(), path => (copy path, before.get(path)?.content() else :absent))
    ),
  }
}

fn planned(agreed: Str, left: Str, right: Str) -> Text {
  var comparison = comparison_of(agreed, left, right)
  waiting.hold_unready(edit comparison, Activity {})
  comparison.steps(Patterns {})
    .map(step => "{step.side} {verb(step.action)} {step.path}")
    .join(", ")
}

table verb(action: Action) -> Str {
  :copy_file(:nobody)               => "gets"
  :copy_file(:outdated(_))          => "replaces"
  :copy_file(:rival)                => "labels and gets"
  :make_folder                      => "makes"
  :set_aside                        => "labels"
  :remove_file(_) or :remove_folder => "removes"
}

test "folders are made from the top down, and removed from the bottom up" {
  expect planned("", "d/ d/a=1", "") == "right makes d, right gets d/a"
  expect planned("d/ d/a=1", "", "d/ d/a=1") == "right removes d/a, right removes d"
}

test "an edit brings back its deleted folder, but not the rest of what was in it" {
  expect planned("d/ d/a=1 d/b=1", "", "d/ d/a=2 d/b=1")
    == "right removes d/b, left makes d, left gets d/a"
}

test "a file and a folder can take each other's place" {
  expect planned("a=1", "a/", "a=1") == "right removes a, right makes a"
  expect planned("a/ a/b=1", "a=1", "a/ a/b=1")
    == "right removes a/b, right removes a, right gets a"
  expect planned("a=1", "a/", "a=2") == "right labels a, right makes a"
  expect planned("a/ a/b=1", "a=1", "a/ a/b=2") == "left labels a, left makes a, left gets a/b"
}

test "a file that's being written waits, and holds up nothing else in a shared folder" {
  expect planned("d/", "d/* d/a=1* d/b=1", "d/") == "right gets d/b"
}

test "a new folder waits until all of it has settled" {
  expect planned("", "d/ d/a=1 d/e/ d/e/b=1*", "") == ""
}

test "a deletion waits until its folder has settled" {
  expect planned("d/ d/a=1", "d/*", "d/ d/a=1") == ""
}

test "a deleted folder doesn't come back because the scan of a part of it failed" {
  var comparison = comparison_of("d/ d/e/ d/e/a=1", "", "d/")
  comparison.trees.right.skipped["d/e"] = :failed(:other)
  waiting.hold_unready(edit comparison, Activity {})
  expect comparison.steps(Patterns {}).is_empty()
}

test "a new folder waits if a part of it went during the scan" {
  var comparison = comparison_of("", "d/ d/secret=1", "")
  comparison.trees.left.skipped["d/e"] = :changing
  waiting.hold_unready(edit comparison, Activity {})
  expect comparison.steps(Patterns {}).is_empty()
}
