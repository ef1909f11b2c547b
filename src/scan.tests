import file_details
import system { FakeDisk, FileTime }
import ./replica { Replica }
import ./sides
import ./testing/staff { here, save }
import ./tree { Tree }
import ./versions { Store }

with Fs, Disk, FileInfo, FileControl = FakeDisk.new()

fn scan_here() -> Tree {
  replicas = sides.both(side => Replica { side, top: here(), label: "studio" })
  var store = Store.new(replicas)
  scan(replicas.left, Clock.now(), edit store, Map(), Patterns {})
}

test "a scan finds files and folders, but not the record" {
  for path in ["a", "d/e/f", ".hidden", ".alike/record"] { save(path, "x") }
  found = scan_here()
  expect found.entries.keys() == ["", ".hidden", "a", "d", "d/e", "d/e/f"]
  expect found.skipped.is_empty()
}

test "a scan learns no name inside a restricted folder" {
  for path in ["d/private/.restricted", "d/private/a", "d/private/e/b"] { save(path, "x") }
  found = scan_here()
  expect found.entries.keys() == ["", "d"]
  expect found.skipped == Map.of_pairs([("d/private", :restricted)])
}

test "a link or an unreadable folder is skipped, and isn't taken for missing" {
  save("d/a", "x")
  file_details.make_symlink("d", "link")
  file_details.chmod("d", 0)
  expect scan_here().skipped == Map.of_pairs([("link", :special), ("d", :failed(:denied))])
}

fn settles_in(changed: FileTime, pause: Duration) -> Bool {
  has_settled(changed, changed.moment() + pause, changed.moment() + pause)
}

test "a change settles after a second, or three if the disk's clock is coarse" {
  (fine, coarse) = (FileTime.from_seconds(100, 1000), FileTime.from_seconds(100))
  expect not settles_in(fine, 999ms) and settles_in(fine, 1s)
  expect not settles_in(coarse, 2s) and settles_in(coarse, 3s)
  expect settles_in(fine, -1m)
}
