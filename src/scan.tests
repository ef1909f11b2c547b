import file_details
import system { FakeDisk, FileTime }
import ./replica { Replica }
import ./staff { here, save }

with Fs, Disk, FileInfo, FileControl = FakeDisk.new()

fn studio() -> Replica { Replica { top: here(), label: "studio" } }

test "a scan finds files and folders, but not the record" {
  for path in ["a", "d/e/f", ".hidden", ".alike/record"] { save(path, "x") }
  found = scan(studio())
  expect found.entries.keys() == ["", ".hidden", "a", "d", "d/e", "d/e/f"]
  expect found.skipped.is_empty()
}

test "a scan learns no name inside a restricted folder" {
  for path in ["d/private/.restricted", "d/private/a", "d/private/e/b"] { save(path, "x") }
  found = scan(studio())
  expect found.entries.keys() == ["", "d"]
  expect found.skipped == Map.of_pairs([("d/private", :restricted)])
}

test "a link or an unreadable folder is skipped, and isn't taken for missing" {
  save("d/a", "x")
  file_details.make_symlink("d", "link")
  file_details.chmod("d", 0)
  expect scan(studio()).skipped == Map.of_pairs([("link", :special), ("d", :failed(:denied))])
}

test "a change settles after a second, or three if the disk's clock is coarse" {
  (fine, coarse) = (FileTime.from_seconds(100, 1000), FileTime.from_seconds(100))
  expect not has_settled(fine, fine.moment() + 999ms) and has_settled(fine, fine.moment() + 1s)
  expect not has_settled(coarse, coarse.moment() + 2s) and has_settled(coarse, coarse.moment() + 3s)
  expect has_settled(fine, fine.moment() - 1m)
}
