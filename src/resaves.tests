// Saves a file with the same bytes again, while the other side's change has yet to reach it.
import system { FakeDisk }
import ./staff { delete, here, outcome, run_round, save, share }

with Fs, Disk, FileInfo, FileControl = FakeDisk.new()

test "a change that waited for an open file is carried, though that was saved unchanged" {
  share(["list.txt"])
  writer = here().open_to_write("gallery/list.txt")
  is_edited = each(true, false)
  if is_edited { save("studio/list.txt", "new") } else { delete("studio/list.txt") }
  expect run_round().all.any(hold => hold.reason == :failed(:busy))
  writer.close()
  staff.write_in_place("gallery/list.txt", "old")
  expect outcome().join(" ") == if is_edited { "list.txt=new" } else { "" }
}
