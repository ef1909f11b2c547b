// Where the three tests of a folder in waiting.stet differ. leaks.tests tries that the wait keeps a
// restricted folder in, and plan.tests tries the simple cases.
import system { FakeDisk }
import tasks
import ./testing/disks { Births }
import ./testing/staff { contents, delete, rename, save, share }

with Fs, Disk, FileInfo, FileControl = FakeDisk.new()

// Runs a round just after a write to this file, when all else has been still for a while.
fn run_round_while_writing(path: Str) {
  _ = tasks.sleep(5s)
  staff.write_in_place(path, "busy")
  _ = staff.run_round_at_once()
}

test "a move waits for a new folder, but not for one that has a shared one's place"
    with FileInfo = Births.new(:with_births) {
  share(["a", "d/b"])
  delete("studio/d")
  folder = each("new", "d")
  save("studio/{folder}/c", "new")
  rename("studio/a", "studio/{folder}/a")
  run_round_while_writing("studio/{folder}/c")
  expect contents("gallery").join(" ") == if folder == "d" { "d/a=old d/b=old" } else { "a=old" }
}

test "a busy restricted part holds up the deletions in a renamed folder, and in no other shared one"
    with FileInfo = Births.new(:with_births) {
  share(["d/a", "d/b", "d/donors/.restricted", "d/donors/gifts"])
  delete("studio/d/a")
  folder = each("d", "e")
  rename("studio/d", "studio/{folder}")
  run_round_while_writing("studio/{folder}/donors/gifts")
  expect contents("gallery").join(" ") == if folder == "d" { "d/b=old" } else { "e/a=old e/b=old" }
}

test "a folder that's busy in a skipped part still waits after the watcher has moved it"
    with FileInfo = Births.new(:with_births) {
  share(["d/a"])
  rename("gallery/d", "gallery/e")
  for path in ["gifts", ".alike-draft-old/big"] { save("studio/d/donors/{path}", "secret") }
  run_round_while_writing("studio/d/donors/.alike-draft-old/big")
  expect contents("studio").has("e/donors/gifts=secret") and contents("gallery") == ["e/a=old"]
}
