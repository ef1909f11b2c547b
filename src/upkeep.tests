import file_details
import system { FakeDisk, FakeLog }
import tasks
import ./holds { Hold }
import ./round
import ./staff { catch_up, delete, here, kept, outcome, run_round, save, share }

with Fs, Disk, FileInfo, FileControl = FakeDisk.new(), Log = FakeLog.new()

fn edit_and_carry(path: Str, text: Str) {
  save(path, text)
  catch_up()
}

test "a round drops the versions that were kept over 30 days ago, and no others" {
  share(["a"])
  _ = tasks.sleep(1000h)  // The age of the file doesn't count.
  edit_and_carry("studio/a", "first")
  first = staff.with_store((edit store) => store.list()[0].version.kept)
  _ = tasks.sleep(24h)
  edit_and_carry("studio/a", "second")
  edit_and_carry("gallery/a", "third")

  _ = tasks.sleep(first + 720h - 1s - Clock.now())
  _ = round.run(staff.replicas())
  expect kept().size == 3
  _ = run_round()
  expect kept() == ["2 replaced gallery/a=first", "3 replaced studio/a=second"]

  _ = tasks.sleep(25h)
  if each(true, false) { Fs.free_bytes = 0 }
  _ = run_round()
  expect kept().is_empty()
  Fs.free_bytes = 1_000_000
  edit_and_carry("studio/a", "fourth")
  expect kept() == ["4 replaced gallery/a=third"]
}

test "a damaged ledger is reported once, and its versions still last 30 days" {
  share(["a"])
  edit_and_carry("studio/a", "new")
  save("gallery/.alike/versions/ledger", "damage")
  for _ in 0..2 { expect run_round().all.is_empty() }
  expect Log.line.calls.size == 1 and kept() == ["1 replaced gallery/unknown=old"]
  _ = tasks.sleep(720h)
  catch_up()
  expect kept().is_empty()
}

test "a version that can't be dropped is reported, and the rest is carried" {
  share(["a"])
  edit_and_carry("studio/a", "new")
  file_details.chmod("gallery/.alike/versions", 0o500)
  _ = tasks.sleep(720h)
  save("studio/b", "new")
  expect run_round().all.keys()
    == [Hold { side: :right, path: ".alike/versions", reason: :failed(:denied) }]
  expect outcome() == ["a=new", "b=new"]
}

test "an idle round doesn't look at the versions" {
  share(["a", "d/b"])
  delete("studio/d")
  for _ in 0..2 { catch_up() }
  file_details.chmod("gallery/.alike/versions", 0o100)  // Now they can't be listed.
  expect run_round().all.is_empty() and here().exists("gallery/a")
}
