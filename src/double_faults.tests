// An error starts some undoing or tidying, and here a second fault cuts that short. A test
// belongs here if it takes two faults in one round or restore.
import system { FakeDisk }
import tasks
import ./patterns { Patterns }
import ./round
import ./testing/cuts { small_round_changes }
import ./testing/staff { delete, outcome, put_back, save, share }

with Fs, Disk, FileInfo, FileControl = FakeDisk.new()

// No undoing takes more changes than this.
const max_gap = 6

// Runs `work` with an error at each change in turn, and then another error or a kill at each of the
// next few, on disks that can and can't swap.
fn with_two_faults<E>(work: fn() fails E) {
  Fs.supports_swaps = each(true, false)
  _ = tasks.sleep(5s)
  (first, before) = (each(0..=small_round_changes), Fs.changes_tried)
  Fs.failing_changes = [first, each(0..=max_gap)] + List.filled(each(0, 1000), 0)
  work() catch _ {}

  // So none was left out.
  if first == small_round_changes { expect Fs.changes_tried - before < first }
  Fs.failing_changes = []
}

fn run_failing_round() {
  replicas = staff.replicas()
  with_two_faults(() => { _ = round.run(replicas, Patterns {}) })
}

test "two edits both survive any two faults" {
  share(["a"])
  save("gallery/a", "theirs")
  save("studio/a", "ours")
  run_failing_round()
  expect outcome() == ["a=ours", "a (conflict from gallery)=theirs"]
}

test "a file that's overwritten or deleted becomes a version, despite any two faults" {
  share(["a"])
  is_edited = each(true, false)
  if is_edited { save("studio/a", "edit") } else { delete("studio/a") }
  run_failing_round()
  expect outcome().join(" ") == if is_edited { "a=edit" } else { "" }
  expect staff.list_versions()
    == ["1 {if is_edited { "replaced" } else { "deleted" }} gallery/a=old"]
}

test "a restore is whole or not at all, despite any two faults" {
  share(["a"])
  save("studio/a", "second")
  staff.catch_up()
  save("gallery/a", "third")
  with_two_faults(() => { _ = put_back(1, 1) })
  ending = outcome()
  is_kept = staff.list_versions().has("2 replaced gallery/a=third")
  expect ending == [if is_kept { "a=old" } else { "a=third" }]
}

test "a replacement that fails, and fails again two changes later, loses no edit" {
  share(["a"])
  Fs.supports_swaps = false
  save("gallery/a", "theirs")
  save("studio/a", "ours")
  replicas = staff.replicas()
  _ = tasks.sleep(5s)
  Fs.failing_changes = [each(0..small_round_changes), 1]
  _ = round.run(replicas, Patterns {}) catch _ {}
  Fs.failing_changes = []
  expect outcome() == ["a=ours", "a (conflict from gallery)=theirs"]
}
