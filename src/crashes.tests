// Cuts a round short at each change that it makes to the disk, and then lets people go on working.
import file_details
import system { FakeDisk }
import tasks
import ./disks { Births }
import ./journal
import ./patterns { Patterns }
import ./record
import ./round
import ./sides { both }
import ./staff { contents, delete, here, make_folder, outcome, rename, save, share }
import ./tree

with Fs, Disk, FileInfo, FileControl = FakeDisk.new()

// A disk that stops taking changes is left as a kill would leave it.
pub type Ending = disk_stops | one_error | power_cut(seed: u8)

// The fake's power cut does two things that a journaling disk's doesn't. It can leave a moved thing
// under both names, or bring one back with another inode. No program could tell those from a
// person's link or move, so exact tests leave them out.
pub type Cut = in_time | too_late | garbled_a_move

// Runs a round that meets `ending` after this many changes.
pub fn cut_short(changes: Int, ending: Ending, patterns: Patterns = Patterns {}) -> Cut {
  _ = tasks.sleep(5s)
  replicas = staff.replicas()
  (before, counts, identities) = (Fs.changes_tried, name_counts(), all_identities())
  began = Clock.now()
  match ending {
    :disk_stops => Fs.failing_changes = [changes] + List.filled(1000, 0)
    :one_error => Fs.failing_changes = [changes]
    :power_cut(_) => Fs.power_loss_after = changes
  }

  _ = round.run(replicas, patterns) catch _ {}
  was_cut = Fs.changes_tried - before >= changes
  Fs.failing_changes = []
  if ending is :power_cut(seed) { Disk.restart(seed) }
  _ = tasks.sleep(5s)
  if name_counts().any((inode, count) => count > (counts.get(inode) else 1)) {
    return :garbled_a_move
  }

  if ending is :power_cut(_) and is_renumbered(identities, began) { return :garbled_a_move }
  if was_cut { :in_time } else { :too_late }
}

data Identity { inode: Int, born: Moment, is_folder: Bool }

fn all_identities() -> Map<Text, Identity> {
  Map.of(staff.paths("studio") + staff.paths("gallery"), path => {
    found = file_details.metadata_in(here(), path) else panic("it has just been listed")
    (
      copy path,
      Identity {
        inode: found.inode,
        born: found.accessed.moment(),
        is_folder: found.kind is :folder,
      },
    )
  })
}

// Whether an old thing now passes for another, or can't be known as the one that was moved.
fn is_renumbered(before: Map<Text, Identity>, began: Moment) -> Bool {
  all_identities().any((path, now) => {
    if now.born >= began or before.get(path) == now { return false }
    if passes_for_another_folder(now, before) { return true }
    if before.values().has(now) { before.get(path)?.born == now.born } else { has_noted_a_move() }
  })
}

// Without times of creation, a folder is known by its inode alone.
fn passes_for_another_folder(now: Identity, before: Map<Text, Identity>) -> Bool {
  now.is_folder
    and tree.birth_of(here().handle) is none
    and before.any((_, was) => was.is_folder and was.inode == now.inode and was.born != now.born)
}

fn has_noted_a_move() -> Bool {
  replicas = staff.replicas()
  saved = both(side => record.load(replicas.on(side)))
  journal.load(saved, replicas).any(noted => noted.note is :move(_))
}

// How many names each inode has.
fn name_counts() -> Map<Int, Int> {
  var counts = Map<Int, Int>()
  for found in here().walk("", _ => true) { counts.increment(found.stat.inode) }
  counts
}

// Chooses each ending at each change in turn. What people have done so far is safely on disk.
pub fn cut_short_anywhere(max_changes: Int = 70, patterns: Patterns = Patterns {}) -> Cut {
  here().sync_tree()
  changes = each(0..=max_changes)
  cut = cut_short(changes, each(:disk_stops, :one_error, :power_cut(0), :power_cut(1)), patterns)
  if changes == max_changes { expect cut is :too_late }  // So no change was left out.
  cut
}

type Sequel = deletes | edits | renames | takes_it_back

test "wherever a round ends, the other side just follows what's done next"
    with FileInfo = Births.new(each(disks.Kind.all)) {
  set_time_limit(300s)
  share(["a", "d/b", "d/c"])
  rename("studio/d", "studio/past/e")
  for path in ["a", "past/e/b", "past/e/new/x"] { save("studio/{path}", "first") }
  if cut_short_anywhere(125) is :garbled_a_move { return }
  match each(Sequel.all) {
    :deletes => for path in ["a", "past"] { delete("studio/{path}") }
    :edits => for path in ["a", "past/e/b", "past/e/new/x"] { save("studio/{path}", "second") }
    :renames => {
      for (from, to) in [("a", "z"), ("past/e/new", "newer"), ("past/e", "f"), ("past", "gone")] {
        rename("studio/{from}", "studio/{to}")
      }
    }
    :takes_it_back => {
      rename("studio/past/e", "studio/d")
      for path in ["past", "d/new"] { delete("studio/{path}") }
      for path in ["a", "d/b"] { save("studio/{path}", "old") }
    }
  }

  wanted = contents("studio")
  expect outcome() == wanted
}

test "wherever a round ends, an edit that followed a rename can be edited again"
    with FileInfo = Births.new(each(disks.Kind.all)) {
  share(["d/a"])
  (mover, editor) = each(("studio", "gallery"), ("gallery", "studio"))
  rename("{mover}/d/a", "{mover}/b")
  staff.write_in_place("{editor}/d/a", "first")
  if cut_short_anywhere(85) is :garbled_a_move { return }
  staff.write_in_place("{editor}/{if here().exists("{editor}/b") { "b" } else { "d/a" }}", "second")
  expect outcome() == ["b=second", "d/"]
}

test "wherever a round ends, what's done to one of its copies is carried back"
    with FileInfo = Births.new(:with_births) {
  _ = start_copying()
  if not here().exists("gallery/d/a") { return }
  staff.write_in_place("gallery/d/a", "edit")
  rename("gallery/d", "gallery/e")
  expect outcome() == ["e/a=edit", "empty/", "old=old"]
}

test "a power cut that undoes a person's work doesn't get the watcher's copy of it deleted"
    with FileInfo = Births.new(each(disks.Kind.all)) {
  share(["a", "b"])
  here().sync_tree()
  here().make_folders("studio/d", durable: false)
  match each(0..3) {
    0 => here().save("studio/d/new", "work", durable: false)
    1 => staff.write_in_place("studio/a", "work")
    else => here().rename("studio/b", "studio/d/b", durable: false)
  }

  _ = cut_short(each(0..70), :power_cut(each(0, 1, 2, 3)))
  survived = contents("gallery").filter(line => line is "d/new=work" | "a=work" | "d/b=old")
  expect Set.of(outcome()).has_all(Set.of(survived))
}

// Returns whether the round was recorded even so. A deletion is then carried like any other.
fn start_copying() -> Bool {
  share(["old"])
  save("studio/d/a", "new")
  make_folder("studio/empty")
  _ = cut_short_anywhere()
  record.load(staff.replicas().left).entries.size > 1
}

test "wherever a round ends, a copy that's missing afterwards is made again"
    with FileInfo = Births.new(each(disks.Kind.all)) {
  if start_copying() { return }
  delete(each("gallery/d", "gallery/d/a"))
  expect outcome() == ["d/a=new", "empty/", "old=old"]
}

test "wherever a round ends, a copy that the next can't see doesn't come back later"
    with FileInfo = Births.new(each(disks.Kind.all)) {
  _ = start_copying()
  if not here().exists("gallery/d") { return }
  file_details.chmod("gallery/d", 0)
  for _ in 0..2 { _ = staff.run_round() }
  file_details.chmod("gallery/d", 0o755)
  delete("studio/d")
  expect outcome() == ["empty/", "old=old"]
}

test "wherever a round ends, what's then taken across by hand is kept"
    with FileInfo = Births.new(each(disks.Kind.all)) {
  if start_copying() { return }
  if each(true, false) {
    for name in ["d", "empty"] {
      delete("gallery/{name}")
      rename("studio/{name}", "gallery/{name}")
    }

    expect outcome() == ["d/a=new", "empty/", "old=old"]
  } else {
    // As `mv` does between two disks. The copy may get the inode that the watcher's had.
    delete("gallery/d/a")
    staff.write_in_place("gallery/d/a", "new")
    file_details.set_metadata(here(), "gallery/d/a", modified: here().stat("studio/d/a")?.modified)
    delete("studio/d")
    expect outcome() == ["d/a=new", "empty/", "old=old"]
  }
}

test "wherever a round ends, what's then copied by hand over the watcher's copy is kept"
    with FileInfo = Births.new(each(disks.Kind.all)) {
  if start_copying() { return }
  staff.write_in_place("gallery/d/a", "new")
  delete("studio/d")
  expect outcome() == ["d/a=new", "empty/", "old=old"]
}

test "wherever a round ends, a side that's then wiped or restored deletes nothing"
    with FileInfo = Births.new(:with_births) {
  share(["old"])
  backups = ["studio", "gallery"].map(side => here().read("{side}/.alike/record"))
  save("studio/d/a", "new")
  _ = cut_short_anywhere()
  (index, side, other) = each((0, "studio", "gallery"), (1, "gallery", "studio"))
  remaining = contents(other).filter(line => line is "old=old" | "d/a=new")
  if each(true, false) {
    delete(side)
  } else {
    // The backup is copied over what's there, so the rest of .alike stays.
    for name in here().list_names(side) {
      if name is not "old" | ".alike" { delete("{side}/{name}") }
    }

    here().save("{side}/.alike/record", backups[index])
  }

  expect Set.of(outcome()).has_all(Set.of(remaining))
}

test "wherever a round ends, each file that it deletes or overwrites is kept once"
    with FileInfo = Births.new(each(disks.Kind.all)) {
  share(["a", "d/b"])
  Fs.supports_swaps = each(true, false)
  save("studio/a", "edit")
  delete("gallery/d")
  if cut_short_anywhere(80) is :garbled_a_move { return }
  seen = staff.list_versions()
  expect outcome() == ["a=edit"]
  expect staff.list_versions().first_items(seen.size) == seen
  expect staff.list_versions() is ["1 deleted studio/d/b=old", "2 replaced gallery/a=old"]
    | ["1 replaced gallery/a=old", "2 deleted studio/d/b=old"]
}

test "a replacement that fails, and fails again two changes later, loses no edit" {
  share(["a"])
  Fs.supports_swaps = false
  save("gallery/a", "theirs")
  save("studio/a", "ours")
  replicas = staff.replicas()
  _ = tasks.sleep(5s)
  Fs.failing_changes = [each(0..70), 1]
  _ = round.run(replicas, Patterns {}) catch _ {}
  Fs.failing_changes = []
  expect outcome() == ["a=ours", "a (conflict from gallery)=theirs"]
}
