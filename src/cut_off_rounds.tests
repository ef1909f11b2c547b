// Cuts a round short at each change that it makes to the disk, and then lets people go on working.
// A test belongs here if it's about what later rounds make of that.
import file_details
import system { FakeDisk }
import ./record
import ./testing/cuts { cut_short, cut_short_anywhere, small_round_changes }
import ./testing/disks { Births }
import ./testing/staff { contents, delete, here, make_folder, outcome, rename, save, share }

with Fs, Disk, FileInfo, FileControl = FakeDisk.new()

type Sequel = deletes | edits | renames | takes_it_back

test "wherever a round ends, the other side just follows what's done next"
    with FileInfo = Births.new(each(disks.Kind.all)) {
  set_time_limit(300s)
  share(["a", "d/b", "d/c"])
  rename("studio/d", "studio/past/e")
  for path in ["a", "past/e/b", "past/e/new/x"] { save("studio/{path}", "first") }
  if cut_short_anywhere(125) is :garbled_a_move { return }
  match each(Sequel.all) {
    :deletes => for path in ["a", "past"] { delete("studio/{path}") }
    :edits => for path in ["a", "past/e/b", "past/e/new/x"] { save("studio/{path}", "second") }
    :renames => {
      for (from, to) in [("a", "z"), ("past/e/new", "newer"), ("past/e", "f"), ("past", "gone")] {
        rename("studio/{from}", "studio/{to}")
      }
    }
    :takes_it_back => {
      rename("studio/past/e", "studio/d")
      for path in ["past", "d/new"] { delete("studio/{path}") }
      for path in ["a", "d/b"] { save("studio/{path}", "old") }
    }
  }

  wanted = contents("studio")
  expect outcome() == wanted
}

test "wherever a round ends, an edit that followed a rename can be edited again"
    with FileInfo = Births.new(each(disks.Kind.all)) {
  share(["d/a"])
  (mover, editor) = each(("studio", "gallery"), ("gallery", "studio"))
  rename("{mover}/d/a", "{mover}/b")
  staff.write_in_place("{editor}/d/a", "first")
  if cut_short_anywhere(85) is :garbled_a_move { return }
  staff.write_in_place("{editor}/{if here().exists("{editor}/b") { "b" } else { "d/a" }}", "second")
  expect outcome() == ["b=second", "d/"]
}

test "wherever a round ends, what's done to one of its copies is carried back"
    with FileInfo = Births.new(:with_births) {
  _ = start_copying()
  if not here().exists("gallery/d/a") { return }
  staff.write_in_place("gallery/d/a", "edit")
  rename("gallery/d", "gallery/e")
  expect outcome() == ["e/a=edit", "empty/", "old=old"]
}

test "a power cut that undoes a person's work doesn't get the watcher's copy of it deleted"
    with FileInfo = Births.new(each(disks.Kind.all)) {
  share(["a", "b"])
  here().sync_tree()
  here().make_folders("studio/d", durable: false)
  match each(0..3) {
    0 => here().save("studio/d/new", "work", durable: false)
    1 => staff.write_in_place("studio/a", "work")
    else => here().rename("studio/b", "studio/d/b", durable: false)
  }

  _ = cut_short(each(0..small_round_changes), :power_cut(each(0, 1, 2, 3)))
  survived = contents("gallery").filter(line => line is "d/new=work" | "a=work" | "d/b=old")
  expect Set.of(outcome()).has_all(Set.of(survived))
}

// Returns whether the round was recorded even so. A deletion is then carried like any other.
fn start_copying() -> Bool {
  share(["old"])
  save("studio/d/a", "new")
  make_folder("studio/empty")
  _ = cut_short_anywhere()
  record.load(staff.replicas().left).entries.size > 1
}

test "wherever a round ends, a copy that's missing afterwards is made again"
    with FileInfo = Births.new(each(disks.Kind.all)) {
  if start_copying() { return }
  delete(each("gallery/d", "gallery/d/a"))
  expect outcome() == ["d/a=new", "empty/", "old=old"]
}

test "wherever a round ends, a copy that the next can't see doesn't come back later"
    with FileInfo = Births.new(each(disks.Kind.all)) {
  _ = start_copying()
  if not here().exists("gallery/d") { return }
  file_details.chmod("gallery/d", 0)
  for _ in 0..2 { _ = staff.run_round() }
  file_details.chmod("gallery/d", 0o755)
  delete("studio/d")
  expect outcome() == ["empty/", "old=old"]
}

test "wherever a round ends, what's then taken across by hand is kept"
    with FileInfo = Births.new(each(disks.Kind.all)) {
  if start_copying() { return }
  if each(true, false) {
    for name in ["d", "empty"] {
      delete("gallery/{name}")
      rename("studio/{name}", "gallery/{name}")
    }

    expect outcome() == ["d/a=new", "empty/", "old=old"]
  } else {
    // As `mv` does between two disks. The copy may get the inode that the watcher's had.
    delete("gallery/d/a")
    staff.write_in_place("gallery/d/a", "new")
    file_details.set_metadata(here(), "gallery/d/a", modified: here().stat("studio/d/a")?.modified)
    delete("studio/d")
    expect outcome() == ["d/a=new", "empty/", "old=old"]
  }
}

test "wherever a round ends, what's then copied by hand over the watcher's copy is kept"
    with FileInfo = Births.new(each(disks.Kind.all)) {
  if start_copying() { return }
  staff.write_in_place("gallery/d/a", "new")
  delete("studio/d")
  expect outcome() == ["d/a=new", "empty/", "old=old"]
}

test "wherever a round ends, a side that's then wiped or restored deletes nothing"
    with FileInfo = Births.new(:with_births) {
  share(["old"])
  backups = ["studio", "gallery"].map(side => here().read("{side}/.alike/record"))
  save("studio/d/a", "new")
  _ = cut_short_anywhere()
  (index, side, other) = each((0, "studio", "gallery"), (1, "gallery", "studio"))
  remaining = contents(other).filter(line => line is "old=old" | "d/a=new")
  if each(true, false) {
    delete(side)
  } else {
    // The backup is copied over what's there, so the rest of .alike stays.
    for name in here().list_names(side) {
      if name is not "old" | ".alike" { delete("{side}/{name}") }
    }

    here().save("{side}/.alike/record", backups[index])
  }

  expect Set.of(outcome()).has_all(Set.of(remaining))
}

// Runs a round that's killed after this many changes, and checks that the gallery stays as it is.
fn kill_round_after(changes: Int) {
  before = contents("gallery")
  here().sync_tree()
  _ = cut_short(changes, :disk_stops)
  expect contents("gallery") == before
}

// Kills each round a little later than the last, until one has got as far as making this path.
fn kill_rounds_until(path: Str) {
  for changes in 0..small_round_changes {
    if not here().exists(path) { kill_round_after(changes) }
  }

  expect here().exists(path)
}

test "what a cut-off round put in a folder of the same name goes along when that's moved"
    with FileInfo = Births.new(:with_births) {
  // The folder was shared as show, or was moved there by a round that wasn't recorded.
  first_path = each("show", "archive/show")
  share(["archive/index", "{first_path}/list"])
  rename("gallery/{first_path}", "gallery/show")
  kill_rounds_until("studio/show")

  // It goes inside a new folder of its own name. The studio's can't be moved into itself, so a
  // round makes show/past in the old show.
  rename("gallery/show", "gallery/aside")
  rename("gallery/aside", "gallery/show/past/2026")
  kill_rounds_until("studio/show/past")

  // Now the old one can be moved, and takes past along. That mustn't pass for a person's move.
  rename("gallery/show/past/2026", "gallery/closed/show")
  kill_round_after(each(0..small_round_changes))
  expect outcome() == ["archive/index=old", "closed/show/list=old", "show/past/"]
}

test "wherever a round ends, each file that it deletes or overwrites is kept once"
    with FileInfo = Births.new(each(disks.Kind.all)) {
  share(["a", "d/b"])
  Fs.supports_swaps = each(true, false)
  save("studio/a", "edit")
  delete("gallery/d")
  if cut_short_anywhere(80) is :garbled_a_move { return }
  seen = staff.list_versions()
  expect outcome() == ["a=edit"]
  expect staff.list_versions().first_items(seen.size) == seen
  expect staff.list_versions() is ["1 deleted studio/d/b=old", "2 replaced gallery/a=old"]
    | ["1 replaced gallery/a=old", "2 deleted studio/d/b=old"]
}
