import file_details
import io
import system { FakeDisk }
import tasks
import ./patterns { Patterns }
import ./testing/cuts { cut_short_anywhere }
import ./testing/disks { Births }
import ./testing/staff { catch_up, delete, rename, run_round, save, share }

with Fs, Disk, FileInfo, FileControl = FakeDisk.new()

fn restricted() -> Text {
  staff.with_store((edit store) => {
    store.list().filter(listed => listed.is_restricted).map(listed => copy listed.path).join(" ")
  })
}

// Shares these files, and leaves the gallery with a version of each.
fn give_gallery_versions(paths: [Str]) {
  share(paths)
  for path in paths { save("studio/{path}", "new") }
  catch_up()
}

fn mark(folder: Str) {
  save("{folder}/.restricted", "")
  catch_up()
}

fn on_both_sides(work: fn(Str) fails io.Error) {
  for side in ["studio", "gallery"] { work(side) }
  catch_up()
}

fn unmark(folder: Str) { on_both_sides(side => delete("{side}/{folder}/.restricted")) }

test "a version is restricted from the marking of its folder until both markers are gone"
    with FileInfo = Births.new(each(disks.Kind.all)) {
  give_gallery_versions(["loans/2026/terms", "loans2/terms"])
  (first, second) = each(("studio", "gallery"), ("gallery", "studio"))
  save("{each(first, second)}/loans/.restricted", "")
  expect restricted() == ""
  catch_up()
  expect restricted() == "loans/2026/terms"
  delete("{first}/loans/.restricted")
  catch_up()
  expect restricted() == "loans/2026/terms"
  delete("{second}/loans/.restricted")
  catch_up()
  expect restricted() == ""
  mark("{first}/loans")
  expect restricted() == "loans/2026/terms"
}

test "a marker in a top folder restricts every version, until it's gone" {
  give_gallery_versions(["a", "d/b"])
  side = each("studio", "gallery")
  mark(side)
  expect restricted() == "a d/b"
  delete("{side}/.restricted")
  catch_up()
  expect restricted() == ""
}

test "renaming or deleting the folder frees nothing, and nor does a new one with its name"
    with FileInfo = Births.new(each(disks.Kind.all)) {
  give_gallery_versions(["d/loans/terms"])
  mark("gallery/d/loans")
  is_renamed = each(true, false)
  on_both_sides(side => {
    if is_renamed { rename("{side}/d/loans", "{side}/past") } else { delete("{side}/d/loans") }
  })

  expect restricted() == "d/loans/terms"
  share(["d/loans/terms"])
  expect restricted() == "d/loans/terms"
  save("studio/d/loans/terms", "public")
  rename("studio/d", "studio/e")
  catch_up()
  expect restricted() == "e/loans/terms" and staff.list_versions().size == 2

  if is_renamed {
    unmark("past")
    expect restricted() == ""
  }
}

test "a new folder that's made at once in a deleted one's place frees nothing"
    with FileInfo = Births.new(:with_births) {
  give_gallery_versions(["loans/terms"])
  mark("gallery/loans")
  on_both_sides(side => {
    delete("{side}/loans")
    staff.make_folder("{side}/loans")
  })

  expect restricted() == "loans/terms"
}

test "one copy's being shared frees nothing while the other has its marker, under any name"
    with FileInfo = Births.new(each(disks.Kind.all)) {
  give_gallery_versions(["loans/terms"])
  mark("gallery/loans")
  (renamer, other) = each(("studio", "gallery"), ("gallery", "studio"))
  rename("{renamer}/loans", "{renamer}/past")
  delete("{other}/loans/.restricted")
  catch_up()
  expect restricted() == "loans/terms"
  delete(each("{renamer}/past", "{renamer}/past/.restricted"))
  catch_up()
  expect restricted() == ""
}

test "nested folders each hold their own versions"
    with FileInfo = Births.new(each(disks.Kind.all)) {
  give_gallery_versions(["d/a", "d/e/b"])
  (first, second) = each(("d", "d/e"), ("d/e", "d"))
  for folder in [first, second] { mark("studio/{folder}") }
  expect restricted() == "d/a d/e/b"
  unmark("d")
  expect restricted() == "d/e/b"
  unmark("d/e")
  expect restricted() == ""
}

test "a slow rm -r that takes the marker first frees nothing"
    with FileInfo = Births.new(:with_births) {
  give_gallery_versions(["loans/a", "loans/b"])
  mark("gallery/loans")
  delete("gallery/loans")
  catch_up()
  for path in ["loans/.restricted", "loans/a", "loans/b", "loans"] {
    delete("studio/{path}")
    _ = tasks.sleep(400ms)
    _ = staff.run_round_at_once()
  }

  catch_up()
  expect restricted() == "loans/a loans/b"
}

test "a folder that can't be seen for a while frees nothing, until it's shared"
    with FileInfo = Births.new(each(disks.Kind.all)) {
  give_gallery_versions(["d/loans/terms"])
  mark("gallery/d/loans")
  delete("studio/d/loans/.restricted")
  file_details.chmod("gallery/d", 0)
  _ = run_round()
  expect restricted() == "d/loans/terms"
  file_details.chmod("gallery/d", 0o755)
  delete("studio/d/loans")
  unmark("d/loans")
  expect restricted() == ""
}

test "a version that follows a rename into a restricted folder is restricted" {
  give_gallery_versions(["d/a", "d/loans/terms"])
  rename("studio/d", "studio/e")
  mark("studio/e/loans")
  expect restricted() == "e/loans/terms"
}

test "a folder that takes a restricted one's old name keeps its versions free" {
  give_gallery_versions(["loans/a", "open/b"])
  mark("studio/loans")
  on_both_sides(side => {
    rename("{side}/loans", "{side}/past")
    rename("{side}/open", "{side}/loans")
  })

  expect restricted() == "loans/a"
}

test "a version is restricted if it moves into a folder that has been restricted all along"
    with FileInfo = Births.new(:with_births) {
  give_gallery_versions(["d/loans/a"])
  delete("studio/d/loans")
  mark("studio/e/loans")
  on_both_sides(side => {
    if side == "studio" { rename("studio/e/loans", "studio/d/loans") }
    delete("{side}/e")
    rename("{side}/d", "{side}/e")
  })

  expect restricted() == "e/loans/a e/loans/a"
}

test "a file that's moved into a restricted folder leaves an ordinary version" {
  share(["a", "loans/.restricted"])
  rename("studio/a", "studio/loans/a")
  catch_up()
  expect staff.list_versions() == ["1 deleted gallery/a=old"] and restricted() == ""
}

test "wherever a round ends, the next leaves just the restricted folder's versions restricted"
    with FileInfo = Births.new(:with_births) {
  give_gallery_versions(["loans/a", "open/b"])
  mark("studio/open")
  for side in ["studio", "gallery"] { delete("{side}/open/.restricted") }
  save("studio/loans/.restricted", "")
  if cut_short_anywhere() is :garbled_a_move { return }
  catch_up()
  expect restricted() == "loans/a"
}

test "an ignored folder restricts its versions, and only frees them once it's shared again"
    with FileInfo = Births.new(each(disks.Kind.all)) {
  give_gallery_versions(["d/loans/terms"])
  patterns = Patterns { all: [each("d", "loans")] }
  save("studio/d/loans/.restricted", "")
  catch_up(patterns)
  expect restricted() == "d/loans/terms"
  delete("studio/d/loans/.restricted")
  catch_up(patterns)
  expect restricted() == "d/loans/terms"
  catch_up()
  expect restricted() == ""
}
