// What rounds do about ignored things.
import file_details
import sha256
import system { FakeDisk }
import tasks
import ./holds { Hold }
import ./patterns { Patterns }
import ./spares
import ./testing/cuts { cut_short_anywhere }
import ./testing/disks { Births }
import ./testing/staff { catch_up, contents, delete, here, outcome, rename, run_round, save, share }

with Fs, Disk, FileInfo, FileControl = FakeDisk.new()

const litter = Patterns { all: ["*.tmp", "cache", ".*"] }

// Catches up with the litter ignored, and checks that nothing is held and what each side then has.
fn expect_sides(studio: [Str], gallery: [Str]) {
  catch_up(litter)
  expect run_round(litter).all.is_empty()
  expect contents("studio").join(" ") == studio.join(" ")
  expect contents("gallery").join(" ") == gallery.join(" ")
}

test "what's ignored isn't copied or labeled, at any depth" {
  for path in ["a.tmp", "d/a.tmp", "d/cache/e/b", "d/c"] { save("studio/{path}", "1") }
  for path in ["a.tmp", "d/cache"] { save("gallery/{path}", "2") }
  expect_sides(
    ["a.tmp=1", "d/a.tmp=1", "d/c=1", "d/cache/e/b=1"],
    ["a.tmp=2", "d/c=1", "d/cache=2"],
  )
}

test "what was shared isn't replaced, deleted or renamed once it's ignored" {
  share(["a.tmp", "b.tmp", "c.tmp", "cache/d"])
  save("studio/a.tmp", "edit")
  delete("studio/b.tmp")
  rename("studio/c.tmp", "studio/e.tmp")
  delete("gallery/cache")
  expect_sides(["a.tmp=edit", "cache/d=old", "e.tmp=old"], ["a.tmp=old", "b.tmp=old", "c.tmp=old"])
  expect staff.list_versions().is_empty()
}

test "once a pattern is dropped, what it matched is merged as if the sides had never met" {
  share(["a.tmp", "b.tmp", "d/cache/c"])

  // Not even a round that holds their folder remembers them.
  file_details.chmod("gallery/d", each(0, 0o755))
  _ = run_round(litter)
  file_details.chmod("gallery/d", 0o755)
  save("studio/a.tmp", "edit")
  for path in ["studio/b.tmp", "studio/d/cache"] { delete(path) }
  expect outcome()
    == ["a (conflict from gallery).tmp=old", "a.tmp=edit", "b.tmp=old", "d/cache/c=old"]
}

test "a rename to an ignored name is a deletion, and the reverse is an addition"
    with FileInfo = Births.new(each(disks.Kind.all)) {
  share(["a", "b", "c.tmp", "d/e"])
  for (from, to) in [("a", "a.tmp"), ("b", "b.tmp"), ("c.tmp", "c"), ("d", "cache")] {
    rename("studio/{from}", "studio/{to}")
  }

  save("gallery/b", "edit")
  expect_sides(
    ["a.tmp=old", "b=edit", "b.tmp=old", "c=old", "cache/e=old"],
    ["b=edit", "c=old", "c.tmp=old"],
  )
  expect staff.list_versions() == ["1 deleted gallery/d/e=old", "2 deleted gallery/a=old"]
}

test "ignored things go along with their folder's rename"
    with FileInfo = Births.new(each(disks.Kind.all)) {
  share(["d/a"])
  for path in ["d/a.tmp", "d/cache/b"] { save("gallery/{path}", "litter") }
  rename("studio/d", "studio/past/e")
  expect_sides(["past/e/a=old"], ["past/e/a=old", "past/e/a.tmp=litter", "past/e/cache/b=litter"])
}

test "an ignored thing isn't reported, whatever it is" {
  for path in ["a.tmp", "cache/b", "d/.alike", ".alike-draft-old/c"] { save("studio/{path}", "1") }
  file_details.make_symlink_below(here(), "studio/link.tmp", "d")
  for path in ["a.tmp", "cache"] { file_details.chmod("studio/{path}", 0) }
  expect run_round(litter).all.is_empty()
  expect contents("gallery") == ["d/"]
}

test "an ignored file that's being written holds up a new folder, and nothing in a shared one" {
  is_new = each(true, false)
  if not is_new { share(["d/a"]) }
  for path in ["d/a", "d/log.tmp", "d/cache/log"] { save("studio/{path}", "1") }
  _ = tasks.sleep(5s)
  staff.write_in_place(each("studio/d/log.tmp", "studio/d/cache/log"), "2")
  held = staff.run_round_at_once(litter).all
  if is_new {
    expect held.keys() == [Hold { side: :left, path: "d", reason: :changing }]
    expect contents("gallery").is_empty()
  } else {
    expect held.is_empty() and contents("gallery") == ["d/a=1"]
  }
}

test "a labeled copy whose name is ignored stays on its side" {
  share(["a"])
  save("gallery/a", "first")
  save("studio/a", "second")
  catch_up(Patterns { all: ["*conflict*"] })
  expect contents("studio") == ["a=second"]
  expect contents("gallery") == ["a=second", "a (conflict from gallery)=first"]
}

test "what a crash left is tidied though a pattern matches it, and a person's look-alike isn't" {
  save("studio/{spares.draft_name()}", "half")
  save("studio/{spares.spare_name("a", [sha256.sha256("old")])}", "edit")
  for name in [".alike-draft-mine", ".alike-spare-my-notes"] { save("studio/{name}", "mine") }
  expect_sides([".alike-draft-mine=mine", ".alike-spare-my-notes=mine", "a=edit"], ["a=edit"])
}

test "a marker counts, and is written, though a pattern matches it" {
  share(["donors/a"])
  for name in [".restricted", "a"] { save("studio/donors/{name}", "secret") }
  catch_up(litter)
  expect contents("gallery") == ["donors/.restricted=", "donors/a=old"]
}

test "an ignored restricted folder isn't reported" {
  save("gallery/d/{each("cache", "cache/donors")}/.restricted", "secret")
  expect run_round(litter).all.is_empty()
  expect contents("studio") == ["d/"]
}

test "a hard link to a restricted file carries nothing, even from an ignored folder" {
  folder = "studio/cache{each("", "/donors")}"
  for name in [".restricted", "a"] { save("{folder}/{name}", "secret") }
  for name in ["a", "a.tmp"] { staff.link("{folder}/a", "studio/{name}") }
  if each(true, false) { file_details.chmod("studio/cache", 0) }
  expect run_round(litter).all.keys() == [Hold { side: :left, path: "a", reason: :linked }]
  expect contents("gallery").is_empty()
}

test "a file whose other names are ignored is carried, even while a folder can't be searched" {
  for path in ["a", "closed.tmp/b"] { save("studio/{path}", "new") }
  staff.link("studio/a", each("studio/a.tmp", "studio/cache/a"))
  file_details.chmod("studio/closed.tmp", 0)
  expect run_round(litter).all.is_empty()
  expect contents("gallery") == ["a=new"]
}

test "names that come and go in an ignored folder hold up nothing in a shared one" {
  share(["d/a", "d/b"])
  delete("studio/d/a")
  save("studio/d/cache/1", "")
  _ = tasks.sleep(5s)
  save("studio/d/cache/2", "")
  expect staff.run_round_at_once(litter).all.is_empty()
  expect contents("gallery") == ["d/b=old"]
}

test "an ignored restricted folder isn't reported, and keeps its path when the rest is renamed" {
  share(["d/a"])
  marker = each("cache/.restricted", "cache/donors/.restricted")
  save("gallery/d/{marker}", "secret")
  expect run_round(litter).all.is_empty()
  rename("studio/d", "studio/e")
  catch_up(litter)
  expect contents("gallery") == ["d/{marker}=secret", "e/a=old"]
}

// The studio has deleted d, and the gallery's stays for d/e/a.tmp.
fn leave_a_folder_staying() {
  share(["d/a", "d/e/b", "d/f/c"])
  save("gallery/d/e/a.tmp", "litter")
  delete("studio/d")
  expect_sides([], ["d/e/a.tmp=litter"])
}

test "a deleted folder stays for its ignored things, and goes once they're gone"
    with FileInfo = Births.new(each(disks.Kind.all)) {
  leave_a_folder_staying()
  expect staff.list_versions().size == 3
  delete(each("gallery/d/e/a.tmp", "gallery/d/e", "gallery/d"))
  expect_sides([], [])
}

test "a folder that stays comes back for new work, a rename or a dropped pattern"
    with FileInfo = Births.new(each(disks.Kind.all)) {
  leave_a_folder_staying()
  match each(0..3) {
    0 => {
      save("{each("studio", "gallery")}/d/b", "new")
      expect_sides(["d/b=new"], ["d/b=new", "d/e/a.tmp=litter"])
    }
    1 => {
      rename("gallery/d", "gallery/g")
      expect_sides(["g/e/"], ["g/e/a.tmp=litter"])
    }
    else => expect outcome() == ["d/e/a.tmp=litter"]
  }
}

test "a folder that's made again isn't deleted along with the one that stayed" {
  leave_a_folder_staying()
  staff.make_folder("studio/d")
  delete("gallery/d")
  expect_sides(["d/"], ["d/"])
}

test "a folder that stays follows the rename of the one around it" {
  share(["d/a", "d/e/b"])
  save("gallery/d/e/a.tmp", "litter")
  delete("studio/d/e")
  if each(true, false) { catch_up(litter) }
  rename("studio/d", "studio/g")
  expect_sides(["g/a=old"], ["g/a=old", "g/e/a.tmp=litter"])
  delete("gallery/g/e/a.tmp")
  expect_sides(["g/a=old"], ["g/a=old"])
}

test "a folder that stays keeps its name against a file" {
  share(["d/a"])
  save("gallery/d/a.tmp", "litter")
  delete("studio/d")
  if each(true, false) { catch_up(litter) }
  save("studio/d", "new")
  labeled = "d (conflict from studio)=new"
  expect_sides([labeled], [labeled, "d/a.tmp=litter"])
}

test "a folder that stays gets no marker from a later one of its name" {
  leave_a_folder_staying()
  save("studio/d/.restricted", "")
  catch_up(litter)
  expect contents("gallery") == ["d/e/a.tmp=litter"]
}

test "a folder that stays isn't waited for, however busy its litter is" {
  leave_a_folder_staying()
  for path in ["studio/a.tmp", "gallery/d/a.tmp", "gallery/d/e/cache/a"] { save(path, "litter") }
  expect staff.run_round_at_once(litter).all.is_empty()
}

test "an edit follows a file that has the inode of a deleted folder whose copy stays"
    with FileInfo = Births.new(each(disks.Kind.all)) {
  share(["d/a"])
  inode = here().stat("studio/d")?.inode
  save("gallery/d/a.tmp", "litter")
  delete("studio/d")
  catch_up(litter)
  for number in 0..20 { staff.write_in_place("studio/{number}", "old") }
  heir = staff.paths("studio").first_where(path => here().stat(path)?.inode == inode)
    else panic("the fake reuses inodes")
  catch_up(litter)
  rename(heir, "studio/b")
  save(heir.replace("studio", "gallery"), "edit")
  catch_up(litter)
  expect contents("studio").has("b=edit")
}

test "a folder that was renamed to an ignored name is new when it's renamed back"
    with FileInfo = Births.new(:with_births) {
  share(["d/a"])
  save("gallery/d/a.tmp", "litter")
  rename("studio/d", "studio/d.tmp")
  catch_up(litter)
  rename("studio/d.tmp", "studio/e")
  expect_sides(["e/a=old"], ["d/a.tmp=litter", "e/a=old"])
}

test "wherever a round ends, ignored things are kept, and their folder isn't copied back"
    with FileInfo = Births.new(each(disks.Kind.all)) {
  set_time_limit(120s)
  share(["a.tmp", "d/a", "e/b"])
  for path in ["d/a.tmp", "e/b.tmp"] { save("gallery/{path}", "litter") }
  for path in ["a.tmp", "d"] { delete("studio/{path}") }
  rename("studio/e", "studio/f")
  if cut_short_anywhere(90, litter) is :garbled_a_move { return }
  expect_sides(["f/b=old"], ["a.tmp=old", "d/a.tmp=litter", "f/b=old", "f/b.tmp=litter"])
  delete("gallery/d/a.tmp")
  expect_sides(["f/b=old"], ["a.tmp=old", "f/b=old", "f/b.tmp=litter"])
}
