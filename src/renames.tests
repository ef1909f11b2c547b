import file_details
import system { FakeDisk }
import tasks
import ./testing/disks { Births }
import ./testing/staff { catch_up, contents, delete, here, outcome, rename, run_round, save, share }

with Fs, Disk, FileInfo, FileControl = FakeDisk.new()

test "edits, new files and deletions follow a renamed folder" {
  share(["spring/a", "spring/b", "spring/c"])
  (mover, editor) = each(("studio", "gallery"), ("gallery", "studio"))
  untouched = here().stat("{editor}/spring/c")
  rename("{mover}/spring", "{mover}/past/2027")
  save("{editor}/spring/a", "edit")
  save("{editor}/spring/d", "new")
  delete("{editor}/spring/b")
  expect outcome() == ["past/2027/a=edit", "past/2027/c=old", "past/2027/d=new"]
  expect here().stat("{editor}/past/2027/c") == untouched
}

test "a file and its folder can be renamed on different sides" {
  share(["d/a", "b"])
  rename("studio/d", "studio/e")
  rename("gallery/d/a", "gallery/d/x")
  rename("gallery/b", "gallery/d/b")
  save("studio/e/a", "edit")
  expect outcome() == ["e/b=old", "e/x=edit"]
}

test "two edits in a renamed folder clash under its new name" {
  share(["d/a"])
  rename("studio/d", "studio/e")
  save("gallery/d/a", "theirs")
  save("studio/e/a", "ours")
  expect outcome() == ["e/a=ours", "e/a (conflict from gallery)=theirs"]
}

test "a rename wins over a deletion" {
  share(["a", "d/b"])
  for name in ["a", "d"] {
    rename("studio/{name}", "studio/{name}2")
    delete("gallery/{name}")
  }

  expect outcome() == ["a2=old", "d2/b=old"]
}

test "rival renames leave both names, and the same rename leaves one" {
  share(["a", "b"])
  for side in ["studio", "gallery"] {
    rename("{side}/a", "{side}/{side}")
    rename("{side}/b", "{side}/c")
  }

  expect outcome() == ["c=old", "gallery=old", "studio=old"]
}

test "an edit follows its file through a renumbering" {
  share(["1", "2", "3"])
  for number in reverse 1..4 { rename("studio/{number}", "studio/{number + 1}") }
  save("gallery/1", "edit")
  expect outcome() == ["2=edit", "3=old", "4=old"]
}

test "an edit follows its file when two folders swap names" {
  share(["d/a", "e/b"])
  for (from, to) in [("d", "t"), ("e", "d"), ("t", "e")] { rename("studio/{from}", "studio/{to}") }
  save("gallery/d/a", "edit")
  expect outcome() == ["d/b=old", "e/a=edit"]
}

test "a new file follows a folder that's moved into its own former subfolder" {
  share(["d/a", "d/e/b"])
  rename("studio/d/e", "studio/e")
  rename("studio/d", "studio/e/d")
  save("gallery/d/c", "new")
  expect outcome() == ["e/b=old", "e/d/a=old", "e/d/c=new"]
}

test "new files follow folders that are stacked in a new order" {
  share(["a/x", "p/y", "p/q/z"])
  for (from, to) in [("p/q", "q"), ("a", "q/a"), ("p", "q/a/p")] {
    rename("studio/{from}", "studio/{to}")
  }

  for folder in ["a", "p"] { save("gallery/{folder}/new", folder) }
  expect outcome() == ["q/a/new=a", "q/a/p/new=p", "q/a/p/y=old", "q/a/x=old", "q/z=old"]
}

test "two folders that are moved into each other both survive" {
  share(["d/a", "e/b"])
  rename("studio/d", "studio/e/d")
  rename("gallery/e", "gallery/d/e")
  expect outcome() == ["d/e/b=old", "d/e/d/a=old"]
}

test "a rename to a name that the other side has just used is a clash" {
  share(["a"])
  rename("studio/a", "studio/b")
  save("gallery/b", "new")
  expect outcome() == ["b=new", "b (conflict from studio)=old"]
}

test "a rename that fails is tried again" {
  share(["d/a"])
  rename("studio/d/a", "studio/b")
  save("gallery/d/a", "edit")
  file_details.chmod("gallery/d", 0o555)
  expect run_round().all.any(hold => hold.reason == :failed(:denied))
  file_details.chmod("gallery/d", 0o755)
  expect outcome() == ["b=edit", "d/"]
}

test "a restricted folder stays where it is when the other side renames the one around it" {
  share(["d/a", "d/e/b", "d/e/donors/.restricted"])
  rename("gallery/d", "gallery/x")
  save("studio/d/e/b", "edit")
  catch_up()
  expect contents("studio") == ["d/e/donors/.restricted=old", "x/a=old", "x/e/b=edit"]
  expect contents("gallery") == ["d/e/", "x/a=old", "x/e/b=edit"]
}

test "a folder that can't be read stays where it is, since it may be restricted" {
  share(["d/a", "d/donors/b"])
  save("studio/d/donors/.restricted", "")
  file_details.chmod("studio/d/donors", 0)
  rename("gallery/d", "gallery/x")
  catch_up()
  file_details.chmod("studio/d/donors", 0o755)
  expect contents("studio")
    == ["d/donors/.restricted=", "d/donors/b=old", "x/a=old", "x/donors/b=old"]
}

test "a round in the middle of an editor's save doesn't take its backup for a rename" {
  share(["a"])
  save("gallery/a", "theirs")
  _ = tasks.sleep(5s)
  rename("studio/a", "studio/a~")
  _ = staff.run_round_at_once()
  save("studio/a", "ours")
  expect outcome() == ["a=ours", "a (conflict from gallery)=theirs", "a~=old"]
}

test "a link goes along with its folder, and doesn't keep the old one there" {
  share(["d/a"])
  file_details.make_symlink_below(here(), "studio/d/link", "a")
  rename("gallery/d", "gallery/e")
  catch_up()
  expect contents("studio") == ["e/a=old", "e/link@"]
  expect contents("gallery") == ["e/a=old"]
}

test "a restricted folder stays restricted when its own side moves it, or moves a file in" {
  share(["a", "d/b", "d/donors/.restricted"])
  rename("studio/d", "studio/x")
  rename("studio/a", "studio/x/donors/a")
  catch_up()
  expect contents("studio") == ["x/b=old", "x/donors/.restricted=old", "x/donors/a=old"]
  expect contents("gallery") == ["x/b=old"]
}

test "a file that's renamed and written in place is known by its time of creation"
    with FileInfo = Births.new(:with_births) {
  share(["a"])
  rename("studio/a", "studio/b")
  save("gallery/a", "theirs")
  staff.write_in_place("studio/b", "ours")
  expect outcome() == ["b=ours", "b (conflict from gallery)=theirs"]
}

test "a new file that gets a deleted one's inode is no rename"
    with FileInfo = Births.new(each(disks.Kind.all)) {
  share(["a"])
  inode = here().stat("studio/a")?.inode
  save("gallery/a", "edit")
  here().remove("studio/a")
  staff.write_in_place("studio/b", "new")
  expect here().stat("studio/b")?.inode == inode
  expect outcome() == ["a=edit", "b=new"]
}

test "a folder that the watcher made for a rename doesn't come back" {
  share(["spring/a"])
  rename("studio/spring", "studio/new folder/spring")
  _ = staff.run_round_at_once()
  rename("studio/new folder", "studio/past")
  expect outcome() == ["past/spring/a=old"]
}

test "a folder that was made for a rename is recorded, even while someone writes in it" {
  share(["spring/a"])
  rename("studio/spring", "studio/new folder/spring")
  _ = tasks.sleep(5s)
  save("gallery/spring/a", "edit")
  _ = staff.run_round_at_once()
  rename("studio/new folder", "studio/past")
  expect outcome() == ["past/spring/a=edit"]
}
