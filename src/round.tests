import file_details
import system { FakeDisk }
import tasks
import ./holds { Hold }
import ./record { Record }
import ./testing/disks { Births }
import ./testing/staff {
  catch_up, contents, delete, here, make_folder, outcome, run_round, save, share,
}

with Fs, Disk, FileInfo, FileControl = FakeDisk.new()

test "the first round merges the folders, and deletes nothing" {
  save("studio/d/a", "1")
  save("studio/same", "2")
  save("gallery/same", "2")
  make_folder("gallery/empty")
  expect outcome() == ["d/a=1", "empty/", "same=2"]
}

test "edits and deletions go in both directions" {
  share(["a", "b", "c", "d/e"])
  save("studio/a", "studio")
  save("gallery/b", "gallery")
  delete("studio/c")
  delete("gallery/d")
  expect outcome() == ["a=studio", "b=gallery"]
}

test "an edit wins over the deletion of its file or its folder" {
  share(["d/a"])
  (editor, deleter) = each(("studio", "gallery"), ("gallery", "studio"))
  save("{editor}/d/a", "edit")
  delete(each("{deleter}/d", "{deleter}/d/a"))
  expect outcome() == ["d/a=edit"]
}

test "two different edits both survive" {
  share(["a.txt"])
  save("gallery/a.txt", "first")
  save("studio/a.txt", "second")
  expect outcome() == ["a (conflict from gallery).txt=first", "a.txt=second"]
}

test "an edit that keeps the size and the time is still seen" {
  share(["a"])
  catch_up()
  file = here().open_to_write("gallery/a")
  modified = file.stat().modified
  file.write_at(0, "new")
  file_details.set_metadata(file, modified: modified)
  file.close()
  expect outcome() == ["a=new"]
}

test "the watcher's own writes don't come back" {
  share(["a", "d/b"])
  printed = Console.line.calls.size
  catch_up()
  expect Console.line.calls.size == printed

  // By now even the records are at rest.
  changes = Fs.changes_tried
  both_sides = staff.replicas()
  changes_to_open = Fs.changes_tried - changes
  _ = run(both_sides, Patterns {})
  expect Fs.changes_tried == changes + changes_to_open
}

test "a side that's replaced by an empty folder is filled again" {
  share(["a", "d/b"])
  delete("gallery")
  expect outcome() == ["a=old", "d/b=old"]
}

test "a side that's restored from a backup undoes no later work" {
  share(["a"])
  backup = here().read("gallery/.alike/record")
  save("studio/a", "later")
  share(["b"])
  save("gallery/a", "old")
  delete("gallery/b")
  here().save("gallery/.alike/record", backup)
  expect outcome() == ["a=old", "a (conflict from studio)=later", "b=old"]
}

test "a file that's put back with its old time, after a round was cut off, stays"
    with FileInfo = Births.new(:with_births) {
  share(["a"])
  modified = here().stat("gallery/a")?.modified
  for side in ["studio", "gallery"] { delete("{side}/a") }

  // This is the record of a round that stopped just after it had carried the deletion.
  both = staff.replicas()
  studio = both.left
  cut_off = Record { ..record.load(studio), altered: Set.of(["a"]) }
  _ = cut_off.save(studio, record.prepare(both).left)
  save("gallery/a", "old")
  file_details.set_metadata(here(), "gallery/a", modified: modified)
  expect outcome() == ["a=old"]
}

test "what can't be read isn't taken for deleted, and keeps its agreement" {
  share(["d/a", "d/b"])
  file_details.chmod("studio/d", 0)
  save("gallery/d/a", "edit")
  expect run_round().all.keys() == [Hold { side: :left, path: "d", reason: :failed(:denied) }]
  file_details.chmod("studio/d", 0o755)
  expect outcome() == ["d/a=edit", "d/b=old"]
}

test "nothing goes into or out of a restricted folder" {
  share(["donors/a", "donors/b"])
  for path in ["studio/donors/.restricted", "studio/donors/a"] { save(path, "secret") }
  save("gallery/donors/c", "theirs")
  delete("gallery/donors/b")
  catch_up()
  expect contents("studio/donors") == [".restricted=secret", "a=secret", "b=old"]
  expect contents("gallery/donors") == [".restricted=", "a=old", "c=theirs"]
}

test "lifting a restriction carries no deletion from that time" {
  share(["donors/a"])
  share(["donors/.restricted"])
  delete("gallery/donors")
  delete("studio/donors/.restricted")
  expect outcome() == ["donors/a=old"]
}

test "a restricted folder outlives the deletion of the folder around it" {
  share(["d/a", "d/donors/.restricted"])
  delete("gallery/d")
  catch_up()
  expect contents("studio") == ["d/donors/.restricted=old"]
  expect contents("gallery") == ["d/"]
}

test "a link into a restricted folder carries nothing" {
  share(["donors/.restricted", "donors/a"])
  file_details.make_symlink_below(here(), "studio/link", each("donors", "donors/a"))
  catch_up()
  expect contents("gallery").is_empty()
}

test "a hard link to a restricted file carries nothing, until the mark is lifted" {
  share(["a", "donors/.restricted"])
  staff.link("studio/a", "studio/donors/2027/a")
  staff.write_in_place("studio/donors/2027/a", "secret")
  expect run_round().all.has(Hold { side: :left, path: "a", reason: :linked })
  expect contents("gallery") == ["a=old"]
  delete("studio/donors/.restricted")
  expect outcome() == ["a=secret", "donors/2027/a=secret"]
}

test "a file with an unseen name waits while any folder can't be searched" {
  share(["donors/.restricted", "donors/2027/a"])
  staff.link("studio/donors/2027/a", "studio/a")
  file_details.chmod(each("studio/donors", "studio/donors/2027"), 0)
  catch_up()
  expect contents("gallery").is_empty()
}

test "hard links that lead to nothing restricted are carried" {
  share(["donors/.restricted"])
  save("studio/a", "new")
  staff.link("studio/a", each("backup/a", "studio/b"))
  catch_up()
  expect contents("gallery").has("a=new")
}

test "a file that's named like the other side's restricted folder crosses with a label" {
  share(["donors/.restricted"])
  save("gallery/donors", "mine")
  catch_up()
  expect contents("studio") == ["donors (conflict from gallery)=mine", "donors/.restricted=old"]
}

test "a copy of a file that one record still lists survives a power cut" {
  share(["d/a"])
  for path in ["gallery/d/a", "studio/.alike"] { delete(path) }
  here().sync_tree()
  catch_up()
  Disk.restart(each(0..10))
  expect outcome() == ["d/a=old"]
}

test "an edit that has brought back its deleted folder survives a power cut" {
  share(["d/e/a"])
  delete("gallery/d/e")
  save("studio/d/e/a", "edit")
  here().sync_tree()
  catch_up()
  Disk.restart(each(0..10))
  expect outcome() == ["d/e/a=edit"]
}

test "a link or an unreadable file in a renamed folder doesn't keep a round from being recorded" {
  share(["d/a"])
  if each(true, false) {
    delete("gallery/d/a")
    file_details.make_symlink_below(here(), "gallery/d/a", "b")
  } else {
    file_details.chmod("gallery/d/a", 0)
  }

  staff.rename("studio/d", "studio/e")
  save("studio/b", "new")
  _ = run_round()
  delete("studio/b")
  _ = run_round()
  expect not here().exists("studio/b") and not here().exists("gallery/b")
}

test "a restricted folder that's copied into a deleted one's place stays there"
    with FileInfo = Births.new(:with_births) {
  share(["donors/a"])
  delete("studio/donors")
  for name in ["a", "b", "c", "d", "e", ".restricted"] {
    save("studio/donors/{name}", "secret")
    _ = tasks.sleep(400ms)
    _ = staff.run_round_at_once()
  }

  catch_up()
  expect contents("gallery") == ["donors/.restricted=", "donors/a=old"]
}

test "the loser of a clash gets a label, even if its name is long" {
  name = "{"絵".repeat(75)}.txt"
  share([name])
  save("gallery/{name}", "first")
  save("studio/{name}", "second")
  expect outcome() == ["{"絵".repeat(72)} (conflict from gallery).txt=first", "{name}=second"]
}

type Oddity = file | link | empty_folder | full_folder

test "whatever has one of the watcher's names, the rest is carried and no folder is touched" {
  share(["d/a"])
  (side, folder) = (each("studio", "gallery"), each("", "d/", "new/"))
  odd = "{side}/{folder}.alike-{each("draft-", "draft-old", "spare-", "spare-old")}"
  oddity = each(Oddity.all)
  save("{side}/{folder}b", "new")
  match oddity {
    :file => save(odd, "odd")
    :link => file_details.make_symlink_below(here(), odd, "b")
    :empty_folder => make_folder(odd)
    :full_folder => save("{odd}/e/n", "odd")
  }

  before = here().stat(odd)
  catch_up()
  expect not run_round().all.any(hold => hold.reason.is_unfinished())
  for room in ["studio", "gallery"] { expect contents(room).has("{folder}b=new") }
  if oddity is :empty_folder | :full_folder {
    expect here().stat(odd) == before
    expect (contents("studio") + contents("gallery")).count(line => line.contains(".alike-")) == 1
  }
}

test "a folder with a reserved name goes along with a rename, unless it has a restricted one" {
  share(["d/a"])
  name = each("n", ".restricted", "donors/.restricted")
  save("studio/d/.alike-draft-old/{name}", "odd")
  staff.rename("gallery/d", "gallery/e")
  catch_up()
  folder = if name == "n" { "e" } else { "d" }
  expect contents("studio") == ["{folder}/.alike-draft-old/{name}=odd", "e/a=old"]
}

test "a hard link to a restricted file carries nothing, even from a folder with a reserved name" {
  folder = "studio/.alike-draft-old{each("", "/donors")}"
  for name in [".restricted", "a"] { save("{folder}/{name}", "secret") }
  staff.link("{folder}/a", "studio/a")
  save("studio/b", "new")
  catch_up()
  expect contents("gallery") == ["b=new"]
}

test "what a round deletes or overwrites is kept on that side, and nothing else is" {
  share(["a", "b", "clash", "d/c", "e"])
  for (path, text) in [("studio/a", "edit"), ("gallery/clash", "1"), ("studio/clash", "2")] {
    save(path, text)
  }

  for path in ["gallery/b", "studio/d", "studio/e"] { delete(path) }
  save("studio/e/f", "new")
  expect outcome() == ["a=edit", "clash=2", "clash (conflict from gallery)=1", "e/f=new"]
  expect staff.list_versions() == [
    "1 deleted gallery/e=old",
    "2 deleted gallery/d/c=old",
    "3 deleted studio/b=old",
    "4 replaced gallery/a=old",
  ]
}

test "a file that can't be kept is held, and the rest is carried" {
  share(["a", "b"])
  save("gallery/.alike/versions", "in the way")
  delete("studio/a")
  for name in ["b", "c"] { save("studio/{name}", "new") }
  held = run_round().all.filter(hold => hold.reason is :failed(_))
  expect held.map(hold => copy hold.path).has("a") and held.map(hold => copy hold.path).has("b")
  expect contents("gallery") == ["a=old", "b=old", "c=new"]

  delete("gallery/.alike/versions")
  expect outcome() == ["b=new", "c=new"]
  expect staff.list_versions() == ["1 deleted gallery/a=old", "2 replaced gallery/b=old"]
}
