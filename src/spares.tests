import sha256
import system { FakeDisk }
import ./staff { contents, here, make_folder, save }

with Fs, Disk, FileInfo, FileControl = FakeDisk.new()

fn spare_for(name: Str) -> Text {
  spare_name(name, [sha256.sha256("old"), sha256.sha256("new")])
}

test "a spare that holds what was expected is removed" {
  save(spare_for("a-b.txt"), each("old", "new"))
  expect dispose(here(), spare_for("a-b.txt"), "studio") is none
  expect contents("").is_empty()
}

test "an edited spare gets its name back" {
  save(spare_for("a-b.txt"), "edit")
  expect dispose(here(), spare_for("a-b.txt"), "studio") == "a-b.txt"
  expect contents("") == ["a-b.txt=edit"]
}

test "an edited spare whose name is taken becomes a labeled copy, and replaces no earlier one" {
  save("a", "new")
  for text in ["first", "second"] {
    save(spare_for("a"), text)
    _ = dispose(here(), spare_for("a"), "studio")
  }

  expect contents("")
    == ["a=new", "a (conflict from studio 2)=second", "a (conflict from studio)=first"]
}

test "a spare that's still open for writing is kept" {
  save(spare_for("a"), "old")
  file = here().open_to_write(spare_for("a"))
  _ = dispose(here(), spare_for("a"), "studio")
  file.add(" and more")
  expect contents("") == ["a=old and more"]
}

test "a folder that took a file's place is put back" {
  make_folder(spare_for("a"))
  _ = dispose(here(), spare_for("a"), "studio")
  expect contents("") == ["a/"]
}

test "a file that only looks like a spare is kept" {
  name = each(".alike-spare-", ".alike-spare--", ".alike-spare--..", ".alike-spare--.alike-draft-")
  save(name, "mine")
  _ = dispose(here(), name, "studio")
  expect contents("") == ["recovered=mine"]
}

expect spare_for("n".repeat(255)).size == 255
