import sha256
import system { FakeDisk }
import ./testing/staff { contents, here, make_folder, save }

with Fs, Disk, FileInfo, FileControl = FakeDisk.new()

fn spare_for(name: Str) -> Text {
  spare_name(name, [sha256.sha256("new"), sha256.sha256("old")])
}

fn path_for(name: Str) -> Text { "studio/{spare_for(name)}" }

fn dispose_of(name: Str) -> Text? {
  both = staff.replicas()
  studio = both.left
  staff.with_store((edit store) => dispose(studio.top, spare_for(name), studio, name, edit store))
}

test "a spare that holds what was expected is removed, and is kept unless it's a draft" {
  text = each("old", "new")
  save(path_for("a-b.txt"), text)
  expect dispose_of("a-b.txt") is none
  expect contents("studio").is_empty()
  expect staff.list_versions().join(" ")
    == if text == "old" { "1 replaced studio/a-b.txt=old" } else { "" }
}

test "an edited spare gets its name back" {
  save(path_for("a-b.txt"), "edit")
  expect dispose_of("a-b.txt") == "a-b.txt"
  expect contents("studio") == ["a-b.txt=edit"]
}

test "an edited spare whose name is taken becomes a labeled copy, and replaces no earlier one" {
  save("studio/a", "new")
  for text in ["first", "second"] {
    save(path_for("a"), text)
    _ = dispose_of("a")
  }

  expect contents("studio")
    == ["a=new", "a (conflict from studio 2)=second", "a (conflict from studio)=first"]
}

test "a spare that's still open for writing is kept" {
  save(path_for("a"), "old")
  file = here().open_to_write(path_for("a"))
  _ = dispose_of("a")
  file.add(" and more")
  expect contents("studio") == ["a=old and more"]
}

test "a folder that took a file's place is put back" {
  make_folder(path_for("a"))
  _ = dispose_of("a")
  expect contents("studio") == ["a/"]
}

test "a file that only looks like a spare is kept" {
  name = each(".alike-spare-", ".alike-spare--", ".alike-spare--..", ".alike-spare--.alike-draft-")
  save("studio/{name}", "mine")
  both = staff.replicas()
  studio = both.left
  staff.with_store((edit store) => tidy(studio.top, name, studio, "", edit store))
  expect contents("studio") == ["recovered=mine"]
}

expect spare_for("n".repeat(255)).size == 255
