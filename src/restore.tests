import file_details
import system { FakeDisk, FakeLog, FileTime }
import ./testing/staff {
  catch_up, contents, delete, here, list_versions, make_folder, outcome, put_back, save, share,
}

with Fs, Disk, FileInfo, FileControl = FakeDisk.new(), Log = FakeLog.new()

// Leaves the gallery with a version of each of these files, in this order.
fn share_and_delete(paths: [Str]) {
  for path in paths {
    share([path])
    delete("studio/{path}")
    catch_up()
  }
}

fn complaints() -> List<Text> { Log.lines }

test "an rm -r is undone" {
  share(["a", "d/b", "d/e/c"])
  before = contents("studio")
  for name in ["a", "d"] { delete("studio/{name}") }
  expect outcome().is_empty()
  versions = list_versions()
  expect put_back(1, 3)
  expect contents("gallery") == before and contents("studio").is_empty()
  expect outcome() == before and list_versions() == versions
}

test "a restored file has its old permissions and the present time, whatever was there" {
  share(["a"])
  mode = each(0o400, 0o640, 0o777)
  file_details.set_metadata(here(), "gallery/a", mode: mode, modified: FileTime.from_seconds(9))
  delete("studio/a")
  catch_up()
  if each(true, false) { save("gallery/a", "new") }
  began = Clock.now()
  expect put_back(1, 1)
  restored = try file_details.metadata_in(here(), "gallery/a")
  expect restored.mode == mode and restored.modified.moment() >= began

  staff.write_in_place("gallery/{if mode == 0o400 { "b" } else { "a" }}", "edit")
  expect list_versions()[0] == "1 deleted gallery/a=old"
}

test "a file that's there is kept first, unless it has those contents" {
  share_and_delete(["a"])
  Fs.supports_swaps = each(true, false)
  save("gallery/a", "unsynced")
  for _ in 0..2 {
    expect put_back(1, 1)
    expect contents("gallery") == ["a=old"]
    expect list_versions() == ["1 deleted gallery/a=old", "2 replaced gallery/a=unsynced"]
  }
}

test "a file that's there and can't be kept stays" {
  share_and_delete(["a", "b"])
  save("gallery/a", "unsynced")
  file_details.chmod("gallery/.alike/versions", 0o500)
  expect not put_back(1, 2)
  expect contents("gallery") == ["a=unsynced", "b=old"]
}

test "only the oldest version of a path is used, whichever side has it" {
  share(["a"])
  for (side, text) in [("studio", "2"), ("gallery", "3"), ("studio", "4")] {
    save("{side}/a", text)
    catch_up()
  }

  expect put_back(2, 3)
  expect contents("studio") == ["a=2"] and contents("gallery") == ["a=4"]
}

type Obstacle = folder | link | file_above | link_above | writer

test "a version is refused if something is in the way, and the rest go on" {
  share_and_delete(["d/e/a", "b"])
  obstacle = each(Obstacle.all)
  make_folder("gallery/elsewhere/e")
  if obstacle is :file_above | :link_above { delete("gallery/d") }
  match obstacle {
    :folder => make_folder("gallery/d/e/a")
    :link => file_details.make_symlink_below(here(), "gallery/d/e/a", "nowhere")
    :file_above => save("gallery/d", "file")
    :link_above => file_details.make_symlink_below(here(), "gallery/d", "elsewhere")
    :writer => save("gallery/d/e/a", "open")
  }

  _writer = here().open_to_write(if obstacle is :writer { "gallery/d/e/a" } else { "other" })
  before = contents("gallery")
  expect not put_back(1, 2)
  expect contents("gallery") == ["b=old"] + before and list_versions().size == 2
  expect complaints() is [line]
    and line.contains("gallery/d/e/a")
    and not line.contains("restricted")
}

test "a path that either side restricts is refused, before any round has seen that" {
  share_and_delete(["d/e/a"])
  if each(true, false) { delete("gallery/d") }
  save("{each("studio", "gallery")}/{each("", "d/", "d/e/")}.restricted", "")
  before = contents("gallery")
  expect not put_back(1, 1)
  expect contents("gallery") == before and complaints()[0].ends_with("it's restricted")
}

test "a restricted version is refused when its folder has gone" {
  share_and_delete(["d/a"])
  share(["d/.restricted"])
  for side in ["studio", "gallery"] { delete("{side}/d") }
  catch_up()
  expect not put_back(1, 1)
  expect contents("gallery").is_empty() and complaints()[0].ends_with("it's restricted")
}

test "a file with a hard link is only replaced if that isn't in a restricted folder" {
  share_and_delete(["a"])
  (side, is_secret) = (each("studio", "gallery"), each(true, false))
  save("{side}/donors/gifts", "gifts")
  if is_secret { save("{side}/donors/.restricted", "") }
  staff.link("{side}/donors/gifts", "{side}/a")
  expect put_back(1, 1) != is_secret
  if is_secret {
    expect list_versions().size == 1 and complaints()[0].contains("restricted")
  }

  expect here().read_text("{side}/donors/gifts") == "gifts"
}

test "a power cut undoes no restore that has finished" {
  share_and_delete(["a", "d/e/b"])
  delete("gallery/d")
  here().sync_tree()
  staff.write_in_place("gallery/a", "unsynced")
  expect put_back(1, 2)
  Disk.restart(each(0..4))
  expect contents("gallery") == ["a=old", "d/e/b=old"]
  expect list_versions().last() == "3 replaced gallery/a=unsynced"
}

test "a restore beats a deletion and clashes with an edit, even if it has the agreed contents" {
  share_and_delete(["d/a"])
  save("studio/d/a", each("old", "newer"))
  catch_up()
  if each(true, false) {
    save("gallery/d/a", "unsynced")
  } else {
    delete(each("gallery/d", "gallery/d/a"))
  }

  is_deleted = each(true, false)
  if is_deleted { delete(each("studio/d", "studio/d/a")) } else { save("studio/d/a", "edit") }
  expect put_back(1, 1)
  expect outcome().join(" ")
    == if is_deleted { "d/a=old" } else { "d/a=old d/a (conflict from studio)=edit" }

  // It's only an edit once.
  delete("studio/d")
  expect outcome().is_empty()
}

test "a restore beats a deletion in a folder that has just been given the version's path" {
  share_and_delete(["e/a"])
  delete("studio/e")
  share(["d/a", "d/b"])
  staff.rename("gallery/d", "gallery/e")
  for path in ["gallery/e/a", "studio/d/a"] { delete(path) }
  expect put_back(1, 1)
  expect outcome() == ["e/a=old", "e/b=old"]
}

test "a restore that's refused, or leaves the file unchanged, is no edit" {
  share_and_delete(["a"])
  share(["a"])
  is_open = each(true, false)
  writer = here().open_to_write(if is_open { "gallery/a" } else { "other" })
  expect put_back(1, 1) != is_open
  writer.close()
  delete("studio/a")
  expect outcome().is_empty()
}
