import file_details
import system { FakeDisk }
import ./testing/cuts { cut_short_anywhere }
import ./testing/disks { Births }
import ./testing/staff { catch_up, contents, delete, here, outcome, rename, run_round, save, share }

with Fs, Disk, FileInfo, FileControl = FakeDisk.new()

fn markers() -> List<Text> {
  (staff.paths("studio") + staff.paths("gallery")).filter_map(
    path => path.strip_suffix("/.restricted").map(folder => copy folder)
  )
}

type Fate = stays | is_renamed | is_deleted | is_replaced | goes_with_its_parent

fn Fate.befall(self, top: Str) {
  match self {
    :stays => {}
    :is_renamed => rename("{top}/d/donors", "{top}/d/patrons")
    :is_deleted => delete("{top}/d/donors")
    :is_replaced => {
      rename("{top}/d/donors", "{top}/d/patrons")
      save("{top}/d/donors/new", "new")
    }
    :goes_with_its_parent => rename("{top}/d", "{top}/e")
  }
}

test "whatever becomes of a marked folder, the other side's copy is marked and never comes back"
    with FileInfo = Births.new(:with_births) {
  share(["d/a", "d/donors/list"])
  (ours, theirs) = each(("studio", "gallery"), ("gallery", "studio"))
  save("{ours}/d/donors/.restricted", "Ask first.")
  save("{theirs}/d/donors/list", "theirs")

  // The first try may fail, even before the copy has been seen.
  if each(none, ("d/donors", 0o555), ("d/donors", 0), ("d", 0)) is some((path, mode)) {
    file_details.set_metadata(here(), "{theirs}/{path}", mode: mode)
    expect run_round().all.any(hold => hold.reason == :failed(:denied))
    file_details.chmod("./{theirs}/d", 0o755)
    file_details.chmod("./{theirs}/d/donors", 0o755)
  } else {
    _ = run_round()
  }

  each(Fate.all).befall(ours)
  catch_up()
  expect not contents(ours).any(line => line.ends_with("=theirs"))
  copy_lines =
    contents(theirs).filter_map(line => line.cut_text("donors/").1.map(rest => copy rest))
  expect copy_lines == [".restricted=", "list=theirs"]
}

test "a marker that's removed isn't put back, and the folder is shared again when both are gone" {
  share(["donors/a"])
  share(["donors/.restricted"])
  expect markers() == ["studio/donors", "gallery/donors"]
  (first, second) = each(("studio", "gallery"), ("gallery", "studio"))
  delete("{first}/donors/.restricted")
  save("{first}/donors/b", "new")
  catch_up()
  expect markers() == ["{second}/donors"] and not here().exists("{second}/donors/b")

  delete("{second}/donors/.restricted")
  expect outcome() == ["donors/a=old", "donors/b=new"]
  share(["donors/.restricted"])
  expect markers() == ["studio/donors", "gallery/donors"]
}

test "wherever a round ends, a marker is written just once"
    with FileInfo = Births.new(each(disks.Kind.all)) {
  share(["donors/a"])
  save("studio/donors/.restricted", "")
  if cut_short_anywhere() is :garbled_a_move { return }
  was_written = here().exists("gallery/donors/.restricted")
  delete("gallery/donors/.restricted")
  if was_written and each(true, false) {
    for path in ["studio/donors/.restricted", "gallery/donors/a"] { delete(path) }
    expect outcome() == ["donors/a=old"]
  } else {
    catch_up()
    expect contents("gallery").join(" ")
      == if was_written { "donors/a=old" } else { "donors/.restricted= donors/a=old" }
  }
}

test "wherever a round ends, a folder that it copied counts as shared"
    with FileInfo = Births.new(each(disks.Kind.all)) {
  share(["old"])
  save("studio/donors/a", "new")
  _ = cut_short_anywhere()
  if not here().exists("gallery/donors") { return }
  save("{each("studio", "gallery")}/donors/.restricted", "")
  catch_up()
  expect markers() == ["studio/donors", "gallery/donors"]
}

test "of nested folders that are marked together, only the outermost gets a marker" {
  share(["donors/2026/a"])
  (outer, inner) = (each("studio/donors", "studio"), "{each("studio", "gallery")}/donors/2026")
  for folder in [outer, inner[..]] { save("{folder}/.restricted", "") }
  catch_up()
  expect markers().filter(folder => folder != outer and folder != inner).join(" ")
    == if outer == "studio" { "" } else { "gallery/donors" }
}

test "a copy that has been deleted, renamed or made anew gets no marker"
    with FileInfo = Births.new(:with_births) {
  share(["d/donors/a"])
  save("studio/d/donors/.restricted", "")
  each(:is_renamed, :is_deleted, Fate.is_replaced).befall("gallery")
  if each(true, false) { save("gallery/d/donors/a", "own") }
  catch_up()
  expect markers() == ["studio/d/donors"]
}

test "a copy that has been restored from a backup gets a marker"
    with FileInfo = Births.new(:with_births) {
  share(["donors/a"])
  modified = here().stat("gallery/donors/a")?.modified
  delete("gallery/donors")
  save("gallery/donors/a", "old")
  file_details.set_metadata(here(), "gallery/donors/a", modified: modified)
  share(["donors/.restricted"])
  expect markers() == ["studio/donors", "gallery/donors"]
}

test "a folder that's marked while the one around it is renamed gets a marker under its new path" {
  share(["d/a", "d/donors/b"])
  rename("studio/d", "studio/e")
  share(["e/donors/.restricted"])
  expect contents("gallery") == ["e/a=old", "e/donors/.restricted=", "e/donors/b=old"]
}

test "a folder that's both renamed and marked counts as moved into a restricted one" {
  share(["a", "donors/b"])
  rename("studio/donors", "studio/patrons")
  share(["patrons/.restricted"])
  expect contents("gallery") == ["a=old"]
}

test "a copy on another disk gets its marker" {
  share(["donors/a"])
  Fs.mount("gallery/donors")
  share(["donors/.restricted"])
  expect contents("gallery") == ["donors/.restricted=", "donors/a=old"]
  expect here().list_names("gallery/.alike") == ["record"]
}

test "a hard link into the copy carries nothing, even in the round that marks it" {
  share(["donors/a"])
  save("gallery/donors/b", "theirs")
  staff.link("gallery/donors/b", "gallery/b")
  share(["donors/.restricted"])
  expect not here().exists("studio/b")
}
