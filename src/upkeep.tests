import file_details
import system { FakeDisk, FakeLog }
import tasks
import ./holds { Hold }
import ./testing/cuts { cut_short_anywhere }
import ./testing/disks { Births }
import ./testing/staff { catch_up, delete, list_versions, outcome, rename, run_round, save, share }

with Fs, Disk, FileInfo, FileControl = FakeDisk.new(), Log = FakeLog.new()

fn edit_and_carry(path: Str, text: Str) {
  save(path, text)
  catch_up()
}

test "a round drops the versions that were kept over 30 days ago, and no others" {
  share(["a"])
  _ = tasks.sleep(1000h)  // The age of the file doesn't count.
  edit_and_carry("studio/a", "first")
  first = staff.with_store((edit store) => store.list()[0].version.kept_at)
  _ = tasks.sleep(24h)
  edit_and_carry("studio/a", "second")
  edit_and_carry("gallery/a", "third")

  _ = tasks.sleep(first + 720h - 1s - Clock.now())
  _ = staff.run_round_at_once()
  expect list_versions().size == 3
  _ = run_round()
  expect list_versions() == ["2 replaced gallery/a=first", "3 replaced studio/a=second"]

  _ = tasks.sleep(25h)
  if each(true, false) { Fs.free_bytes = 0 }
  _ = run_round()
  expect list_versions().is_empty()
  Fs.free_bytes = 1_000_000
  edit_and_carry("studio/a", "fourth")
  expect list_versions() == ["4 replaced gallery/a=third"]
}

test "a damaged ledger is reported once, and its versions still last 30 days" {
  share(["a"])
  edit_and_carry("studio/a", "new")
  save("gallery/.alike/versions/ledger", "damage")
  for _ in 0..2 { expect run_round().all.is_empty() }
  expect Log.line.calls.size == 1 and list_versions() == ["1 replaced gallery/unknown=old"]
  _ = tasks.sleep(720h)
  catch_up()
  expect list_versions().is_empty()
}

test "a version that can't be dropped is reported, and the rest is carried" {
  share(["a"])
  edit_and_carry("studio/a", "new")
  file_details.chmod("gallery/.alike/versions", 0o500)
  _ = tasks.sleep(720h)
  save("studio/b", "new")
  expect run_round().all.keys()
    == [Hold { side: :right, path: ".alike/versions", reason: :failed(:denied) }]
  expect outcome() == ["a=new", "b=new"]
}

test "an idle round doesn't look at the versions" {
  share(["a", "d/b", "loans/.restricted"])
  delete("studio/d")
  catch_up()
  file_details.chmod("gallery/.alike/versions", 0o100)  // Now they can't be listed.
  expect run_round().all.keys() == [Hold { side: :left, path: "loans", reason: :restricted }]
}

// Gives each side a version of each of these files, which holds its path.
fn give_both_sides_versions(paths: [Str]) {
  for turn, side in ["studio", "gallery", "studio"] {
    for path in paths { save("{side}/{path}", "{turn} {path}") }
    catch_up()
  }
}

// Lists where the versions were and are, as "d/a>e/a". Both sides have to say the same.
fn journeys() -> List<Text> {
  sides = ["studio", "gallery"].map(side => Set.of(list_versions().filter_map(line => {
    (path, some(text)) = (try line.cut_text(" {side}/").1).cut('=') else return none
    "{try text.cut(' ').1}>{path}"
  })))

  expect sides[0] == sides[1]
  sides[0].keys().sorted()
}

test "both sides' versions at or below a renamed path take the new one" {
  give_both_sides_versions(["a", "d/b", "d/gone/c", "dd"])
  delete("studio/d/gone")
  catch_up()
  mover = each("studio", "gallery")
  rename("{mover}/a", "{mover}/z")
  rename("{mover}/d", "{mover}/past/e")
  catch_up()
  expect journeys() == ["a>z", "d/b>past/e/b", "d/gone/c>past/e/gone/c", "dd>dd"]
}

test "versions follow a file and its folder that are renamed on different sides" {
  give_both_sides_versions(["d/a", "d/b"])
  (one, other) = each(("studio", "gallery"), ("gallery", "studio"))
  rename("{one}/d", "{one}/e")
  rename("{other}/d/a", "{other}/d/x")
  catch_up()
  expect journeys() == ["d/a>e/x", "d/b>e/b"]
}

test "versions stay put for a rename that isn't carried as one" {
  give_both_sides_versions(["a", "b"])
  for (from, to) in [
    ("studio/a", "studio/x"),
    ("gallery/a", "gallery/y"),
    ("studio/b", "studio/z"),
  ] {
    rename(from, to)
  }

  delete("gallery/b")
  catch_up()
  expect journeys() == ["a>a", "b>b"]
}

// Following these twice would take a's versions to c.
test "wherever a round ends, versions follow each rename once"
    with FileInfo = Births.new(:with_births) {
  set_time_limit(300s)

  // So their times of creation differ.
  for path in ["a/f", "b/f"] { give_both_sides_versions([path]) }
  movers = each("studio", "studio gallery").words().list()
  for side in movers {
    rename("{side}/b", "{side}/c")
    rename("{side}/a", "{side}/b")
  }

  save("studio/b/f", "edit")
  if cut_short_anywhere(110) is :garbled_a_move { return }
  last = each("b", "a", "x")
  for side in movers {
    if last != "b" { rename("{side}/b", "{side}/{last}") }
  }

  catch_up()
  expect journeys() == ["a/f>{last}/f", "b/f>c/f"]
}
