// Restores a side, record and all, from a backup that missed some files.
import file_details
import system { FakeDisk }
import tasks
import ./testing/archives { back_up }
import ./testing/cuts { Ending, cut_short, cut_short_anywhere }
import ./testing/disks { Births }
import ./testing/staff { Room, contents, delete, here, outcome, save, share }

with Fs, Disk, FileInfo, FileControl = FakeDisk.new()

test "what a backup missed is copied back" with FileInfo = Births.new(:with_births) {
  share(["list.txt", "heron.tif"])
  backup = back_up("gallery", path => path.ends_with(".tif"))
  delete("gallery")
  backup.unpack()
  expect outcome() == ["heron.tif=old", "list.txt=old"]
}

// What's removed before the backup is unpacked. `rm -r side/*` leaves the record folder.
type Clearing = top | everything_in_it | all_but_the_record

fn Clearing.clear(self, top: Str) {
  if self is :top { return delete(top) }
  for name in here().list_names(top) {
    if self is :everything_in_it or name != ".alike" { delete("{top}/{name}") }
  }
}

// What's done to a file after the restore.
type Sequel = nothing | edited_here | edited_there | deleted_there

// A round that copies back all that a backup missed is longer than a small one.
const max_round_changes = 100

// Something that keeps a round from finishing the job.
type Hitch = too_soon | cut_off(changes: u8, Ending) | unreadable(Room) | read_only(Room)

fn Hitch.run_round(self) {
  match self {
    :too_soon => _ = staff.run_round_at_once()
    :cut_off(changes, ending) => {
      here().sync_tree()
      _ = cut_short(changes % max_round_changes, ending)
    }
    :unreadable(room) | :read_only(room) => {
      if not here().exists("{room}/d") { return }
      file_details.set_metadata(
        here(),
        "{room}/d",
        mode: if self is :read_only(_) { 0o555 } else { 0 },
      )
      _ = staff.run_round()
      file_details.set_metadata(here(), "{room}/d", mode: 0o755)
    }
  }
}

const files: List<Text> = ["a", "d/b", "d/e/c", "f/g"]

test "a restored side deletes nothing, and edits and later deletions are carried" (
  fates: [(Bool, Sequel); 4],
  misses_folder: Bool,
  is_studio: Bool,
  clearing: Clearing,
  hitches: List<Hitch>,
) with FileInfo = Births.new(:with_births) {
  (restored, other) = if is_studio { ("studio", "gallery") } else { ("gallery", "studio") }
  share(files.map(path => path[..]))
  backup = back_up(restored, path => {
    (misses_folder and path == "d/e") or (files.find(path) is some(index) and fates[index].0)
  })

  clearing.clear(restored)
  backup.unpack()
  var wanted = List<Text>()
  for index, path in files {
    sequel = fates[index].1
    match sequel {
      :nothing => wanted.push("{path}=old")
      :edited_here | :edited_there => {
        save("{if sequel is :edited_here { restored } else { other }}/{path}", "edit")
        wanted.push("{path}=edit")
      }
      :deleted_there => delete("{other}/{path}")
    }
  }

  for hitch in hitches { hitch.run_round() }
  expect outcome().filter(line => line.has('=')) == wanted
  expect here().exists("{restored}/d/e")

  Clearing.all_but_the_record.clear(restored)
  expect outcome().is_empty()
}

test "wherever a round ends, before the backup or after the restore, nothing is deleted"
    with FileInfo = Births.new(:with_births) {
  share(["list.txt", "heron.tif"])
  (restored, is_before) = (each("studio", "gallery"), each(true, false))
  save("{restored}/wren.tif", "new")
  if is_before { _ = cut_short_anywhere(60) }
  backup = back_up(restored, path => path.ends_with(".tif"))
  each(Clearing.top, :all_but_the_record).clear(restored)
  backup.unpack()
  wanted = ["heron.tif=old", "list.txt=old", "wren.tif=new"].filter(
    line => (contents("studio") + contents("gallery")).has(line)
  )

  if not is_before { _ = cut_short_anywhere(60) }
  expect outcome().join(" ") == wanted.join(" ")
}

test "a deletion is still carried after a side is moved, linked to or given another mode"
    with FileInfo = Births.new(each(disks.Kind.all)) {
  share(["a", "b"])
  staff.rename("gallery", "attic/gallery")
  here().rename("attic/gallery", "gallery")
  staff.link("gallery/.alike/record", "backup/record")
  file_details.chmod("gallery/.alike/record", 0o660)
  delete("gallery/a")
  expect outcome() == ["b=old"]
}

test "a folder that's marked on a restored side still gets its marker across"
    with FileInfo = Births.new(:with_births) {
  share(["donors/a"])
  backup = back_up("gallery", _ => false)
  delete("gallery")
  backup.unpack()
  save("gallery/donors/.restricted", "")
  staff.catch_up()
  expect contents("studio") == ["donors/.restricted=", "donors/a=old"]
}

test "without times of creation, a copy is known by its folder's inode" {
  share(["list.txt", "heron.tif"])
  backup = back_up("gallery", path => path.ends_with(".tif"))
  staff.rename("gallery", "attic/gallery")
  _ = tasks.sleep(2s)
  backup.unpack()
  expect outcome() == ["heron.tif=old", "list.txt=old"]
}

test "wherever a round ends, the other side's deletion reaches a restored file"
    with FileInfo = Births.new(:with_births) {
  share(["a", "b"])
  back_up("gallery", _ => false).unpack()
  delete("studio/a")
  if cut_short_anywhere() is :garbled_a_move { return }
  expect outcome() == ["b=old"]
}
