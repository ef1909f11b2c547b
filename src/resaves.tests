// Saves a file with the same bytes again, while the other side's change has yet to reach it.
import file_details
import system { FakeDisk, FileTime }
import ./testing/cuts { cut_short_anywhere }
import ./testing/disks { Births }
import ./testing/staff { delete, here, outcome, run_round, save, share }

with Fs, Disk, FileInfo, FileControl = FakeDisk.new()

test "a change that waited for an open file is carried, though that was saved unchanged" {
  share(["list.txt"])
  writer = here().open_to_write("gallery/list.txt")
  is_edited = each(true, false)
  if is_edited { save("studio/list.txt", "new") } else { delete("studio/list.txt") }
  expect run_round().all.any(hold => hold.reason == :failed(:busy))
  writer.close()
  staff.write_in_place("gallery/list.txt", "old")
  expect outcome().join(" ") == if is_edited { "list.txt=new" } else { "" }
}

type Resave = touch | in_place | by_replacing

fn Resave.apply(self, path: Str) {
  match self {
    :touch => file_details.set_metadata(here(), path, modified: FileTime.of(Clock.now()))
    :in_place => staff.write_in_place(path, "old")
    :by_replacing => save(path, "old")
  }
}

type Change = edits | deletes | deletes_its_folder | makes_it_a_folder

const edit_size = 10_000

fn Change.apply(self, top: Str) {
  match self {
    :edits => save("{top}/d/a", "x".repeat(edit_size))
    :deletes => delete("{top}/d/a")
    :deletes_its_folder => delete("{top}/d")
    :makes_it_a_folder => {
      delete("{top}/d/a")
      save("{top}/d/a/b", "new")
    }
  }
}

type Obstacle = open_file | read_only_folder | nowhere_to_keep_it | little_room | no_record

// Runs a round in which `top` can't take the change.
fn Obstacle.block_round(self, top: Str) {
  match self {
    :open_file => {
      _writer = here().open_to_write("{top}/d/a")
      _ = run_round()
    }
    :read_only_folder | :nowhere_to_keep_it => {
      folder = "{top}/{if self is :read_only_folder { "d" } else { ".alike/versions" }}"
      staff.make_folder(folder)
      file_details.set_metadata(here(), folder, mode: 0o500)
      _ = run_round()
      file_details.set_metadata(here(), folder, mode: 0o700)
    }
    :little_room => {
      Fs.free_bytes = edit_size / 2
      _ = run_round()
      Fs.free_bytes = 1_000_000
    }
    // Not even the round's record can be saved there.
    :no_record => {
      file_details.set_metadata(here(), "{top}/.alike", mode: 0o500)
      _ = run_round() catch _ {}
      file_details.set_metadata(here(), "{top}/.alike", mode: 0o700)
    }
  }
}

test "neither rounds that carry nothing nor saves that change nothing alter how things end" (
  change: Change,
  turns: List<(Obstacle?, Resave?)>,
  reply: Change?,
  is_studio: Bool,
  disk: disks.Kind,
) with FileInfo = Births.new(disk) {
  (ours, theirs) = if is_studio { ("studio", "gallery") } else { ("gallery", "studio") }
  share(["d/a"])
  change.apply(ours)
  var wanted = staff.contents(ours)
  for (obstacle, resave) in turns {
    if obstacle is some(one) { one.block_round(theirs) }

    // A deletion needs little room.
    if staff.contents(theirs) != ["d/a=old"] {
      expect outcome() == wanted
      return
    }

    if resave is some(way) { way.apply("{theirs}/d/a") }
  }

  // The change is taken back, and the other side makes its own.
  if reply is some(other) {
    delete("{ours}/d/a")
    save("{ours}/d/a", "old")
    other.apply(theirs)
    wanted = staff.contents(theirs)
  }

  expect outcome() == wanted
}

test "wherever a round ends, a file that it hasn't reached can be saved unchanged"
    with FileInfo = Births.new(:with_births) {
  share(["d/a"])
  each(Change.edits, :deletes).apply("studio")
  wanted = staff.contents("studio")
  if each(true, false) { Resave.by_replacing.apply("gallery/d/a") }
  if cut_short_anywhere() is :garbled_a_move { return }
  if staff.contents("gallery").has("d/a=old") { Resave.in_place.apply("gallery/d/a") }
  expect outcome() == wanted
}
