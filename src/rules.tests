// Tries the rules in NOTES.md on random work. Every save writes a text that no other does, so each
// piece of work can be followed without knowing how the watcher settles things.
import io
import system { FakeDisk }
import tasks
import ./names
import ./patterns { Pattern, Patterns }
import ./spares
import ./testing/cuts { Ending, cut_short, small_round_changes }
import ./testing/disks { Births }
import ./testing/staff { Room, catch_up, contents, here, put_back }

with Fs, Disk, FileInfo, FileControl = FakeDisk.new()

type Name = a | b | c

// Most names lead nowhere, so `existing` picks one of the things that are there, however it's
// named.
type Place = existing(u8) | one(Name) | two(Name, Name) | three(Name, Name, Name)

type Deed =
  | save(Place)
  | write_in_place(Place)
  | delete(Place)
  | rename(Place, Place)
  | link(Place, Place)
  | make_folder(Place)

type Event =
  | in_studio(Deed)
  | in_gallery(Deed)
  | restrict(Room, Place)
  | lift_mark(Room, pick: u8)
  | move_across(from: Room, Place)
  | restore(pick: u8)
  | watcher_looks(after_a_pause: Bool)
  | watcher_is_cut_short(changes: u8, Ending)

fn Place.path(self, room: Room) -> Text {
  match self {
    :existing(pick) => picked(visible_paths(room), pick) else "{room}/a"
    :one(first) => "{room}/{first}"
    :two(first, second) => "{room}/{first}/{second}"
    :three(first, second, third) => "{room}/{first}/{second}/{third}"
  }
}

// Nobody works on the hidden files that a crash leaves.
fn visible_paths(room: Room) -> List<Text> {
  staff.paths(room.name).filter(path => not spares.is_temporary(names.last(path)))
}

fn picked(paths: [Text], pick: u8) -> Text? {
  if paths.is_empty() { none } else { paths[pick % paths.size] }
}

// A deed that makes no sense, such as a save over a folder, does nothing.
fn Deed.attempt(self, room: Room, text: Str) {
  match self {
    :save(place) => staff.save(place.path(room), text)
    :write_in_place(place) => staff.write_in_place(place.path(room), text)
    :delete(place) => staff.delete(place.path(room))
    :rename(from, to) => staff.rename(from.path(room), to.path(room))
    :link(from, to) => staff.link(from.path(room), to.path(room))
    :make_folder(place) => staff.make_folder(place.path(room))
  } catch io.Error(_) {}
}

fn start_alike() {
  for path in ["a/a", "a/b/a", "a/b/b", "b/a", "b/c", "c"] { staff.save("studio/{path}", path) }
  catch_up()
}

// A crash may leave a draft half written, and a power cut may garble it.
fn is_draft(line: Str) -> Bool { line.contains(".alike-draft-") }

// The watcher's own markers are empty, and a person's never are.
fn texts(lines: [Text]) -> Set<Text> {
  Set.of(
    lines
      .filter(line => not is_draft(line) and not line.ends_with("/.restricted="))
      .filter_map(line => line.cut('=').1.map(text => copy text))
  )
}

fn restricted_folders(lines: [Text]) -> List<Text> {
  lines.filter_map(line => line.cut('=').0.strip_suffix(".restricted").map(folder => copy folder))
}

fn is_in(line: Str, folders: [Text]) -> Bool { folders.any(folder => line.starts_with(folder)) }

fn part_in(room: Room, folders: [Text]) -> List<Text> {
  contents(room.name).filter(line => is_in(line, folders) and not is_draft(line))
}

// Returns the files that have no name in a restricted folder, and then those that have one.
fn files_by_secrecy(room: Room) -> (List<Text>, List<Text>) {
  folders = restricted_folders(contents(room.name)).map(folder => "{room}/{folder}")
  files = staff.paths(room.name).filter(path => here().stat(path)?.kind == :file)
  secret = files.filter(path => is_in(path, folders)).map(inode)
  (files.filter(path => not secret.has(inode(path))), files.filter(path => secret.has(inode(path))))
}

fn public_texts(room: Room) -> Set<Text> {
  Set.of(files_by_secrecy(room).0.map(path => here().read_text(path)))
}

fn secret_files(room: Room) -> List<Text> {
  files_by_secrecy(room).1.map(path => copy path.trim_prefix("{room}/"))
}

fn inode(path: Str) -> Int? { here().stat(path)?.inode }

fn lift_mark(room: Room, pick: u8) {
  folder = picked(restricted_folders(contents(room.name)), pick) else return
  staff.delete("{room}/{folder}.restricted")
}

// `owed` is the work that no person has deleted or saved over.
type Witness { owed: Set<Text> }

fn Witness.watch_person(edit self, room: Room, text: Str, work: fn() fails io.Error) {
  before = contents(room.name)
  work() catch _ {}
  after = contents(room.name)
  @owed.retain(earlier => copies(after, earlier) >= copies(before, earlier))
  if copies(after, text) > 0 { @owed.add(text) }
}

// What's moved by hand to a free name on the other side is still owed.
fn Witness.watch_move_across(self, room: Room, path: Str) {
  across = (if room is :studio { "gallery" } else { "studio" }) + path.trim_prefix(room.name)
  here().rename_new(path, across) catch io.Error(_) {}
}

fn copies(lines: [Text], text: Str) -> Int { lines.count(line => line.ends_with("={text}")) }

fn Witness.watch_watcher(self, work: fn() fails io.Error) {
  marked = Room.all.map(room => restricted_folders(contents(room.name)))
  restricted = Room.all.map(room => part_in(room, marked[Int(room)]))
  public = Room.all.map(public_texts)
  had = Room.all.map(room => texts(contents(room.name)))
  versions = all_versions()
  work()
  has = Room.all.map(room => texts(contents(room.name)))
  expect Room.all.map(room => part_in(room, marked[Int(room)])) == restricted
  for index in 0..2 {
    expect public[1 - index].has_all(has[index].difference(had[index]))
  }

  expect has[0].union(has[1]).has_all(@owed)
  expect_kept(had, has, public, versions)
}

// Each version as its number, its side and its text.
fn all_versions() -> List<(Int, Room, Text)> {
  staff.list_versions().map(line => {
    number = line.cut(' ').0.to_int() else panic("it begins with its number")
    room = if line.contains(" studio/") { Room.studio } else { Room.gallery }
    (number, room, copy line.cut('=').1 else "")
  })
}

// What has gone from a side is kept there, nothing restricted is, and no version has changed.
fn expect_kept(
  had: [Set<Text>],
  has: [Set<Text>],
  public: [Set<Text>],
  earlier: [(Int, Room, Text)],
) {
  versions = all_versions()
  expect versions.first_items(earlier.size) == earlier
  expect Set.of(versions.map(version => version.0)).size == versions.size
  for room in Room.all {
    ours = Set.of(versions.filter(version => version.1 == room).map(version => copy version.2))
    expect ours.has_all(had[Int(room)].difference(has[Int(room)]))
  }

  for (_, room, text) in versions[earlier.size..] { expect public[Int(room)].has(text) }
}

// A file that a restore replaces is no longer owed, since it's kept.
fn Witness.watch_restore(edit self, pick: u8) {
  versions = all_versions()
  if versions.is_empty() { return }
  number = versions[pick % versions.size].0
  (had, public) = (Room.all.map(room => texts(contents(room.name))), Room.all.map(public_texts))
  before = contents("studio") + contents("gallery")
  _ = put_back(number, number)
  after = contents("studio") + contents("gallery")
  expect_kept(had, Room.all.map(room => texts(contents(room.name))), public, versions)
  replaced = all_versions()[versions.size..].map(version => copy version.2)
  @owed.retain(text => not replaced.has(text))
  apart = restricted_folders(before)
  expect after.filter(line => is_in(line, apart)) == before.filter(line => is_in(line, apart))
}

// A side's ignored files, each named from its first ignored name on, since the folders above may
// move. The patterns here are plain names.
fn ignored_files(room: Room, patterns: Patterns) -> List<Text> {
  contents(room.name)
    .filter_map(line => {
      (path, some(text)) = line.cut('=') else return none
      parts = path.split('/').list()
      first = try parts.find_where(name => patterns.all.any(pattern => pattern == name))
      "{parts[first..].join("/")}={text}"
    })
    .sorted()
}

// Only a file that a crash had hidden may come to be ignored.
fn Witness.watch_round(self, patterns: Patterns, work: fn() fails io.Error) {
  before = Room.all.map(room => ignored_files(room, patterns))
  had_spares = Room.all.map(room => contents(room.name).any(line => line.contains(".alike-spare-")))
  @watch_watcher(work)
  for index, room in Room.all {
    after = ignored_files(room, patterns)
    expect Set.of(after).has_all(Set.of(before[index]))
    if not had_spares[index] { expect Set.of(after) == Set.of(before[index]) }
  }
}

fn Witness.watch(edit self, event: Event, text: Str, patterns: Patterns = Patterns {}) {
  match event {
    :in_studio(deed) => @watch_person(:studio, text, () => deed.attempt(:studio, text))
    :in_gallery(deed) => @watch_person(:gallery, text, () => deed.attempt(:gallery, text))
    :restrict(room, place) => {
      @watch_person(room, text, () => staff.save("{place.path(room)}/.restricted", text))
    }
    :lift_mark(room, pick) => @watch_person(room, text, () => lift_mark(room, pick))
    :move_across(room, place) => @watch_move_across(room, place.path(room))
    :restore(pick) => @watch_restore(pick)
    :watcher_is_cut_short(changes, ending) => {
      here().sync_tree()
      @watch_round(patterns, () => {
        _ = cut_short(changes % small_round_changes, ending, patterns)
      })
    }
    :watcher_looks(after_a_pause) => {
      if after_a_pause { _ = tasks.sleep(5s) }
      @watch_round(patterns, () => { _ = staff.run_round_at_once(patterns) })
    }
  }
}

fn Witness.expect_alike_in_the_end(self) {
  @watch_watcher(() => catch_up())
  (studio, gallery) = (contents("studio"), contents("gallery"))
  secret = Room.all.flat_map(secret_files).flat_map(path => ["{path}=", "{path}/"])
  apart = restricted_folders(studio + gallery) + secret
  for line in studio + gallery {
    is_excused = is_in(line, apart) or apart.any(folder => folder.starts_with(line))
    expect is_excused or (studio.has(line) and gallery.has(line))
  }

  printed = Console.line.calls.size
  catch_up()
  expect (contents("studio"), contents("gallery")) == (studio, gallery)
  expect Console.line.calls.size == printed
}

test "no work is lost, nothing restricted moves, and the sides end up alike" (
  events: List<Event>,
  disk: disks.Kind,
) with FileInfo = Births.new(disk) {
  start_alike()
  var witness = Witness { owed: texts(contents("studio")) }
  for number, event in events { witness.watch(event, "{number}") }
  witness.expect_alike_in_the_end()
}

test "ignored files are left alone and no work is lost, as patterns come and go" (
  spells: List<(Name, Event, Event, Event)>,
  disk: disks.Kind,
) with FileInfo = Births.new(disk) {
  set_time_limit(300s)
  start_alike()
  var witness = Witness { owed: texts(contents("studio")) }
  for number, (name, first, second, third) in spells {
    patterns = Patterns { all: [Pattern(name.name)] }
    for index, event in [first, second, third] {
      witness.watch(event, "{number} {index}", patterns)
    }

    witness.watch_round(patterns, () => catch_up(patterns))
    printed = Console.line.calls.size
    catch_up(patterns)
    expect Console.line.calls.size == printed
  }

  witness.expect_alike_in_the_end()
}

test "if only one side works, the other becomes its exact copy" (
  deeds: List<(Deed, Bool)>,
  room: Room,
  disk: disks.Kind,
) with FileInfo = Births.new(disk) {
  start_alike()
  for number, (deed, is_then_synced) in deeds {
    deed.attempt(room, "{number}")
    if is_then_synced or number == deeds.size - 1 {
      wanted = contents(room.name)
      expect staff.outcome() == wanted
    }
  }
}

// Each round has only just written what the next turn works on, so an echo would undo a deletion or
// make a clash.
test "if the sides take turns, nothing comes back to the one that worked" (
  turns: List<(Room, Deed, Deed)>,
  disk: disks.Kind,
) with FileInfo = Births.new(disk) {
  start_alike()
  for number, (room, first, second) in turns {
    first.attempt(room, "{number} first")
    second.attempt(room, "{number} second")
    (wanted, stats) = (contents(room.name), stats_in(room))
    expect staff.run_round().all.is_empty()
    expect contents("studio") == wanted and contents("gallery") == wanted
    expect stats_in(room) == stats
  }
}

fn stats_in(room: Room) -> List<io.Stat?> { staff.paths(room.name).map(path => here().stat(path)) }

// A side's record may be lost too, so that the other's lists what the round has to copy again.
test "a power cut undoes nothing that a round has finished" (
  deeds: List<(Room, Deed)>,
  forgetful: Room?,
  disk: disks.Kind,
) with FileInfo = Births.new(disk) {
  start_alike()
  for number, (room, deed) in deeds { deed.attempt(room, "{number}") }
  if forgetful is some(room) { staff.delete("{room}/.alike") }
  here().sync_tree()
  finished = staff.outcome()
  Disk.restart(0)  // This loses all that wasn't synced.
  expect contents("studio") == finished and contents("gallery") == finished
}

type Haste = no_round | round_at_once | round_after_a_pause

// A round that comes at once carries some of the work, and holds the rest.
test "nothing comes back to the one side that works, however soon a round follows" (
  deeds: List<(Deed, Haste)>,
  room: Room,
  disk: disks.Kind,
) with FileInfo = Births.new(disk) {
  start_alike()
  var wanted = contents(room.name)
  for number, (deed, haste) in deeds {
    deed.attempt(room, "{number}")
    wanted = contents(room.name)
    if haste is :round_after_a_pause { _ = tasks.sleep(5s) }
    if haste is not :no_round { _ = staff.run_round_at_once() }
    _ = tasks.sleep(10ms)  // Nobody's next file is created at the same instant as the round's last.
    expect contents(room.name) == wanted
  }

  expect staff.outcome() == wanted
}

test "a file that reuses a copy's inode doesn't make that copy someone's work" {
  start_alike()
  turns: List<(Str, Int, Ending)> = [
    ("c", 0, :one_error),
    ("a/c", 34, :one_error),
    ("b/b", 25, :disk_stops),
    ("a/c c", 38, :power_cut(6)),
    ("a/a", 19, :one_error),
  ]

  for (paths, changes, ending) in turns {
    for path in paths.words() { staff.save("studio/{path}", "{changes} {path}") }
    here().sync_tree()
    _ = cut_short(changes, ending)
  }

  wanted = contents("studio")
  expect staff.outcome() == wanted
}

test "a power cut that swaps two folders' inodes only looks like work without times of creation" {
  disk = each(disks.Kind.all)
  with FileInfo = Births.new(disk) {
    start_alike()
    turns: List<(Str, Int, Ending)> = [
      ("a", 0, :disk_stops),
      ("b", 0, :power_cut(0)),
      ("c", 25, :power_cut(0)),
    ]
    folders = ["gallery/a/b", "gallery/b"]
    inodes = folders.map(inode)
    cuts = turns.map(((path, changes, ending)) => {
      staff.delete("studio/{path}")
      here().sync_tree()
      cut_short(changes, ending)
    })

    expect folders.map(inode) == inodes.reversed()
    expect cuts.has(:garbled_a_move) == (disk is :without_births)
    _ = cut_short(23, :disk_stops)
    expect staff.outcome() == if disk is :with_births { [] } else { ["a/b/", "b/"] }
  }
}

// Rounds that are cut short may follow each other, so one may carry on from another's work.
test "nothing comes back to the one side that works, however its rounds end" (
  turns: List<(Deed, Deed, u8, Ending)>,
  room: Room,
  disk: disks.Kind,
) with FileInfo = Births.new(disk) {
  start_alike()
  var wanted = contents(room.name)
  for number, (first, second, changes, ending) in turns {
    first.attempt(room, "{number} first")
    second.attempt(room, "{number} second")
    wanted = contents(room.name)
    here().sync_tree()
    if cut_short(changes % small_round_changes, ending) is :garbled_a_move { return }
    expect contents(room.name) == wanted
  }

  expect staff.outcome() == wanted
}

const litter = Patterns { all: ["litter"] }

fn without_litter(lines: [Text]) -> List<Text> {
  lines.filter(line => line.has('=') and not line.contains("litter="))
}

// Leaves out the number that a label gets if its name is taken.
fn unnumbered(lines: [Text]) -> List<Text> {
  lines
    .map(line => {
      pieces = line.split(')').map(piece => copy piece.cut_text("from studio").0)
      pieces.join(")")
    })
    .sorted()
}

test "litter brings nothing back to the one side that works, and once it's gone the sides are alike" (
  turns: List<(Deed, Deed, u8, (u8, Ending)?)>,
  disk: disks.Kind,
) with FileInfo = Births.new(disk) {
  set_time_limit(120s)
  start_alike()
  for number, (first, second, pick, cut) in turns {
    folders = visible_paths(:gallery).filter(path => here().stat(path)?.kind == :folder)
    staff.save("{picked(folders, pick) else "gallery"}/litter", "{number}")
    first.attempt(:studio, "{number} first")
    second.attempt(:studio, "{number} second")
    wanted = contents("studio")
    here().sync_tree()
    if cut is some((changes, ending))
        and cut_short(changes % small_round_changes, ending, litter) is :garbled_a_move {
      return
    }

    catch_up(litter)

    // A file gives way to a folder that stays, and that's the only change.
    expected = wanted.map(line => {
      (path, some(text)) = line.cut('=') else return copy line
      is_taken = here().stat("gallery/{path}")?.kind == :folder
      if is_taken { "{path} (conflict from studio)={text}" } else { copy line }
    })

    expect unnumbered(contents("studio")) == unnumbered(expected)
    expect without_litter(contents("gallery")) == without_litter(contents("studio"))
  }

  wanted = contents("studio")
  for path in staff.paths("gallery").filter(path => path.ends_with("/litter")) {
    staff.delete(path)
  }

  catch_up(litter)
  expect contents("studio") == wanted and contents("gallery") == wanted
}
