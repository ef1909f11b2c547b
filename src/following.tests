// Tries rule 5, that an edit follows its file, on random renames and edits on both sides.
//
// In the model, a thing has a number and knows its folder's, so a rename changes just that thing.
// No two things ever have the same name, and each is only moved by one side and edited by one side
// between two rounds. NOTES.md says what happens otherwise, and rules.tests tries that.
import system { FakeDisk }
import ./testing/disks { Births }
import ./testing/staff { Room, here }

with Fs, Disk, FileInfo, FileControl = FakeDisk.new()

// `text` is none for a folder.
data Thing { folder: Int, name: Text, text: Text? = none }

// The first thing is the top folder.
type Layout { things: Map<Int, Thing> }

const top = 0

fn Layout.path(self, number: Int) -> Text {
  if number == top { return "" }
  thing = @things[number]
  "{@path(thing.folder)}/{thing.name}"
}

fn Layout.is_within(self, number: Int, folder: Int) -> Bool {
  number == folder or (number != top and @is_within(@things[number].folder, folder))
}

fn Layout.pick(self, choice: u8, fits: fn(Int, Thing) -> Bool) -> Int {
  numbers = @things.filter(fits).keys()
  numbers[choice % numbers.size]
}

fn Layout.pick_folder(self, choice: u8) -> Int { @pick(choice, (_, thing) => thing.text is none) }

// Lists the things as `staff.contents` would.
fn Layout.contents(self) -> List<Text> {
  @things.filter_map((number, thing) => {
    path = @path(number).trim_prefix("/")
    if thing.text is some(text) { return "{path}={text}" }
    if @things.any((_, inner) => inner.folder == number) { none } else { "{path}/" }
  })
}

type Deed =
  | rename(thing: u8)
  | move(thing: u8, folder: u8)
  | edit_file(file: u8, is_in_place: Bool)
  | add(folder: u8, is_file: Bool)

type Event = in_room(Room, Deed) | watcher_catches_up

// `wanted` is what both sides should come to, and the rest is about the time since they last did.
type Model {
  wanted: Layout,
  rooms: Map<Room, Layout> = Map(),
  movers: Map<Int, Room> = Map(),
  editors: Map<Int, Room> = Map(),
}

fn Model.new(take wanted: Layout) -> Model {
  Model { rooms: Map.of(Room.all, room => (room, copy wanted)), wanted }
}

fn Model.path(self, room: Room, number: Int) -> Text { "{room}{@rooms[room].path(number)}" }

fn Model.act(edit self, room: Room, deed: Deed, fresh: Str) {
  layout = @rooms[room]
  match deed {
    :rename(choice) => {
      number = layout.pick(choice, (number, _) => number != top)
      @move(room, number, layout.things[number].folder, fresh)
    }
    :move(choice, folder) => {
      number = layout.pick(choice, (number, _) => number != top)
      @move(room, number, layout.pick_folder(folder), layout.things[number].name)
    }
    :edit_file(choice, is_in_place) => {
      @edit_file(
        room,
        layout.pick(choice, (_, thing) => thing.text is not none),
        fresh,
        is_in_place,
      )
    }
    :add(folder, is_file) => @add(room, Thing {
      folder: layout.pick_folder(folder),
      name: fresh,
      text: if is_file { fresh } else { none },
    })
  }
}

fn Model.move(edit self, room: Room, number: Int, folder: Int, name: Str) {
  if @rooms[room].is_within(folder, number) or @wanted.is_within(folder, number) { return }
  if @movers.get_or_insert(number, room) != room { return }
  staff.rename(@path(room, number), "{@path(room, folder)}/{name}")
  @rooms[room].things[number] = Thing { ..@rooms[room].things[number], folder, name }
  @wanted.things[number] = Thing { ..@wanted.things[number], folder, name }
}

fn Model.edit_file(edit self, room: Room, number: Int, text: Str, is_in_place: Bool) {
  if @editors.get_or_insert(number, room) != room { return }
  path = @path(room, number)
  if is_in_place { staff.write_in_place(path, text) } else { staff.save(path, text) }
  @wanted.things[number].text = text
}

fn Model.add(edit self, room: Room, thing: Thing) {
  number = @wanted.things.size
  @wanted.things[number] = thing
  @rooms[room].things[number] = thing
  path = @path(room, number)
  if thing.text is some(text) { staff.save(path, text) } else { staff.make_folder(path) }
}

// The inode of each file that a room has and nobody has edited. A copy would have another.
fn Model.inodes(self, room: Room, layout: Layout) -> List<Int?> {
  @rooms[room].things
    .filter((number, thing) => thing.text is not none and not @editors.has(number))
    .map((number, _) => here().stat("{room}{layout.path(number)}")?.inode)
}

fn Model.check_catching_up(edit self) {
  inodes = Room.all.map(room => @inodes(room, @rooms[room]))
  expect staff.outcome().sorted() == @wanted.contents().sorted()
  expect Room.all.map(room => @inodes(room, @wanted)) == inodes
  self = Model.new(@wanted)
}

fn start_alike() -> Model {
  var model = Model.new(Layout { things: Map.of_pairs([(top, Thing { folder: top, name: "" })]) })
  for (folder, name) in [(top, "d"), (1, "e"), (top, "f")] {
    model.add(:studio, Thing { folder, name })
  }

  for (folder, name) in [(top, "a"), (1, "b"), (2, "c"), (2, "x"), (3, "y")] {
    model.add(:studio, Thing { folder, name, text: "old {name}" })
  }

  model.check_catching_up()
  model
}

fn check_following(events: [Event]) {
  var model = start_alike()
  for number, event in events {
    match event {
      :in_room(room, deed) => model.act(room, deed, "{number}")
      :watcher_catches_up => model.check_catching_up()
    }
  }

  model.check_catching_up()
}

test "edits and new files follow the renames of both sides" (events: List<Event>)
    with FileInfo = Births.new(:with_births) {
  check_following(events)
}

// Such a disk can't tell a renamed folder from a new one once its contents have other names too. So
// here one side only edits.
test "edits follow the other side's renames on a disk with no times of creation" (
  events: List<Event>,
  editor: Room,
) {
  check_following(
    events.filter(
      event => event is not :in_room(room, deed) or room != editor or deed is :edit_file(_, _)
    )
  )
}
