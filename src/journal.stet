// What the watcher has done since the records were last renewed. Each change is noted on the side
// that gets it, and the note is synced before the change is made. So a note only says what may have
// happened, and src/recovery looks at the folders to see what did.
//
// A round's notes only count while both records name that round. So they're void once it has been
// recorded, or once either side has been wiped or restored.
//
// Paths shift as things are renamed, so a note names a thing by a *key*. That's its path in the
// saved records, or for a new thing, its folder's key and then its name with the round's tag.
import bytes { Bytes }
import crc
import io
import ./holds { Holds }
import ./names
import ./record { Record }
import ./record_files { RecordFiles }
import ./replica { Replica }
import ./sides { Both, Side }
import ./spares
import ./tree { Entry, Tree }
import ./verdict { Content }

// A file or a folder of the watcher's that's about to get its name.
pub data Arrival { key: Text, original: Entry, made: Entry, noted: Moment }

// A copy has the contents that were read for it, whatever the scan found.
pub fn Arrival.new(take key: Text, original: Entry, made: Entry) -> Arrival {
  Arrival { key, original: Entry { ..original, digest: made.digest }, made, noted: Clock.now() }
}

// Where a thing is, whatever the folders above it are called. `folder` is an inode.
pub data Spot { folder: Int, name: Text }

pub fn Spot.of(place: Str, found: Tree) -> Spot {
  Spot { folder: found.entry(names.parent(place)).stamp.inode, name: names.last(place) }
}

// A rename that the watcher is about to make. `to` is the key that a new thing would have there.
pub data Move { key: Text, to: Text, seen: Entry, from: Spot }

pub type Note = arrival(Arrival) | move(Move)

pub Note is Bytes { is_saved = true }

// `side` is the one that the watcher was changing.
pub data Noted { side: Side, note: Note }

pub spec fn has_copy_of(notes: [Noted], content: Content) -> Bool {
  any noted in notes {
    noted.note is :arrival(arrival) and (arrival.made.has(content) or arrival.original.has(content))
  }
}

const file_prefix = "{names.record_folder}/journal-"

// No name has this in it.
const tag_start = '\0'

fn key_in(folder_key: Str, name: Str, tag: Str) -> Text {
  names.join(folder_key, "{name}{Char(tag_start)}{tag}")
}

// Returns the name in the last part of a key.
pub fn name_in(key: Str) -> Str { names.last(key).cut(tag_start).0 }

// Returns the path that a key stands for, if nothing has been renamed.
pub fn path_in(key: Str) -> Text { key.split('/').map(name_in).join("/") }

// Returns the notes that count, a round at a time. A round makes its renames before its copies.
pub fn load(saved: Both<Record>, replicas: Both<Replica>) -> List<Noted> {
  var all = List<Noted>()
  for side in Side.all {
    for arrival in saved.on(side).arriving.intersection(saved.on(side.other()).leaving) {
      all.push(Noted { side, note: :arrival(arrival) })
    }
  }

  for round in record.open_rounds(saved) {
    start = all.size
    for side in Side.all {
      path = file_prefix + round
      written = replicas.on(side).top.read(path) catch io.Error { reason: :missing, .. } {
        continue
      }

      for note in decode(written) { all.push(Noted { side, note }) }
    }

    all[start..].sort_by(noted => noted.note is :arrival(_))
  }

  all
}

const header_size = 8

fn encode(note: Note) -> List<u8> {
  body = bytes.encode(note)
  concat([u32(body.size).le_bytes(), crc.crc32(0, body).le_bytes(), body])
}

// A crash may have torn the last notes, but then their changes weren't made.
fn decode(written: [u8]) -> List<Note> {
  var notes = List<Note>(), rest = written[..]
  while rest.le32(0) is some(size) and rest.slice(header_size, header_size + size) is some(body) {
    if rest.le32(4) != crc.crc32(0, body) { break }
    notes.push(bytes.try_decode<Note>(body) else break)
    rest = rest[header_size + size..]
  }

  notes
}

// One round's part of the journal.
pub type Journal {
  replicas: read Both<Replica>,
  pub records: RecordFiles,               // Its notes only count while these name the round.
  unconfirmed: Both<Map<Text, Arrival>>,  // by path, the copies that aren't known to have been made
  files: Both<io.Appender?> = Both { left: none, right: none },
  failures: Both<io.Error?> = Both { left: none, right: none },
}

pub fn Journal.new(
  replicas: Both<Replica>,
  take records: RecordFiles,
  take unconfirmed: Both<Map<Text, Arrival>>,
) -> Journal {
  Journal { replicas, records, unconfirmed }
}

// Returns the key for a new thing at `place`. `origin_at` knows the agreed folders above it.
pub fn Journal.new_key(self, place: Str, origin_at: fn(Str) -> Text?) -> Text {
  var key = ""
  for path in names.lineage(place) {
    key = if path != place and origin_at(path) is some(origin) {
      @records.key_of(origin)
    } else {
      key_in(key, names.last(path), @records.round)
    }
  }

  key
}

pub fn Journal.note_moves(edit self, side: Side, moves: [Move]) {
  @write(side, moves.map(move => Note.move(move)))
}

// Each arrival comes with the path that it's to have.
pub fn Journal.note_arrivals(edit self, side: Side, arrivals: [(Text, Arrival)]) {
  @write(side, arrivals.map(((_, arrival)) => Note.arrival(arrival)))
  for (path, arrival) in arrivals { @unconfirmed.on(side)[path] = arrival }
}

pub fn Journal.confirm(edit self, side: Side, path: Str) { @unconfirmed.on(side).swap_remove(path) }

pub fn Journal.is_unconfirmed(self, side: Side, path: Str) -> Bool {
  @unconfirmed.on(side).has(path)
}

// The notes that the next records have to keep. At a held path, a step may have failed after its
// copy got its name, or an earlier round's copy may be out of sight.
pub fn Journal.in_doubt(self, side: Side, holds: Holds) -> Set<Arrival> {
  Set.of(@unconfirmed.on(side).filter_map((path, arrival) => {
    if not holds.covers(path) or holds.restricts(path) { return none }
    Arrival { ..arrival, key: key_in(names.parent(path), names.last(path), "") }
  }))
}

// Once this returns, the notes count, whatever becomes of the round. After a failure it takes no
// more for that side, since it may take a save of both records to find that the disk is still full.
fn Journal.write(edit self, side: Side, notes: [Note]) {
  if @failures.on(side) is some(earlier) { fail earlier }
  {
    if @files.on(side) is none { @open(side) }
    edit file = @files.on(side) else panic("it has just been opened")
    file.add(notes.flat_map(encode))
    file.sync()
  } catch e {
    @failures.on(side) = e
    fail e
  }
}

fn Journal.open(edit self, side: Side) {
  @records.open_round()
  @files.on(side) = @replicas.on(side).top.open_appender(file_prefix + @records.round)
}

// Removes a side's notes, once the records have been renewed.
pub fn Journal.clear(self, side: Side) {
  replica = @replicas.on(side)
  for path in record.own_files(replica, file_prefix) { spares.remove_own_file(replica.top, path) }
}
