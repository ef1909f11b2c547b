// The last agreed state. Each side keeps its own record of it, and a path counts as agreed only if
// both records say the same. So a side that's wiped, swapped or restored from a backup can make the
// watcher forget an agreement but never invent one. What's forgotten counts as new work, and so is
// kept.
import bytes { Bytes }
import codec
import file_details
import io
import sha256
import ./journal { Arrival }
import ./names
import ./replica { Replica }
import ./sides { Both, Side, both }
import ./spares
import ./tree { Entry, Stamp }
import ./verdict { Content, Digest }

pub data Record {
  entries: Map<Text, Entry> = Map(),
  superseded: Set<Text> = Set(),  // where a change of this side's may have been carried already
  open_rounds: List<Text> = [],   // those since the record was renewed that may be in the journal
  // Copies to and from this side that may have been made, at paths that the last round left alone.
  arriving: Set<Arrival> = Set(),
  leaving: Set<Arrival> = Set(),
  // The folders that have yet to get a marker, and the path of each marker that has been staged.
  owed_markers: Map<Text, Text?> = Map(),
}

pub Record is Bytes { is_saved = true }

const record_path = "{names.record_folder}/record"
const staged_prefix = "{names.record_folder}/next-"

pub fn load(side: Replica) -> Record {
  saved = side.top.read(record_path) catch io.Error { reason: :missing, .. } { return Record {} }
  if bytes.try_decode<Record>(saved) is some(record) and record.is_whole() { return record }
  Log.line("alike: {side.label}: the record is damaged, so every file counts as new")
  Record {}
}

fn Record.is_whole(self) -> Bool {
  @entries.all(
    (path, entry) => not path.is_empty() and (entry.is_folder or entry.digest is not none)
  )
}

// Waits until nothing else is changing the records or the versions, and keeps it so until the
// result is dropped. A side that has no record folder has neither.
pub fn take_turn(replicas: Both<Replica>) -> List<io.Lock> {
  // They're locked in the same order, whichever way round the sides are named.
  var folders = List<(io.Stat, io.Folder)>()
  for side in Side.all {
    folder = replicas.on(side).top
        .subfolder(names.record_folder) catch io.Error { reason: :missing, .. } {
      continue
    }

    folders.push((folder.stat() else continue, folder))
  }

  folders.sort_by(((stat, _)) => (stat.device, stat.inode))
  folders.map(((_, folder)) => folder.lock())
}

// Gets both records ready to be loaded, and returns their stamps.
pub fn prepare(replicas: Both<Replica>) -> Both<Stamp> {
  stamps = both(side => establish(replicas.on(side)))
  both(side => finish_saving(replicas.on(side), stamps.on(side), replicas.on(side.other())))
}

// Returns the stamp of a side's record. A side that has none gets an empty one, so that `save` can
// tell if it's wiped during its first round too.
fn establish(side: Replica) -> Stamp {
  if not side.top.exists(record_path) {
    // The record lists names that not everyone may see, so it's private.
    side.top.make_folders(names.record_folder, mode: 0o700)
    side.top.save(record_path, bytes.encode(Record {}))
  }

  stamp_of(side.top, record_path)
}

// The paths in a side's record folder that begin with `prefix`.
pub fn own_files(side: Replica, prefix: Str) -> List<Text> {
  side.top.list_names(names.record_folder)
    .map(name => names.join(names.record_folder, name))
    .filter(path => path.starts_with(prefix))
}

// Returns the new stamp. Fails unless the record is still the one that `replacing` is the stamp of:
// if the side has been wiped or restored since, this one would make its missing files deletions.
pub fn Record.save(self, side: Replica, replacing: Stamp) -> Stamp {
  side.top.with_parent(record_path, (folder, name) => {
    check_unreplaced(folder, name, replacing)
    folder.save(name, bytes.encode(self))
    stamp_of(folder, name)
  })
}

// Saves both records or neither, since one alone would make the watcher forget its own work. The
// right one waits under another name until the left is saved, so the next round can finish the job.
pub fn save_both(next: Both<Record>, replicas: Both<Replica>, replacing: Both<Stamp>) {
  Both { left, right } = replicas
  staged = staged_path(bytes.encode(next.left), replacing.right)
  check_unreplaced(right.top, record_path, replacing.right)
  right.top.save(staged, bytes.encode(next.right))
  _ = next.left.save(left, replacing.left)
  check_unreplaced(right.top, record_path, replacing.right)
  right.top.rename(staged, record_path)
}

fn check_unreplaced(folder: io.Folder, path: Str, seen: Stamp) {
  if not stamp_of(folder, path).is_unedited_since(seen) { fail folder.error(path, :changed) }
}

// A staged record's name says which record it goes with, and which it's to replace. So it's void if
// either side is restored meanwhile.
fn staged_path(partner: [u8], replacing: Stamp) -> Text {
  Stamp { size, modified, .. } = replacing
  "{staged_prefix}{codec.hex(sha256.sha256(partner))}-{size}-{modified}"
}

// Puts a staged record in place if its partner was saved, and returns the stamp of the side's
// record.
fn finish_saving(side: Replica, stamp: Stamp, other: Replica) -> Stamp {
  for staged in own_files(side, staged_prefix) {
    if staged == staged_path(other.top.read(record_path), stamp) {
      other.top.sync(names.record_folder)
      side.top.rename(staged, record_path)
    } else {
      spares.remove_own_file(side.top, staged)
    }
  }

  stamp_of(side.top, record_path)
}

fn stamp_of(folder: io.Folder, path: Str) -> Stamp {
  Stamp.of(file_details.metadata_in(folder, path) else fail folder.error(path, :missing))
}

pub spec fn Record.has(self, path: Text, content: Content) -> Bool {
  @entries.get(path) is some(entry) and entry.has(content)
}

pub spec fn Record.agrees_as(self, other: Record) -> Bool {
  @entries == other.entries and @superseded == other.superseded
}

pub spec fn Record.has_anywhere(self, content: Content) -> Bool {
  any _, entry in @entries { entry.has(content) }
}

// The part of this record that the other side's bears out.
pub fn Record.agreed_with(self, other: Record) -> Record {
  claim every path: Text {
    every content: Content {
      result.has(path, content) == (@has(path, content) and other.has(path, content))
    }
  }

  claim every content: Content {
    if result.has_anywhere(content) { @has_anywhere(content) and other.has_anywhere(content) }
  }

  claim result.superseded == @superseded

  Record {
    ..self,
    entries: @entries.filter((path, entry) => other.content_at(path) == entry.content()),
  }
}

// Ends the agreement on a folder and all that's in it.
pub fn Record.forget(edit self, folder: Str) {
  claim every content: Content {
    if @has_anywhere(content) { (old self).has_anywhere(content) }
  }

  @entries.retain((path, _) => path != folder and not names.is_below(path, folder))
}

pub fn Record.content_at(self, path: Str) -> Content { @entries.get(path)?.content() else :absent }

// The files that needn't be opened again while they have these stamps.
pub fn Record.known_files(self) -> Map<Stamp, Entry> {
  var known = Map<Stamp, Entry>()
  for _, entry in @entries {
    if entry.is_settled and not entry.is_folder { known[entry.stamp] = entry }
  }

  known
}
