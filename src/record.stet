// The last agreed state. Each side keeps its own record of it, and a path counts as agreed only if
// both records say the same. So a side that's wiped, swapped or restored from a backup can make the
// watcher forget an agreement but never invent one. What's forgotten counts as new work, and so is
// kept.
//
// A backup may have missed things that its record lists. So a record says which very file it was
// written to, and what a side lacks is no deletion if its record is a copy.
import bytes { Bytes }
import codec
import file_details
import io
import sha256
import system
import ./journal { Arrival }
import ./names
import ./replica { Replica }
import ./sides { Both, Side, both }
import ./spares
import ./tree { Entry, Stamp }
import ./verdict { Content, Digest }

pub data Record {
  entries: Map<Text, Entry> = Map(),
  // What this side is known to have altered since it was agreed. Whatever it has there counts as
  // work, even with the agreed contents, until the two sides are found alike there again.
  altered: Set<Text> = Set(),
  open_rounds: List<Text> = [],  // those since the record was renewed that may be in the journal
  // Copies to and from this side that may have been made, at paths that the last round left alone.
  arriving: Set<Arrival> = Set(),
  leaving: Set<Arrival> = Set(),
  // The folders that have yet to get a marker, and the path of each marker that has been staged.
  owed_markers: Map<Text, Text?> = Map(),
  // What this side hasn't been seen to have since its record was found to be a copy.
  unseen: Set<Text> = Set(),
  home: Home? = none,
}

// Identifies a record's file, and the folder that it's in.
pub data Home { born: Int?, changed: Moment, folder_born: Int?, folder_inode: Int }

fn Home.of(folder: io.Folder, file: io.File) -> Home {
  Home {
    born: tree.birth_of(file.handle),
    changed: file_details.metadata_of(file).changed.moment(),
    folder_born: tree.birth_of(folder.handle),
    folder_inode: file_details.metadata_of(folder).inode,
  }
}

// A record's file is usually written and given its name within this time.
const saving_time = 1s

fn Home.is_copy_of(self, original: Home) -> Bool {
  if @born is not none and original.born is not none {
    return @born != original.born or @folder_born != original.folder_born
  }

  // Some disks number their inodes anew after a restart, but that doesn't change the file.
  @folder_inode != original.folder_inode and @changed - original.changed > saving_time
}

pub Record is Bytes {
  is_saved = true
  altered as "superseded"
}

const record_path = "{names.record_folder}/record"
const staged_prefix = "{names.record_folder}/next-"
const draft_path = "{staged_prefix}draft"

pub fn load(replica: Replica) -> Record {
  saved = replica.top.read(record_path) catch io.Error { reason: :missing, .. } { return Record {} }
  if bytes.try_decode<Record>(saved) is some(record) and record.is_whole() {
    return if record.is_copy(replica) { record.as_restored() } else { record }
  }

  Log.line("alike: {replica.label}: the record is damaged, so every file counts as new")
  Record {}
}

// Whether the side's record file, which this was read from, isn't the one that it was written to.
fn Record.is_copy(self, replica: Replica) -> Bool {
  replica.top.with_parent(record_path, (folder, name) => {
    file = folder.open(name)
    if @home is some(home) { return Home.of(folder, file).is_copy_of(home) }

    // An earlier release's names no home, but only a copy can be created after it was last written.
    tree.birth_of(file.handle) is some(born)
      and system.FileTime.from_nanos(born) > file.stat().modified
  })
}

// It names no round and no copy, since the backup may have missed what those had noted too.
fn Record.as_restored(take self) -> Record {
  Record { entries, altered, owed_markers, .. } = take self
  Record { unseen: Set.of(entries.keys()), entries, altered, owed_markers }
}

fn Record.is_whole(self) -> Bool {
  @entries.all(
    (path, entry) => not path.is_empty() and (entry.is_folder or entry.digest is not none)
  )
}

// The rounds that have yet to be recorded. The journal's keys have meant the same in all of them.
pub fn open_rounds(saved: Both<Record>) -> List<Text> {
  saved.left.open_rounds.filter(round => saved.right.open_rounds.has(round))
}

// Waits until nothing else is changing the records or the versions, and keeps it so until the
// result is dropped. A side that has no record folder has neither.
pub fn take_turn(replicas: Both<Replica>) -> List<io.Lock> {
  // They're locked in the same order, whichever way round the sides are named.
  var folders = List<(io.Stat, io.Folder)>()
  for side in Side.all {
    folder = replicas.on(side).top
        .subfolder(names.record_folder) catch io.Error { reason: :missing, .. } {
      continue
    }

    folders.push((folder.stat() else continue, folder))
  }

  folders.sort_by(((stat, _)) => (stat.device, stat.inode))
  folders.map(((_, folder)) => folder.lock())
}

// Gets both records ready to be loaded, and returns their stamps.
pub fn prepare(replicas: Both<Replica>) -> Both<Stamp> {
  stamps = both(side => establish(replicas.on(side)))
  both(side => finish_saving(replicas.on(side), stamps.on(side), replicas.on(side.other())))
}

// Returns the stamp of a side's record. A side that has none gets an empty one, so that `save` can
// tell if it's wiped during its first round too.
fn establish(replica: Replica) -> Stamp {
  if not replica.top.exists(record_path) {
    // The record lists names that not everyone may see, so it's private.
    replica.top.make_folders(names.record_folder, mode: 0o700)
    replica.top.save(record_path, bytes.encode(Record {}))
  }

  stamp_of(replica.top, record_path)
}

// The paths in a side's record folder that begin with `prefix`.
pub fn own_files(replica: Replica, prefix: Str) -> List<Text> {
  replica.top.list_names(names.record_folder)
    .map(name => names.join(names.record_folder, name))
    .filter(path => path.starts_with(prefix))
}

// Returns the new stamp. Fails unless the record is still the one that `replacing` is the stamp of:
// if the side has been wiped or restored since, this one would make its missing files deletions.
pub fn Record.save(self, replica: Replica, replacing: Stamp) -> Stamp {
  _ = @draft(replica)
  put_in_place(replica, draft_path, replacing)
}

// Saves both records or neither, since one alone would make the watcher forget its own work. The
// right one waits under another name until the left is saved, so the next round can finish the job.
pub fn save_both(next: Both<Record>, replicas: Both<Replica>, replacing: Both<Stamp>) {
  Both { left, right } = replicas
  staged = staged_path(next.left.draft(left), replacing.right)
  _ = next.right.draft(right)
  check_unreplaced(right, replacing.right)
  right.top.rename(draft_path, staged)
  _ = put_in_place(left, draft_path, replacing.left)
  _ = put_in_place(right, staged, replacing.right)
}

// Writes this to a new file at `draft_path`, which it names as its home, and returns those bytes.
// Renaming the draft syncs it.
fn Record.draft(self, replica: Replica) -> List<u8> {
  if replica.top.exists(draft_path) { spares.remove_own_file(replica.top, draft_path) }
  folder = replica.top.subfolder(names.record_folder)
  file = folder.create_new(names.last(draft_path), names.last(record_path))
  {
    encoded = bytes.encode(Record { ..self, home: Home.of(folder, file) })
    file.add(encoded)
    encoded
  } catch e {
    // It may have filled the disk. If this fails too, the next round removes it.
    as_cleanup(() => spares.remove_own_file(replica.top, draft_path)) catch _ {}
    fail e
  }
}

fn put_in_place(replica: Replica, written: Str, replacing: Stamp) -> Stamp {
  replica.top.with_parent(record_path, (folder, name) => {
    check_unreplaced(replica, replacing)
    folder.rename(names.last(written), name)
    stamp_of(folder, name)
  })
}

fn check_unreplaced(replica: Replica, seen: Stamp) {
  // A restored record can have the same inode, size and time as one that has only been linked to.
  now = stamp_of(replica.top, record_path)
  is_same = now == seen or (now.is_unedited_since(seen) and load(replica).home is not none)
  if not is_same { fail replica.top.error(record_path, :changed) }
}

// A staged record's name says which record it goes with, and which it's to replace. So it's void if
// either side is restored meanwhile.
fn staged_path(partner: [u8], replacing: Stamp) -> Text {
  Stamp { size, modified, .. } = replacing
  "{staged_prefix}{codec.hex(sha256.sha256(partner))}-{size}-{modified}"
}

// Puts a staged record in place if its partner was saved, and returns the stamp of the side's
// record.
fn finish_saving(replica: Replica, stamp: Stamp, other: Replica) -> Stamp {
  for staged in own_files(replica, staged_prefix) {
    if staged == staged_path(other.top.read(record_path), stamp) {
      other.top.sync(names.record_folder)
      replica.top.rename(staged, record_path)
    } else {
      spares.remove_own_file(replica.top, staged)
    }
  }

  stamp_of(replica.top, record_path)
}

fn stamp_of(folder: io.Folder, path: Str) -> Stamp {
  Stamp.of(file_details.metadata_in(folder, path) else fail folder.error(path, :missing))
}

pub spec fn Record.has(self, path: Text, content: Content) -> Bool {
  @entries.get(path) is some(entry) and entry.has(content)
}

pub spec fn Record.agrees_as(self, other: Record) -> Bool {
  @entries == other.entries and @altered == other.altered and @unseen == other.unseen
}

pub spec fn Record.has_anywhere(self, content: Content) -> Bool {
  any _, entry in @entries { entry.has(content) }
}

// The part of this record that the other side's bears out.
pub fn Record.agreed_with(self, other: Record) -> Record {
  claim every path: Text {
    every content: Content {
      result.has(path, content) == (@has(path, content) and other.has(path, content))
    }
  }

  claim every content: Content {
    if result.has_anywhere(content) { @has_anywhere(content) and other.has_anywhere(content) }
  }

  claim result.altered == @altered and result.unseen == @unseen

  Record {
    ..self,
    entries: @entries.filter((path, entry) => other.content_at(path) == entry.content()),
  }
}

// No real folder has this inode.
const no_inode = -1

// Goes on agreeing to a folder that this side has deleted, while `theirs` stays on the other. The
// deletion is an alteration like any other. The entry only stands in for the folder, so it has no
// identity: the old inode may be reused, and then neither thing could be followed.
pub fn Record.add_stand_in(edit self, path: Str, theirs: Entry) {
  @entries[path] = Entry { ..theirs, stamp: Stamp { ..theirs.stamp, inode: no_inode }, born: none }
  @altered.add(path)
}

pub fn Record.has_stand_in(self, path: Str) -> Bool { @entries.get(path)?.stamp.inode == no_inode }

// Ends the agreement on a folder and all that's in it.
pub fn Record.forget(edit self, folder: Str) {
  claim every content: Content {
    if @has_anywhere(content) { (old self).has_anywhere(content) }
  }

  @entries.retain((path, _) => path != folder and not names.is_below(path, folder))
}

pub fn Record.content_at(self, path: Str) -> Content { @entries.get(path)?.content() else :absent }

// The files that needn't be opened again while they have these stamps.
pub fn Record.known_files(self) -> Map<Stamp, Entry> {
  var known = Map<Stamp, Entry>()
  for _, entry in @entries {
    if entry.is_settled and not entry.is_folder { known[entry.stamp] = entry }
  }

  known
}
