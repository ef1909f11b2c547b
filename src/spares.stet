// The only way that anyone's file is removed.
//
// Someone may save a file between the last look at it and its removal. So a file is first given a
// hidden name, where nobody will write to it any more, and is judged there. That spare's name lists
// the contents that it's expected to have, and ends with the name that it had, so that a later run
// can finish the job after a crash.
import codec
import io
import sha256 { Sha256 }
import time
import ./names
import ./replica { Replica }
import ./verdict { Digest }
import ./versions { Kind, Store }

const draft_prefix = ".alike-draft-"
const spare_prefix = ".alike-spare-"
const draft_id_bytes = 8
const tag_bytes = 12
const max_char_bytes = 4

// A draft is a copy that's still being written. It's never anyone's only one.
pub fn draft_name() -> Text { draft_prefix + codec.hex(Random.bytes(draft_id_bytes)) }

// `expected` is the contents that are being deleted, or else a draft's and then those it replaces.
pub fn spare_name(name: Str, expected: [Digest]) -> Text {
  start = "{spare_prefix}{expected.map(tag).join(".")}-"
  start + name.last_bytes(names.max_name_bytes - start.size)
}

fn tag(digest: Digest) -> Text { codec.hex(digest[..tag_bytes]) }

// A spare's *twin* is a second name that means the same. It has a + between its tags.
const tag_separators = ascii_set(".+")

fn tags_in(spare: Str) -> List<Str> {
  spare.trim_prefix(spare_prefix).cut('-').0.split_in(tag_separators).list()
}

fn with_separator(spare: Str, separator: Str) -> Text {
  start = spare_prefix + tags_in(spare).join(separator)
  start + spare[start.size..]
}

// Swaps a spare that has two tags with what has `name`. Either may be someone's only copy, so
// neither is ever given a draft's name.
pub fn exchange(folder: io.Folder, spare: Str, name: Str) {
  if folder.swap(spare, name, durable: false) { return }

  // This disk can't swap, so the name is free for a moment.
  twin = with_separator(spare, "+")
  folder.rename_new(spare, twin, durable: false)
  folder.rename_new(name, spare, durable: false)
  folder.rename_new(twin, name, durable: false)
}

// If an exchange stopped while the name was free, that would look like a person's deletion. So what
// had the name gets it back, unless the twin is work, which takes it itself.
fn refill_name(folder: io.Folder, leftover: Str) {
  spare = with_separator(leftover, ".")
  if spare != leftover and folder.exists(spare) and examine(folder, leftover) is not :work {
    _ = take_name(folder, spare, former_name(spare))
  }
}

pub fn is_temporary(name: Str) -> Bool {
  name.starts_with(draft_prefix) or name.starts_with(spare_prefix)
}

// Whether the watcher could have chosen this very name.
pub fn is_own_name(name: Str) -> Bool {
  if name.strip_prefix(draft_prefix) is some(id) { return is_hex(id, draft_id_bytes) }
  name.strip_prefix(spare_prefix)?.has('-') == true
    and tags_in(name).all(one => is_hex(one, tag_bytes))
}

fn is_hex(text: Str, size: Int) -> Bool { codec.from_hex(text)?.size == size }

// Whether an interrupted round may have left this. A folder only becomes a spare by taking a file's
// place, and then its name says what it was called. The draft of a folder is empty.
pub fn is_leftover(folder: io.Folder, name: Str) -> Bool {
  if not is_temporary(name) { return false }
  if folder.stat(name)?.kind != :folder { return true }
  if name.strip_prefix(spare_prefix) is some(rest) { return rest.has('-') }
  is_own_name(name) and folder.list(name).is_empty()
}

// Reads all of a file, and passes each chunk to `use_chunk` as well.
pub fn digest_of(file: io.File, use_chunk: fn([u8]) fails io.Error) -> Digest {
  var hash = Sha256.new()
  file.read_with(chunk => {
    hash.add(chunk)
    use_chunk(chunk)
  })

  hash.digest()
}

// What a spare turns out to hold.
type Finding = work | own_draft | outdated(Kind)

// Makes a version of a spare if it holds what was to be deleted or replaced, and removes it if it's
// only a draft. Otherwise it's someone's work, so this gives it a visible name, and returns that.
// `path` is the one that it had, though after a crash a long name may not be whole.
pub fn dispose(
  folder: io.Folder,
  spare: Str,
  replica: Replica,
  path: Str,
  edit store: Store,
  is_whole: Bool = true,
) -> Text? {
  claim before Store.keep(_, _, _, kind, _, given) {
    given == spare and last examine(_, spare) returned found and found == :outdated(kind)
  }

  // Nothing of a person's is removed until it has been kept.
  claim before discard(_, removed) {
    removed == spare
      and (last examine(_, spare) returned :own_draft or Store.keep(spare: spare) returned _)
  }

  claim never uses io.Folder.remove except [discard, Store.keep]

  match examine(folder, spare) {
    :own_draft => discard(folder, spare)
    :outdated(kind) => {
      is_copied = store.keep(replica.side, path, kind, folder, spare)
      if is_copied { discard(folder, spare) }
    }
    :work => {
      name = names.last(path)
      if is_whole and take_name(folder, spare, name) { return name }
      return set_aside(folder, spare, name, replica.label)
    }
  }

  none
}

fn discard(folder: io.Folder, spare: Str) { folder.remove(spare, durable: false) }

fn examine(folder: io.Folder, spare: Str) -> Finding {
  // This is asked before the file is read, so that no write can come after the reading.
  if folder.stat(spare)?.kind != :file or folder.is_open_for_writing(spare) == true { return :work }
  file = folder.open(spare) catch io.Error { reason: :denied, .. } { return :work }
  found = tag(digest_of(file, _ => {}))
  match tags_in(spare) {
    [deleted] if deleted == found => :outdated(:deleted)
    [draft, _] if draft == found => :own_draft
    [_, replaced] if replaced == found => :outdated(:replaced)
    else => :work
  }
}

fn former_name(spare: Str) -> Str {
  (_, some(name)) = spare.trim_prefix(spare_prefix).cut('-') else return "recovered"
  if name is "" | "." | ".." or is_temporary(name) { "recovered" } else { name }
}

// Makes the file `from` a labeled copy of `name`, and returns its new name.
pub fn set_aside(folder: io.Folder, from: Str, name: Str, side_label: Str) -> Text {
  var attempt = 1
  loop {
    labeled = names.labeled(name, side_label, time.date(Clock.now()), attempt)
    if take_name(folder, from, labeled) { return labeled }
    attempt += 1
  }
}

fn take_name(folder: io.Folder, from: Str, to: Str) -> Bool {
  folder.rename_new(from, to) catch io.Error { reason: :exists, .. } { return false }
  true
}

pub fn remove_draft(folder: io.Folder, draft: Str) {
  require draft.starts_with(draft_prefix)

  folder.remove(draft, durable: false)
}

pub fn remove_own_file(top: io.Folder, path: Str) {
  require names.parent(path) == names.record_folder or names.parent(path) == names.versions_folder

  top.remove(path, durable: false)
}

// Deals with a draft or a spare that a crash or a failure left behind in the folder at `path`.
pub fn tidy(folder: io.Folder, name: Str, replica: Replica, path: Str, edit store: Store) {
  if name.starts_with(draft_prefix) { return remove_draft(folder, name) }
  if not folder.exists(name) { return }  // Its twin came first, and gave it its name back.
  is_whole = name.size + max_char_bytes <= names.max_name_bytes
  if is_whole { refill_name(folder, name) }
  var former = names.join(path, former_name(name))
  if not is_whole and examine(folder, name) is :outdated(_) {
    former = store.complete(replica.side, former)
  }

  if dispose(folder, name, replica, former, edit store, is_whole) is some(rescued) {
    Console.line("recovered {folder.name_of(rescued)}")
  }
}
