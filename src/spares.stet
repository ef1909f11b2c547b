// The only way that anyone's file is removed.
//
// Someone may save a file between the last look at it and its removal. So a file is first given a
// hidden name, where nobody will write to it any more, and is judged there. That spare's name lists
// the contents that may be thrown away, and ends with the name that it had, so that a later run can
// finish the job after a crash.
import codec
import io
import sha256 { Sha256 }
import time
import ./names
import ./verdict { Digest }

const draft_prefix = ".alike-draft-"
const spare_prefix = ".alike-spare-"
const draft_id_bytes = 8
const max_char_bytes = 4

// A draft is a copy that's still being written. It's never anyone's only one.
pub fn draft_name() -> Text { draft_prefix + codec.hex(Random.bytes(draft_id_bytes)) }

pub fn spare_name(name: Str, expendable: [Digest]) -> Text {
  start = "{spare_prefix}{expendable.map(tag).join(".")}-"
  start + name.last_bytes(names.max_name_bytes - start.size)
}

fn tag(digest: Digest) -> Text { codec.hex(digest[..12]) }

pub fn is_temporary(name: Str) -> Bool {
  name.starts_with(draft_prefix) or name.starts_with(spare_prefix)
}

// Whether an interrupted round may have left this. A folder only becomes a spare by taking a file's
// place, and then its name says what it was called. The draft of a folder is empty.
pub fn is_leftover(folder: io.Folder, name: Str) -> Bool {
  if not is_temporary(name) { return false }
  if folder.stat(name)?.kind != :folder { return true }
  if name.strip_prefix(spare_prefix) is some(rest) { return rest.has('-') }
  codec.from_hex(name.trim_prefix(draft_prefix))?.size == draft_id_bytes
    and folder.list(name).is_empty()
}

// Reads all of a file, and passes each chunk to `use_chunk` as well.
pub fn digest_of(file: io.File, use_chunk: fn([u8]) fails io.Error) -> Digest {
  var hash = Sha256.new()
  file.read_with(chunk => {
    hash.add(chunk)
    use_chunk(chunk)
  })

  hash.digest()
}

// Removes a spare if it holds nobody's work. Otherwise gives it a visible name, and returns that.
// `known_name` is the name that it had, since a spare's only has room for the end of a long one.
pub fn dispose(folder: io.Folder, spare: Str, side_label: Str, known_name: Str? = none) -> Text? {
  claim before io.Folder.remove(_, removed, _) {
    removed == spare and last is_expendable(_, removed) returned true
  }

  if is_expendable(folder, spare) {
    folder.remove(spare, durable: false)
    return none
  }

  name = known_name else former_name(spare)
  is_whole = known_name is not none or spare.size + max_char_bytes <= names.max_name_bytes
  if is_whole and take_name(folder, spare, name) { return name }
  set_aside(folder, spare, name, side_label)
}

fn is_expendable(folder: io.Folder, spare: Str) -> Bool {
  // This is asked before the file is read, so that no write can come after the reading.
  if folder.stat(spare)?.kind != :file or folder.is_open_for_writing(spare) == true { return false }
  file = folder.open(spare) catch io.Error { reason: :denied, .. } { return false }
  (tags, _) = spare.trim_prefix(spare_prefix).cut('-')
  tags.split('.').has(tag(digest_of(file, _ => {})))
}

fn former_name(spare: Str) -> Str {
  (_, some(name)) = spare.trim_prefix(spare_prefix).cut('-') else return "recovered"
  if name is "" | "." | ".." or is_temporary(name) { "recovered" } else { name }
}

// Makes the file `from` a labeled copy of `name`, and returns its new name.
pub fn set_aside(folder: io.Folder, from: Str, name: Str, side_label: Str) -> Text {
  var attempt = 1
  loop {
    labeled = names.labeled(name, side_label, time.date(Clock.now()), attempt)
    if take_name(folder, from, labeled) { return labeled }
    attempt += 1
  }
}

fn take_name(folder: io.Folder, from: Str, to: Str) -> Bool {
  folder.rename_new(from, to) catch io.Error { reason: :exists, .. } { return false }
  true
}

pub fn remove_draft(folder: io.Folder, draft: Str) {
  require draft.starts_with(draft_prefix)

  folder.remove(draft, durable: false)
}

pub fn remove_own_file(top: io.Folder, path: Str) {
  require names.parent(path) == names.record_folder or names.parent(path) == names.versions_folder

  top.remove(path, durable: false)
}

// Deals with a draft or a spare that a crash or a failure left behind.
pub fn tidy(folder: io.Folder, name: Str, side_label: Str) {
  if name.starts_with(draft_prefix) {
    remove_draft(folder, name)
  } else if dispose(folder, name, side_label) is some(kept) {
    Console.line("recovered {folder.name_of(kept)}")
  }
}
