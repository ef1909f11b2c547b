// One side's folder, and the changes that the watcher makes to it. People go on working after a
// scan, so each change looks again, and fails with :changed if the scan is out of date.
import file_details
import io
import tasks
import unix
import ./names
import ./output { Output }
import ./sides { Side }
import ./spares
import ./tree { Entry, Stamp }
import ./verdict { Digest }
import ./versions { Store }

pub data Replica { side: Side, top: io.Folder, label: Text, output: Output = Output {} }

// What a copy expects to find at its path, and so what becomes of that.
pub type Occupant = nobody | outdated(Digest) | rival

// `labeled` is the new name of the file that was there, if it held someone's work.
pub data Copied { entry: Entry, labeled: Text? }

// A copy belongs to the watcher's user, who may only have reached the original through its group's
// or others' bits. Without these, the watcher couldn't read its own copy, or fill its own folder.
const owner_reads = 0o400
const owner_has_all = 0o700

// Whether this call has looked for markers at and above `folder`, and found none.
spec fn Replica.was_cleared(self, folder: Str) -> Bool {
  any Replica.check_unrestricted(replica, checked) returned _ {
    identical(replica, self) and checked == folder
  }
}

// Fails if `folder`, or any folder above it, is restricted by now.
fn Replica.check_unrestricted(self, folder: Str) {
  // It goes down from the top, a name at a time, and looks in each folder on the way.
  claim before io.Folder.subfolder(above, name) {
    depth = io.Folder.subfolder.calls.size
    depth < folder.parts('/').size
      and name == folder.parts('/')[depth]
      and if depth == 0 {
        identical(above, @top)
      } else {
        any io.Folder.subfolder(_, _) returned opened { identical(above, opened) }
      }
  }

  claim if succeeds { was_unmarked(@top) }
  claim if succeeds {
    after io.Folder.subfolder(_, _) returned opened { was_unmarked(opened) }
  }

  claim if succeeds and not folder.is_empty() {
    io.Folder.subfolder.calls.size == folder.parts('/').size
  }

  check_unmarked(@top)
  if folder.is_empty() { return }
  var reached: io.Folder? = none
  for name in folder.split('/') {
    next = if reached is some(above) { above.subfolder(name) } else { @top.subfolder(name) }
    check_unmarked(next)
    reached = next
  }
}

spec fn was_unmarked(folder: io.Folder) -> Bool {
  any io.Folder.exists(searched, name) returned false {
    identical(searched, folder) and name == ".restricted"
  }
}

fn check_unmarked(folder: io.Folder) {
  if folder.exists(names.marker) { fail folder.error(names.marker, :changed) }
}

// The first path on the way down to `folder` that's missing, or is something else.
pub fn Replica.first_non_folder(self, folder: Str) -> Text? {
  for above in names.lineage(folder) {
    if @top.stat(above)?.kind != :folder { return above }
  }

  none
}

// Whether any folder above `path` has a marker. Those folders needn't all be there.
pub fn Replica.restricts(self, path: Str) -> Bool {
  folder = names.parent(path)
  missing = @first_non_folder(folder)
  deepest: Str = if missing is some(above) { names.parent(above) } else { folder }
  (names.lineage(deepest) + [""]).any(above => @top.exists(names.join(above, names.marker)))
}

pub spec fn Replica.was_found_open(self, path: Str) -> Bool {
  any Replica.restricts(replica, checked) returned false {
    identical(replica, self) and checked == path
  }
}

// A folder that has taken a file's place may be restricted, or hold one that is.
fn check_is_file(folder: io.Folder, name: Str) {
  if folder.stat(name)?.kind != :file { fail folder.error(name, :changed) }
}

// What's written to an open file after it has been replaced would go to the wrong one.
fn Replica.check_closed(self, path: Str) {
  if @top.is_open_for_writing(path) == true { fail @top.error(path, :busy) }
}

// Reads the file that a scan saw, and fails if it's no longer that one from start to end.
pub fn Replica.read(self, path: Str, seen: Stamp, use_chunk: fn([u8]) fails io.Error) -> Digest {
  file = @top.open(path)
  before = Stamp.of(file_details.metadata_of(file))
  if not before.is_unedited_since(seen) { fail file.error(:changed) }

  // A chunk is checked before it's passed on, since it may have been written after a restriction.
  digest = spares.digest_of(file, chunk => {
    check_unchanged(file, before)
    use_chunk(chunk)
  })

  check_unchanged(file, before)
  digest
}

fn check_unchanged(file: io.File, before: Stamp) {
  if Stamp.of(file_details.metadata_of(file)) != before { fail file.error(:changed) }
}

// Copies a file from the other side. It appears whole or not at all, and only after `note` has been
// told which file it is.
pub fn Replica.copy_from(
  self,
  source: Replica,
  path: Str,
  seen: Stamp,
  occupant: Occupant,
  edit store: Store,
  note: fn(Entry) fails io.Error,
) -> Copied {
  // Both sides are cleared before a copy begins, and again before it gets its name.
  claim before io.Folder.with_parent(top, target, _) {
    identical(top, @top)
      and target == path
      and source.was_cleared(names.parent(path))
      and @was_cleared(names.parent(path))
  } except [note]

  claim before Replica.publish {
    after fill_draft(_, _, _, _) returned _ {
      source.was_cleared(names.parent(path)) and @was_cleared(names.parent(path))
    }
  }

  // By then the file that was read still has that path, so it's in none of the restricted folders.
  claim before Replica.publish {
    after fill_draft(_, _, _, _) returned _ {
      any Replica.metadata_of(replica, looked_at) returned found {
        identical(replica, source) and looked_at == path and found.inode == seen.inode
      }
    }
  }

  source.check_unrestricted(names.parent(path))
  @check_unrestricted(names.parent(path))
  @check_closed(path)
  if occupant is :outdated(_) { store.check_room(@side, path) }
  @top.with_parent(path, (folder, name) => {
    draft = spares.draft_name()
    replacing: Str? = if occupant is :nobody { none } else { name }
    file = folder.create_new(draft, replacing, mode: source.mode_of(path) | owner_reads)
    var is_noted = false
    {
      entry = fill_draft(file, source, path, seen)
      file.close()  // A file that's open for writing can't be swapped back out.
      note(entry)
      is_noted = true

      // A long copy leaves time for someone to mark a folder, or move it into a marked one.
      if source.metadata_of(path).inode != seen.inode { fail source.top.error(path, :changed) }
      source.check_unrestricted(names.parent(path))
      @check_unrestricted(names.parent(path))
      Copied { labeled: @publish(folder, draft, path, entry, occupant, edit store), entry }
    } catch e {
      if is_noted { let_clock_tick() }

      // If this fails too, the next scan finds the draft.
      as_cleanup(() => spares.remove_draft(folder, draft)) catch _ {}
      fail e
    }
  })
}

// A noted draft has to outlast the tick in which it was made. Otherwise the next new file could get
// both its inode and its time of creation, and be taken for it.
fn let_clock_tick() { _ = as_cleanup(() => tasks.sleep(20ms)) }

fn Replica.mode_of(self, path: Str) -> Int { @metadata_of(path).mode & 0o777 }

fn Replica.metadata_of(self, path: Str) -> unix.Metadata {
  file_details.metadata_in(@top, path) else fail @top.error(path, :changed)
}

fn fill_draft(draft: io.File, source: Replica, path: Str, seen: Stamp) -> Entry {
  digest = source.read(path, seen, chunk => draft.add(chunk))
  file_details.set_metadata(draft, modified: seen.modified) catch e {
    // Some shares let nobody set a time.
    if e.reason is not :denied | :unsupported { fail e }
  }

  finish_draft(draft, digest)
}

fn finish_draft(draft: io.File, digest: Digest) -> Entry {
  draft.sync()
  stamp = Stamp.of(file_details.metadata_of(draft))
  Entry { is_folder: false, stamp, born: tree.birth_of(draft.handle), is_settled: false, digest }
}

fn Replica.publish(
  self,
  folder: io.Folder,
  draft: Str,
  path: Str,
  written: Entry,
  occupant: Occupant,
  edit store: Store,
) -> Text? {
  (name, new_digest) = (names.last(path), written.digest else panic("a draft has a digest"))
  old_digest = match occupant {
    :nobody => {
      folder.rename_new(draft, name, durable: false)
      return none
    }
    :outdated(digest) => digest
    :rival => new_digest  // Anything else is work.
  }

  // The spare holds the new contents before the swap, and the old ones after it.
  check_is_file(folder, name)
  spare = spares.spare_name(name, [new_digest, old_digest])
  folder.rename_new(draft, spare, durable: false)
  spares.exchange(folder, spare, name)

  // A folder that has only just taken the name gets it back.
  is_folder = folder.stat(spare)?.kind == :folder
  if is_folder { spares.exchange(folder, spare, name) }
  labeled = spares.dispose(folder, spare, self, path, edit store) catch e {
    // What can't be kept gets its name back. If this fails too, the next scan finds the spare.
    as_cleanup(() => {
      if not Stamp.of(@metadata_of(path)).is_unedited_since(written.stamp) { return }
      spares.exchange(folder, spare, name)
      let_clock_tick()
      _ = spares.dispose(folder, spare, self, path, edit store)
    }) catch _ {}

    fail e
  }

  if is_folder { fail folder.error(name, :changed) }
  labeled
}

// Puts a copy of the file `version` at `path`, with its permissions. It appears whole or not at
// all. Returns the new name of the file that was there, if someone has only just saved that.
pub fn Replica.restore(
  self,
  path: Str,
  version: Str,
  occupant: Occupant,
  edit store: Store,
) -> Text? {
  claim before io.Folder.make_folders { @was_found_open(path) }

  claim before Replica.publish(_, _, _, published, _, _, _) {
    published == path and after spares.digest_of returned _ { @was_cleared(names.parent(path)) }
  }

  if @restricts(path) { fail @top.error(path, :changed) }
  if occupant is :outdated(_) {
    store.check_room(@side, path)
    @top.sync(path)  // No round may have seen it yet.
  } else if path.has('/') {
    @top.make_folders(names.parent(path), durable: false)
  }

  @top.with_parent(path, (folder, _) => {
    draft = spares.draft_name()
    original = @top.open(version)
    file = folder.create_new(draft, version, replacing_in: @top)
    {
      digest = spares.digest_of(original, chunk => file.add(chunk))
      entry = finish_draft(file, digest)
      file.close()
      @check_unrestricted(names.parent(path))
      @publish(folder, draft, path, entry, occupant, edit store)
    } catch e {
      as_cleanup(() => spares.remove_draft(folder, draft)) catch _ {}
      fail e
    }
  })
}

// Makes a version of a file, if it still has the contents that were deleted on the other side.
pub fn Replica.remove_file(self, path: Str, deleted: Digest, edit store: Store) {
  claim before io.Folder.with_parent(top, target, _) {
    identical(top, @top) and target == path and @was_cleared(names.parent(path))
  }

  @check_unrestricted(names.parent(path))
  @check_closed(path)
  store.check_room(@side, path)
  @top.with_parent(path, (folder, name) => {
    check_is_file(folder, name)
    spare = spares.spare_name(name, [deleted])
    folder.rename_new(name, spare, durable: false)
    rescued = spares.dispose(folder, spare, self, path, edit store) catch e {
      // What can't be kept gets its name back. If this fails too, the next scan finds the spare.
      as_cleanup(() => folder.rename_new(spare, name, durable: false)) catch _ {}
      fail e
    }

    if rescued is not none { fail folder.error(name, :changed) }
  })
}

// Makes a file a labeled copy, and returns its new name.
pub fn Replica.set_aside(self, path: Str) -> Text {
  claim before io.Folder.with_parent(top, target, _) {
    identical(top, @top) and target == path and @was_cleared(names.parent(path))
  }

  @check_unrestricted(names.parent(path))
  @top.with_parent(path, (folder, name) => {
    check_is_file(folder, name)
    spares.set_aside(folder, name, name, @label)
  })
}

// An empty folder that has a hidden name for now, so that it can be noted before anyone sees it.
pub data FolderDraft { path: Text, entry: Entry }

// Makes a draft inside `folder` that's no more open than `like` is on the other side.
pub fn Replica.draft_folder(self, folder: Str, source: Replica, like: Str) -> FolderDraft {
  claim before io.Folder.with_parent(top, _, _) { identical(top, @top) and @was_cleared(folder) }

  @check_unrestricted(folder)
  (path, mode) = (names.join(folder, spares.draft_name()), source.mode_of(like) | owner_has_all)
  @top.with_parent(path, (above, name) => {
    above.make_folders(name, mode: mode, durable: false)
    made = above.subfolder(name)
    stamp = Stamp.of(file_details.metadata_of(made))
    entry = Entry { is_folder: true, stamp, born: tree.birth_of(made.handle), is_settled: true }
    FolderDraft { path, entry }
  })
}

// If this fails, the next scan finds the drafts.
pub fn Replica.discard(self, drafts: [FolderDraft]) {
  if not drafts.is_empty() { let_clock_tick() }
  for draft in drafts {
    as_cleanup(() => @top.with_parent(draft.path, spares.remove_draft)) catch _ {}
  }
}

// Gives the draft of the other side's folder `like` its name.
pub fn Replica.make_folder(self, path: Str, draft: FolderDraft, source: Replica, like: Str) {
  claim before io.Folder.rename_new(top, _, target, _, _) {
    identical(top, @top)
      and target == path
      and @was_cleared(names.parent(path))
      and source.was_cleared(like)
  }

  source.check_unrestricted(like)
  @check_unrestricted(names.parent(path))
  @top.rename_new(draft.path, path, durable: false) catch io.Error { reason: :exists, .. } {
    fail @top.error(path, :changed)
  }
}

// Moves an empty file from `staged` to be the marker of the folder that the scan saw at `path`.
pub fn Replica.mark(self, path: Str, seen: Entry, staged: Str) {
  claim before io.Folder.rename_new(top, _, target, _, _) {
    identical(top, @top) and target == names.join(path, names.marker) and @was_cleared(path)
  }

  @check_unrestricted(path)
  if @metadata_of(path).inode != seen.stamp.inode { fail @top.error(path, :changed) }
  marker = names.join(path, names.marker)
  @top.rename_new(staged, marker) catch io.Error { reason: :cross_device, .. } {
    @top.create_new(marker, none).sync()
    @top.sync(path)
    spares.remove_own_file(@top, staged)
  }
}

pub fn Replica.remove_empty_folder(self, path: Str) {
  claim before io.Folder.remove_folder_if_empty(top, target, _) {
    identical(top, @top) and @was_cleared(names.parent(target))
  }

  @check_unrestricted(names.parent(path))
  if not @top.remove_folder_if_empty(path, durable: false) { fail @top.error(path, :changed) }
}

// Renames what the scan saw at `from`, unless that would replace something or move a restricted
// folder.
pub fn Replica.rename(self, from: Str, to: Str, seen: Entry) {
  claim before io.Folder.rename_new(top, moved, target, _, _) {
    identical(top, @top)
      and @was_cleared(names.parent(moved))
      and @was_cleared(names.parent(target))
      and (Replica.has_marker_below(folder: moved) returned false
        or (any Replica.metadata_of(_, looked_at) returned found {
          looked_at == moved and found.kind is not :folder
        }))
  }

  @check_unrestricted(names.parent(from))
  @check_unrestricted(names.parent(to))

  // An inode may have been reused, even by a folder in place of a file.
  found = @metadata_of(from)
  is_same = found.inode == seen.stamp.inode and (found.kind is :folder) == seen.is_folder
  if not is_same or (seen.is_folder and @has_marker_below(from)) { fail @top.error(from, :changed) }

  @top.rename_new(from, to, durable: false)
}

fn Replica.has_marker_below(self, folder: Str) -> Bool {
  @top.walk(folder, _ => true).any(found => names.last(found.name) == names.marker)
}

// Makes sure that a power cut can't undo these things, which would look like a person's change once
// the journal has them.
pub fn Replica.sync_with_ancestors(self, paths: [Text]) {
  if not paths.is_empty() { @sync(names.with_ancestors(paths) + [""]) }
}

// Makes these paths durable. One that's now a link, or can't be read, doesn't stop the rest.
pub fn Replica.sync(self, paths: [Text]) {
  @top.sync_all(paths) catch io.Error { reason: :link | :denied, .. } {
    match unix.FileControl.sync_filesystem(@top.handle) {
      :done => {}
      // Some disks can't be synced as a whole.
      :failed(:invalid | :unsupported) => for path in paths {
        @top.sync(path) catch io.Error { reason: :link | :denied, .. } {}
      }
      :failed(failure) => fail @top.error("", failure)
      :canceled | :timed_out | :malformed => fail @top.error("", :canceled)
    }
  }
}
