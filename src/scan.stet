// Lists a side. It follows no link, and lists nothing that's in a restricted folder. What's ignored
// isn't listed either, but it's searched for markers, hard links and recent changes, which
// src/waiting needs.
//
// On the way, it finishes or undoes whatever an interrupted round left there.
import file_details
import io
import system { FileTime }
import unix
import ./holds { Reason }
import ./links { Links }
import ./names
import ./output { Output }
import ./patterns { Patterns }
import ./replica { Replica }
import ./spares
import ./tree { Entry, Stamp, Tree }
import ./versions { Store }

pub const settle_time = 1s

// FAT keeps its times in steps of 2 s.
const coarse_settle_time = 3s

type Scan {
  began: Moment,
  known: Map<Stamp, Entry>,
  patterns: Patterns,
  output: Output,
  found: Tree = Tree.new(),
  to_visit: List<Text> = [],
  to_search: List<Text> = [],  // the ignored folders
  links: Links = Links.new(),
}

// `began` is when the round did. Fails only if the top can't be read, or the task is canceled.
pub fn scan(
  replica: Replica,
  began: Moment,
  edit store: Store,
  take known: Map<Stamp, Entry>,
  patterns: Patterns,
) -> Tree {
  var progress = Scan { began, known, patterns, output: replica.output }
  progress.add_folder(replica.top, "", replica, edit store)
  while progress.to_visit.pop() is some(path) {
    progress.visit(replica, path, edit store) catch e {
      if e.reason is :canceled { fail e }
      progress.found.skipped[path] = Reason.of(e.reason)
    }
  }

  while progress.to_search.pop() is some(path) {
    progress.search(replica.top, path) catch e { progress.note_failed_search(path, e) }
  }

  for path in progress.links.restricted_paths(replica.top, progress.found) {
    if progress.found.entries.remove(path) is not none { progress.found.skipped[path] = :linked }
  }

  progress.found
}

fn Scan.visit(edit self, replica: Replica, path: Str, edit store: Store) {
  if spares.is_temporary(names.last(path)) { return @skip_reserved(replica.top, path) }
  @add_folder(replica.top.subfolder(path), path, replica, edit store)
}

fn Scan.add_folder(edit self, folder: io.Folder, path: Str, replica: Replica, edit store: Store) {
  // A folder that has a marker is noted as restricted, and nothing in it is listed or tidied.
  claim if succeeds and any io.Folder.list_names(_, inside) returned listing {
    inside == "" and listing.has(names.marker)
  } {
    @found.skipped.get(path) == :restricted
      and identical(@found.entries, old @found.entries)
      and @to_visit == old @to_visit
  }

  claim before spares.tidy {
    io.Folder.list_names(path: "") returned _
      and every io.Folder.list_names(_, inside) returned listing {
        inside != "" or not listing.has(names.marker)
      }
  }

  listing = folder.list_names()
  if listing.has(names.marker) {
    @found.marked[path] = @folder_entry(folder)
    @found.skipped[path] = :restricted
    return
  }

  leftovers = listing.filter(name => @is_to_tidy(folder, name))
  if not leftovers.is_empty() {
    for name in leftovers { spares.tidy(folder, name, replica, path, edit store) }
    return @add_folder(folder, path, replica, edit store)
  }

  // This comes after the listing, so that a change during it leaves the folder unsettled.
  _ = @found.entries.put(path, @folder_entry(folder))
  for name in listing {
    below = names.join(path, name)
    if below == names.record_folder { continue }
    if @patterns.has_match(name) {
      @found.note_ignored(below)
      @glance(folder, name, below)
      continue
    }

    match file_details.metadata_in(folder, name) {
      none => @found.skipped[below] = :changing
      some(_) if name == names.record_folder => @found.skipped[below] = :special
      some(metadata) if @output.goes_to(metadata) => @found.skipped[below] = :output
      some(metadata) if metadata.kind is :file => {
        _ = @found.entries.put(below, @file_entry(folder, name, metadata))
        @links.note(below, metadata)
      }
      some(metadata) if metadata.kind is :folder => @to_visit.push(below)
      some(_) => @found.skipped[below] = :special
    }
  }
}

// A pattern such as `.*` doesn't hide the watcher's own files from it, since a spare may be
// someone's only copy.
fn Scan.is_to_tidy(self, folder: io.Folder, name: Str) -> Bool {
  (spares.is_own_name(name) or not @patterns.has_match(name)) and spares.is_leftover(folder, name)
}

// Notes what matters about an ignored name.
fn Scan.glance(edit self, folder: io.Folder, name: Str, path: Str) {
  {
    metadata = file_details.metadata_in(folder, name) else fail folder.error(name, :missing)
    if not is_still(metadata, @began, @output) { @found.note_ignored_change(path) }
    if metadata.kind is :file { @links.note(path, metadata) }
    if metadata.kind is :folder { @to_search.push(path) }
  } catch e {
    @note_failed_search(path, e)
  }
}

// A restricted folder mustn't be moved, or be copied through a hard link, even if it's ignored.
fn Scan.search(edit self, top: io.Folder, path: Str) {
  folder = top.subfolder(path)
  listing = folder.list_names()
  entry = @folder_entry(folder)
  if listing.has(names.marker) {
    @found.marked[path] = entry
    @found.note_unsearched(path, :restricted)
    return
  }

  if not entry.is_settled { @found.note_ignored_change(path) }
  for name in listing { @glance(folder, name, names.join(path, name)) }
}

fn Scan.note_failed_search(edit self, path: Str, failure: io.Error) {
  if failure.reason is :canceled { fail failure }
  @found.note_unsearched(path, Reason.of(failure.reason))
}

// Nothing in such a folder is carried, but a restricted one there still mustn't be moved, or be
// copied through a hard link.
fn Scan.skip_reserved(edit self, top: io.Folder, path: Str) {
  @found.skipped[path] = :reserved
  for inside in top.walk(path, _ => true) {
    if names.last(inside.name) == names.marker {
      @found.skipped[names.parent(names.join(path, inside.name))] = :restricted
    }
  }
}

fn Scan.folder_entry(self, folder: io.Folder) -> Entry {
  @entry_for(file_details.metadata_of(folder), tree.birth_of(folder.handle))
}

fn Scan.file_entry(self, folder: io.Folder, name: Str, metadata: unix.Metadata) -> Entry {
  if @known.get(Stamp.of(metadata)) is some(entry) { return entry }

  // A file that can't be opened is reported when it's read.
  born = tree.birth_of(folder.open(name).handle) catch _ { none }
  @entry_for(metadata, born)
}

fn Scan.entry_for(self, metadata: unix.Metadata, born: Int?) -> Entry {
  Entry {
    is_folder: metadata.kind is :folder,
    stamp: Stamp.of(metadata),
    born,
    is_settled: is_still(metadata, @began, @output),
  }
}

// Nothing waits for the program's own output.
pub fn is_still(metadata: unix.Metadata, began: Moment, own: Output) -> Bool {
  own.goes_to(metadata) or has_settled(metadata.changed, began, Clock.now())
}

// The wait has to be over when the round begins. However long ago a change during it was, the round
// may have seen only half of that change.
//
// A time far in the future comes from a wrong clock, and isn't waited for.
fn has_settled(changed: FileTime, began: Moment, now: Moment) -> Bool {
  claim if began <= changed.moment() <= now { not result }

  wait = if changed.subsecond_nanos == 0 { coarse_settle_time } else { settle_time }
  began - changed.moment() >= wait or changed.moment() - now >= wait
}
