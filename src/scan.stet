// Lists a side. It follows no link, and looks no further into a restricted folder than its marker.
import file_details
import io
import system { FileTime }
import unix
import ./holds { Reason }
import ./names
import ./tree { Entry, Stamp, Tree }

pub const settle_time = 1s

// FAT keeps its times in steps of 2 s.
const coarse_settle_time = 3s

// Fails only if the top can't be read, or the task is canceled.
pub fn scan(top: io.Folder) -> Tree {
  var found = Tree {}, to_visit = List<Text>()
  add_folder(edit found, top, "", edit to_visit)
  while to_visit.pop() is some(path) {
    add_folder(edit found, top.subfolder(path), path, edit to_visit) catch e {
      if e.reason is :canceled { fail e }
      found.skipped[path] = Reason.of(e.reason)
    }
  }

  found
}

fn add_folder(edit found: Tree, folder: io.Folder, path: Str, edit to_visit: List<Text>) {
  listing = folder.list_names()
  if listing.has(names.marker) {
    found.skipped[path] = :restricted
    return
  }

  // This comes after the listing, so that a change during it leaves the folder unsettled.
  _ = found.entries.put(path, entry_for(file_details.metadata_of(folder)))
  for name in listing {
    below = names.join(path, name)
    if below == names.record_folder { continue }
    match file_details.metadata_in(folder, name) {
      none => found.skipped[below] = :changing
      some(_) if name == names.record_folder => found.skipped[below] = :special
      some(metadata) if metadata.kind is :file => _ = found.entries.put(below, entry_for(metadata))
      some(metadata) if metadata.kind is :folder => to_visit.push(below)
      some(_) => found.skipped[below] = :special
    }
  }
}

fn entry_for(metadata: unix.Metadata) -> Entry {
  Entry {
    is_folder: metadata.kind is :folder,
    stamp: Stamp.of(metadata),
    is_settled: has_settled(metadata.changed, Clock.now()),
  }
}

// A time far in the future comes from a wrong clock, and isn't waited for.
fn has_settled(changed: FileTime, now: Moment) -> Bool {
  wait = if changed.subsecond_nanos == 0 { coarse_settle_time } else { settle_time }
  now - changed.moment() >= wait or changed.moment() - now >= wait
}
