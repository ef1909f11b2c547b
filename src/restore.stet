// Puts versions back, as a person would. The next round carries them.
import file_details
import io
import tasks
import ./names
import ./patterns { Patterns }
import ./ranges { Range }
import ./record
import ./replica { Occupant, Replica }
import ./report
import ./scan
import ./sides { Both, Side }
import ./spares
import ./tree { Stamp, Tree }
import ./verdict { Digest }
import ./versions { Listed, Store, Version }

table Refusal  | message: LogLine {
  restricted   | "it's restricted"
  linked       | "the file there may have another name in a restricted folder"
  name_taken   | "something other than a file has its name"
  folder_taken | "something is in place of one of its folders"
  in_use       | "the file there is open for writing"
}

// Returns whether no version was refused.
pub fn restore(replicas: Both<Replica>, range: Range) -> Bool {
  _turn = record.take_turn(replicas)
  var store = Store.new(replicas), scans = Scans {}
  chosen = oldest_of_each_path(store.list_in(range))
  stamps = record.prepare(replicas)
  for side in Side.all {
    (target, ours) = (replicas.on(side), chosen.filter(listed => listed.version.side == side))
    taken = ours.filter(listed => target.top.exists(listed.path) catch _ { false })

    // If this fails, so does each version that has a file to replace.
    store.prepare(side, taken.map(listed => copy listed.path)) catch _ {}
    note_edits(target, stamps.on(side), ours, listed => {
      inspect(listed, edit scans, edit store, replicas) is not none
    })
  }

  var is_complete = true, written = Both { left: List<Text>(), right: List<Text>() }
  for listed in chosen {
    if tasks.is_canceled() { break }
    was_written = restore_one(listed, edit scans, edit store, replicas) catch e {
      why: LogLine = match e {
        Refusal(refusal) => refusal.message
        io.Error(failure) => "{failure}"
      }

      place = replicas.on(listed.version.side).top.name_of(listed.path)
      Log.line("alike: can't restore {place} from version {listed.version.number}: {why}")
      is_complete = false
      continue
    }

    if was_written { written.on(listed.version.side).push(listed.path) }
  }

  for side in Side.all {
    if written.on(side).is_empty() { continue }
    as_cleanup(() => {
      replicas.on(side).sync([copy names.versions_folder])
      replicas.on(side).sync_with_ancestors(written.on(side))
    })
  }

  is_complete
}

// A file that gets back its agreed contents would pass for untouched, and so lose to a deletion or
// an edit. This notes in the side's record that it has altered those.
fn note_edits(
  replica: Replica,
  stamp: Stamp,
  chosen: [Listed],
  will_be_written: fn(Listed) -> Bool fails Refusal | io.Error,
) {
  if chosen.is_empty() { return }
  var saved = record.load(replica), edited = List<Text>()
  folders = saved.entries.filter((_, entry) => entry.is_folder)
  folders_by_inode = Map.of_pairs(folders.map((path, entry) => (entry.stamp.inode, copy path)))
  for listed in chosen {
    {
      for origin in possible_origins(replica, listed.path, folders_by_inode) {
        :file(agreed) = saved.content_at(origin) else continue
        if agreed == digest_at(replica, listed.version.file()) and will_be_written(listed) {
          edited.push(origin)
        }
      }
    } catch _ {}  // It will be refused in its turn.
  }

  if edited.is_empty() { return }
  saved.altered.extend(edited)
  _ = saved.save(replica, stamp)
}

// What the record may call a path. A folder above it may have been renamed since that was saved.
fn possible_origins(replica: Replica, path: Str, folders_by_inode: Map<Int, Text>) -> List<Text> {
  var origins: List<Text> = [path]
  for above in names.lineage(names.parent(path)) {
    folder = replica.top.stat(above) else break
    if folders_by_inode.get(folder.inode) is some(origin) {
      origins.push_unique(names.moved(path, above, origin))
    }
  }

  origins
}

fn digest_at(replica: Replica, path: Str) -> Digest {
  spares.digest_of(replica.top.open(path), _ => {})
}

fn oldest_of_each_path(oldest_first: [Listed]) -> List<Listed> {
  var seen = Set<Text>(), chosen = List<Listed>()
  for listed in oldest_first {
    if seen.add(listed.path) { chosen.push(listed) }
  }

  chosen
}

// Returns false if the file had those contents already.
fn restore_one(
  listed: Listed,
  edit scans: Scans,
  edit store: Store,
  replicas: Both<Replica>,
) -> Bool {
  // A version is only put back if it's free, and neither side has just been found to restrict its
  // path.
  claim before Replica.restore(target, path, contents, _, _) {
    identical(target, replicas.on(listed.version.side))
      and path == listed.path
      and (any Version.file(named) returned file { named == listed.version and file == contents })
      and not listed.is_restricted
      and replicas.left.was_found_open(path)
      and replicas.right.was_found_open(path)
  }

  Listed { version, path, .. } = listed
  target = replicas.on(version.side)
  occupant = inspect(listed, edit scans, edit store, replicas) else {
    Console.line("unchanged {path} in {target.label}")
    return false
  }

  labeled = target.restore(path, version.file(), occupant, edit store)
  if labeled is some(name) { report.clash(target, path, name) }
  Console.line("restored {path} in {target.label} from version {version.number}")
  true
}

// Returns what's in the version's place, or none if that has its contents. Fails if it's refused.
fn inspect(
  listed: Listed,
  edit scans: Scans,
  edit store: Store,
  replicas: Both<Replica>,
) -> Occupant? {
  Listed { version, path, is_restricted } = listed
  if is_restricted or replicas.left.restricts(path) or replicas.right.restricts(path) {
    fail Refusal.restricted
  }

  for side in Side.all {
    if scans.is_linked(replicas.on(side), path, edit store) { fail Refusal.linked }
  }

  target = replicas.on(version.side)
  if target.first_non_folder(names.parent(path)) is some(above) {
    if target.top.exists(above) { fail Refusal.folder_taken }
    return :nobody
  }

  found = target.top.stat(path) else return :nobody
  if found.kind is not :file { fail Refusal.name_taken }
  if target.top.is_open_for_writing(path) == true { fail Refusal.in_use }
  present = digest_at(target, path)
  if present == digest_at(target, version.file()) { return none }
  :outdated(present)
}

// A side is only scanned if a file there has several names.
type Scans { trees: Both<Tree?> = Both { left: none, right: none } }

// Whether the file at `path` may be restricted by a hard link. If that became an ordinary version,
// another restore could take it across.
fn Scans.is_linked(edit self, replica: Replica, path: Str, edit store: Store) -> Bool {
  if replica.first_non_folder(names.parent(path)) is not none { return false }
  file = file_details.metadata_in(replica.top, path) else return false
  if file.kind is not :file or file.links == 1 { return false }
  if @trees.on(replica.side) is none {
    @trees.on(replica.side) = scan.scan(replica, Clock.now(), edit store, Map(), Patterns {})
  }

  not (@trees.on(replica.side) is some(found)
    and found.entries.get(path) is some(entry)
    and Stamp.of(file).is_unedited_since(entry.stamp))
}
