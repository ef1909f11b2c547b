// Keeps the files that the program deletes or overwrites, each on its own side.
//
// A version is a file in that side's versions folder, whose name has its number. One rename puts it
// there, so there's a version exactly if that has happened, and a failure uses up no number. When a
// side's latest version is removed, an empty file whose name is just that number stands in for it.
import codec
import file_details
import io
import system { Disk }
import ./ledger { Ledger, Place }
import ./path_map { PathMap }
import ./names
import ./ranges { Range }
import ./replica { Replica }
import ./seals { Cover }
import ./sides { Both, Side }
import ./spares

pub type Kind = deleted | replaced

// `place` is an id in the side's ledger.
pub data Version { side: Side, number: Size, kind: Kind, kept_at: Moment, place: Text }

fn Version.name(self) -> Text { "{@number}_{@kind}_{@kept_at.ms()}_{@place}" }

// The path of its contents, from its side's top.
pub fn Version.file(self) -> Text { names.join(names.versions_folder, @name()) }

fn parse_name(side: Side, name: Str) -> Version? {
  [number, kind, kept_at, place] = name.split('_').list() else return none
  Version {
    side,
    number: try Size.of(try number.parse_digits(10)),
    kind: try Kind.from_name(kind),
    kept_at: try Moment.checked_from_ms(try kept_at.to_int()),
    place,
  }
}

// What one side has kept. `ids` finds a place's id, since versions with the same place share one.
type Shelf {
  versions: Set<Version>,
  ledger: Ledger,
  is_on_disk: Bool,
  ids: Map<Place, Text>,
  cover: Cover,
  last_number: Size,
  stand_ins: List<Size>,
}

fn Shelf.load(side: Side, replica: Replica) -> Shelf {
  listing = replica.top.list_names(names.versions_folder) catch io.Error { reason: :missing, .. } {
    List<Text>()
  }

  versions = listing.filter_map(name => parse_name(side, name))
  stand_ins = listing.filter_map(name => Size.of(try name.parse_digits(10)))
  found = ledger.load(replica)
  saved = found else Ledger {}
  Shelf {
    last_number: (versions.map(version => version.number) + stand_ins).max() else 0,
    versions: Set.of(versions),
    stand_ins,
    ids: ids_in(saved),
    cover: saved.summary.seals.cover(),
    ledger: saved,
    is_on_disk: found is not none,
  }
}

// Where a file at this path belongs, if it's kept now.
fn Shelf.place_for(self, path: Str) -> Place { Place { path, seals: @cover.over(path) } }

fn ids_in(saved: Ledger) -> Map<Place, Text> {
  Map.of_pairs(saved.places.map((id, place) => (copy place, copy id)))
}

fn Shelf.save(edit self, replica: Replica) {
  // Any place may get a version from now on, without another save.
  now = Clock.now()
  earliest = @versions.map(version => version.kept_at).min()
  is_empty = earliest is none and @ledger.places.is_empty()
  @ledger.summary.oldest = if is_empty { none } else { min(earliest else now, now) }
  @ledger.save(replica)
  @is_on_disk = true
}

// Both sides' versions. It reads nothing until it's needed.
pub type Store {
  replicas: read Both<Replica>,
  shelves: Both<Shelf?> = Both { left: none, right: none },
  failures: Both<io.Error?> = Both { left: none, right: none },  // to save a ledger
}

pub fn Store.new(replicas: Both<Replica>) -> Store { Store { replicas } }

fn Store.load(edit self, side: Side) {
  if @shelves.on(side) is none { @shelves.on(side) = Shelf.load(side, @replicas.on(side)) }
}

fn Store.shelf(self, side: Side) -> edit Shelf { @shelves.on(side) else panic("it's loaded first") }

pub fn Store.versions(edit self, side: Side) -> List<Version> {
  @load(side)
  @shelf(side).versions.keys()
}

pub data Listed { version: Version, path: Text, is_restricted: Bool }

// Returns both sides' versions, oldest first.
pub fn Store.list(edit self) -> List<Listed> {
  var all = List<Listed>()
  for side in Side.all {
    @load(side)
    for version in @shelf(side).versions {
      // If the ledger has been damaged, nothing says that the version is free.
      place: read Place? = @shelf(side).ledger.places.get(version.place)
      is_restricted = place?.seals.is_empty() != true
      all.push(Listed { version, path: place?.path else "unknown", is_restricted })
    }
  }

  all.sort_by(listed => (listed.version.number, listed.version.kept_at))
  all
}

pub fn Store.list_in(edit self, range: Range) -> List<Listed> {
  claim if succeeds {
    every listed in result { range.first <= listed.version.number <= range.last }
  }

  chosen = @list().filter(listed => range.has(listed.version.number))
  if chosen.is_empty() { fail ranges.Empty { range } }
  chosen
}

// Gets ready to keep the files at these paths. That may take a save, so a batch should share it.
pub fn Store.prepare(edit self, side: Side, paths: [Text]) {
  if paths.is_empty() { return }
  if @failures.on(side) is some(earlier) { fail earlier }
  for either in Side.all { @load(either) }
  edit shelf = @shelf(side)
  places = paths.map(path => shelf.place_for(path))
  is_clock_set_back = shelf.ledger.summary.oldest is some(oldest) and Clock.now() < oldest
  if places.all(place => shelf.ids.has(place)) and not is_clock_set_back { return }
  for place in places {
    id = shelf.ids.get_or_insert_by(place, () => codec.hex(Random.bytes(8)))
    shelf.ledger.places[id] = place
  }

  @save(side)
}

// After a failure, that side keeps nothing more, since its ledger isn't the one on disk.
fn Store.save(edit self, side: Side) {
  replica = @replicas.on(side)
  @shelf(side).save(replica) catch e {
    @failures.on(side) = e
    fail e
  }
}

pub fn Store.followed(edit self, side: Side) -> PathMap {
  @load(side)
  @shelf(side).ledger.followed
}

// Changes a side's ledger. If it has none yet, the change is saved if it comes to need one.
pub fn Store.revise(edit self, side: Side, change: fn(edit Ledger)) {
  @load(side)
  edit shelf = @shelf(side)
  change(edit shelf.ledger)
  (shelf.ids, shelf.cover) = (ids_in(shelf.ledger), shelf.ledger.summary.seals.cover())
  if shelf.is_on_disk { @save(side) }
}

// Fails if the file at `path` plainly can't be kept. Otherwise it would be hidden and put back, and
// that would start round after round.
pub fn Store.check_room(edit self, side: Side, path: Str) {
  @prepare(side, [copy path])
  top = @replicas.on(side).top
  file = file_details.metadata_in(top, path) else return
  if file.links == 1 and file.device == top.stat(names.versions_folder)?.device { return }
  if Disk.free_space(top.handle) is :ok(room) and room < file.size { fail top.error(path, :full) }
}

// Puts back the start of a name that has been cut off, if just one prepared path fits.
pub fn Store.complete(edit self, side: Side, cut: Str) -> Text {
  @load(side)
  fitting = Set.of(@shelf(side).ledger.places.map((_, place) => copy place.path))
    .filter(path => names.parent(path) == names.parent(cut) and path.ends_with(names.last(cut)))

  if fitting.keys() is [path] { path } else { cut }
}

// Makes a version of the file that had `path`, and is now the spare in `folder`. Returns whether it
// had to be copied, so that the spare is still there. If not, the versions folder has to be synced.
pub fn Store.keep(
  edit self,
  side: Side,
  path: Str,
  kind: Kind,
  folder: io.Folder,
  spare: Str,
) -> Bool {
  claim if succeeds { move_or_copy(spare: spare) returned _ }
  claim before move_or_copy(_, _, _, to) {
    Store.prepare returned _ and any Version.file returned name { name == to }
  }

  @prepare(side, [copy path])
  version = Version {
    side,
    number: max(@shelf(:left).last_number, @shelf(:right).last_number) + 1,
    kind,
    kept_at: Clock.now(),
    place: @shelf(side).ids[@shelf(side).place_for(path)],
  }

  top = @replicas.on(side).top
  is_copied = move_or_copy(folder, spare, top, version.file()) catch e {
    // After some failures it may be there even so.
    if top.exists(version.file()) catch _ { true } { @shelf(side).add(version) }
    fail e
  }

  @shelf(side).add(version)
  is_copied
}

fn Shelf.add(edit self, version: Version) {
  @versions.add(version)
  @last_number = version.number
}

const draft_path = "{names.versions_folder}/draft"

// A file that has another name is copied, since a write under that one would change the version. So
// is a file on another disk.
fn move_or_copy(folder: io.Folder, spare: Str, top: io.Folder, to: Str) -> Bool {
  // It only succeeds once the spare itself has that name, or a copy that has been synced.
  claim if succeeds {
    any io.Folder.rename_new(_, from, target, _, _) returned _ {
      target == to and from == if result { draft_path } else { spare }
    }
  }

  claim before io.Folder.rename_new(_, from, _, _, _) { from == spare or io.File.sync returned _ }

  if file_details.metadata_in(folder, spare)?.links == 1 {
    {
      folder.rename_new(spare, to, durable: false, into: top)
      return false
    } catch io.Error { reason: :cross_device, .. } {}
  }

  spares.remove_own_file(top, draft_path)
  {
    draft = top.create_new(draft_path, spare, replacing_in: folder)
    original = folder.open(spare)
    original.fail_if_changed(() => original.read_with(chunk => draft.add(chunk)))
    draft.sync()
    draft.close()
    top.rename_new(draft_path, to)
  } catch e {
    as_cleanup(() => spares.remove_own_file(top, draft_path)) catch _ {}
    fail e
  }

  true
}

// Removes a version that has been listed. That needs no room, so it works on a full disk.
pub fn Store.remove(edit self, version: Version) {
  top = @replicas.on(version.side).top
  edit shelf = @shelf(version.side)
  if version.number == shelf.last_number {
    _ = top.open_to_write(stand_in_path(version.number))
    shelf.stand_ins.push(version.number)
  }

  spares.remove_own_file(top, version.file())
  shelf.versions.swap_remove(version)
}

fn stand_in_path(number: Int) -> Text { "{names.versions_folder}/{number}" }

// Makes a side's removals durable, and clears away what none of its versions needs.
pub fn Store.finish_removing(edit self, side: Side) {
  @load(side)
  replica = @replicas.on(side)
  edit shelf = @shelf(side)
  for number in shelf.stand_ins {
    if number < shelf.last_number { spares.remove_own_file(replica.top, stand_in_path(number)) }
  }

  replica.top.sync(names.versions_folder)
  in_use = Set.of(shelf.versions.map(version => copy version.place))
  shelf.ledger.places.retain((id, _) => in_use.has(id))
  shelf.ids.retain((_, id) => in_use.has(id))
  seals_in_use = Set.of(shelf.ledger.places.values().flat_map(place => copy place.seals))
  shelf.ledger.summary.seals.prune(seals_in_use)

  // The saved ledger still serves, if there's no room for a new one.
  shelf.save(replica) catch io.Error { reason: :full, .. } {}
}
