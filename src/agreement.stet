// The last agreed state as one round sees it, and how that round's work becomes the next one.
import ./journal { Journal }
import ./marks
import ./names
import ./plan { Comparison, Step }
import ./record { Record }
import ./record_files { RecordFiles }
import ./replica { Replica }
import ./sides { Both, Side, both }
import ./trail { Whereabouts }
import ./tree { Tree }
import ./verdict { Content }

pub data Agreement {
  agreed: Both<Record>,  // the parts of the records that match, and what the journal adds
  whereabouts: Map<Text, Whereabouts>,
  // The altered origins whose changes this round is to carry, and no earlier one has.
  announced: Both<List<Text>> = Both { left: [], right: [] },
}

// Whether this side has the thing at `path`, and the sides agree that it belongs there.
pub spec fn Agreement.is_in_place(self, side: Side, origin: Text, path: Text) -> Bool {
  @whereabouts.get(origin) is some(thing) and thing.path == path and thing.places.on(side) == path
}

pub spec fn Agreement.is_altered(self, origin: Text) -> Bool {
  @agreed.left.altered.has(origin) or @agreed.right.altered.has(origin)
}

// Whether a side lacks this thing, and may only have lost it by being restored.
fn Agreement.was_missed(self, side: Side, origin: Str) -> Bool {
  @agreed.on(side).unseen.has(origin) and @whereabouts[origin].places.on(side) is none
}

// What a side would have at each path if nobody had changed it.
pub fn Agreement.expected(self, side: Side, found: Tree) -> Map<Text, Content> {
  // Only the agreed contents of the thing that belongs at a path are expected there. What the other
  // side's backup missed never is, so it counts as work.
  claim every path, content in result {
    any origin, entry in @agreed.on(side).entries {
      entry.has(content)
        and @is_in_place(side, origin, path)
        and not @was_missed(side.other(), origin)
    }
  }

  // Something is expected wherever an agreed thing is in place, unless a side has altered it or
  // the other side's backup missed it.
  claim every origin, _ in @agreed.on(side).entries {
    every path: Text {
      if @is_in_place(side, origin, path) and not @is_altered(origin) {
        result.has(path) or @was_missed(side.other(), origin)
      }
    }
  }

  var expected = Map<Text, Content>()
  for origin, entry in @agreed.on(side).entries {
    Whereabouts { path, places } = @whereabouts[origin]
    if @was_missed(side.other(), origin) { continue }
    if places.on(side) == path and not @may_be_put_back(side, origin, found.entry(path)) {
      expected[path] = entry.content()
    }
  }

  expected
}

// Old contents that someone has put back are new work, though they match the record. That may have
// happened wherever this side has altered the thing, or a cut-off round may have carried the other
// side's alteration here.
fn Agreement.may_be_put_back(self, side: Side, origin: Str, entry: tree.Entry) -> Bool {
  if @agreed.on(side).altered.has(origin) { return true }
  if entry.is_folder or not @agreed.on(side.other()).altered.has(origin) { return false }
  may_be_remade(entry, @agreed.on(side).entries[origin])
}

// Carrying a change always takes the old file away, so one that's still there wasn't put back.
// Inodes aren't compared, since some disks number them anew after a restart.
fn may_be_remade(file: tree.Entry, recorded: tree.Entry) -> Bool {
  file.born != recorded.born
    or (file.born is none and file.stamp.modified != recorded.stamp.modified)
}

// The places where either side has made a new folder instead of an agreed one.
pub fn Agreement.replaced_folders(self, trees: Both<Tree>) -> Set<Text> {
  var places = Set<Text>()
  for side in Side.all {
    for origin, entry in @agreed.on(side).entries {
      if entry.is_folder and @whereabouts[origin].places.on(side) is some(place) {
        if not trees.on(side).entry(place).may_be(entry) { places.add(place) }
      }
    }
  }

  places
}

// Notes in the record of `source` that it has altered what these steps are about to carry across,
// and makes durable what they'll copy.
pub fn Agreement.announce(
  edit self,
  source: Side,
  steps: [Step],
  theirs: Tree,
  edit records: RecordFiles,
  replicas: Both<Replica>,
) {
  target = source.other()
  copies = steps.filter(step => step.action is :copy_file(_) | :make_folder)
  replicas.on(source).sync_with_ancestors(copies.map(step => copy step.path))
  paths = Set.of(steps.map(step => copy step.path))
  outdated = Set.of(plan.paths_to_keep(steps, target))
  var origins = List<Text>(), resaved = Map<Text, tree.Entry>()
  for origin, thing in @whereabouts {
    if not paths.has(thing.path) { continue }
    is_new = not @agreed.on(source).altered.has(origin)
    if is_new { origins.push(origin) }
    is_untouched = outdated.has(thing.path) and thing.places.on(target) == thing.path
    if is_new or is_untouched { @announced.on(source).push(origin) }
    if is_untouched
        and may_be_remade(theirs.entry(thing.path), @agreed.on(target).entries[origin]) {
      resaved[origin] = theirs.entry(thing.path)
    }
  }

  // Otherwise they'd pass for put back if the round were cut off. That loses nothing, so a failure
  // here needn't stop the steps.
  @amend(target, resaved.keys(), edit records, (edit amended, name, origin) => {
    if edit amended.entries.get(name) is some(entry) { entry = resaved[origin] }
  }) catch _ {}

  @amend(source, origins, edit records, (edit amended, name, _) => { amended.altered.add(name) })
}

// Takes back what was announced, except at the paths that the round's steps may have changed. It
// doesn't wait for `renew`, which fails if the other side's disk is full.
pub fn Agreement.retract(
  edit self,
  source: Side,
  reached: Set<Text>,
  edit records: RecordFiles,
  replicas: Both<Replica>,
) {
  origins = @announced.on(source).filter(origin => not reached.has(@whereabouts[origin].path))
  if origins.is_empty() { return }

  // A step may have hidden a file and put it back.
  folders = Set.of(origins.map(origin => copy names.parent(@whereabouts[origin].path)))
  replicas.on(source.other()).sync(folders.keys())
  @amend(source, origins, edit records, (edit amended, name, _) => {
    amended.altered.swap_remove(name)
  })
}

// Changes what a side has agreed of each origin, both for this round and on disk. `change` is given
// a record, what that record calls the thing, and its origin.
fn Agreement.amend(
  edit self,
  side: Side,
  origins: [Text],
  edit records: RecordFiles,
  change: fn(edit Record, Str, Str),
) {
  if origins.is_empty() { return }
  for origin in origins { change(edit @agreed.on(side), origin, origin) }
  records.amend(side, origins, change)
}

// Records what the sides agree on after a round. The disks are synced first, since if a power cut
// undid something that the records count as agreed, that would look like a person's change.
pub fn Agreement.renew(self, comparison: Comparison, journal: Journal, replicas: Both<Replica>) {
  claim if succeeds {
    every side: Side {
      wanted = @next_record(comparison, side)
      journal.records.saved.on(side).agrees_as(wanted)
        or any Record.save(written, folder, _) returned _ {
          written.agrees_as(wanted) and identical(folder, replicas.on(side))
        }
        or any record.save_both(written, _, _) returned _ { written.on(side).agrees_as(wanted) }
    }
  }

  next = both(side => Record {
    ..@next_record(comparison, side),
    arriving: journal.in_doubt(side, comparison.holds),
    leaving: journal.in_doubt(side.other(), comparison.holds),
    home: journal.records.saved.on(side).home,
  })

  outdated = Side.all.filter(
    side => next.on(side) != journal.records.saved.on(side) or next.on(side).home is none
  )
  for side in outdated {
    replicas.on(side)
      .sync(paths_to_sync(journal.records.saved.on(side), @agreed.on(side), next.on(side)))
  }

  match outdated {
    [] => {}
    [side] => _ = next.on(side).save(replicas.on(side), journal.records.stamps.on(side))
    else => record.save_both(next, replicas, journal.records.stamps)
  }

  for side in Side.all {
    journal.clear(side)
    marks.clear(replicas.on(side), next.on(side))
  }
}

spec fn remembers(next: Record, done: Comparison, path: Text) -> Bool {
  every content: Content {
    if done.is_alike(path, content) {
      next.has(path, content) and not next.altered.has(path) and not next.unseen.has(path)
    }
  }
}

// Whether this was agreed before, or is on both sides now.
spec fn Agreement.may_record(
  self,
  done: Comparison,
  side: Side,
  path: Text,
  entry: tree.Entry,
) -> Bool {
  (any _, earlier in @agreed.on(side).entries { identical(earlier, entry) })
    or (entry.is_folder and any either: Side { done.expected.on(either).get(path) == :folder })
    or (done.trees.on(side.other()).entries.get(path) is some(theirs)
      and any content: Content { entry.has(content) and theirs.has(content) })
}

spec fn Agreement.invents_nothing(self, next: Record, done: Comparison, side: Side) -> Bool {
  every path, entry in next.entries { @may_record(done, side, path, entry) }
}

// Where two of these parts have the same path, the later one counts.
fn Agreement.next_record(self, comparison: Comparison, side: Side) -> Record {
  // Whatever is alike after a round is recorded, whoever wrote it.
  claim every path: Text { remembers(result, comparison, path) }

  // No agreement is invented.
  claim every path, entry in result.entries { @may_record(comparison, side, path, entry) }

  var next = @held_part(comparison, side)
  @add_made_folders(edit next, comparison, side)
  @add_staying_folders(edit next, comparison, side)
  @add_alike(edit next, comparison, side)
  next
}

// A held path keeps its old agreement. A restricted one loses it, so that deleting the other side's
// old copy can't delete anything once the mark is lifted. While that copy is owed a marker, just
// the folder itself stays agreed.
fn Agreement.held_part(self, comparison: Comparison, side: Side) -> Record {
  claim @invents_nothing(result, comparison, side)

  holds = comparison.holds
  var next = Record {}
  for origin, entry in @agreed.on(side).entries {
    invariant @invents_nothing(next, comparison, side)

    Whereabouts { path, places } = @whereabouts[origin]
    paths: [Str; 3] = [path, places.left else path, places.right else path]
    is_held = paths.any(one => holds.covers(one)) and not paths.any(one => holds.restricts(one))
    if is_held or Side.all.any(either => @agreed.on(either).owed_markers.has(origin)) {
      next.entries[path] = entry
      if @agreed.on(side).owed_markers.get(origin) is some(staged) {
        next.owed_markers[path] = staged
      }

      if @agreed.on(side).altered.has(origin) { next.altered.add(path) }
      if @was_missed(side, origin) { next.unseen.add(path) }
    }
  }

  next
}

// Even in a held part, a folder that the watcher has made mustn't count as someone's work.
fn Agreement.add_made_folders(self, edit next: Record, comparison: Comparison, side: Side) {
  proved require @invents_nothing(next, comparison, side)
  claim @invents_nothing(next, comparison, side)

  for path in comparison.made {
    entry = comparison.trees.on(side).entries.get(path) else continue
    theirs = comparison.trees.on(side.other()).entries.get(path) else continue
    if entry.is_folder and theirs.is_folder {
      prove entry.has(:folder) and theirs.has(:folder)
      next.entries[path] = entry
      next.altered.swap_remove(path)
    }
  }
}

// A folder that stays for ignored things is still agreed, so that its deletion is still to be
// carried.
fn Agreement.add_staying_folders(self, edit next: Record, comparison: Comparison, side: Side) {
  proved require @invents_nothing(next, comparison, side)
  claim @invents_nothing(next, comparison, side)

  for keeper in Side.all {
    invariant @invents_nothing(next, comparison, side)

    for path in comparison.staying(keeper) {
      entry = comparison.trees.on(keeper).entry(path)
      if side == keeper { next.entries[path] = entry } else { next.add_stand_in(path, entry) }
    }
  }
}

// Agrees afresh to whatever both sides now have, unless it's held.
fn Agreement.add_alike(self, edit next: Record, comparison: Comparison, side: Side) {
  proved require @invents_nothing(next, comparison, side)
  claim @invents_nothing(next, comparison, side)
  claim every path: Text { remembers(next, comparison, path) }

  Comparison { trees, holds, .. } = comparison
  spec is_valid = trees.on(side).entries.is_valid()
  spec listed = trees.on(side).entries.entries()
  for done, (path, entry) in trees.on(side).entries.pairs() {
    invariant @invents_nothing(next, comparison, side)
    invariant if is_valid {
      _rest.is_valid() and done + _rest.remaining().size == listed.size
    }

    invariant if is_valid {
      identical(_rest.remaining(), listed[done..].map(item => (item.key, item.value)))
    }

    invariant if is_valid {
      every i in 0..done { remembers(next, comparison, listed[i].key) }
    }

    prove if is_valid {
      listed[done].key == path and identical(listed[done].value, entry)
    }

    prove if is_valid { trees.on(side).entries.get(path) == entry }
    if path.is_empty() or holds.covers(path) { continue }
    if trees.on(side.other()).entries.get(path)?.content() == entry.content() {
      prove @may_record(comparison, side, path, entry)
      next.entries[path] = entry
      next.altered.swap_remove(path)
      next.unseen.swap_remove(path)
    }
  }
}

// Whole entries are compared, since a thing that has been put back has the contents that it had.
// What only the journal had is in `agreed`, and its removal has to last too.
fn paths_to_sync(saved: Record, agreed: Record, next: Record) -> List<Text> {
  // The versions come first, and may be a cut-off round's.
  var paths = Set<Text>()
  paths.add(names.versions_folder)
  for path in saved.entries.keys() + next.entries.keys() {
    if saved.entries.get(path) != next.entries.get(path) {
      if next.entries.has(path) { paths.add(path) }
      paths.add(names.parent(path))
    }
  }

  for path, entry in agreed.entries {
    if next.entries.has(path) { continue }
    paths.add(names.parent(path))
    if entry.is_folder { paths.add(path) }  // It may have just got a marker.
  }

  paths.keys()
}

// The watcher's own writes don't come back. What one round leaves alike is what the next expects on
// each side, so long as it finds that this thing, and no other, is at the path.
pub proof fn what_was_left_alike_is_expected(
  last: Agreement,
  done: Comparison,
  next: Agreement,
  side: Side,
  found: Tree,
  path: Text,
  content: Content,
) {
  require done.is_alike(path, content)
  require identical(
    next.agreed.left,
    last.next_record(done, :left).agreed_with(last.next_record(done, :right)),
  )
  require identical(
    next.agreed.right,
    last.next_record(done, :right).agreed_with(last.next_record(done, :left)),
  )
  require every origin: Text { next.is_in_place(side, origin, path) == (origin == path) }

  claim if next.expected(side, found) returns expected { expected.get(path) == content }

  prove next.agreed.on(side).has(path, content)
  prove not next.is_altered(path)
}
