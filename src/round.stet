// One round: scan both sides, carry what has changed, and record what they then agree on.
//
// A round never asks who made a change, only whether contents differ from the record. That's how
// echoes are recognized: the watcher's own writes are in the record before it looks again, or if
// the round was cut off, in the journal.
import io
import tasks
import ./agreement { Agreement }
import ./folders { Wanted }
import ./holds { Hold, Holds, Reason }
import ./journal { Arrival, Journal }
import ./marks
import ./names
import ./patterns { Patterns }
import ./plan { Comparison, Step }
import ./record { Record }
import ./recovery { Recovered }
import ./renames
import ./replica { Replica }
import ./report
import ./scan
import ./sides { Both, Side, both }
import ./trail { Trail, Whereabouts }
import ./tree { Entry }
import ./upkeep
import ./versions { Store }

// Returns what it had to leave alone. A failure at one path only holds that path.
pub fn run(replicas: Both<Replica>, patterns: Patterns = Patterns {}) -> Holds {
  // Nothing is copied, made or deleted in a folder that either side's scan found restricted.
  claim before take_step(_, step, _, _, _, _) {
    every side: Side {
      any scan.scan(scanned, _, _, _, _) returned found {
        identical(scanned, replicas.on(side)) and not found.restricts(step.path)
      }
    }
  }

  claim before make_folders(_, steps, _, _, _) {
    every step in steps {
      every side: Side {
        any scan.scan(scanned, _, _, _, _) returned found {
          identical(scanned, replicas.on(side)) and not found.restricts(step.path)
        }
      }
    }
  }

  // Nothing that's ignored is copied, overwritten or deleted, and no folder is made with such a
  // path.
  claim before take_step(_, step, _, _, _, _) { not patterns.ignore(step.path) }
  claim before make_folders(_, steps, _, _, _) {
    every step in steps { not patterns.ignore(step.path) }
  }

  // Nothing is deleted or overwritten unless both sides' saved records have those very contents, or
  // the journal says that the watcher was copying them.
  claim before take_step(_, step, _, _, _, _) {
    step.gives_up() is :absent
      or (any journal.load(_, _) returned notes { journal.has_copy_of(notes, step.gives_up()) })
      or every side: Side {
        any record.load(loaded) returned saved {
          identical(loaded, replicas.on(side)) and saved.has_anywhere(step.gives_up())
        }
      }
  }

  // A round only succeeds if it has recorded its work.
  claim if succeeds { Agreement.renew returned _ }

  _turn = record.take_turn(replicas)
  began = Clock.now()
  stamps = record.prepare(replicas)
  saved = both(side => record.load(replicas.on(side)))
  spec as_loaded = saved
  notes = journal.load(saved, replicas)
  var store = Store.new(replicas)
  var trees = both(side => {
    scan.scan(replicas.on(side), began, edit store, saved.on(side).known_files(), patterns)
  })

  spec as_scanned = trees
  matching = both(side => saved.on(side).agreed_with(saved.on(side.other())))
  var recovered = recovery.recover(matching, notes, trees)
  marks.forget_marked(edit recovered.agreed, replicas)
  recovered.forget_ignored(patterns)
  Recovered { agreed, keys, unconfirmed } = take recovered
  for side in Side.all {
    scan.check_unlisted(edit trees, replicas.on(side), agreed.on(side), began)
  }

  var log = Journal.new(saved, stamps, keys, unconfirmed)
  trails = both(side => Trail.new(agreed.on(side).entries, trees.on(side)))

  renamed = renames.carry(replicas, trees, trails, edit log)
  whereabouts = trail.whereabouts(renamed.trails, agreed.left.entries.keys())
  var last = Agreement { agreed, whereabouts }
  expected = both(side => last.expected(side, renamed.trees.on(side)))
  prove every side: Side {
    every _, content in expected.on(side) { last.agreed.on(side).has_anywhere(content) }
  }

  prove every side: Side {
    every _, content in expected.on(side) {
      journal.has_copy_of(notes, content)
        or (as_loaded.left.has_anywhere(content) and as_loaded.right.has_anywhere(content))
    }
  }

  replaced = last.replaced_folders(renamed.trees)
  var comparison = Comparison {
    trees: take renamed.trees,
    expected,
    replaced,
    made: take renamed.made,
  }

  for side in Side.all {
    marks.carry(
      side,
      edit last,
      comparison.trees,
      edit comparison.holds,
      edit log,
      replicas.on(side),
    )
  }

  tend_versions(
    edit comparison.holds,
    side => upkeep.drop_expired(replicas.on(side), began, edit store),
  )

  // If this fails, the round isn't recorded, so the next one finds those renames in the journal.
  upkeep.follow_renames(last.whereabouts, edit log, edit store, replicas)
  hold_or_read(edit comparison, renamed.postponed, last.whereabouts, replicas)

  steps = comparison.steps(patterns)
  prove every side: Side {
    every path, reason in as_scanned.on(side).skipped {
      if reason is :restricted { comparison.holds.all.has(Hold { side, path, reason }) }
    }
  }

  prove every step in steps {
    not as_scanned.left.restricts(step.path) and not as_scanned.right.restricts(step.path)
  }

  prove every step in steps {
    step.gives_up() is :absent
      or journal.has_copy_of(notes, step.gives_up())
      or (as_loaded.left.has_anywhere(step.gives_up())
        and as_loaded.right.has_anywhere(step.gives_up()))
  }

  unready = comparison.holds
  tend_versions(edit comparison.holds, side => {
    upkeep.review_seals(replicas.on(side), comparison.trees, unready, edit store)
  })

  for source in Side.all {
    outgoing = steps.filter(step => step.side != source)
    last.announce(
      source,
      outgoing,
      comparison.trees.on(source.other()),
      edit log,
      replicas,
    ) catch e {
      for step in outgoing { comparison.holds.add(source, step.path, Reason.of(e.reason)) }
    }
  }

  for side in Side.all {
    // If this fails, so does each of those steps.
    store.prepare(side, plan.paths_to_keep(steps, side)) catch _ {}
  }

  reached = take_steps(edit comparison, steps, renamed.trails, edit log, edit store, replicas)
  for source in Side.all {
    // If this fails, those changes only count as they would after a crash.
    as_cleanup(() => last.retract(source, reached, edit log, replicas)) catch _ {}
  }

  for side in Side.all { make_way(edit comparison, side, replicas.on(side)) }
  as_cleanup(() => last.renew(comparison, log, replicas))
  comparison.holds
}

// A failure here doesn't stop the round, and the next one tries again.
fn tend_versions(edit held: Holds, work: fn(Side) fails io.Error) {
  for side in Side.all {
    work(side) catch e { held.add(side, names.versions_folder, Reason.of(e.reason)) }
  }
}

// Holds what can't be compared now, and reads the other files.
fn hold_or_read(
  edit comparison: Comparison,
  postponed: Map<Text, Reason>,
  whereabouts: Map<Text, Whereabouts>,
  replicas: Both<Replica>,
) {
  claim every side: Side {
    comparison.holds.has_skips(side, (old comparison.trees).on(side).skipped)
  }

  claim identical(comparison.expected, old comparison.expected)

  comparison.hold_unready()
  spec skips = comparison.holds
  for origin, reason in postponed {
    invariant comparison.holds.includes(skips)

    hold_rename(edit comparison, whereabouts[origin], reason)
  }

  for side in Side.all {
    invariant comparison.holds.includes(skips)

    hold_unseen(edit comparison, side, whereabouts)
  }

  for side in Side.all {
    invariant comparison.holds.includes(skips)

    read_files(edit comparison, side, replicas.on(side))
  }
}

fn hold_rename(edit comparison: Comparison, renamed: Whereabouts, reason: Reason) {
  claim comparison.holds.includes(old comparison.holds)

  for side in Side.all {
    place = renamed.places.on(side) else panic("both sides have what's being renamed")
    comparison.holds.add(side, comparison.unit_of_waiting(place) else place, reason)
  }
}

// What seems to be gone from a side may only be in a part that the scan missed.
fn hold_unseen(edit comparison: Comparison, side: Side, whereabouts: Map<Text, Whereabouts>) {
  claim comparison.holds.includes(old comparison.holds)

  if not comparison.trees.on(side).has_gaps() { return }
  for _, thing in whereabouts {
    if thing.places.on(side) is none and thing.places.on(side.other()) is some(place) {
      comparison.holds.add(side, comparison.unit_of_waiting(place) else place, :changing)
    }
  }
}

fn read_files(edit comparison: Comparison, side: Side, source: Replica) {
  claim comparison.holds.includes(old comparison.holds)

  comparison.trees.on(side).entries.update_all((path, edit entry) => {
    if entry.is_folder or entry.digest is not none or comparison.holds.covers(path) { return }
    entry.digest = source.read(path, entry.stamp, _ => {}) catch e {
      if tasks.is_canceled() { fail e }
      comparison.holds.add(side, path, Reason.of(e.reason))
      return
    }
  })
}

// A file can only cross with a label if the other side has a folder of its name that's restricted,
// or stays for ignored things.
fn make_way(edit comparison: Comparison, side: Side, folder: Replica) {
  restricted =
    comparison.trees.on(side.other()).skipped.filter((_, reason) => reason is :restricted)
  for path in restricted.keys() + comparison.staying(side.other()) {
    entry = comparison.trees.on(side).entries.get(path) else continue
    if entry.is_folder or not entry.is_settled { continue }
    note_clash(edit comparison.holds, side, folder, path, folder.set_aside(path)) catch e {
      comparison.holds.add(side, path, Reason.of(e.reason))
    }
  }
}

// Returns the paths that it may have changed.
fn take_steps(
  edit comparison: Comparison,
  steps: [Step],
  trails: Both<Trail>,
  edit log: Journal,
  edit store: Store,
  replicas: Both<Replica>,
) -> Set<Text> {
  claim before take_step(_, step, _, _, _, _) { steps.has(step) }
  claim before make_folders(_, rest, _, _, _) {
    every step in rest { steps.has(step) }
  }

  var reached = Set<Text>()
  for index, step in steps {
    if not tasks.is_canceled() and can_make_folder(comparison, step) {
      make_folders(edit comparison, steps[index..], trails, edit log, replicas)
    }

    occupant: Entry? = comparison.trees.on(step.side).entries.get(step.path)
    if step.action is :make_folder and occupant?.is_folder == true { reached.add(step.path) }
    if comparison.holds.covers(step.path) { continue }
    if tasks.is_canceled() {
      comparison.holds.add(step.side, step.path, :changing)
      continue
    }

    take_step(edit comparison, step, trails, edit log, edit store, replicas) catch e {
      comparison.holds.add(step.side, step.path, Reason.of(e.reason))
      if has_changed_nothing(step, occupant, log, replicas.on(step.side)) { continue }
    }

    reached.add(step.path)
  }

  reached
}

// Whether a step that failed is known to have left its path alone. `occupant` is what was there.
fn has_changed_nothing(step: Step, occupant: Entry?, log: Journal, target: Replica) -> Bool {
  if step.action is :copy_file(_) and not log.is_unconfirmed(step.side, step.path) { return true }
  (target.top.stat(step.path)?.inode == occupant?.stamp.inode) catch _ { false }
}

// Whether this step has a folder to make, and nothing has to happen first.
fn can_make_folder(comparison: Comparison, step: Step) -> Bool {
  entries = comparison.trees.on(step.side).entries
  step.action is :make_folder
    and not entries.has(step.path)
    and entries.get(names.parent(step.path))?.is_folder == true
    and not comparison.holds.covers(step.path)
}

// Makes these steps' folders ahead of their turns, a level at a time.
fn make_folders(
  edit comparison: Comparison,
  steps: [Step],
  trails: Both<Trail>,
  edit log: Journal,
  replicas: Both<Replica>,
) {
  claim before folders.make(_, wanted, _, _) {
    every folder in wanted {
      any step in steps { step.path == folder.path }
    }
  }

  levels = steps.filter(step => step.action is :make_folder).group_by(step => step.path.count("/"))
  for depth in levels.keys().sorted() {
    for side in Side.all {
      due = levels[depth].filter(step => step.side == side and can_make_folder(comparison, step))
      wanted = due.map(step => Wanted {
        path: step.path,
        key: key_at(step.path, trails, log),
        like: step.path,
        original: comparison.trees.on(side.other()).entry(step.path),
      })

      batch = folders.make(side, wanted, edit log, replicas)
      for path, entry in batch.made { _ = comparison.trees.on(side).entries.put(path, entry) }
      for path, failure in batch.failures { comparison.holds.add(side, path, Reason.of(failure)) }
    }
  }
}

spec fn is_aimed_at(step: Step, target: Replica, path: Str, replicas: Both<Replica>) -> Bool {
  identical(target, replicas.on(step.side)) and path == step.path
}

// Makes one change on disk, and the same one in that side's tree.
fn take_step(
  edit comparison: Comparison,
  step: Step,
  trails: Both<Trail>,
  edit log: Journal,
  edit store: Store,
  replicas: Both<Replica>,
) {
  // It copies or deletes just what the step says.
  claim before Replica.copy_from(target, source, path, _, occupant, _, _) {
    is_aimed_at(step, target, path, replicas)
      and identical(source, replicas.on(step.side.other()))
      and step.action == :copy_file(occupant)
  }

  claim before Replica.remove_file(target, path, digest, _) {
    is_aimed_at(step, target, path, replicas) and step.action == :remove_file(digest)
  }

  claim before Replica.remove_empty_folder(target, path) {
    is_aimed_at(step, target, path, replicas) and step.action is :remove_folder
  }

  // A copy is in the journal before it gets its name.
  claim before Replica.publish { Journal.note_arrivals returned _ }

  // A copy is noted in its side's tree, which is how it comes to be recorded.
  claim if succeeds
      and step.action is :copy_file(_)
      and (old comparison.trees).on(step.side).entries.is_valid() {
    any Replica.copy_from(target, _, path, _, _, _, _) returned copied {
      identical(target, replicas.on(step.side))
        and path == step.path
        and comparison.trees.on(step.side).entries.get(path) == copied.entry
    }
  }

  Step { side, path, action } = step
  (target, source) = (replicas.on(side), replicas.on(side.other()))
  var written: Entry? = none, labeled: Text? = none
  match action {
    :copy_file(occupant) => {
      seen = comparison.trees.on(side.other()).entry(path)
      copied = target.copy_from(source, path, seen.stamp, occupant, edit store, made => {
        log.note_arrivals(side, [(path, Arrival(key_at(path, trails, log), seen, made))], replicas)
      })

      (written, labeled) = (copied.entry, copied.kept)
    }
    :make_folder => written = comparison.trees.on(side).entry(path)  // `make_folders` has made it.
    :set_aside => labeled = target.set_aside(path)
    :remove_file(digest) => target.remove_file(path, digest, edit store)
    :remove_folder => {
      // An earlier step may have failed to empty it.
      if not comparison.trees.on(side).below(path).is_empty() {
        fail target.top.error(path, :not_empty)
      }

      target.remove_empty_folder(path)
    }
  }

  if written is not none { log.confirm(side, path) }
  edit entries = comparison.trees.on(side).entries
  _ = if written is some(entry) { entries.put(path, entry) } else { entries.remove(path) }
  if labeled is some(name) { note_clash(edit comparison.holds, side, target, path, name) }
  if written is not none {
    Console.line("copied {path} to {target.label}")
  } else if labeled is none {
    Console.line("deleted {path} in {target.label}")
  }
}

// What the journal calls a copy at this path.
fn key_at(path: Str, trails: Both<Trail>, log: Journal) -> Text {
  log.new_key(path, above => {
    origin = trails.left.origin(above)
    if origin == trails.right.origin(above) { origin } else { none }
  })
}

// The next round finds the labeled copy, and carries it like any new file.
fn note_clash(edit held: Holds, side: Side, folder: Replica, path: Str, labeled: Str) {
  held.add(side, names.join(names.parent(path), labeled), :changing)
  report.clash(folder, path, labeled)
}
