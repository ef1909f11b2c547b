// Marks the other side's copy of a shared folder that has been restricted. Otherwise that copy
// would come back unmarked once the restricted one was renamed or deleted.
//
// It's done once, since a restricted folder's agreement ends when it's done. To get that right
// after a crash, a marker is *staged*: it's made in the record folder, listed in the record, and
// then moved to its place. So it has been written exactly if it's no longer there.
import codec
import ./agreement { Agreement }
import ./holds { Holds, Reason }
import ./names
import ./record { Record }
import ./record_files { RecordFiles }
import ./replica { Replica }
import ./sides { Both, Side }
import ./spares
import ./tree { Tree }
import ./verdict { Content }

const staged_prefix = "{names.record_folder}/marker-"

// Ends the agreement of each folder that a cut-off round has marked.
pub fn forget_marked(edit agreed: Both<Record>, replicas: Both<Replica>) {
  claim every side: Side {
    every content: Content {
      if agreed.on(side).has_anywhere(content) { (old agreed).on(side).has_anywhere(content) }
    }
  }

  for side in Side.all {
    for (folder, staged) in agreed.on(side).owed_markers
        .map((path, staged) => (copy path, copy staged)) {
      if staged is some(path) and not replicas.on(side).top.exists(path) {
        for either in Side.all { agreed.on(either).forget(folder) }
      }
    }
  }
}

// Writes the markers that `side` is owed, and leaves the rest listed in its agreed record.
pub fn carry(
  side: Side,
  edit last: Agreement,
  trees: Both<Tree>,
  edit held: Holds,
  edit records: RecordFiles,
  target: Replica,
) {
  var owed = Map<Text, Text?>()
  for origin, entry in last.agreed.on(side).entries {
    if entry.is_folder and is_owed(side, origin, last, trees) {
      owed[origin] = last.agreed.on(side).owed_markers.get(origin) else none
    }
  }

  due = owed.keys().filter(origin => last.whereabouts[origin].places.on(side) is not none)
  stage(side, due, edit owed, edit records, target) catch e {
    for origin in due {
      held.add(side, last.whereabouts[origin].path, Reason.of(e.reason))
    }

    last.agreed.on(side).owed_markers = owed
    return
  }

  for origin in due {
    path = last.whereabouts[origin].path
    staged = owed[origin] else panic("it has just been staged")
    target.mark(path, trees.on(side).entry(path), staged) catch e {
      held.add(side, path, Reason.of(e.reason))
      continue
    }

    owed.swap_remove(origin)
    Console.line("marked {path} in {target.label}")

    // The scan is out of date, since a file in the copy may have a hard link anywhere.
    held.add(side, "", :changing)
  }

  last.agreed.on(side).owed_markers = owed
}

// Whether the other side has marked this agreed folder, and this side may still have its copy.
fn is_owed(side: Side, origin: Str, last: Agreement, trees: Both<Tree>) -> Bool {
  thing = last.whereabouts[origin]
  (ours, theirs) = (trees.on(side), trees.on(side.other()))
  was_owed = last.agreed.on(side).owed_markers.has(origin)
  their_record = last.agreed.on(side.other())
  is_marked = match thing.places.on(side.other()) {
    none => was_owed
      or (theirs.skipped.get(thing.path) == :restricted and not their_record.has_stand_in(origin))
    // If they have that very folder again, its mark has been lifted.
    some(place) => was_owed and not theirs.entry(place).may_be(their_record.entries[origin])
  }

  if not is_marked
      or theirs.skips(names.parent(thing.path), :restricted)
      or ours.skips(thing.path, :restricted) {
    return false
  }

  match thing.places.on(side) {
    some(place) => place == thing.path and is_old_copy(origin, last.agreed.on(side), place, ours)
    none => ours.has_gaps() or ours.skips(thing.path, :failed(:denied))
  }
}

// A folder that has been restored from a backup is known by something in it that has kept its time.
fn is_old_copy(origin: Str, agreed: Record, place: Str, found: Tree) -> Bool {
  found.entry(place).may_be(agreed.entries[origin]) or found.below(place).any(path => {
    recorded = agreed.entries.get(names.moved(path, place, origin)) else return false
    found.entry(path).stamp.modified == recorded.stamp.modified
  })
}

fn stage(
  side: Side,
  due: [Text],
  edit owed: Map<Text, Text?>,
  edit records: RecordFiles,
  target: Replica,
) {
  if due.is_empty() { return }
  for origin in due {
    if owed[origin] is none {
      path = staged_prefix + codec.hex(Random.bytes(8))
      target.top.save(path, "")
      owed[origin] = path
    }
  }

  records.list_markers(side, owed)
}

// Removes the staged markers that a side's renewed record doesn't list.
pub fn clear(replica: Replica, renewed: Record) {
  for path in record.own_files(replica, staged_prefix) {
    if not renewed.owed_markers.any((_, staged) => staged == path) {
      spares.remove_own_file(replica.top, path)
    }
  }
}
