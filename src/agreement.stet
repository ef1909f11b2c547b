// The last agreed state as one round sees it, and how that round's work becomes the next one.
import ./names
import ./plan { Comparison }
import ./record { Record }
import ./replica { Replica }
import ./sides { Both, Side, both }
import ./trail { Whereabouts }
import ./verdict { Content }

pub data Agreement {
  saved: Both<Record>,   // as they are on disk
  agreed: Both<Record>,  // the parts that match
  whereabouts: Map<Text, Whereabouts>,
}

// What a side would have at each path if nobody had changed it.
pub fn Agreement.expected(self, side: Side) -> Map<Text, Content> {
  var expected = Map<Text, Content>()
  for origin, entry in @agreed.on(side).entries {
    Whereabouts { path, places } = @whereabouts[origin]
    if places.on(side) == path { expected[path] = entry.content() }
  }

  expected
}

// Records what the sides agree on after a round. The disks are synced first, since if a power cut
// undid something that the records count as agreed, that would look like a person's change.
pub fn Agreement.renew(self, comparison: Comparison, replicas: Both<Replica>) {
  next = both(side => @next_record(comparison, side))
  for side in Side.all {
    replicas.on(side).top.sync_all(paths_to_sync(@saved.on(side), next.on(side)))
  }

  for side in Side.all {
    if next.on(side) != @saved.on(side) { next.on(side).save(replicas.on(side)) }
  }
}

// A held path keeps its old agreement. A restricted one loses it, so that deleting the other side's
// old copy can't delete anything once the mark is lifted.
fn Agreement.next_record(self, comparison: Comparison, side: Side) -> Record {
  Comparison { trees, holds, .. } = comparison
  var next = Record {}
  for origin, entry in @agreed.on(side).entries {
    Whereabouts { path, places } = @whereabouts[origin]
    paths: [Str; 3] = [path, places.left else path, places.right else path]
    if paths.any(one => holds.covers(one)) and not paths.any(one => holds.restricts(one)) {
      next.entries[path] = entry
    }
  }

  for (path, entry) in trees.on(side).entries.pairs() {
    if path.is_empty() or holds.covers(path) { continue }
    if trees.on(side.other()).entries.get(path)?.content() == entry.content() {
      next.entries[path] = entry
    }
  }

  next
}

fn paths_to_sync(saved: Record, next: Record) -> List<Text> {
  var paths = Set<Text>()
  for path in saved.entries.keys() + next.entries.keys() {
    if saved.content_at(path) != next.content_at(path) {
      paths.add(path)
      paths.add(names.parent(path))
    }
  }

  paths.keys().filter(path => path.is_empty() or next.entries.has(path))
}
