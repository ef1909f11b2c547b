// Decides what a round leaves for later, because someone may be partway through changing it.
//
// In a shared folder, only the thing that's changing waits. Any other folder waits as a whole,
// until all of it is still. That keeps a restricted one from being copied while `cp -r` has yet to
// write its marker, or `rm -r` has already removed it.
//
// A round comes here three times:
// 1. `Activity.survey` adds what the scans couldn't see to what they saw changing.
// 2. `Activity.filling_folders` says where nothing may be moved yet.
// 3. `hold_unready`, `hold_rename` and `hold_unseen` hold what has to wait.
//
// `is_shared_folder` is the one test of what waits as a whole, but it needs the renames to have
// been carried. So the first two go by what's known before that, and neither can stand in for it.
import file_details
import ./holds { Reason }
import ./names
import ./plan { Comparison }
import ./record { Record }
import ./replica { Replica }
import ./scan
import ./sides { Both, Side }
import ./trail { Trail, Whereabouts }
import ./tree { Entry, Stamp, Tree }

// The folders that are changing in a part that the scan left out. They're known by their stamps,
// since a rename may yet move them.
pub data Activity { busy: Both<Set<Stamp>> = Both { left: Set(), right: Set() } }

// The parts that a scan left out may be large, so this only looks into those that could hold up a
// folder.
pub fn Activity.survey(
  trees: Both<Tree>,
  agreed: Both<Record>,
  replicas: Both<Replica>,
  began: Moment,
) -> Activity {
  var activity = Activity {}
  for side in Side.all {
    for (path, reason) in trees.on(side).left_out() {
      if reason.is_unfinished() { continue }
      folder = names.lineage(names.parent(path))
          .last_where(above => is_worth_a_survey(side, above, trees, agreed.on(side)))
        else continue

      entry = trees.on(side).entry(folder)
      if activity.is_still(side, entry) and not is_all_still(replicas.on(side), path, began) {
        activity.busy.on(side).add(entry.stamp)
      }
    }
  }

  activity
}

// Whether a folder isn't the one that was agreed at its path, or only stays for ignored things. One
// that was just renamed passes too, though it may turn out to be shared.
fn is_worth_a_survey(side: Side, folder: Str, trees: Both<Tree>, agreed: Record) -> Bool {
  entry = trees.on(side).entries.get(folder) else return false
  recorded = agreed.entries.get(folder) else return true
  not (recorded.is_folder and entry.may_be(recorded))
    or (trees.on(side).has_ignored_below(folder)
      and trees.on(side.other()).entries.get(folder)?.is_folder != true)
}

// What the watcher may not read isn't waited for, since that wait would never end.
fn is_all_still(replica: Replica, path: Str, began: Moment) -> Bool {
  var to_check: List<Text> = [path]
  while to_check.pop() is some(next) {
    {
      metadata = file_details.metadata_in(replica.top, next) else return false
      if not scan.is_still(metadata, began, replica.output) { return false }
      if metadata.kind is :folder {
        for name in replica.top.list_names(next) { to_check.push(names.join(next, name)) }
      }
    } catch e {
      if e.reason is not :denied { return false }
    }
  }

  true
}

fn Activity.is_still(self, side: Side, entry: Entry) -> Bool {
  entry.is_settled and not (entry.is_folder and @busy.on(side).has(entry.stamp))
}

// The paths of all that someone may be partway through changing on one side.
fn Activity.changing_paths(self, side: Side, found: Tree) -> List<Text> {
  var paths = found.skipped.filter((_, reason) => reason is :changing).keys()
  for (path, entry) in found.entries.pairs() {
    if not @is_still(side, entry) { paths.push(path) }
  }

  // `cp -r` or `rm -r` of a restricted folder may be busy in an ignored part of it.
  for (path, thing) in found.ignored.pairs() {
    if not thing.is_settled { paths.push(names.parent(path)) }
  }

  paths
}

// The places that stand for nothing agreed, and aren't yet still all the way down. Carrying a move
// into such a folder would make it on the other side, so the move has to wait.
pub fn Activity.filling_folders(self, side: Side, found: Tree, trail: Trail) -> Set<Text> {
  changing = names.with_ancestors(@changing_paths(side, found))
  Set.of(changing.filter(path => trail.origin(path) is none))
}

// Holds what the scans skipped, and what people may be partway through changing.
pub fn hold_unready(edit comparison: Comparison, activity: Activity) {
  claim every side: Side {
    comparison.holds.has_skips(side, (old comparison.trees).on(side).skipped)
  }

  for done, side in Side.all {
    invariant every earlier in Side.all[..done] {
      comparison.holds.has_skips(earlier, comparison.trees.on(earlier).skipped)
    }

    spec before = comparison.holds
    comparison.holds.add_skips(side, comparison.trees.on(side).skipped)
    for path in paths_to_wait_for(comparison, side, activity) {
      invariant comparison.holds.includes(before)
        and comparison.holds.has_skips(side, comparison.trees.on(side).skipped)

      if unit_of_waiting(comparison, path) is some(unit) {
        comparison.holds.add(side, unit, :changing)
      }
    }
  }
}

fn paths_to_wait_for(comparison: Comparison, side: Side, activity: Activity) -> List<Text> {
  (found, expected) = (comparison.trees.on(side), comparison.expected.on(side))
  var paths = activity.changing_paths(side, found)

  // The ignored things that a folder stays for may never be still, so only new work waits for them.
  if paths.any(path => comparison.is_staying(side, path)) {
    added =
      found.entries.keys().filter(path => not expected.has(path) or comparison.replaced.has(path))
    filling = Set.of(added.filter_map(path => unit_of_waiting(comparison, path)))
    paths.retain(path => {
      not comparison.is_staying(side, path)
        or (unit_of_waiting(comparison, path) is some(unit) and filling.has(unit))
    })
  }

  // What has only just gone may be partway through a save, or may have moved during the scan.
  for path, _ in comparison.expected.on(side.other()) {
    if found.entries.has(path) { continue }
    folder = found.entries.get(names.parent(path)) else continue
    if not activity.is_still(side, folder) and not comparison.is_emptied(side.other(), path) {
      paths.push(path)
    }
  }

  // A folder that the other side has deleted isn't brought back for a part that's only unseen.
  for gap in found.gaps() {
    if unit_of_waiting(comparison, gap) is some(unit) and expected.has(unit) { paths.push(gap) }
  }

  paths
}

// Holds a rename that has been postponed, under the name that it has on each side.
pub fn hold_rename(edit comparison: Comparison, renamed: Whereabouts, reason: Reason) {
  claim comparison.holds.includes(old comparison.holds)

  for side in Side.all {
    place = renamed.places.on(side) else panic("both sides have what's being renamed")
    comparison.holds.add(side, unit_of_waiting(comparison, place) else place, reason)
  }
}

// What seems to be gone from a side may only be in a part that the scan missed.
pub fn hold_unseen(edit comparison: Comparison, side: Side, whereabouts: Map<Text, Whereabouts>) {
  claim comparison.holds.includes(old comparison.holds)

  if not comparison.trees.on(side).has_gaps() { return }
  for _, thing in whereabouts {
    if thing.places.on(side) is none and thing.places.on(side.other()) is some(place) {
      comparison.holds.add(side, unit_of_waiting(comparison, place) else place, :changing)
    }
  }
}

// Returns what has to wait while `path` is changing, which is nothing if it's a shared folder.
fn unit_of_waiting(comparison: Comparison, path: Str) -> Text? {
  names.lineage(path).first_where(above => not is_shared_folder(comparison, above))
}

// Whether both sides still have the very folder that they agreed on, and have it at this path.
fn is_shared_folder(comparison: Comparison, path: Str) -> Bool {
  not comparison.replaced.has(path) and Side.all.all(side => {
    comparison.expected.on(side).get(path) == :folder
      and comparison.trees.on(side).entries.get(path)?.is_folder == true
  })
}
