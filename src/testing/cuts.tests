// Cuts a round short, by a kill, a disk error or a power cut.
import file_details
import system { FakeDisk }
import tasks
import ../journal
import ../patterns { Patterns }
import ../record
import ../round
import ../sides { both }
import ../tree
import ./staff { here }

with Fs, Disk, FileInfo, FileControl = FakeDisk.new()

// A small round, such as one that copies a folder with a file, makes fewer changes than this.
pub const small_round_changes = 70

// A disk that stops taking changes is left as a kill would leave it.
pub type Ending = disk_stops | one_error | power_cut(seed: u8)

// The fake's power cut does two things that a journaling disk's doesn't. It can leave a moved thing
// under both names, or bring one back with another inode. No program could tell those from a
// person's link or move, so exact tests leave them out.
pub type Cut = in_time | too_late | garbled_a_move

// Runs a round that meets `ending` after this many changes.
pub fn cut_short(changes: Int, ending: Ending, patterns: Patterns = Patterns {}) -> Cut {
  _ = tasks.sleep(5s)
  replicas = staff.replicas()
  (before, counts, identities) = (Fs.changes_tried, name_counts(), all_identities())
  began = Clock.now()
  match ending {
    :disk_stops => Fs.failing_changes = [changes] + List.filled(1000, 0)
    :one_error => Fs.failing_changes = [changes]
    :power_cut(_) => Fs.power_loss_after = changes
  }

  _ = round.run(replicas, patterns) catch _ {}
  was_cut = Fs.changes_tried - before >= changes
  Fs.failing_changes = []
  if ending is :power_cut(seed) { Disk.restart(seed) }
  _ = tasks.sleep(5s)
  if name_counts().any((inode, count) => count > (counts.get(inode) else 1)) {
    return :garbled_a_move
  }

  if ending is :power_cut(_) and is_renumbered(identities, began) { return :garbled_a_move }
  if was_cut { :in_time } else { :too_late }
}

data Identity { inode: Int, born: Moment, is_folder: Bool }

fn all_identities() -> Map<Text, Identity> {
  Map.of(staff.paths("studio") + staff.paths("gallery"), path => {
    found = file_details.metadata_in(here(), path) else panic("it has just been listed")
    (
      copy path,
      Identity {
        inode: found.inode,
        born: found.accessed.moment(),
        is_folder: found.kind is :folder,
      },
    )
  })
}

// Whether an old thing now passes for another, or can't be known as the one that was moved.
fn is_renumbered(before: Map<Text, Identity>, began: Moment) -> Bool {
  all_identities().any((path, now) => {
    if now.born >= began or before.get(path) == now { return false }
    if passes_for_another_folder(now, before) { return true }
    if before.values().has(now) { before.get(path)?.born == now.born } else { has_noted_a_move() }
  })
}

// Without times of creation, a folder is known by its inode alone.
fn passes_for_another_folder(now: Identity, before: Map<Text, Identity>) -> Bool {
  now.is_folder
    and tree.birth_of(here().handle) is none
    and before.any((_, was) => was.is_folder and was.inode == now.inode and was.born != now.born)
}

fn has_noted_a_move() -> Bool {
  replicas = staff.replicas()
  saved = both(side => record.load(replicas.on(side)))
  journal.load(saved, replicas).any(noted => noted.note is :move(_))
}

// How many names each inode has.
fn name_counts() -> Map<Int, Int> {
  var counts = Map<Int, Int>()
  for found in here().walk("", _ => true) { counts.increment(found.stat.inode) }
  counts
}

// Chooses each ending at each change in turn. What people have done so far is safely on disk.
pub fn cut_short_anywhere(
  max_changes: Int = small_round_changes,
  patterns: Patterns = Patterns {},
) -> Cut {
  here().sync_tree()
  changes = each(0..=max_changes)
  cut = cut_short(changes, each(:disk_stops, :one_error, :power_cut(0), :power_cut(1)), patterns)
  if changes == max_changes { expect cut is :too_late }  // So no change was left out.
  cut
}
