// Runs a round whenever the kernel reports a change. An event only says that it's time to look, so
// one that's lost, repeated or caused by the watcher itself does no harm.
import file_details
import file_watch
import io
import queue
import system
import tasks
import unix
import ./holds { Hold }
import ./names
import ./patterns { Patterns }
import ./replica { Replica }
import ./report
import ./round
import ./scan
import ./sides { Both, Side }
import ./spares

// Slightly longer than a change takes to settle.
const quiet_time = scan.settle_time + 50ms

// Folders that are never quiet still get a round this often.
const max_batch_time = 5s

// The kernel doesn't report what another machine writes to a network disk.
const rescan_time = 1m

// Runs until the task is canceled. Fails if either folder goes away, or can't be watched.
pub fn watch(paths: Both<Path>, replicas: Both<Replica>, patterns: Patterns) {
  _ = queue.Queue<()>.new(1).with_handle(
    bell => tasks.all(
      () => run_rounds(
        paths,
        replicas,
        patterns,
        limit => tasks.limit_waits(limit, () => queue.pop(bell)) is :ok(_),
      ),
      () => listen(paths.left, replicas.left, () => { _ = queue.try_put(bell, ()) }),
      () => listen(paths.right, replicas.right, () => { _ = queue.try_put(bell, ()) }),
    )
  )
}

fn listen(top: Path, replica: Replica, ring: fn()) {
  var changes = file_watch.watch_tree(top, [names.record_folder])
  ring()  // The first round may have begun before the watch did.
  while changes.next() is some(batch) {
    if batch.any(change => change.kind is :watch_ended) { fail io.error(top, :missing) }
    if batch.any(change => is_worth_a_round(change, replica)) { ring() }
  }
}

// Otherwise the draft of a copy that keeps failing would start round after round, and so would a
// line that each round prints.
fn is_worth_a_round(change: unix.Change, replica: Replica) -> Bool {
  path = system.decode_file_name(change.name)
  if spares.is_temporary(names.last(path)) { return false }
  written = file_details.metadata_in(replica.top, path) catch _ { return true }
  not (written is some(file) and replica.output.goes_to(file))
}

fn run_rounds(
  paths: Both<Path>,
  replicas: Both<Replica>,
  patterns: Patterns,
  rings_within: fn(Duration) -> Bool,
) {
  var reported = Reported {}, retry_time = scan.settle_time
  while not tasks.is_canceled() {
    for side in Side.all { check_in_place(paths.on(side), replicas.on(side)) }
    is_finished = reported.run_round(replicas, patterns)
    if rings_within(if is_finished { rescan_time } else { retry_time }) {
      deadline = Clock.monotonic() + max_batch_time
      while Clock.monotonic() < deadline and rings_within(quiet_time) {}
      retry_time = scan.settle_time
    } else {
      retry_time = if is_finished { scan.settle_time } else { min(retry_time * 2, rescan_time) }
    }
  }
}

// The kernel doesn't always say when a path has come to mean another folder.
fn check_in_place(path: Path, opened: Replica) {
  is_same = io.stat(path) is some(named) and opened.top.stat()?.is_same_file(named) == true
  if not is_same { fail io.error(path, :missing) }
}

// What the last round complained of, so that a lasting trouble is only reported once.
type Reported { held: Set<Hold> = Set(), failure: io.Error? = none }

// Returns whether the round left nothing to try again.
fn Reported.run_round(edit self, replicas: Both<Replica>, patterns: Patterns) -> Bool {
  held = round.run(replicas, patterns).all catch e {
    if @failure != e and not tasks.is_canceled() { Log.line("alike: {e}") }
    @failure = e
    return false
  }

  for hold in held {
    if hold.reason is not :changing and not @held.has(hold) { report.held(hold, replicas) }
  }

  self = Reported { held }
  not held.any(hold => hold.reason.is_unfinished())
}
