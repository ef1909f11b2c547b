// Decides when to run a round, and reports what the rounds leave alone.
import tasks
import ./holds { Hold }
import ./replica { Replica }
import ./round
import ./scan
import ./sides { Both }

// How often `sync` tries again for files that are still changing.
const max_retries = 10

// Returns whether the folders are now as alike as they may be.
pub fn sync(replicas: Both<Replica>) -> Bool {
  var held = round.run(replicas).all
  for _ in 0..max_retries {
    if not held.any(hold => hold.reason is :changing) { break }
    if tasks.sleep(scan.settle_time) is not :woke { return false }
    held = round.run(replicas).all
  }

  for hold in held { report(hold, replicas) }
  not held.any(hold => hold.reason.is_unfinished())
}

fn report(hold: Hold, replicas: Both<Replica>) {
  place = replicas.on(hold.side).top.name_of(hold.path)
  match hold.reason {
    :restricted => Console.line("restricted: {place}")
    :special => Console.line("skipped: {place} isn't an ordinary file or folder")
    :changing => Log.line("alike: {place}: still changing")
    :failed(:busy) => Log.line("alike: {place}: in use, so it's left for later")
    :failed(failure) => Log.line("alike: {place}: {failure}")
  }
}
