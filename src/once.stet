// Catches up once, without watching.
import tasks
import ./patterns { Patterns }
import ./replica { Replica }
import ./report
import ./round
import ./scan
import ./sides { Both }

// How often `sync` tries again for files that are still changing.
const max_retries = 10

// Returns whether the folders are now as alike as they may be.
pub fn sync(replicas: Both<Replica>, patterns: Patterns) -> Bool {
  var held = round.run(replicas, patterns).all
  for _ in 0..max_retries {
    if not held.any(hold => hold.reason is :changing) { break }
    if tasks.sleep(scan.settle_time) is not :woke { return false }
    held = round.run(replicas, patterns).all
  }

  for hold in held { report.held(hold, replicas) }
  not held.any(hold => hold.reason.is_unfinished())
}
