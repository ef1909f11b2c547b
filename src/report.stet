// Words the lines that more than one command prints.
import ./holds { Hold }
import ./names
import ./replica { Replica }
import ./sides { Both }

// Says why a round left a path alone.
pub fn held(hold: Hold, replicas: Both<Replica>) {
  place = replicas.on(hold.side).top.name_of(hold.path)
  match hold.reason {
    :restricted => Console.line("restricted: {place}")
    :linked => Console.line("skipped: {place} may have another name in a restricted folder")
    :special => Console.line("skipped: {place} isn't an ordinary file or folder")
    :reserved => Console.line("skipped: {place} has a reserved name")
    :output => Console.line("skipped: {place} is this program's output")
    :changing => Log.line("alike: {place}: still changing")
    :failed(:busy) => Log.line("alike: {place}: in use, so it's left for later")
    :failed(failure) => Log.line("alike: {place}: {failure}")
  }
}

// Says that the file at `path` has lost its name, and is now called `labeled`.
pub fn clash(replica: Replica, path: Str, labeled: Str) {
  new_path = names.join(names.parent(path), labeled)
  Console.line("clash: {path} from {replica.label} is kept as {new_path}")
}
