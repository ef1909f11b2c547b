// alike watch FOLDER OTHER [--ignore PATTERN]...
// alike sync FOLDER OTHER [--ignore PATTERN]...
// alike history FOLDER OTHER [PATH] [--times]
// alike restore FOLDER OTHER RANGE
// alike forget FOLDER OTHER RANGE
//
// Keeps two folders alike, without discarding anyone's work.
import cli
import io
import sockets
import tasks
import unix
import ./folders
import ./forget
import ./history
import ./journal
import ./marks
import ./names
import ./once
import ./output { Output }
import ./patterns { Patterns }
import ./ranges { Range }
import ./record
import ./renames
import ./replica { Replica }
import ./restore
import ./round
import ./scan
import ./sides { Both }
import ./spares
import ./versions { Store }
import ./watcher
import ./upkeep

// Keeps two folders alike. A folder that holds a file named .restricted stays where it is.
type Command =
  | watch(folder: cli.File, other: cli.File, Ignoring)  // keep the folders alike until stopped
  | sync(folder: cli.File, other: cli.File, Ignoring)   // make the folders alike, and exit
  // list the versions that are kept of deleted and replaced files
  | history(folder: cli.File, other: cli.File, path: Text?, Listing)
  // put back a version, or a range such as 3-250
  | restore(folder: cli.File, other: cli.File, range: Range)
  // remove a version, or a range such as 3-250, for good
  | forget(folder: cli.File, other: cli.File, range: Range)

data Ignoring {
  // leave alone whatever has such a name, where * stands for any characters
  ignore: List<cli.AnyText>,
}
  where ignore.all(given => patterns.is_pattern(given.text())),
    "a pattern can't be empty or have a /"

Ignoring is cli.Cli { ignore as "--ignore PATTERN" }

fn Ignoring.patterns(self) -> Patterns {
  Patterns { all: @ignore.map(given => patterns.Pattern(given.text())) }
}

data Listing {
  times: Bool,  // show when each was kept, in UTC
}

Command is cli.Cli

// Whatever changes a person's files is one of these methods of Replica, which all look for markers
// first, or is the tidying of an unmarked folder. The rest only touch the watcher's own files.
claim never uses files except [
  files.read,
  io.Folder.open_to_edit,
  io.Folder.lock,
  io.Folder.sync,
  io.Folder.sync_all,
  unix.FileControl.sync_filesystem,
  record.prepare,
  record.save_both,
  record.Record.save,
  journal.Journal.write,
  journal.Journal.clear,
  marks.stage,
  marks.clear,
  spares.tidy,
  Store.prepare,
  Store.revise,
  Store.remove,
  Store.finish_removing,
  Replica.copy_from,
  Replica.restore,
  Replica.remove_file,
  Replica.set_aside,
  Replica.draft_folder,
  Replica.make_folder,
  Replica.discard,
  Replica.remove_empty_folder,
  Replica.rename,
  Replica.mark,
]

// So the claims on `take_step` and on its callers cover every copy and deletion.
claim never uses Replica.copy_from except [round.Round.take_step]
claim never uses Replica.remove_file except [round.Round.take_step]
claim never uses Replica.remove_empty_folder except [round.Round.take_step]
claim never uses Replica.make_folder except [folders.make]
claim never uses folders.make except [round.Round.make_folders, renames.Renames.make]
claim never uses round.Round.make_folders except [round.run]
claim never uses round.Round.take_step except [round.run]
claim never uses Replica.rename except [renames.Renames.make]
claim never uses Replica.restore except [restore.restore_one]
claim never uses Store.remove except [forget.forget, upkeep.drop_expired]
claim never uses spares.tidy except [scan.Scan.add_folder]

const unfinished = 1
const cannot_start = 2

// Time enough to finish one change and save the records.
const shutdown_grace = 10s

fn open(left: Path, right: Path, own: Output) -> Both<Replica> {
  (left_place, right_place) = (io.real_path(left), io.real_path(right))
  Both {
    left: Replica {
      side: :left,
      top: io.Folder.open_to_edit(left),
      label: names.label(left_place, right_place),
      output: own,
    },
    right: Replica {
      side: :right,
      top: io.Folder.open_to_edit(right),
      label: names.label(right_place, left_place),
      output: own,
    },
  }
}

// Runs `work` with both folders open. It returns the exit code.
fn with_folders(left: Path, right: Path, work: fn(Both<Replica>) -> u8 fails io.Error) -> u8 {
  replicas = open(left, right, Output.find())
  if io.is_within(left, right) or io.is_within(right, left) {
    return io.report(cannot_start, "alike: neither folder may be the other, or be inside it")
  }

  work(replicas) catch e {
    // A signal also makes file calls fail, which isn't worth reporting.
    if not tasks.is_canceled() { Log.line("alike: {e}") }
    unfinished
  }
}

// Runs `work` unless something else is running rounds on either folder. It returns whether it
// finished.
fn run_rounds(left: Path, right: Path, work: fn(Both<Replica>) -> Bool fails io.Error) -> u8 {
  with_folders(left, right, replicas => {
    _locks = sides.both(side => replicas.on(side).top.lock(0s)) catch e {
      if e.reason is not :busy { return io.report(cannot_start, "alike: {e}") }
      return io.report(cannot_start, "alike: another alike is using {e.path}")
    }

    if work(replicas) { 0 } else { unfinished }
  })
}

fn report_empty(range: Range) -> u8 { io.report(cannot_start, "alike: there's no version {range}") }

fn run(command: Command) -> u8 {
  match command {
    :watch(left, right, ignoring) => run_rounds(left.path(), right.path(), replicas => {
      watcher.watch(Both { left: left.path(), right: right.path() }, replicas, ignoring.patterns())
      true
    })
    :sync(left, right, ignoring) => run_rounds(left.path(), right.path(), replicas => {
      once.sync(replicas, ignoring.patterns())
    })
    :history(left, right, path, listing) => with_folders(left.path(), right.path(), replicas => {
      history.show(replicas, path else "", listing.times)
      0
    })
    :restore(left, right, range) => with_folders(left.path(), right.path(), replicas => {
      is_complete = restore.restore(replicas, range) catch ranges.Empty(_) {
        return report_empty(range)
      }

      if is_complete { 0 } else { unfinished }
    })
    :forget(left, right, range) => with_folders(left.path(), right.path(), replicas => {
      forget.forget(replicas, range) catch ranges.Empty(_) { return report_empty(range) }
      0
    })
  }
}

fn main() -> u8 {
  command = cli.read<Command>("alike") catch e { return cli.report(e) }
  (exit_code, received) = sockets.until_signal([:int, :term, :hup], shutdown_grace, () => {
    run(command) catch e { io.report(cannot_start, "alike: {e}") }
  })

  if received is some(signal) { Signals.exit_with_signal(signal) }
  exit_code
}
