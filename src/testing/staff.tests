// What people do to the folders in tests, and what they then see there.
import file_details
import io
import tasks
import time
import ../holds { Holds }
import ../names
import ../patterns { Patterns }
import ../ranges { Range }
import ../record
import ../replica { Replica }
import ../restore
import ../round
import ../sides { Both, both }
import ../versions { Store }

pub type Room = studio | gallery

pub fn here() -> io.Folder { io.Folder.open_to_edit(".") }

pub fn make_folder(path: Str) { here().make_folders(path) }

// Saves a file as most editors do, by renaming a new one over it.
pub fn save(path: Str, text: Str) {
  if path.contains("/") { make_folder(names.parent(path)) }
  here().save(path, text)
}

// Saves a file as `echo text > path` does, so that it keeps its inode.
pub fn write_in_place(path: Str, text: Str) {
  make_folder(names.parent(path))
  file = here().open_to_write(path)
  file.resize(0)
  file.write_at(0, text)
}

// Lists all that's below a folder but the record: "path=text" for a file, and "path/" for an empty
// folder. The date is left out of labels.
pub fn contents(top: Str) -> List<Text> {
  found = here().walk(top, below => below != names.record_folder)
  found.filter_map(entry => {
    path = names.join(top, entry.name)
    shown = entry.name.replace(" {time.date(Clock.now())}", "")
    match entry.stat.kind {
      :file => "{shown}={here().read_text(path)}"
      :folder if entry.name == names.record_folder or not here().list_names(path).is_empty() => none
      :folder => "{shown}/"
      else => "{shown}@"
    }
  })
}

// The paths of all that's below a folder but the record, each starting with `top`.
pub fn paths(top: Str) -> List<Text> {
  found = here().walk(top, below => below != names.record_folder)
  found.filter(entry => entry.name != names.record_folder).map(entry => names.join(top, entry.name))
}

pub fn rename(from: Str, to: Str) {
  make_folder(names.parent(to))
  here().rename(from, to)
}

pub fn link(from: Str, to: Str) {
  make_folder(names.parent(to))
  file_details.make_hard_link_in(here(), from, to)
}

pub fn delete(path: Str) { here().remove_tree(path) }

pub fn replicas() -> Both<Replica> {
  both(side => {
    label = if side is :left { "studio" } else { "gallery" }
    make_folder(label)
    Replica { side, top: here().subfolder(label), label }
  })
}

// Runs `work` with the versions of these folders, as a round does.
pub fn with_store<R: Owned>(work: fn(edit Store) -> R fails io.Error) -> R {
  folders = replicas()
  _ = record.prepare(folders)
  var store = Store.new(folders)
  work(edit store)
}

// Runs a round without waiting for the latest changes to settle.
pub fn run_round_at_once(patterns: Patterns = Patterns {}) -> Holds {
  round.run(replicas(), patterns)
}

pub fn run_round(patterns: Patterns = Patterns {}) -> Holds {
  _ = tasks.sleep(5s)
  held = run_round_at_once(patterns)
  _ = tasks.sleep(10ms)  // Nobody's next file is created at the same instant as the round's last.
  held
}

// Runs rounds until nothing is waiting. The second carries any labeled copies.
pub fn catch_up(patterns: Patterns = Patterns {}) {
  for _ in 0..3 {
    if not run_round(patterns).all.any(hold => hold.reason is :changing) { return }
  }

  panic("the folders never came to rest")
}

// Gives both sides these files, each holding "old".
pub fn share(files: [Str]) {
  for path in files { save("studio/{path}", "old") }
  catch_up()
}

// Catches up, and returns what both sides then hold.
pub fn outcome() -> List<Text> {
  catch_up()
  expect contents("studio") == contents("gallery")
  contents("studio")
}

// Restores these versions, and returns whether none was refused.
pub fn put_back(first: Size, last: Size) -> Bool {
  _ = tasks.sleep(10ms)
  restore.restore(replicas(), Range { first, last })
}

// Lists the versions, as "1 deleted studio/path=text".
pub fn list_versions() -> List<Text> {
  folders = replicas()
  var store = Store.new(folders)
  store.list().map(listed => {
    (version, replica) = (listed.version, folders.on(listed.version.side))
    text = replica.top.read_text(version.file())
    "{version.number} {version.kind} {replica.label}/{listed.path}={text}"
  })
}
