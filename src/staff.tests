// What people do to the folders in tests, and what they then see there.
import io
import time
import ./names

pub fn here() -> io.Folder { io.Folder.open_to_edit(".") }

pub fn make_folder(path: Str) { here().make_folders(path) }

// Saves a file as most editors do, by renaming a new one over it.
pub fn save(path: Str, text: Str) {
  if path.contains("/") { make_folder(names.parent(path)) }
  here().save(path, text)
}

// Lists all that's below a folder but the record: "path=text" for a file, and "path/" for an empty
// folder. The date is left out of labels.
pub fn contents(top: Str) -> List<Text> {
  found = here().walk(top, below => below != names.record_folder)
  found.filter_map(entry => {
    path = names.join(top, entry.name)
    shown = entry.name.replace(" {time.date(Clock.now())}", "")
    match entry.stat.kind {
      :file => "{shown}={here().read_text(path)}"
      :folder if entry.name == names.record_folder or not here().list_names(path).is_empty() => none
      :folder => "{shown}/"
      else => "{shown}@"
    }
  })
}
