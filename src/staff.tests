// What people do to the folders in tests, and what they then see there.
import io
import ./names

pub fn here() -> io.Folder { io.Folder.open_to_edit(".") }

pub fn make_folder(path: Str) { here().make_folders(path) }

// Saves a file as most editors do, by renaming a new one over it.
pub fn save(path: Str, text: Str) {
  if path.contains("/") { make_folder(names.parent(path)) }
  here().save(path, text)
}
