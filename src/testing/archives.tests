// Backs a side up, record and all, and puts the backup back.
import file_details
import system { FileTime }
import tasks
import ../names
import ./staff { here }

// `bytes` is none for a folder.
pub data Archived { path: Text, bytes: List<u8>?, modified: FileTime }

pub data Backup { things: List<Archived> = [] }

pub fn back_up(top: Str, misses: fn(Str) -> Bool) -> Backup {
  things = here().walk(top, below => not misses(below)).filter_map(found => {
    if misses(found.name) { return none }
    path = "{top}/{found.name}"
    bytes: List<u8>? = if found.stat.kind is :file { here().read(path) } else { none }
    Archived { path, bytes, modified: found.stat.modified }
  })

  Backup { things }
}

// As tar does, it makes each file anew, with its old time.
pub fn Backup.unpack(self) {
  _ = tasks.sleep(10ms)
  for thing in @things {
    bytes = thing.bytes else {
      staff.make_folder(thing.path)
      continue
    }

    here().remove(thing.path)
    here().create_new(thing.path, none).add(bytes)
    file_details.set_metadata(here(), thing.path, modified: thing.modified)
  }
}

// Unlike `unpack`, this takes no pause, gives each file the present time and makes no empty folder.
pub fn Backup.copy_files_back(self) {
  for thing in @things {
    bytes = thing.bytes else continue
    staff.make_folder(names.parent(thing.path))
    here().save(thing.path, bytes)
  }
}
