// A hard link can give a restricted file a second name outside its folder. It's still the same
// file, so what's written to it in there mustn't cross under that name either.
import io
import unix
import ./tree { Tree }

data FileId { device: Int, inode: Int }

// `count` is how many names the file has, and `paths` are the ones that the scan saw.
data Linked { count: Int, paths: List<Text> = [] }

// The files with several names that a scan has met.
pub type Links { files: Map<FileId, Linked> }

pub fn Links.new() -> Links { Links { files: Map() } }

pub fn Links.note(edit self, path: Str, metadata: unix.Metadata) {
  unix.Metadata { device, inode, links, .. } = metadata
  if links > 1 {
    @files.get_or_insert(FileId { device, inode }, Linked { count: links }).paths.push(path)
  }
}

// The paths of the files that have a name in a restricted folder, or may have.
pub fn Links.restricted_paths(self, top: io.Folder, found: Tree) -> List<Text> {
  suspects = @files.filter((_, file) => file.paths.size < file.count)
  if suspects.is_empty() { return [] }
  restricted = restricted_files(top, found)
  suspects
    .filter((id, _) => restricted?.has(id) != false)
    .values()
    .flat_map(file => copy file.paths)
}

// Returns none if some folder can't be searched.
fn restricted_files(top: io.Folder, found: Tree) -> Set<FileId>? {
  var ids = Set<FileId>()
  for (path, reason) in found.left_out() {
    if reason.is_unfinished() { return none }
    if reason is not :restricted { continue }
    inside = top.walk(path, _ => true) catch _ { return none }
    for entry in inside {
      ids.add(FileId { device: entry.stat.device, inode: entry.stat.inode })
    }
  }

  ids
}
