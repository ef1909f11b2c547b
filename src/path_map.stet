// Maps old paths to new ones. All of its renames take effect together, so that one name can pass
// from one thing to another.
import ./names

// Whatever is at or below a key goes with it, unless it's at or below a longer one.
pub data PathMap { targets: Map<Text, Text> = Map() }

// Each pair is where a thing was, and where it is now.
pub fn PathMap.of(take pairs: List<(Text, Text)>) -> PathMap {
  pairs.sort()  // This puts each folder before its contents.
  var paths = PathMap {}
  for (was, now) in pairs {
    if paths.apply(was) != now { paths.targets[was] = now }
  }

  paths
}

pub fn PathMap.apply(self, path: Str) -> Text {
  if @targets.is_empty() { return path }
  from = names.lineage(path).last_where(above => @targets.has(above)) else return path
  names.moved(path, from, @targets[from])
}
