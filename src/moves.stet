// Several renames that take effect together, so that one name can pass from one thing to another.
import ./names

// Whatever is at or below a key goes with it, unless it's at or below a longer one.
pub data Moves { targets: Map<Text, Text> = Map() }

// Each pair is where a thing was, and where it is now.
pub fn Moves.of(take pairs: List<(Text, Text)>) -> Moves {
  pairs.sort()  // This puts each folder before its contents.
  var moves = Moves {}
  for (was, now) in pairs {
    if moves.apply(was) != now { moves.targets[was] = now }
  }

  moves
}

pub fn Moves.apply(self, path: Str) -> Text {
  if @targets.is_empty() { return path }
  from = names.lineage(path).last_where(above => @targets.has(above)) else return path
  names.moved(path, from, @targets[from])
}
