// Compares the two sides path by path, and lists the steps that make them alike.
import ./holds { Holds }
import ./names
import ./outcome
import ./patterns { Patterns }
import ./replica { Occupant }
import ./sides { Both, Side, both }
import ./tree { Tree }
import ./verdict { Content, Digest, PathState }

// `expected` is what each side would have at a path if nobody had changed it.
pub data Comparison {
  trees: Both<Tree>,
  expected: Both<Map<Text, Content>>,
  replaced: Set<Text> = Set(),  // new folders that have the names of agreed ones
  made: Set<Text> = Set(),      // folders that this round has already carried, for a rename
  holds: Holds = Holds.new(),
}

pub type Action =
  | copy_file(Occupant)
  | make_folder
  | set_aside
  | remove_file(Digest)
  | remove_folder

// `side` is the one that the step changes.
pub data Step { side: Side, path: Text, action: Action }

// What the step deletes or overwrites.
pub spec fn Step.gives_up(self) -> Content {
  match @action {
    :remove_file(digest) | :copy_file(:outdated(digest)) => :file(digest)
    :remove_folder => :folder
    :copy_file(:nobody | :rival) | :make_folder | :set_aside => :absent
  }
}

// The files that these steps make versions of on one side.
pub fn paths_to_keep(steps: [Step], side: Side) -> List<Text> {
  steps
    .filter(step => step.side == side and step.action is :remove_file(_) | :copy_file(:outdated(_)))
    .map(step => copy step.path)
}

// Whether the other side has deleted this folder, but it holds ignored things on this one.
pub fn Comparison.is_staying(self, side: Side, path: Str) -> Bool {
  @expected.on(side).get(path) == :folder
    and @trees.on(side.other()).entries.get(path)?.is_folder != true
    and @trees.on(side).entries.get(path)?.is_folder == true
    and @trees.on(side).has_ignored_below(path)
}

// Whether a folder is staying, and has nothing left in it to delete.
pub fn Comparison.is_emptied(self, side: Side, path: Str) -> Bool {
  @is_staying(side, path) and @trees.on(side).below(path).all(inside => @is_staying(side, inside))
}

// The folders that a side is left with for their ignored things, once the steps have been taken.
pub fn Comparison.staying(self, side: Side) -> List<Text> {
  claim every path in result {
    @expected.on(side).get(path) == :folder and @trees.on(side).entries.get(path)?.is_folder == true
  }

  if @trees.on(side).ignored.is_empty() { return [] }
  @expected.on(side).keys().filter(path => @is_staying(side, path) and not @holds.covers(path))
}

// Whether both sides have these contents at a path that isn't held.
pub spec fn Comparison.is_alike(self, path: Text, content: Content) -> Bool {
  not path.is_empty()
    and not @holds.is_over(path)
    and @trees.left.has(path, content)
    and @trees.right.has(path, content)
}

// Whether one side has something at a path that the other doesn't.
spec fn Comparison.differs_at(self, path: Text) -> Bool {
  @trees.left.entries.is_valid() and @trees.right.entries.is_valid() and any content: Content {
    @trees.left.has(path, content) != @trees.right.has(path, content)
  }
}

spec fn has_step_at(steps: [Step], path: Text) -> Bool {
  any step in steps { step.path == path }
}

// A step may not touch a held path, and may only give up what its side would have there if nobody
// had changed it.
pub spec fn Comparison.allows(self, step: Step) -> Bool {
  not @holds.is_over(step.path)
    and (step.gives_up() is :absent or @expected.on(step.side).get(step.path) == step.gives_up())
}

// Removals come first and from the bottom up, so that a folder is empty and a name is free in time.
// Every file that isn't held has to have been read.
pub fn Comparison.steps(self, patterns: Patterns) -> List<Step> {
  claim every step in result { @allows(step) }

  // This holds whatever the scans and the renames have put in the trees.
  claim every step in result { not patterns.ignore(step.path) }

  // No difference is passed over, unless it's held or ignored, or is a folder that's staying.
  claim every path: Text {
    if @differs_at(path) and not @holds.is_over(path) and not patterns.ignore(path) {
      has_step_at(result, path) or @is_staying(:left, path) or @is_staying(:right, path)
    }
  }

  needed = both(side => @needed_folders(side))
  var removals = List<Step>(), additions = List<Step>()

  // A folder that's staying is only copied back if there's work in it too.
  paths = @free_paths().filter(path => {
    not patterns.ignore(path)
      and Side.all.all(side => not @is_staying(side, path) or needed.on(side).has(path))
  })

  for done, path in paths {
    invariant every step in removals + additions { @allows(step) }
    invariant every step in removals + additions { not patterns.ignore(step.path) }

    steps = steps_at(path, both(side => @state_at(side, path, needed.on(side))))
    prove if @differs_at(path) { not steps.is_empty() }
    for taken, step in steps {
      invariant every earlier in paths[..done] {
        if @differs_at(earlier) {
          has_step_at(removals, earlier) or has_step_at(additions, earlier)
        }
      }

      invariant taken == 0 or has_step_at(removals, path) or has_step_at(additions, path)
      invariant every earlier in removals + additions { @allows(earlier) }
      invariant every earlier in removals + additions { not patterns.ignore(earlier.path) }

      is_removal = step.action is :remove_file(_) | :remove_folder
      if is_removal { removals.push(step) } else { additions.push(step) }
    }
  }

  removals.reversed() + additions
}

fn Comparison.free_paths(self) -> List<Text> {
  claim every path in result { not @holds.is_over(path) }
  claim every path: Text {
    if @differs_at(path) and not @holds.is_over(path) { result.has(path) }
  }

  var paths = @trees.left.entries.keys() + @trees.right.entries.keys()
  prove every path: Text {
    if @trees.left.entries.is_valid() and @trees.left.entries.get(path) is not none {
      @trees.left.entries.keys().has(path)
    }
  }

  prove every path: Text {
    if @trees.right.entries.is_valid() and @trees.right.entries.get(path) is not none {
      @trees.right.entries.keys().has(path)
    }
  }

  paths.sort()
  paths.dedup()
  prove every path: Text {
    if @differs_at(path) { paths.has(path) }
  }

  paths.retain(path => not @holds.covers(path))
  paths
}

// The folders that can't be deleted, because something in them has changed or is held.
fn Comparison.needed_folders(self, side: Side) -> Set<Text> {
  var needed = @holds.all.map(hold => copy hold.path)
  for (path, entry) in @trees.on(side).entries.pairs() {
    if not @holds.covers(path) and @expected.on(side).get(path) != entry.content() {
      needed.push(path)
    }
  }

  var folders = Set<Text>()
  for path in needed {
    for above in names.lineage(names.parent(path)) { folders.add(above) }
  }

  folders
}

fn Comparison.state_at(self, side: Side, path: Str, needed_folders: Set<Text>) -> PathState {
  claim if @trees.on(side).entries.get(path) is some(entry) {
    entry.has(result.content)
  } else {
    result.content is :absent
  }

  // A file counts as changed exactly if it isn't what's expected. So does a folder, unless it's
  // needed.
  claim result.content is :absent
    or result.is_changed
      == (@expected.on(side).get(path) != result.content
        or (result.content is :folder and needed_folders.has(path)))

  entry = @trees.on(side).entries.get(path) else return PathState { content: :absent }
  content = entry.content()
  is_needed = entry.is_folder and needed_folders.has(path)
  is_changed = is_needed or @expected.on(side).get(path) != content
  PathState { content, is_changed, modified: entry.stamp.modified.moment() }
}

fn steps_at(path: Str, states: Both<PathState>) -> List<Step> {
  // Sides that are alike are left alone, whoever wrote them, and sides that differ never are.
  claim result.is_empty() == (states.left.content == states.right.content)

  // A step only gives up what nobody has changed, and it names exactly those contents.
  claim every step in result {
    ours = states.on(step.side)
    match step.action {
      :remove_file(digest) | :copy_file(:outdated(digest)) => {
        ours.content == :file(digest) and not ours.is_changed
      }
      :remove_folder => ours.content is :folder and not ours.is_changed
      :copy_file(:nobody | :rival) | :make_folder | :set_aside => true
    }
  }

  // Each step fits what it finds, and after the last the sides are alike.
  claim every step in result { step.path == path }
  claim outcome.of_steps(result, states) is some(end) and end.left == end.right

  // Work keeps its name, unless the other side has different work there. Then both
  // survive, one under the name and the other with a label. Nothing else that's changed gets a
  // label.
  claim every side: Side {
    (ours, theirs) = (states.on(side), states.on(side.other()))
    if ours.is_changed
        and ours.content is not :absent
        and outcome.of_steps(result, states) is some(end) {
      if theirs.is_changed and theirs.content is not :absent and theirs.content != ours.content {
        (end.left == ours.content and end.labeled == theirs.content)
          or (end.left == theirs.content and end.labeled == ours.content)
      } else {
        end.left == ours.content and end.labeled is :absent
      }
    }
  }

  // What one side has deleted and the other hasn't touched is gone from both.
  claim every side: Side {
    is_deleted = states.on(side).content is :absent and not states.on(side.other()).is_changed
    if is_deleted and outcome.of_steps(result, states) is some(end) {
      end.left is :absent and end.labeled is :absent
    }
  }

  (source, is_clash) = match verdict.decide(states) {
    :alike => return []
    :carry(from) => (from, false)
    :clash(winner) => (winner, true)
  }

  side = source.other()
  (wanted, present) = (states.on(source).content, states.on(side).content)
  actions(wanted, present, is_clash).map(action => Step { side, path, action })
}

table actions(wanted: Content, present: Content, is_clash: Bool) -> List<Action> {
  :absent  | :absent       | _     => []
  :absent  | :folder       | _     => [:remove_folder]
  :absent  | :file(digest) | _     => [:remove_file(digest)]
  :folder  | :absent       | _     => [:make_folder]
  :folder  | :folder       | _     => []
  :folder  | :file(digest) | false => [:remove_file(digest), :make_folder]
  :folder  | :file(_)      | true  => [:set_aside, :make_folder]
  :file(_) | :absent       | _     => [:copy_file(:nobody)]
  :file(_) | :folder       | _     => [:remove_folder, :copy_file(:nobody)]
  :file(_) | :file(digest) | false => [:copy_file(:outdated(digest))]
  :file(_) | :file(_)      | true  => [:copy_file(:rival)]
}
