// Takes the steps that a round has planned. Each change to the disk is also made in that side's
// tree, so that the trees end up as what the round has to record.
part of round

// Returns the paths that it may have changed.
fn Round.take_steps(edit self, steps: [Step]) -> Set<Text> {
  claim before Round.take_step(_, step) { steps.has(step) }
  claim before Round.make_folders(_, rest) {
    every step in rest { steps.has(step) }
  }

  var reached = Set<Text>()
  for index, step in steps {
    if not tasks.is_canceled() and @can_make_folder(step) { @make_folders(steps[index..]) }
    occupant: Entry? = @comparison.trees.on(step.side).entries.get(step.path)
    if step.action is :make_folder and occupant?.is_folder == true { reached.add(step.path) }
    if @comparison.holds.covers(step.path) { continue }
    if tasks.is_canceled() {
      @comparison.holds.add(step.side, step.path, :changing)
      continue
    }

    @take_step(step) catch e {
      @comparison.holds.add(step.side, step.path, Reason.of(e.reason))
      if @has_changed_nothing(step, occupant) { continue }
    }

    reached.add(step.path)
  }

  reached
}

// Whether a step that failed is known to have left its path alone. `occupant` is what was there.
fn Round.has_changed_nothing(self, step: Step, occupant: Entry?) -> Bool {
  Step { side, path, action } = step
  if action is :copy_file(_) and not @journal.is_unconfirmed(side, path) { return true }
  (@replicas.on(side).top.stat(path)?.inode == occupant?.stamp.inode) catch _ { false }
}

// Whether this step has a folder to make, and nothing has to happen first.
fn Round.can_make_folder(self, step: Step) -> Bool {
  entries = @comparison.trees.on(step.side).entries
  step.action is :make_folder
    and not entries.has(step.path)
    and entries.get(names.parent(step.path))?.is_folder == true
    and not @comparison.holds.covers(step.path)
}

// Makes these steps' folders ahead of their turns, a level at a time.
fn Round.make_folders(edit self, steps: [Step]) {
  claim before folders.make(_, wanted, _, _) {
    every folder in wanted {
      any step in steps { step.path == folder.path }
    }
  }

  levels = steps.filter(step => step.action is :make_folder).group_by(step => step.path.count("/"))
  for depth in levels.keys().sorted() {
    for side in Side.all {
      due = levels[depth].filter(step => step.side == side and @can_make_folder(step))
      wanted = due.map(step => Wanted {
        path: step.path,
        key: @key_at(step.path),
        like: step.path,
        original: @comparison.trees.on(side.other()).entry(step.path),
      })

      batch = folders.make(side, wanted, edit @journal, @replicas)
      for path, entry in batch.made { _ = @comparison.trees.on(side).entries.put(path, entry) }
      for path, failure in batch.failures { @comparison.holds.add(side, path, Reason.of(failure)) }
    }
  }
}

spec fn is_aimed_at(step: Step, target: Replica, path: Str, replicas: Both<Replica>) -> Bool {
  identical(target, replicas.on(step.side)) and path == step.path
}

fn Round.take_step(edit self, step: Step) {
  // It copies or deletes just what the step says.
  claim before Replica.copy_from(target, source, path, _, occupant, _, _) {
    is_aimed_at(step, target, path, old @replicas)
      and identical(source, (old @replicas).on(step.side.other()))
      and step.action == :copy_file(occupant)
  }

  claim before Replica.remove_file(target, path, digest, _) {
    is_aimed_at(step, target, path, old @replicas) and step.action == :remove_file(digest)
  }

  claim before Replica.remove_empty_folder(target, path) {
    is_aimed_at(step, target, path, old @replicas) and step.action is :remove_folder
  }

  // A copy is in the journal before it gets its name.
  claim before Replica.publish { Journal.note_arrivals returned _ }

  // A copy is noted in its side's tree, which is how it comes to be recorded.
  claim if succeeds
      and step.action is :copy_file(_)
      and (old @comparison.trees).on(step.side).entries.is_valid() {
    any Replica.copy_from(target, _, path, _, _, _, _) returned copied {
      identical(target, @replicas.on(step.side))
        and path == step.path
        and @comparison.trees.on(step.side).entries.get(path) == copied.entry
    }
  }

  Step { side, path, action } = step
  (target, source) = (@replicas.on(side), @replicas.on(side.other()))
  var written: Entry? = none, labeled: Text? = none
  match action {
    :copy_file(occupant) => {
      (seen, key) = (@comparison.trees.on(side.other()).entry(path), @key_at(path))
      copied = target.copy_from(source, path, seen.stamp, occupant, edit @store, made => {
        @journal.note_arrivals(side, [(path, Arrival(key, seen, made))])
      })

      (written, labeled) = (copied.entry, copied.labeled)
    }
    :make_folder => written = @comparison.trees.on(side).entry(path)  // `make_folders` has made it.
    :set_aside => labeled = target.set_aside(path)
    :remove_file(digest) => target.remove_file(path, digest, edit @store)
    :remove_folder => {
      // An earlier step may have failed to empty it.
      if not @comparison.trees.on(side).below(path).is_empty() {
        fail target.top.error(path, :not_empty)
      }

      target.remove_empty_folder(path)
    }
  }

  if written is not none { @journal.confirm(side, path) }
  edit entries = @comparison.trees.on(side).entries
  _ = if written is some(entry) { entries.put(path, entry) } else { entries.remove(path) }
  if labeled is some(name) { @note_clash(side, path, name) }
  if written is not none {
    Console.line("copied {path} to {target.label}")
  } else if labeled is none {
    Console.line("deleted {path} in {target.label}")
  }
}

// What the journal calls a copy at this path.
fn Round.key_at(self, path: Str) -> Text {
  @journal.new_key(path, above => {
    origin = @trails.left.origin(above)
    if origin == @trails.right.origin(above) { origin } else { none }
  })
}

// A file can only cross with a label if the other side has a folder of its name that's restricted,
// or stays for ignored things.
fn Round.make_way(edit self) {
  for side in Side.all {
    restricted =
      @comparison.trees.on(side.other()).skipped.filter((_, reason) => reason is :restricted)
    for path in restricted.keys() + @comparison.staying(side.other()) {
      entry = @comparison.trees.on(side).entries.get(path) else continue
      if entry.is_folder or not entry.is_settled { continue }
      @note_clash(side, path, @replicas.on(side).set_aside(path)) catch e {
        @comparison.holds.add(side, path, Reason.of(e.reason))
      }
    }
  }
}

// The next round finds the labeled copy, and carries it like any new file.
fn Round.note_clash(edit self, side: Side, path: Str, labeled: Str) {
  @comparison.holds.add(side, names.join(names.parent(path), labeled), :changing)
  report.clash(@replicas.on(side), path, labeled)
}
