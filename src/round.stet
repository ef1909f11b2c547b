// One round: scan both sides, carry what has changed, and record what they then agree on.
//
// A round never asks who made a change, only whether contents differ from the record. That's how
// echoes are recognized: the watcher's own writes are in the record before it looks again, or if
// the round was cut off, in the journal.
part steps

import io
import tasks
import ./agreement { Agreement }
import ./folders { Wanted }
import ./holds { Hold, Holds, Reason }
import ./journal { Arrival, Journal, Noted }
import ./marks
import ./names
import ./patterns { Patterns }
import ./plan { Comparison, Step }
import ./record { Record }
import ./record_files { RecordFiles }
import ./recovery { Recovered }
import ./renames
import ./replica { Replica }
import ./report
import ./scan
import ./sides { Both, Side, both }
import ./trail { Trail }
import ./tree { Entry, Tree }
import ./upkeep
import ./verdict { Content }
import ./versions { Store }
import ./waiting { Activity }

// What a round has found, before it carries anything.
type Outset {
  replicas: read Both<Replica>,
  trees: Both<Tree>,
  activity: Activity,
  agreed: Both<Record>,
  journal: Journal,
  store: Store,
}

// What a round works with, once it has carried the renames.
type Round {
  replicas: read Both<Replica>,
  last: Agreement,
  comparison: Comparison,
  activity: Activity,
  trails: Both<Trail>,
  postponed: Map<Text, Reason>,  // by origin, the renames that are left for a later round
  journal: Journal,
  store: Store,
}

// Whether this call has loaded these contents from both sides' records, or from the journal.
spec fn was_on_record(content: Content, replicas: Both<Replica>) -> Bool {
  (any journal.load(_, _) returned notes { journal.has_copy_of(notes, content) })
    or every side: Side {
      any record.load(loaded) returned saved {
        identical(loaded, replicas.on(side)) and saved.has_anywhere(content)
      }
    }
}

// Returns what it had to leave alone. A failure at one path only holds that path.
pub fn run(replicas: Both<Replica>, patterns: Patterns) -> Holds {
  // Nothing is copied, made or deleted in a folder that either side's scan found restricted.
  claim before Round.take_step(_, step) {
    every side: Side {
      any scan.scan(scanned, _, _, _, _) returned found {
        identical(scanned, replicas.on(side)) and not found.restricts(step.path)
      }
    }
  }

  claim before Round.make_folders(_, steps) {
    every step in steps {
      every side: Side {
        any scan.scan(scanned, _, _, _, _) returned found {
          identical(scanned, replicas.on(side)) and not found.restricts(step.path)
        }
      }
    }
  }

  // Nothing that's ignored is copied, overwritten or deleted, and no folder is made with such a
  // path.
  claim before Round.take_step(_, step) { not patterns.ignore(step.path) }
  claim before Round.make_folders(_, steps) {
    every step in steps { not patterns.ignore(step.path) }
  }

  // Nothing is deleted or overwritten unless both sides' saved records have those very contents, or
  // the journal says that the watcher was copying them.
  claim before Round.take_step(_, step) {
    step.gives_up() is :absent or was_on_record(step.gives_up(), replicas)
  }

  // A round only succeeds if it has recorded its work.
  claim if succeeds { Agreement.renew returned _ }

  _turn = record.take_turn(replicas)
  began = Clock.now()
  var round = look(replicas, patterns, began).carry_renames()
  round.carry_marks()
  round.tend_versions(began)
  steps = round.plan(patterns)
  round.review_seals()
  round.announce(steps)
  reached = round.take_steps(steps)
  round.retract(reached)
  round.make_way()
  round.finish()
}

// Reads the records, the journal and both sides.
fn look(replicas: Both<Replica>, patterns: Patterns, began: Moment) -> Outset {
  claim if succeeds {
    every side: Side {
      any scan.scan(scanned, _, _, _, _) returned found {
        identical(scanned, replicas.on(side)) and identical(found, result.trees.on(side))
      }
    }
  }

  claim if succeeds {
    every side: Side {
      every content: Content {
        if result.agreed.on(side).has_anywhere(content) { was_on_record(content, replicas) }
      }
    }
  }

  stamps = record.prepare(replicas)
  saved = both(side => record.load(replicas.on(side)))
  notes = journal.load(saved, replicas)
  var store = Store.new(replicas)
  trees = both(side => {
    scan.scan(replicas.on(side), began, edit store, saved.on(side).known_files(), patterns)
  })

  Recovered { agreed, keys, unconfirmed } = recover(saved, notes, trees, patterns, replicas)
  Outset {
    replicas,
    activity: Activity.survey(trees, agreed, replicas, began),
    trees,
    agreed,
    journal: Journal.new(replicas, RecordFiles.new(replicas, saved, stamps, keys), unconfirmed),
    store,
  }
}

// Works out what the sides agree on, after whatever the rounds that were cut off have done.
fn recover(
  saved: Both<Record>,
  notes: [Noted],
  trees: Both<Tree>,
  patterns: Patterns,
  replicas: Both<Replica>,
) -> Recovered {
  claim if succeeds {
    every side: Side {
      every content: Content {
        if result.agreed.on(side).has_anywhere(content) {
          journal.has_copy_of(notes, content)
            or (saved.left.has_anywhere(content) and saved.right.has_anywhere(content))
        }
      }
    }
  }

  matching = both(side => saved.on(side).agreed_with(saved.on(side.other())))
  var recovered = recovery.recover(matching, notes, trees)
  marks.forget_marked(edit recovered.agreed, replicas)
  recovered.forget_ignored(patterns)
  recovered
}

// Renames come first, since the sides can only be compared path by path once those are carried.
fn Outset.carry_renames(take self) -> Round {
  claim every side: Side {
    result.comparison.trees.on(side).keeps_restricted((old @trees).on(side))
  }

  claim every side: Side {
    every _, content in result.comparison.expected.on(side) {
      (old @agreed).on(side).has_anywhere(content)
    }
  }

  trails = both(side => Trail.new(@agreed.on(side).entries, @trees.on(side)))
  filling = both(side => @activity.filling_folders(side, @trees.on(side), trails.on(side)))
  renamed = renames.carry(@replicas, take @trees, trails, filling, edit @journal)
  whereabouts = trail.whereabouts(renamed.trails, @agreed.left.entries.keys())
  last = Agreement { agreed: take @agreed, whereabouts }
  expected = both(side => last.expected(side, renamed.trees.on(side)))
  replaced = last.replaced_folders(renamed.trees)
  Round {
    replicas: @replicas,
    last,
    comparison: Comparison {
      trees: take renamed.trees,
      expected,
      replaced,
      made: take renamed.made,
    },
    activity: take @activity,
    trails: take renamed.trails,
    postponed: take renamed.postponed,
    journal: take @journal,
    store: take @store,
  }
}

fn Round.carry_marks(edit self) {
  for side in Side.all {
    marks.carry(
      side,
      edit @last,
      @comparison.trees,
      edit @comparison.holds,
      edit @journal.records,
      @replicas.on(side),
    )
  }
}

// Drops the versions that have expired, and has the rest follow the renames.
fn Round.tend_versions(edit self, now: Moment) {
  for side in Side.all {
    upkeep.drop_expired(@replicas.on(side), now, edit @store) catch e { @hold_versions(side, e) }
  }

  // If this fails, the round isn't recorded, so the next one finds those renames in the journal.
  upkeep.follow_renames(@last.whereabouts, edit @journal.records, edit @store, @replicas)
}

// Such a failure doesn't stop the round, and the next one tries again.
fn Round.hold_versions(edit self, side: Side, failure: io.Error) {
  @comparison.holds.add(side, names.versions_folder, Reason.of(failure.reason))
}

fn Round.plan(edit self, patterns: Patterns) -> List<Step> {
  claim if succeeds {
    every step in result {
      not patterns.ignore(step.path)
        and not (old @comparison.trees).left.restricts(step.path)
        and not (old @comparison.trees).right.restricts(step.path)
    }
  }

  claim if succeeds {
    every step in result {
      step.gives_up() is :absent
        or (old @comparison.expected).on(step.side).get(step.path) == step.gives_up()
    }
  }

  @hold_or_read()
  @comparison.steps(patterns)
}

// Holds what can't be compared now, and reads the other files.
fn Round.hold_or_read(edit self) {
  claim every side: Side {
    @comparison.holds.has_skips(side, (old @comparison.trees).on(side).skipped)
  }

  claim identical(@comparison.expected, old @comparison.expected)

  waiting.hold_unready(edit @comparison, @activity)
  spec skips = @comparison.holds
  for origin, reason in @postponed {
    invariant @comparison.holds.includes(skips)

    waiting.hold_rename(edit @comparison, @last.whereabouts[origin], reason)
  }

  for side in Side.all {
    invariant @comparison.holds.includes(skips)

    waiting.hold_unseen(edit @comparison, side, @last.whereabouts)
  }

  for side in Side.all {
    invariant @comparison.holds.includes(skips)

    read_files(edit @comparison, side, @replicas.on(side))
  }
}

fn read_files(edit comparison: Comparison, side: Side, source: Replica) {
  claim comparison.holds.includes(old comparison.holds)

  comparison.trees.on(side).entries.update_all((path, edit entry) => {
    if entry.is_folder or entry.digest is not none or comparison.holds.covers(path) { return }
    entry.digest = source.read(path, entry.stamp, _ => {}) catch e {
      if tasks.is_canceled() { fail e }
      comparison.holds.add(side, path, Reason.of(e.reason))
      return
    }
  })
}

// This comes after the plan, since a folder that's held there doesn't free its versions.
fn Round.review_seals(edit self) {
  for side in Side.all {
    replica = @replicas.on(side)
    upkeep.review_seals(replica, @comparison.trees, @comparison.holds, edit @store) catch e {
      @hold_versions(side, e)
    }
  }
}

// Saves what has to be on disk before these steps are taken, in case the round is cut off.
fn Round.announce(edit self, steps: [Step]) {
  for source in Side.all {
    outgoing = steps.filter(step => step.side != source)
    theirs = @comparison.trees.on(source.other())
    @last.announce(source, outgoing, theirs, edit @journal.records, @replicas) catch e {
      for step in outgoing {
        @comparison.holds.add(source, step.path, Reason.of(e.reason))
      }
    }
  }

  for side in Side.all {
    // If this fails, so does each of those steps.
    @store.prepare(side, plan.paths_to_keep(steps, side)) catch _ {}
  }
}

// Takes back what was announced, except at the paths that the steps have reached.
fn Round.retract(edit self, reached: Set<Text>) {
  for source in Side.all {
    // If this fails, those changes only count as they would after a crash.
    as_cleanup(() => @last.retract(source, reached, edit @journal.records, @replicas)) catch _ {}
  }
}

// Records the round, and returns what it left alone. The rest is let go first, since this is when
// a round needs the most memory.
fn Round.finish(take self) -> Holds {
  Round { replicas, last, comparison, journal, .. } = take self
  as_cleanup(() => last.renew(comparison, journal, replicas))
  comparison.holds
}
