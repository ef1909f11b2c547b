// The paths that a round leaves alone on both sides, with everything below them.
import system { FsError }
import ./names
import ./sides { Side }

pub type Reason =
  | restricted
  | linked  // a file that has another name in a restricted folder, or may have
  | special
  | reserved  // a folder that has the kind of name that the watcher gives its own files
  | output    // a file that this run's standard output or standard error goes to
  | changing
  | failed(FsError)

// Some failures only say that a person got there first.
pub fn Reason.of(failure: FsError) -> Reason {
  if failure is :changed | :missing { :changing } else { :failed(failure) }
}

// Whether there's work left that a later round may manage.
pub table Reason.is_unfinished(self) -> Bool {
  :restricted or :linked or :special or :reserved or :output => false
  :changing or :failed(_)                                    => true
}

// Whether what was left out for this reason is a restricted folder, or may have one in it.
pub fn Reason.may_be_restricted(self) -> Bool { self is :restricted or @is_unfinished() }

pub data Hold { side: Side, path: Text, reason: Reason }

pub type Holds { pub readonly all: Set<Hold>, paths: Set<Text>, restricted: Set<Text> }
  claim every hold in @all { @paths.has(hold.path) }
  claim every path in @paths {
    any hold in @all { hold.path == path }
  }

// What `covers` works out, in the form that claims use.
pub spec fn Holds.is_over(self, path: [u8]) -> Bool {
  any hold in @all { names.is_within(path, hold.path) }
}

pub spec fn Holds.includes(self, earlier: Holds) -> Bool {
  every hold in earlier.all { @all.has(hold) }
}

pub fn Holds.new() -> Holds { Holds { all: Set(), paths: Set(), restricted: Set() } }

pub fn Holds.add(edit self, side: Side, path: Str, reason: Reason) {
  claim @includes(old self) and @all.has(Hold { side, path, reason })

  @all.add(Hold { side, path, reason })
  @paths.add(path)
  if reason is :restricted { @restricted.add(path) }
}

pub spec fn Holds.has_skips(self, side: Side, skipped: Map<Text, Reason>) -> Bool {
  every path, reason in skipped { @all.has(Hold { side, path, reason }) }
}

pub fn Holds.add_skips(edit self, side: Side, skipped: Map<Text, Reason>) {
  claim @includes(old self) and @has_skips(side, skipped)

  for path, reason in skipped { @add(side, path, reason) }
}

pub fn Holds.covers(self, path: Str) -> Bool {
  claim result == @is_over(path)

  is_within(path, @paths)
}

pub fn Holds.restricts(self, path: Str) -> Bool { is_within(path, @restricted) }

fn is_within(path: Str, tops: Set<Text>) -> Bool {
  claim result == any top in tops { names.is_within(path, top) }

  if tops.is_empty() { return false }
  tops.has("") or names.lineage(path).any(above => tops.has(above))
}
