// Carries renames across before any contents are compared, so that an edit on one side meets its
// file under the name that the other side gave it.
//
// A rename here never replaces anything. One that can't be made is left to the comparison, which
// sees it as a new file and a deletion.
import ./folders { Wanted }
import ./holds { Reason }
import ./journal { Journal, Move, Spot }
import ./names
import ./replica { Replica }
import ./sides { Both, Side }
import ./trail { Trail }
import ./tree { Entry, Tree }

pub type Renames {
  pub trees: Both<Tree>,
  pub trails: Both<Trail>,
  pub made: Set<Text> = Set(),               // the folders that were made on the way
  pub postponed: Map<Text, Reason> = Map(),  // by origin, as the rest are
  pending: Map<Text, Side> = Map(),          // the side where someone made the rename
  rivals: Set<Text> = Set(),                 // renamed on both sides
  noted: Set<Text> = Set(),                  // already in the journal
  ready: Deque<Text> = Deque(),
  waiters: Map<Text, List<Text>> = Map(),  // the renames that this one is in the way of
}

type Obstacle = behind(origin: Text) | not_now(Reason) | impossible

// A folder that a rename needs, and the one on the other side that it stands for.
data Waypoint { path: Text, like: Text }

// How a rename is to be carried. `side` is the one that has yet to make it.
data Route { side: Side, from: Text, to: Text, through: List<Waypoint> }

// `filling` has the folders that nothing may be moved into yet.
pub fn carry(
  replicas: Both<Replica>,
  take trees: Both<Tree>,
  take trails: Both<Trail>,
  filling: Both<Set<Text>>,
  edit journal: Journal,
) -> Renames {
  claim every side: Side { result.trees.on(side).keeps_restricted((old trees).on(side)) }

  var renames = Renames { trees, trails }
  renames.rivals =
    Set.of(renames.trails.left.moved()).intersection(Set.of(renames.trails.right.moved()))
  for side in Side.all {
    for origin in renames.trails.on(side).moved() { renames.add(origin, side) }
    renames.postpone_moves_into(filling.on(side), side)
  }

  while not renames.pending.is_empty() {
    invariant every side: Side {
      renames.trees.on(side).keeps_restricted((old trees).on(side))
    }

    match renames.ready.pop_front() {
      some(origin) => if renames.pending.has(origin) {
        renames.attempt(origin, edit journal, replicas)
      }
      // They're all waiting for each other, as when two names were swapped.
      none => renames.give_up(renames.first_in_the_way())
    }
  }

  renames.report_rivals()
  renames
}

fn Renames.add(edit self, origin: Str, mover: Side) {
  is_known = @rivals.has(origin) or @pending.has(origin) or @postponed.has(origin)
  if is_known or @trails.on(mover.other()).place(origin) is none { return }
  @pending[origin] = mover
  @ready.push_back(origin)
}

fn Renames.postpone_moves_into(edit self, filling: Set<Text>, mover: Side) {
  for origin, _ in @pending.filter((_, side) => side == mover) {
    is_early = names.lineage(@place(mover, origin)).any(above => filling.has(above))
    if is_early { @postpone(origin, :changing) }
  }
}

fn Renames.place(self, side: Side, origin: Str) -> Text {
  @trails.on(side).place(origin) else panic("both sides have what's being renamed")
}

fn Renames.first_in_the_way(self) -> Text { @waiters.key_at(0) }

fn Renames.attempt(edit self, origin: Str, edit journal: Journal, replicas: Both<Replica>) {
  claim every side: Side { @trees.on(side).keeps_restricted((old @trees).on(side)) }

  route = @route_for(origin)
  if route.from == route.to { return @finish(origin) }
  match @obstacle(origin, route) {
    some(:behind(other)) => @waiters.get_or_insert(other, []).push(origin)
    some(:not_now(reason)) => @postpone(origin, reason)
    some(:impossible) => @give_up(origin)
    none => {
      if not @noted.has(origin) and not @note_pending(route.side, edit journal, replicas) { return }
      @make(route, edit journal, replicas) catch e { return @postpone(origin, Reason.of(e.reason)) }
      @finish(origin)
    }
  }
}

// Notes all the renames that a side has yet to make, since each write to the journal takes a sync.
// If that fails, it postpones them and returns false.
fn Renames.note_pending(
  edit self,
  side: Side,
  edit journal: Journal,
  replicas: Both<Replica>,
) -> Bool {
  origins = @pending.filter((origin, mover) => mover != side and not @noted.has(origin)).keys()
  {
    replicas.on(side.other())
      .sync_with_ancestors(origins.map(origin => @place(side.other(), origin)))
    journal.note_moves(side, origins.map(origin => @note_for(side, origin, journal)))
  } catch e {
    for origin in origins { @postpone(origin, Reason.of(e.reason)) }
    return false
  }

  @noted.extend(origins)
  true
}

fn Renames.note_for(self, side: Side, origin: Str, journal: Journal) -> Move {
  (mover, from) = (side.other(), @place(side, origin))
  Move {
    key: journal.records.key_of(origin),
    to: @key_at(mover, @place(mover, origin), journal),
    seen: @trees.on(side).entry(from),
    from: Spot.of(from, @trees.on(side)),
  }
}

// The thing goes into the same folder as on the mover's side, whatever this side calls that.
fn Renames.route_for(self, origin: Str) -> Route {
  mover = @pending[origin]
  (side, wanted) = (mover.other(), @place(mover, origin))
  var folder = "", through = List<Waypoint>()
  for like in names.lineage(names.parent(wanted)) {
    if @trails.on(mover).origin(like) is some(known)
        and @trails.on(side).place(known) is some(path) {
      folder = path
      through.clear()
    } else {
      folder = names.join(folder, names.last(like))
      through.push(Waypoint { path: folder, like })
    }
  }

  Route { side, from: @place(side, origin), to: names.join(folder, names.last(wanted)), through }
}

fn Renames.obstacle(self, origin: Str, route: Route) -> Obstacle? {
  claim if @trees.on(route.side).has_restricted_below(route.from) { result is not none }

  (mover, target) = (route.side.other(), @trees.on(route.side))

  // This may be the first half of an editor's save.
  renamed = @trees.on(mover).entry(@place(mover, origin))
  if not renamed.is_folder and not renamed.is_settled { return :not_now(:changing) }
  if target.is_pinned(route.from) { return :impossible }

  // The deepest rename on the way is waited for, since it may leave the folders above it behind.
  way = names.lineage(route.to)
  for path in reverse way {
    if path != route.from and @trails.on(route.side).origin(path) is some(other) {
      if @pending.get(other) == mover { return :behind(other) }
      if @postponed.get(other) is some(reason) { return :not_now(reason) }
    }
  }

  for path in way {
    if path == route.from or target.skipped.has(path) { return :impossible }
    entry = try target.entries.get(path)
    if path == route.to or not entry.is_folder { return :impossible }
  }

  none
}

fn Renames.make(edit self, route: Route, edit journal: Journal, replicas: Both<Replica>) {
  // A folder is never moved with a restricted one in it.
  proved require not @trees.on(route.side).has_restricted_below(route.from)
  claim every side: Side { @trees.on(side).keeps_restricted((old @trees).on(side)) }

  for folder in route.through {
    if not @trees.on(route.side).entries.has(folder.path) {
      made = @make_waypoint(route.side, folder, edit journal, replicas)
      _ = @trees.on(route.side).entries.put(folder.path, made)
      @made.add(folder.path)
    }
  }

  target = replicas.on(route.side)
  edit changed = @trees.on(route.side)
  target.rename(route.from, route.to, changed.entry(route.from))
  for path in changed.rename(route.from, route.to) {
    @trails.on(route.side).relocate(path, names.moved(path, route.from, route.to))
  }

  Console.line("renamed {route.from} to {route.to} in {target.label}")
}

fn Renames.make_waypoint(
  self,
  side: Side,
  folder: Waypoint,
  edit journal: Journal,
  replicas: Both<Replica>,
) -> Entry {
  Waypoint { path, like } = folder
  key = @key_at(side.other(), like, journal)
  original = @trees.on(side.other()).entry(like)
  batch = folders.make(side, [Wanted { path, key, like, original }], edit journal, replicas)
  if batch.failures.get(path) is some(reason) { fail replicas.on(side).top.error(path, reason) }
  batch.made[path]
}

// What the journal would call a new thing at this place on the mover's side.
fn Renames.key_at(self, mover: Side, place: Str, journal: Journal) -> Text {
  journal.new_key(place, above => {
    origin = try @trails.on(mover).origin(above)
    if @trails.on(mover.other()).place(origin) is none { none } else { origin }
  })
}

fn Renames.finish(edit self, origin: Str) {
  @pending.swap_remove(origin)
  for waiter in @waiters.swap_remove(origin) else [] { @ready.push_back(waiter) }
}

fn Renames.postpone(edit self, origin: Str, reason: Reason) {
  @postponed[origin] = reason
  @finish(origin)
}

// If a folder can't be moved whole, the things in it are moved one by one.
fn Renames.give_up(edit self, origin: Str) {
  mover = @pending[origin]
  place = @place(mover, origin)
  @finish(origin)
  @trails.on(mover).forget(origin)
  for path in @trees.on(mover).below(place) {
    if names.parent(path) == place and @trails.on(mover).origin(path) is some(inside) {
      @add(inside, mover)
    }
  }
}

fn Renames.report_rivals(self) {
  for origin in @rivals {
    (left, right) = (@place(:left, origin), @place(:right, origin))
    if left != right {
      Console.line("clash: {origin} is kept as both {left} and {right}")
    }
  }
}
