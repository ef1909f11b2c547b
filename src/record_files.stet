// The two records as they are on disk while a round is under way. A round amends them with whatever
// the next one has to know if this one is cut off.
//
// Until they're renewed, they name each thing by its key in the journal, and not by its origin.
import codec
import ./record { Record }
import ./replica { Replica }
import ./sides { Both, Side }
import ./tree { Stamp }

pub type RecordFiles {
  replicas: read Both<Replica>,
  pub readonly saved: Both<Record>,
  pub readonly stamps: Both<Stamp>,  // of the files that they're in
  keys: Map<Text, Text>,             // by origin, unless that's the key
  pub readonly round: Text,          // this round's id
}

pub fn RecordFiles.new(
  replicas: Both<Replica>,
  take saved: Both<Record>,
  stamps: Both<Stamp>,
  take keys: Map<Text, Text>,
) -> RecordFiles {
  RecordFiles { replicas, saved, stamps, keys, round: codec.hex(Random.bytes(8)) }
}

pub fn RecordFiles.key_of(self, origin: Str) -> Text { @keys.get(origin) else origin }

// Makes one change for each of these origins, and saves the side's record. `change` is given the
// record, the thing's key and its origin.
pub fn RecordFiles.amend(
  edit self,
  side: Side,
  origins: [Text],
  change: fn(edit Record, Str, Str),
) {
  for origin in origins {
    key = @key_of(origin)
    change(edit @saved.on(side), key, origin)
  }

  @save(side)
}

// Makes sure that a side's record lists these owed markers.
pub fn RecordFiles.list_markers(edit self, side: Side, owed: Map<Text, Text?>) {
  by_key = Map.of_pairs(owed.map((origin, staged) => (@key_of(origin), copy staged)))
  if by_key.all((key, staged) => @saved.on(side).owed_markers.get(key) == some(staged)) { return }
  for key, staged in by_key { @saved.on(side).owed_markers[key] = staged }
  @save(side)
}

// Makes sure that both records name this round, so that its notes count.
pub fn RecordFiles.open_round(edit self) {
  for side in Side.all {
    if not @saved.on(side).open_rounds.has(@round) { @save(side) }
  }
}

fn RecordFiles.save(edit self, side: Side) {
  edit rounds = @saved.on(side).open_rounds
  earlier = rounds.size
  rounds.push_unique(@round)
  @stamps.on(side) = @saved.on(side).save(@replicas.on(side), @stamps.on(side)) catch e {
    @saved.on(side).open_rounds.truncate(earlier)
    fail e
  }
}
