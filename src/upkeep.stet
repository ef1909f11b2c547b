// What a round does about the versions that a side has already. Most rounds have nothing to do, and
// read only the ledger's summary.
import ./holds { Holds }
import ./journal
import ./ledger
import ./path_map { PathMap }
import ./names
import ./record
import ./record_files { RecordFiles }
import ./replica { Replica }
import ./sides { Both, Side }
import ./trail { Whereabouts }
import ./tree { Tree }
import ./versions { Store }

const lifetime = 30 * 24h

pub fn drop_expired(replica: Replica, now: Moment, edit store: Store) {
  claim before Store.remove(_, version) { now - version.kept_at > 720h }

  if ledger.load_summary(replica).oldest is some(oldest) and now - oldest > lifetime {
    for version in store.versions(replica.side) {
      if now - version.kept_at > lifetime { store.remove(version) }
    }

    store.finish_removing(replica.side)
  }
}

// Restricts the versions that are in restricted folders, and frees those of folders that are shared
// again.
pub fn review_seals(replica: Replica, trees: Both<Tree>, holds: Holds, edit store: Store) {
  ledger.Summary { seals, needs_resealing, .. } = ledger.load_summary(replica)
  if needs_resealing or seals.after(replica.side, trees, holds) != seals {
    store.revise(replica.side, (edit saved) => {
      saved.reseal(saved.summary.seals.after(replica.side, trees, holds))
    })
  }
}

// A thing that the sides have agreed on, with its key in the journal, and the path that a side's
// versions know it by.
data Known { key: Text, path: Text, thing: read Whereabouts }

// Gives versions the paths that their files and folders have, now that the renames are carried.
//
// A cut-off round may or may not have got this far, and following a rename twice can go wrong. So
// the ledger says what it has followed, which counts until the records are renewed.
pub fn follow_renames(
  whereabouts: Map<Text, Whereabouts>,
  edit records: RecordFiles,
  edit store: Store,
  replicas: Both<Replica>,
) {
  open = record.open_rounds(records.saved)
  if open.is_empty() and whereabouts.all((origin, thing) => thing.path == origin) { return }
  for side in Side.all {
    is_partway = ledger.load_summary(replicas.on(side)).followed_in is some(last) and open.has(last)
    followed = if is_partway { store.followed(side) } else { PathMap {} }
    var all = List<Known>()
    for origin, thing in whereabouts {
      key = records.key_of(origin)
      all.push(Known { path: journal.path_in(followed.apply(key)), key, thing })
    }

    renames =
      PathMap.of(all.filter(is_to_follow).map(known => (copy known.path, copy known.thing.path)))
    if renames.targets.is_empty() { continue }

    // A power cut mustn't undo a rename that the versions have followed.
    folders = renames.targets.map((was, _) => renames.apply(names.parent(was)))
      + renames.targets.map((_, now) => copy names.parent(now))

    replicas.on(side).sync_with_ancestors(folders)
    records.open_round()
    store.revise(side, (edit saved) => {
      for _, edit place in saved.places { place.path = renames.apply(place.path) }
      saved.followed = PathMap.of(all.map(known => (copy known.key, renames.apply(known.path))))
      saved.summary.followed_in = records.round
      saved.summary.needs_resealing = not saved.summary.seals.folders.is_empty()
    })
  }
}

// A rename that has been followed isn't undone because one side has since lost the thing.
fn is_to_follow(known: Known) -> Bool {
  Whereabouts { path, places } = known.thing
  (places.left == path and places.right == path) or known.path == journal.path_in(known.key)
}
