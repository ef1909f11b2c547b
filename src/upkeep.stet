// What a round does about the versions that a side has already. Most rounds have nothing to do, and
// read only the ledger's summary.
import ./ledger
import ./replica { Replica }
import ./versions { Store }

const lifetime = 30 * 24h

pub fn drop_expired(side: Replica, now: Moment, edit store: Store) {
  claim before Store.remove(_, version) { now - version.kept > 720h }

  if ledger.load_summary(side).oldest is some(oldest) and now - oldest > lifetime {
    for version in store.versions(side.side) {
      if now - version.kept > lifetime { store.remove(version) }
    }

    store.finish_removing(side.side)
  }
}
