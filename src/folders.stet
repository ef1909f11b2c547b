// Makes new folders on one side. Each has to be noted before it gets its name, and that name has to
// last before anything goes in it. Those syncs cost more than a folder, so a batch shares them.
import system { FsError }
import ./journal { Arrival, Journal }
import ./names
import ./replica { FolderDraft, Replica }
import ./sides { Both, Side }
import ./tree { Entry }

// `like` and `original` are the folder on the other side that it stands for.
pub data Wanted { path: Text, key: Text, like: Text, original: Entry }

// A folder is in both if it was made, but its name couldn't be synced.
pub data Batch { made: Map<Text, Entry> = Map(), failures: Map<Text, FsError> = Map() }

// The folders around them have to be there already.
pub fn make(side: Side, wanted: [Wanted], edit journal: Journal, replicas: Both<Replica>) -> Batch {
  // A folder is in the journal before it gets its name, and only those that are wanted get one.
  claim before Replica.make_folder(_, path, _, _, _) {
    Journal.note_arrivals returned _ and any folder in wanted { folder.path == path }
  }

  (target, source) = (replicas.on(side), replicas.on(side.other()))
  var batch = Batch {}, drafts = List<(Wanted, FolderDraft)>()
  for folder in wanted {
    draft = target.draft_folder(names.parent(folder.path), source, folder.like) catch e {
      batch.failures[folder.path] = e.reason
      continue
    }

    drafts.push((folder, draft))
  }

  if drafts.is_empty() { return batch }
  {
    journal.note_arrivals(side, drafts.map(((folder, draft)) => {
      (copy folder.path, Arrival(folder.key, folder.original, draft.entry))
    }))

    for (folder, draft) in drafts {
      target.make_folder(folder.path, draft, source, folder.like) catch e {
        batch.failures[folder.path] = e.reason
        continue
      }

      batch.made[folder.path] = draft.entry
    }

    target.sync(Set.of(batch.made.map((path, _) => copy names.parent(path))).keys())
  } catch e {
    for (folder, _) in drafts { batch.failures[folder.path] = e.reason }
  }

  target.discard(
    drafts.filter(((folder, _)) => not batch.made.has(folder.path)).map(pair => copy pair.1)
  )
  batch
}
