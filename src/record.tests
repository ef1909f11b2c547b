import bytes
import io
import system { FakeDisk, FakeLog }
import ./replica { Replica }
import ./sides { Both, both }
import ./testing/archives
import ./testing/disks { Births }
import ./testing/samples { blank_stamp }
import ./testing/staff { here }
import ./tree { Entry }

with Fs, Disk, FileInfo, FileControl = FakeDisk.new(), Log = FakeLog.new()

fn file(number: u8, is_settled: Bool = true) -> Entry {
  stamp = blank_stamp(number)
  Entry { is_folder: false, stamp, is_settled, digest: [number; 32] }
}

// Saving gives a record its home.
fn read_back(replica: Replica) -> Record { Record { ..load(replica), home: none } }

test "a record reads back, and a missing or damaged one agrees to nothing" {
  replica = Replica { side: :left, top: here(), label: "studio" }
  expect load(replica) == Record {}
  saved = Record { entries: Map.of_pairs([("a", file(1))]) }
  _ = saved.save(replica, establish(replica))
  expect read_back(replica) == saved
  staff.save(record_path, "damage")
  expect load(replica) == Record {}
}

test "a record only replaces the one that the round last saw" {
  replica = Replica { side: :left, top: here(), label: "studio" }
  first = Record { entries: Map.of_pairs([("a", file(1))]) }
  empty_stamp = establish(replica)
  first_stamp = first.save(replica, empty_stamp)
  expect Record {}.save(replica, empty_stamp) fails io.Error { reason: :changed, .. }
  expect read_back(replica) == first and establish(replica) == first_stamp

  staff.delete(each(".alike", record_path))
  expect first.save(replica, first_stamp) fails io.Error { reason: :missing, .. }
}

test "both records are saved or neither, wherever the power fails" {
  replicas = staff.replicas()
  next = both(side => Record { entries: Map.of_pairs([("{side}", file(1))]) })
  stamps = prepare(replicas)
  changes = each(0..=20)
  Fs.power_loss_after = changes
  is_saved = {
    save_both(next, replicas, stamps)
    true
  } catch _ {
    false
  }

  if changes == 20 { expect is_saved }  // So no change was left out.
  Disk.restart(each(0..4))

  // The folders may be named the other way round next time.
  var reopened = staff.replicas()
  if each(true, false) { swap(edit reopened.left, edit reopened.right) }
  _ = prepare(reopened)
  loaded = both(side => read_back(staff.replicas().on(side)))
  expect loaded == next or (not is_saved and loaded == both(_ => Record {}))
  expect here().list_names("gallery/.alike").all(name => not name.starts_with("next-"))
}

test "only what both records say is agreed" {
  left = Record { entries: Map.of_pairs([("a", file(1)), ("b", file(2)), ("c", file(3))]) }
  right = Record { entries: Map.of_pairs([("a", file(1)), ("b", file(9)), ("d", file(4))]) }
  expect left.agreed_with(right).entries.keys() == ["a"]
}

test "a stamp that hadn't settled doesn't stand for its file's contents" {
  saved = Record { entries: Map.of_pairs([("a", file(1)), ("b", file(2, is_settled: false))]) }
  expect saved.known_files().keys() == [file(1).stamp]
}

test "a restored record is known for a copy, even an earlier release's, and isn't saved over"
    with FileInfo = Births.new(:with_births) {
  replicas = staff.replicas()
  replica = replicas.left
  saved = Record { entries: Map.of_pairs([("a", file(1))]), open_rounds: ["cut off"] }
  _ = saved.save(replica, establish(replica))
  if each(true, false) { replica.top.save(record_path, bytes.encode(saved)) }
  expect read_back(replica) == saved

  stamp = establish(replica)
  archives.back_up("studio", _ => false).unpack()
  expect establish(replica).is_unedited_since(stamp)
  expect saved.save(replica, stamp) fails io.Error { reason: :changed, .. }
  expect load(replica) == Record { entries: saved.entries, unseen: Set.of(["a"]) }
}
