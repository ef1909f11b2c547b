import file_details
import io
import system { FakeDisk }
import ./record
import ./testing/staff { here, save }

with Fs, Disk, FileInfo, FileControl = FakeDisk.new()

fn keep(side: Side, path: Str, kind: Kind = :deleted) -> Bool {
  staff.replicas().on(side).top.with_parent(path, (folder, name) => {
    staff.with_store((edit store) => store.keep(side, path, kind, folder, name))
  })
}

test "versions are numbered in one count for both sides" {
  for (side, path) in [(Side.left, "a"), (:right, "d/b"), (:left, "a")] {
    save("{staff.replicas().on(side).label}/{path}", "{side} {staff.list_versions().size}")
    expect not keep(side, path)
  }

  expect staff.list_versions()
    == ["1 deleted studio/a=left 0", "2 deleted gallery/d/b=right 1", "3 deleted studio/a=left 2"]
}

test "a file with another name, or on another disk, is copied with its permissions" {
  save("studio/d/a", "old")
  file_details.chmod("studio/d/a", 0o664)
  if each(true, false) { staff.link("studio/d/a", "backup/a") } else { Fs.mount("studio/d") }
  expect keep(:left, "d/a", :replaced)
  staff.write_in_place("studio/d/a", "later")
  expect staff.list_versions() == ["1 replaced studio/d/a=old"]
  replicas = staff.replicas()
  var store = Store.new(replicas)
  expect file_details.metadata_in(replicas.left.top, store.list()[0].version.file())?.mode == 0o664
}

test "a failure uses up no number" {
  for name in ["a", "b"] { save("studio/{name}", name.repeat(5000)) }
  staff.link("studio/a", "backup/a")
  _ = record.prepare(staff.replicas())
  Fs.free_bytes = each(0, 2000)
  expect keep(:left, "a") fails io.Error { reason: :full, .. }
  Fs.free_bytes = 2000
  _ = keep(:left, "b")
  expect staff.list_versions() == ["1 deleted studio/b={"b".repeat(5000)}"]
}

test "a damaged ledger loses no contents, and doesn't stop the keeping" {
  for name in ["a", "b"] { save("studio/{name}", name) }
  _ = keep(:left, "a")
  save("studio/.alike/versions/ledger", each("", "damage"))
  _ = keep(:left, "b")
  expect staff.list_versions() == ["1 deleted studio/unknown=a", "2 deleted studio/b=b"]
}
