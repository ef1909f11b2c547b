import file_details
import io
import sha256
import system { Disk, FakeDisk, FileTime, OpenFile }
import ./patterns { Patterns }
import ./scan
import ./spares
import ./testing/staff { contents, here, make_folder, save }
import ./tree { Stamp, Tree }

with Fs, Disk, FileInfo, FileControl = FakeDisk.new()

fn replica_of(label: Str) -> Replica {
  make_folder(label)
  Replica {
    side: if label == "studio" { :left } else { :right },
    top: here().subfolder(label),
    label,
  }
}

fn look(path: Str) -> Stamp { Stamp.of(replica_of("studio").metadata_of(path)) }

fn copy_over(path: Str, seen: Stamp, occupant: Occupant = :nobody) -> Copied {
  staff.with_store((edit store) => {
    replica_of("gallery").copy_from(replica_of("studio"), path, seen, occupant, edit store, _ => {})
  })
}

fn remove(path: Str, deleted: Digest) {
  staff.with_store((edit store) => replica_of("gallery").remove_file(path, deleted, edit store))
}

fn scan_gallery() -> Tree {
  staff.with_store(
    (edit store) => scan.scan(replica_of("gallery"), Clock.now(), edit store, Map(), Patterns {})
  )
}

test "a copy has its source's bytes, mode and time" {
  save("studio/a", "new")
  file_details.set_metadata(here(), "studio/a", mode: 0o750, modified: FileTime.from_seconds(9))
  expect copy_over("a", look("a")).entry.digest == sha256.sha256("new")
  expect contents("gallery") == ["a=new"]
  copied = replica_of("gallery").metadata_of("a")
  expect copied.mode == 0o750 and copied.modified == FileTime.from_seconds(9)
}

test "a copy replaces only the contents that it expects, whether or not the disk can swap" {
  Fs.supports_swaps = each(true, false)
  save("studio/a", "new")
  save("gallery/a", "old")
  _ = copy_over("a", look("a"), :outdated(sha256.sha256("old")))
  expect contents("gallery") == ["a=new"]

  save("gallery/a", "edit")
  expect copy_over("a", look("a")) fails io.Error { reason: :exists, .. }
  _ = copy_over("a", look("a"), each(:rival, :outdated(sha256.sha256("old"))))
  expect contents("gallery") == ["a=new", "a (conflict from gallery)=edit"]
}

test "a file that's open for writing is neither replaced nor removed" {
  save("studio/a", "new")
  save("gallery/a", "old")
  _writer = here().open_to_write("gallery/a")
  expect copy_over("a", look("a"), :rival) fails io.Error { reason: :busy, .. }
  expect remove("a", sha256.sha256("old")) fails io.Error { reason: :busy, .. }
  expect contents("gallery") == ["a=old"]
}

test "a file that was edited or restricted after the scan isn't copied" {
  save("studio/d/a", "new")
  make_folder("gallery/d")
  seen = look("d/a")
  save(each("studio/d/a", "studio/d/.restricted", "studio/.restricted"), "")
  expect copy_over("d/a", seen) fails io.Error { reason: :changed, .. }
  expect contents("gallery") == ["d/"]
}

// A disk on which someone moves `from` into a restricted folder while a file is being synced.
type MoveDuringSync { from: Text, is_replaced: Bool }

MoveDuringSync is Disk {
  fn sync_yielding(self, file: OpenFile, whole: Bool) -> Disk.sync_yielding {
    {
      here().rename(@from, "studio/donors/moved", durable: false)
      if @is_replaced { staff.write_in_place("studio/d/a", "other") }
    } catch e {
      panic("{e}")
    }

    :done
  }

  forward open, open_like, open_to_change, open_above, save_target, draft, draft_in_turn, draft_like
  forward create_to_replace, publish, copy_range, read_at, read_at_yielding, write_at, sync, resize
  forward reserve, truncate_and_reopen, size, stat_file, lock, is_locked, sync_parent, unlink
  forward keep_open, free_space, close, real_path
}

test "a file that's moved into a restricted folder while its draft is synced isn't copied" {
  for path in ["studio/d/a", "studio/donors/.restricted"] { save(path, "secret") }
  make_folder("gallery/d")
  (replicas, seen) = (staff.replicas(), look("d/a"))
  var store = Store.new(replicas)
  from = each("studio/d/a", "studio/d")
  with Disk = MoveDuringSync { from, is_replaced: each(true, false) } {
    expect replicas.right.copy_from(
      replicas.left,
      "d/a",
      seen,
      :nobody,
      edit store,
      _ => {},
    ) fails io.Error { reason: :changed, .. }
  }

  expect here().exists("studio/donors/moved") and contents("gallery") == ["d/"]
}

test "a restricted folder that took a file's place after the scan isn't moved" {
  save("studio/a", "new")
  save("gallery/a/.restricted", "")
  gallery = replica_of("gallery")
  before = gallery.metadata_of("a")
  old_digest = sha256.sha256("old")
  expect copy_over("a", look("a"), each(:rival, :outdated(old_digest))) fails io.Error {
    reason: :is_folder,
    ..,
  }

  expect remove("a", old_digest) fails io.Error { reason: :changed, .. }
  expect gallery.set_aside("a") fails io.Error { reason: :changed, .. }
  expect contents("gallery") == ["a/.restricted="]

  // Even a rename and back would move this.
  expect gallery.metadata_of("a").changed == before.changed
}

test "nothing is renamed out of, into or along with a folder that was marked after the scan" {
  for path in ["d/e/f/a", "x/b"] { save("gallery/{path}", "old") }
  gallery = replica_of("gallery")
  seen = scan_gallery().entry("d/e")
  save("gallery/{each("d", "d/e", "d/e/f", "x")}/.restricted", "")
  before = contents("gallery")
  expect gallery.rename("d/e", "x/e", seen) fails io.Error { reason: :changed, .. }
  expect contents("gallery") == before
}

test "a restricted folder that got a file's name and inode after the scan isn't renamed" {
  save("gallery/a", "old")
  gallery = replica_of("gallery")
  seen = scan_gallery().entry("a")
  here().remove("gallery/a")
  save("gallery/a/.restricted", "")
  expect gallery.metadata_of("a").inode == seen.stamp.inode
  expect gallery.rename("a", "b", seen) fails io.Error { reason: :changed, .. }
  expect contents("gallery") == ["a/.restricted="]
}

test "a file that was replaced after the scan isn't renamed" {
  save("gallery/a", "old")
  gallery = replica_of("gallery")
  seen = scan_gallery().entry("a")
  save("gallery/a", "other")
  expect gallery.rename("a", "b", seen) fails io.Error { reason: :changed, .. }
}

test "a full disk leaves no part of a copy" {
  save("studio/a", "x".repeat(10_000))
  make_folder("gallery")
  Fs.free_bytes = 5000
  expect copy_over("a", look("a")) fails io.Error { reason: :full, .. }
  expect contents("gallery").is_empty()
}

test "a file that was edited after the scan isn't removed, and nor is its folder" {
  save("gallery/d/a", "edit")
  gallery = replica_of("gallery")
  expect remove("d/a", sha256.sha256("old")) fails io.Error { reason: :changed, .. }
  expect gallery.remove_empty_folder("d") fails io.Error { reason: :changed, .. }
  expect contents("gallery") == ["d/a=edit"]

  remove("d/a", sha256.sha256("edit"))
  gallery.remove_empty_folder("d")
  expect contents("gallery").is_empty()
}

test "a link doesn't keep other paths from being synced, even if the disk can't be as a whole" {
  gallery = replica_of("gallery")
  file_details.make_symlink_below(here(), "gallery/link", "a")
  here().sync_tree()
  here().save("gallery/a", "new", durable: false)
  if each(true, false) { FileControl.sync_filesystem.answer_next(:failed(:invalid)) }
  gallery.sync(["link", "a", ""])
  Disk.restart(0)
  expect contents("gallery") == ["a=new", "link@"]
}

test "a file that's kept has its whole name or a label, however long the name is" {
  name = "n".repeat(each(1..=255))
  (old_digest, label) = (sha256.sha256("old"), " (conflict from gallery)")
  save("gallery/{name}", "edit")
  expect remove(name, old_digest) fails io.Error { reason: :changed, .. }
  expect contents("gallery") == ["{name}=edit"]

  save("studio/{name}", "new")
  _ = copy_over(name, look(name), each(:rival, :outdated(old_digest)))
  expect contents("gallery").sorted()
    == ["{name.first_bytes(220)}{label}=edit", "{name}=new"].sorted()
}

test "a file that a crash left hidden comes back with its whole name or a label" {
  name = "{"n".repeat(each(0..=251))}{each("n", "🎨")}"
  save("gallery/{spares.spare_name(name, [sha256.sha256("old")])}", "edit")
  _ = scan_gallery()
  [line] = contents("gallery") else panic("there's one file")
  expect line == "{name}=edit" or line.ends_with(" (conflict from gallery)=edit")
}

test "a file that a crash left hidden is kept under its whole path, however long the name is" {
  name = "{"n".repeat(each(0..=251))}🎨"
  staff.with_store((edit store) => store.prepare(:right, ["d/{name}", "d/other", "e/{name}"]))
  save("gallery/d/{spares.spare_name(name, [sha256.sha256("old")])}", "old")
  _ = scan_gallery()
  expect contents("gallery") == ["d/"]
    and staff.list_versions() == ["1 deleted gallery/d/{name}=old"]
}

test "a file that can't be kept stays, whether or not the disk can swap" {
  Fs.supports_swaps = each(true, false)
  save("studio/a", "new")
  save("gallery/a", "old")
  staff.with_store((edit store) => store.prepare(:right, [copy each("a", "other")]))
  file_details.chmod("gallery/.alike/versions", 0o500)
  (before, old_digest) = (here().stat("gallery/a"), sha256.sha256("old"))
  expect remove("a", old_digest) fails io.Error { reason: :denied, .. }
  expect copy_over("a", look("a"), :outdated(old_digest)) fails io.Error { reason: :denied, .. }
  expect contents("gallery") == ["a=old"] and here().stat("gallery/a") == before
  expect staff.list_versions().is_empty()
}

test "a file that there's no room to copy isn't even hidden" {
  text = "x".repeat(10_000)
  save("gallery/a", text)
  staff.link("gallery/a", "backup/a")
  before = replica_of("gallery").metadata_of("a")
  Fs.free_bytes = 5000
  expect remove("a", sha256.sha256(text)) fails io.Error { reason: :full, .. }
  expect replica_of("gallery").metadata_of("a").changed == before.changed
}
