// std's fake disk reuses inodes as ext4 does, but keeps no times of creation. This adds them, since
// renames are recognized in another way on a disk that has them.
import system { FakeDisk, OpenFile }
import tasks
import unix { FileIdentity, FileInfo }
import ../tree
import ./staff { here }

pub type Kind = with_births | without_births

pub shared type Births { kind: Kind }

pub fn Births.new(kind: Kind) -> Births { Births { kind } }

pub Births is FileInfo {
  // The fake sets a file's time of access when it's created, and never again.
  fn id_of(self, file: OpenFile) -> FileInfo.id_of {
    if @kind is :without_births { return :unsupported }
    match FileInfo.stat_of(file) {
      :ok(metadata) => :ok(FileIdentity { mount: 0, created: metadata.accessed.to_nanos() })
      :failed(failure) => :failed(failure)
    }
  }

  forward stat, stat_of, open_parent, read_folder, read_names, read_link_in, disk_space
  forward get_attribute, read_attributes, check_access, has_writer_in, real_path_of
  forward take_cause, forget_causes, are_new_files_private
}

with Fs, Disk, FileInfo, FileControl = FakeDisk.new()

fn birth_of(path: Str) -> Int? { tree.birth_of(here().open(path).handle) }

test "a time of creation lasts as long as its file" with FileInfo = Births.new(:with_births) {
  staff.save("d/a", "old")
  born = birth_of("d/a")
  _ = tasks.sleep(1s)
  staff.write_in_place("d/a", "edit")
  staff.rename("d/a", "d/b")
  expect staff.contents("d") == ["b=edit"]
  expect born is not none and birth_of("d/b") == born

  staff.save("d/b", "new")
  expect birth_of("d/b") != born
}
