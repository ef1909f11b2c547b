// std's fake disk reuses inodes as ext4 does, but keeps no times of creation. This adds them, since
// renames are recognized in another way on a disk that has them.
import system { OpenFile }
import unix { FileControl, FileIdentity, FileInfo }

pub type Kind = with_births | without_births

pub shared type Births { kind: Kind, count: Int = 0 }

pub fn Births.new(kind: Kind) -> Births { Births { kind } }

// An attribute lasts exactly as long as its file does, whatever that's called.
const attribute = "user.born"

pub Births is FileInfo {
  fn id_of(edit self, file: OpenFile) -> FileInfo.id_of {
    if @kind is :without_births { return :unsupported }
    if FileInfo.get_attribute(file, attribute) is :ok(born) {
      return :ok(FileIdentity { mount: 0, created: born.to_int() })
    }

    @count += 1
    :done = FileControl.set_attribute(file, attribute, "{@count}") else panic("can't note a birth")
    :ok(FileIdentity { mount: 0, created: @count })
  }

  forward stat, stat_of, open_parent, read_folder, read_names, read_link_in, disk_space
  forward get_attribute, read_attributes, check_access, has_writer_in, real_path_of
  forward take_cause, forget_causes, are_new_files_private
}
