// Values that a test makes up, with no disk.
import system { FileTime }
import ../tree { Stamp }

// The stamp of an empty thing that has never changed.
pub fn blank_stamp(inode: Int) -> Stamp {
  zero = FileTime.from_seconds(0)
  Stamp { inode, size: 0, modified: zero, changed: zero }
}
