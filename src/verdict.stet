// Decides what happens at one path. Every copy, replacement and deletion starts as a verdict here.
import ./sides { Both, Side }

// The SHA-256 of a file's bytes.
pub type Digest = [u8; 32]

pub type Content = absent | folder | file(Digest)

// What one side has at a path. `is_changed` says that it isn't what the two sides last agreed on.
// A folder counts as changed if anything in it has to be kept.
pub data Version { content: Content, is_changed: Bool = false, modified: Moment = Moment.epoch() }

pub type Verdict =
  | alike
  | carry(from: Side)    // The other side's version is replaced, or deleted if this one is absent.
  | clash(winner: Side)  // The winner keeps the name, and the other becomes a labeled copy.

fn Version.is_work(self) -> Bool { @is_changed and @content is not :absent }

pub fn decide(versions: Both<Version>) -> Verdict {
  // Nothing is written where the sides are alike, and no difference is passed over.
  claim (result is :alike) == (versions.left.content == versions.right.content)

  // Nobody's work is replaced or deleted.
  claim if result is :carry(from) {
    lost = versions.on(from.other())
    lost.content is :absent or not lost.is_changed
  }

  // An edit wins over a deletion, and over a version that nobody has touched.
  claim every side: Side {
    (ours, theirs) = (versions.on(side), versions.on(side.other()))
    if ours.is_changed and ours.content is not :absent and ours.content != theirs.content {
      if theirs.content is :absent or not theirs.is_changed {
        result == :carry(side)
      } else {
        result is :clash(_)
      }
    }
  }

  // A deletion is carried if nobody has touched the other version.
  claim every side: Side {
    (ours, theirs) = (versions.on(side), versions.on(side.other()))
    if ours.content is :absent and theirs.content is not :absent and not theirs.is_changed {
      result == :carry(side)
    }
  }

  // Only a file is ever set aside, so a clash can't move a restricted folder.
  claim if result is :clash(winner) {
    versions.on(winner.other()).content is :file(_) and versions.on(winner).content is not :absent
  }

  Both { left, right } = versions
  if left.content == right.content { return :alike }
  if left.is_work() != right.is_work() {
    return :carry(if left.is_work() { :left } else { :right })
  }

  if left.content is :absent { return :carry(:left) }
  if right.content is :absent { return :carry(:right) }
  :clash(name_keeper(left, right))
}

fn name_keeper(left: Version, right: Version) -> Side {
  if left.content is :folder { return :left }
  if right.content is :folder or right.modified > left.modified { :right } else { :left }
}
