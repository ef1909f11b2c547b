// Decides what happens at one path. Every copy, replacement and deletion starts as a verdict here.
import ./sides { Both, Side }

// The SHA-256 of a file's bytes.
pub type Digest = [u8; 32]

pub type Content = absent | folder | file(Digest)

// What one side has at a path. `is_changed` says that it isn't what the two sides last agreed on.
// A folder counts as changed if anything in it has to be kept.
pub data PathState { content: Content, is_changed: Bool = false, modified: Moment = Moment.epoch() }

pub type Verdict =
  | alike
  | carry(from: Side)    // What the other side has is replaced, or deleted if this one is absent.
  | clash(winner: Side)  // The winner keeps the name, and the other becomes a labeled copy.

fn PathState.is_work(self) -> Bool { @is_changed and @content is not :absent }

pub fn decide(states: Both<PathState>) -> Verdict {
  // Nothing is written where the sides are alike, and no difference is passed over.
  claim (result is :alike) == (states.left.content == states.right.content)

  // Nobody's work is replaced or deleted.
  claim if result is :carry(from) {
    lost = states.on(from.other())
    lost.content is :absent or not lost.is_changed
  }

  // An edit wins over a deletion, and over what nobody has touched.
  claim every side: Side {
    (ours, theirs) = (states.on(side), states.on(side.other()))
    if ours.is_changed and ours.content is not :absent and ours.content != theirs.content {
      if theirs.content is :absent or not theirs.is_changed {
        result == :carry(side)
      } else {
        result is :clash(_)
      }
    }
  }

  // A deletion is carried if nobody has touched what the other side has.
  claim every side: Side {
    (ours, theirs) = (states.on(side), states.on(side.other()))
    if ours.content is :absent and theirs.content is not :absent and not theirs.is_changed {
      result == :carry(side)
    }
  }

  // Only a file is ever set aside, so a clash can't move a restricted folder.
  claim if result is :clash(winner) {
    states.on(winner.other()).content is :file(_) and states.on(winner).content is not :absent
  }

  Both { left, right } = states
  if left.content == right.content { return :alike }
  if left.is_work() != right.is_work() {
    return :carry(if left.is_work() { :left } else { :right })
  }

  if left.content is :absent { return :carry(:left) }
  if right.content is :absent { return :carry(:right) }
  :clash(name_keeper(left, right))
}

fn name_keeper(left: PathState, right: PathState) -> Side {
  if left.content is :folder { return :left }
  if right.content is :folder or right.modified > left.modified { :right } else { :left }
}
