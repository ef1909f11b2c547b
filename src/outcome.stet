// Says what a path's steps come to, so that the plan's claims can be about that. None of this runs.
import ./plan { Step }
import ./sides { Both }
import ./verdict { Content, PathState }

// What each side has at the path, and the file that has become a labeled copy, if one has.
pub spec data Outcome { left: Content, right: Content, labeled: Content = :absent }

// Returns none if a step doesn't fit what it finds, or would label a second file.
pub spec fn of_steps(steps: [Step], start: Both<PathState>) -> Outcome? {
  last = steps.last() else return Outcome { left: start.left.content, right: start.right.content }
  of_step(last, try of_steps(steps[..steps.size - 1], start))
}

spec fn of_step(step: Step, before: Outcome) -> Outcome? {
  (ours, theirs) = if step.side is :left {
    (before.left, before.right)
  } else {
    (before.right, before.left)
  }

  (fits, next) = match step.action {
    :copy_file(:nobody) => (ours is :absent and theirs is :file(_), theirs)
    :copy_file(:outdated(digest)) => (ours == :file(digest) and theirs is :file(_), theirs)
    :copy_file(:rival) => (ours is :file(_) and theirs is :file(_), theirs)
    :make_folder => (ours is :absent and theirs is :folder, Content.folder)
    :set_aside => (ours is :file(_), Content.absent)
    :remove_file(digest) => (ours == :file(digest), Content.absent)
    :remove_folder => (ours is :folder, Content.absent)
  }

  is_labeling = step.action is :copy_file(:rival) | :set_aside
  if not fits or (is_labeling and before.labeled is not :absent) { return none }
  Outcome {
    left: if step.side is :left { next } else { theirs },
    right: if step.side is :left { theirs } else { next },
    labeled: if is_labeling { ours } else { before.labeled },
  }
}
