const absent = PathState { content: :absent }

fn untouched(byte: u8) -> PathState { PathState { content: :file([byte; 32]) } }

fn edited(byte: u8, at: Duration = 0s) -> PathState {
  PathState { content: :file([byte; 32]), is_changed: true, modified: Moment.epoch() + at }
}

fn verdict_on(left: PathState, right: PathState) -> Verdict { decide(Both { left, right }) }

test "a change on one side is carried to the other" {
  expect verdict_on(edited(2), untouched(1)) == :carry(:left)
  expect verdict_on(untouched(1), absent) == :carry(:right)
}

test "an edit wins over a deletion" { expect verdict_on(absent, edited(2)) == :carry(:right) }

test "the same edit on both sides is no clash" {
  expect verdict_on(edited(2, 1s), edited(2, 9s)) == :alike
}

test "in a clash the later edit keeps the name, or else the first folder's" {
  expect verdict_on(edited(2, 1s), edited(3, 2s)) == :clash(:right)
  expect verdict_on(edited(2, 2s), edited(3, 1s)) == :clash(:left)
  expect verdict_on(edited(2), edited(3)) == :clash(:left)
}

test "a folder keeps its name against a later file" {
  expect verdict_on(edited(2, 9s), PathState { content: :folder, is_changed: true })
    == :clash(:right)
}
