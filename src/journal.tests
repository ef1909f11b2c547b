import ./testing/samples { blank_stamp }

fn note_of(key: Str) -> Note {
  stamp = blank_stamp(1)
  folder = Entry { is_folder: true, stamp, is_settled: true }
  :arrival(Arrival(key, folder, folder))
}

test "a torn journal gives the notes before the tear, and no others" {
  notes: List<Note> = [note_of("a"), note_of("b")]
  var written = notes.flat_map(encode)
  expect decode(written) == notes

  tear = each(0..written.size)
  whole = if tear < encode(notes[0]).size { 0 } else { 1 }
  match each(0..3) {
    0 => written.truncate(tear)
    1 => written[tear] ^= 1
    else => {
      written.truncate(tear)
      written.extend([255])
      written.grow_by(512, 0)
    }
  }

  expect decode(written) == notes[..whole]
}
