// The versions that a person names, as in "3" or "3-250".

pub data Range { first: Size, last: Size }

pub fn Range.has(self, number: Int) -> Bool { @first <= number <= @last }

pub Range is Shown {
  fn text(self) -> Text {
    if @first == @last { "{@first}" } else { "{@first}-{@last}" }
  }
}

pub Range is FromText {
  misfit = "must be a number such as 3, or a range such as 3-250"

  // A number that's too large for a Size is above every version's.
  fn read(text: Str) -> Range? {
    (start, end) = text.cut('-')
    (first, last) = (try start.parse_size_clamped(), try (end else start).parse_size_clamped())
    if first <= last { Range { first, last } } else { none }
  }
}

// A range that has no version in it.
pub data Empty { range: Range }
