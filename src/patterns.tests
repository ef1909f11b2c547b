test "a star stands for any run of characters, even an empty one or a leading dot" {
  expect matches("*.tmp", each("a.tmp", ".tmp", ".a.tmp", "a.tmp.tmp"))
  expect matches(".~lock.*#", ".~lock.list.txt#") and matches("h*r*.txt", "hours.txt")
}

test "the whole name has to match, and case matters" {
  expect not matches("*.tmp", each("a.tmp.txt", "B.TMP", "tmp"))
  expect not matches("cache", each("cached", ".cache")) and not matches("ab*ba", "aba")
}

test "any other character stands for itself" {
  special = each("a?c", "a[b]c", `a\bc`, "a.c")
  expect matches(special, special) and not matches(special, "abc")
}

test "what's inside a folder that matches is ignored, but the top never is" {
  patterns = Patterns { all: ["*.tmp", "cache"] }
  expect patterns.ignore(each("cache", "img/cache", "img/cache/2027/a", "d/a.tmp"))
  expect not patterns.ignore(each("img", "img/cached", "a.tmp.d/b"))
  expect not Patterns { all: ["*"] }.ignore("")
}

// This tries every run that a star could stand for.
fn matches_slowly(pattern: [Char], name: [Char]) -> Bool {
  first = pattern.first() else return name.is_empty()
  if first != '*' {
    return name.first() == first and matches_slowly(pattern[1..], name[1..])
  }

  matches_slowly(pattern[1..], name) or (not name.is_empty() and matches_slowly(pattern, name[1..]))
}

fn all_texts(max_length: Int) -> List<Text> {
  if max_length == 0 { return [""] }
  all_texts(max_length - 1).flat_map(text => ["a{text}", "é{text}", "*{text}"]) + [""]
}

test "every short pattern matches the names that a slow model says" {
  names = all_texts(5)
  for pattern in all_texts(6) {
    for name in names {
      expect matches(pattern, name) == matches_slowly(pattern.char_list(), name.char_list())
    }
  }
}
