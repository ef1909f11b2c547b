// The names that a run leaves where they are. They're given anew each time, and never saved.

// It's matched against a whole name. A star stands for any run of characters.
pub type Pattern = Text where is_pattern(it)

pub fn is_pattern(text: Str) -> Bool { not text.is_empty() and not text.has('/') }

pub data Patterns { all: List<Pattern> = [] }

pub fn Patterns.has_match(self, name: Str) -> Bool { @all.any(pattern => matches(pattern, name)) }

// Whether what's at this path is ignored, by its own name or by a folder's above it.
pub fn Patterns.ignore(self, path: Str) -> Bool {
  not @all.is_empty() and not path.is_empty() and path.split('/').any(name => @has_match(name))
}

// Each piece between two stars takes the first place that it fits, which leaves the most room for
// the rest.
fn matches(pattern: Str, name: Str) -> Bool {
  (start, some(starred)) = pattern.cut('*') else return name == pattern
  (middle, end) = if starred.cut_last('*') is (before, some(after)) {
    (before, after)
  } else {
    ("", starred)
  }

  var rest = name.strip_prefix(start)?.strip_suffix(end) else return false
  for piece in middle.split('*') { rest = rest.cut_text(piece).1 else return false }

  true
}
