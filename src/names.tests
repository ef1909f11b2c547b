import time

test "paths come apart and go together" {
  expect parent("a/b/c") == "a/b" and last("a/b/c") == "c"
  expect parent("a") == "" and last("a") == "a"
  expect join("", "a") == "a" and join("a", "b") == "a/b"
  expect lineage("a/b/c") == ["a", "a/b", "a/b/c"]
  expect lineage("").is_empty()
  expect with_ancestors(["b", "a/b/c"]) == ["a", "a/b", "a/b/c", "b"]
  expect moved("a/b/c", "a/b", "d") == "d/c"
}

test "a side is called by the name that sets it apart" {
  expect label("/srv/studio", "/srv/gallery") == "studio"
  expect label("/srv/studio/catalog", "/mnt/gallery/catalog") == "studio"
  expect label("/catalog", "/mnt/catalog") == "catalog"
  expect label("/mnt/catalog", "/catalog") == "mnt"
}

fn copy_name(name: Str, attempt: Int = 1, side: Str = "studio") -> Text {
  labeled(name, side, time.date(Moment.epoch()), attempt)
}

test "a labeled copy keeps its extension" {
  expect copy_name("list.csv") == "list (conflict from studio 1970-01-01).csv"
  expect copy_name("list.csv", 2) == "list (conflict from studio 1970-01-01 2).csv"
  expect copy_name("notes") == "notes (conflict from studio 1970-01-01)"
  expect copy_name(".index") == ".index (conflict from studio 1970-01-01)"
}

test "a labeled copy's name always fits" {
  long = "é".repeat(each(0..=125))
  name = each("{long}.jpg", "a.{long}")
  expect copy_name(name, each(1, Int.max_value()), "ü".repeat(127)).size <= 255
}
