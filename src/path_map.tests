type Name = a | ab | b

fn path_of(parts: (Name, List<Name>)) -> Text {
  ([parts.0] + parts.1).map(part => part.name).join("/")
}

test "each thing ends up where it is now" (pairs: List<((Name, List<Name>), (Name, List<Name>))>) {
  places = Map.of(pairs, ((was, now)) => (path_of(was), path_of(now)))
  paths = PathMap.of(places.map((was, now) => (copy was, copy now)))
  for was, now in places {
    expect paths.apply(was) == now and paths.apply("{was}/gone") == "{now}/gone"
  }
}

expect PathMap.of([("a", "b")]).apply("ab/a") == "ab/a"
