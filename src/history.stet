// Lists the versions. It takes no lock, so it needn't wait for a round.
import system
import time
import ./names
import ./replica { Replica }
import ./sides { Both }
import ./versions { Store }

// `within` is a path from a side's top, as a person typed it.
pub fn show(replicas: Both<Replica>, within: Str, with_times: Bool) {
  top = within.split('/').filter(name => name is not "" | ".").join("/")
  var store = Store.new(replicas)
  for listed in store.list() {
    (version, path) = (listed.version, listed.path)
    if not (top.is_empty() or path == top or names.is_below(path, top)) { continue }
    replica = replicas.on(version.side)
    contents = replica.top.stat(version.file()) else continue  // It has just been removed.
    when = system.unquoted_line(if with_times { " {utc(version.kept_at)}" } else { "" })
    var line: LogLine =
      "{version.number}{when} {version.kind} {path} in {replica.label}, {contents.size} B"
    if listed.is_restricted { line.add(", restricted") }
    Console.line(line)
  }
}

fn utc(moment: Moment) -> Text {
  time.TimeOfDay { hour, minute, second, .. } = time.time_of_day(moment)
  "{time.date(moment)} {hour.zero_pad(2)}:{minute.zero_pad(2)}:{second.zero_pad(2)}"
}
