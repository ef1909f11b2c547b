// Runs the real main with a log inside a folder. The simulated machine's streams aren't files, so
// these tests point their names at one, and write to it what the program has printed.
import file_details
import server/scenarios { read_file, start_command, wait, write_file }
import ./main as program
import ./testing/machine { on_disk, sync }
import ./testing/staff { Room }

// What the other side has under the log's name.
type Counterpart = nothing | own_file | shared_copy | edited_copy | deleted_copy

type Cover = none_at_all | pattern | marker

test "wherever the log is, the watcher comes to rest, and leaves it alone on both sides"
    with scenarios {
  (ours, theirs) = each((Room.studio, Room.gallery), (:gallery, :studio))
  (log, cover) = each(("log", Cover.none_at_all), ("d/log", each(Cover.all)))
  counterpart = each(Counterpart.all)
  scenarios.run(
    program.main,
    autostart: false,
    files: [("studio/a", "1"), ("gallery/a", "1")],
    () => {
      write_file("{ours}/{log}", "old")
      if cover is :marker { write_file("{ours}/d/.restricted", "") }
      if counterpart is not :nothing | :own_file { _ = sync() }

      if counterpart is :own_file | :edited_copy { write_file("{theirs}/{log}", "theirs") }
      if counterpart is :deleted_copy { on_disk(() => staff.delete("{theirs}/{log}")) }
      before = read_file("{theirs}/{log}")
      stream: Path = if each(true, false) { "/dev/stdout" } else { "/dev/stderr" }
      on_disk(() => {
        file_details.make_symlink_below(staff.here(), "stream", "{ours}/{log}")
        file_details.make_symlink("/here/stream", stream)
      })

      process =
        start_command("watch studio gallery{if cover is :pattern { " --ignore log" } else { "" }}")
      var printed = ""
      for second in 0..20 {
        if second == 5 { write_file("{theirs}/a", "2") }
        wait(1s)
        if process.stdout() == printed { continue }
        printed = process.stdout()
        on_disk(() => staff.write_in_place("{ours}/{log}", printed))
      }

      lines = printed.lines().filter(line => line.contains("log"))
      report = "skipped: {ours}/{log} is this program's output"
      expect lines.join("\n") == if cover is :none_at_all { report } else { "" }
      expect read_file("{ours}/{log}") == printed and read_file("{theirs}/{log}") == before
      expect on_disk(() => staff.list_versions()) == ["1 replaced {ours}/a=1"]
        and process.stderr() == ""
    },
  )
}

test "a write to the log starts no round, and its new folder doesn't wait for one" with scenarios {
  scenarios.run(program.main, autostart: false, files: [("gallery/a", "1")], () => {
    for name in ["log", "b"] { write_file("studio/d/{name}", "") }
    on_disk(() => file_details.make_symlink("/here/studio/d/log", "/dev/stdout"))
    _ = start_command("watch studio gallery --ignore {each("log", "other")}")
    for count in 0..70 {
      if count == 50 { write_file("gallery/a", "2") }
      on_disk(() => staff.write_in_place("studio/d/log", "{count}"))
      wait(100ms)
    }

    // A busy file would have held up the edit for five seconds.
    expect read_file("gallery/d/b") == "" and read_file("studio/a") == "2"
  })
}
