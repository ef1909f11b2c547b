import time
import server/scenarios { CommandResult, run_command, start_command, wait, write_file }
import ./testing/machine { alike, with_versions }

const lines = [
  "1 deleted spring/list.txt in gallery, 6 B\n",
  "2 replaced hours.txt in studio, 7 B\n",
  "3 replaced springs in gallery, 0 B\n",
]

test "history lists the versions by number, whichever way round the folders are named"
    with scenarios {
  with_versions(() => {
    stdout = lines.join("")
    expect alike("history", each("", ".")) == CommandResult { stdout }
    expect run_command("history gallery studio") == CommandResult { stdout }
  })
}

test "history lists only what's at or below a path" with scenarios {
  with_versions(() => {
    for path in ["spring", "spring/", "./spring", "spring/list.txt"] {
      expect alike("history", path) == CommandResult { stdout: lines[0] }
    }

    for path in ["spr", "list.txt", "spring/list.txt/a"] {
      expect alike("history", path) == CommandResult {}
    }
  })
}

test "history gives the time of keeping, while the watcher runs" with scenarios {
  with_versions(() => {
    _ = start_command("watch studio gallery")
    morning = time.date(Clock.now() + 24h).start_of_day() + 3h + 4m
    wait(morning + 4500ms - Clock.now())
    write_file("studio/hours.txt", "closed\n")
    wait(1h)
    expect alike("history", "hours.txt --times").stdout.lines().last()
      == "4 {time.date(morning)} 03:04:05 replaced hours.txt in gallery, 8 B"
  })
}

test "history says which versions are restricted, whichever way round the rounds name the folders"
    with scenarios {
  with_versions(() => {
    write_file("studio/spring/.restricted", "")
    for sides in ["studio gallery", "gallery studio"] {
      _ = run_command("sync {sides}")
      expect alike("history").stdout
        == "1 deleted spring/list.txt in gallery, 6 B, restricted\n{lines[1]}{lines[2]}"
    }
  })
}

expect utc(Moment.from_seconds(1_799_420_645) + 999ms) == "2027-01-08 15:04:05"
