// These tests run the real main on a simulated machine.
import file_details
import server/scenarios {
  CommandResult, main_host, read_file, read_file_bytes, run_command, start_command, wait,
  write_file,
}
import ./testing/machine { on_disk, sync }
import ./testing/staff

fn with_folders_that_differ(scene: fn()) {
  scenarios.run(main, autostart: false, files: [("studio/a", "1"), ("gallery/d/b", "2")], scene)
}

test "sync says what it carries, and has nothing to do a second time" with scenarios {
  with_folders_that_differ(() => {
    stdout = "copied a to gallery\ncopied d to studio\ncopied d/b to studio\n"
    expect sync() == CommandResult { stdout }
    expect sync() == CommandResult {}
  })
}

test "sync finishes a clash, whichever way round the folders are named" with scenarios {
  with_folders_that_differ(() => {
    _ = run_command("sync gallery studio")
    write_file("studio/a", "first")
    wait(1s)
    write_file("gallery/a", "second")
    expect sync().stdout.starts_with("clash: a from studio is kept as \"a (conflict from studio ")
    for side in ["studio", "gallery"] {
      expect on_disk(() => staff.contents(side))
        == ["a=second", "a (conflict from studio)=first", "d/b=2"]
    }
  })
}

test "sync carries what it can, and exits with 1 for the rest" with scenarios {
  with_folders_that_differ(() => {
    on_disk(() => file_details.chmod("studio/a", 0))
    ran = sync()
    expect ran.exit_code == 1 and ran.stderr == "alike: studio/a: access is denied\n"
    expect read_file("studio/d/b") == "2"
  })
}

test "folders that are missing, nested or the same are refused" with scenarios {
  with_folders_that_differ(() => {
    ran = run_command(
      "sync gallery {each("missing", "studio/a", "gallery/d", "./gallery", ".", "")}"
    )
    expect ran.exit_code == 2 and ran.stdout == ""
  })
}

fn start_watcher() -> scenarios.HostProcess {
  process = start_command("watch studio gallery")
  wait(10s)
  process
}

test "the watcher catches up, follows both sides, and carries each change once" with scenarios {
  with_folders_that_differ(() => {
    process = start_watcher()
    caught_up = process.stdout()
    expect read_file("gallery/a") == "1" and read_file("studio/d/b") == "2"

    write_file("gallery/a", "3")
    write_file("studio/d/b", "4")
    wait(5s)
    expect read_file("studio/a") == "3" and read_file("gallery/d/b") == "4"

    wait(1m)
    changes = main_host().edit_disk(disk => disk.changes_tried)
    wait(5m)
    expect main_host().edit_disk(disk => disk.changes_tried) == changes
    expect process.stdout() == "{caught_up}copied a to studio\ncopied d/b to gallery\n"

    process.signal(:term)
    expect process.wait_for_exit(1s) == 143 and process.stderr() == ""
  })
}

test "a file that's never quiet doesn't hold up the others" with scenarios {
  with_folders_that_differ(() => {
    _ = start_watcher()
    write_file("studio/a", "edit")
    for count in 0..20 {
      write_file("studio/log", "{count}")
      wait(500ms)
    }

    expect read_file("gallery/a") == "edit" and read_file("gallery/log") is none
  })
}

test "a full disk is reported once, and the copy is made when there's room" with scenarios {
  with_folders_that_differ(() => {
    process = start_watcher()
    write_file("studio/big", "x".repeat(50_000))
    main_host().edit_disk(disk => { disk.free_bytes = 20_000 })
    wait(5m)
    main_host().edit_disk(disk => { disk.free_bytes = 1_000_000 })
    wait(2m)
    expect read_file("gallery/big")?.size == 50_000
    expect process.stderr() == "alike: gallery/big: the disk is full\n"
  })
}

test "a second copy of the program is refused" with scenarios {
  with_folders_that_differ(() => {
    _ = start_watcher()
    stderr = "alike: another alike is using gallery\n"
    expect run_command("sync gallery studio") == CommandResult { exit_code: 2, stderr }
  })
}

test "the watcher stops, and deletes nothing, if a folder goes away" with scenarios {
  with_folders_that_differ(() => {
    process = start_watcher()
    is_moved = each(true, false)
    on_disk(() => {
      if is_moved { staff.rename("gallery", "attic/gallery") } else { staff.delete("gallery") }
    })

    expect process.wait_for_exit(10s) == 1
    expect read_file("studio/a") == "1" and read_file("studio/d/b") == "2"
  })
}

test "a folder that's named like a draft is reported, and the rest is carried" with scenarios {
  files: [(Str, [u8])] = [
    ("studio/.alike-draft-old/n.txt", "n\n"),
    ("studio/list.txt", "Heron\n"),
    ("gallery/hours.txt", "9 to 5\n"),
  ]

  scenarios.run(main, autostart: false, files: files, () => {
    stdout = """
      copied hours.txt to studio
      copied list.txt to gallery
      skipped: studio/.alike-draft-old has a reserved name

      """
    expect sync() == CommandResult { stdout }
    expect read_file("studio/.alike-draft-old/n.txt") == "n\n"
  })
}

test "a shared folder that's marked gets a marker on the other side, and so doesn't come back"
    with scenarios {
  files: [(Str, [u8])] = [
    ("studio/donors/list.txt", "Abel\n"),
    ("studio/donors/2026/gifts.txt", "100\n"),
    ("gallery/hours.txt", "9 to 5\n"),
  ]

  scenarios.run(main, autostart: false, files: files, () => {
    stdout = """
      copied donors to gallery
      copied donors/2026 to gallery
      copied donors/2026/gifts.txt to gallery
      copied donors/list.txt to gallery
      copied hours.txt to studio

      """
    expect sync() == CommandResult { stdout }

    both = "restricted: studio/donors\nrestricted: gallery/donors\n"
    write_file("studio/donors/.restricted", "Ask first.\n")
    write_file("studio/donors/2026/.restricted", "")
    expect sync() == CommandResult { stdout: "marked donors in gallery\n{both}" }
    expect on_disk(() => staff.contents("gallery/donors"))
      == [".restricted=", "2026/gifts.txt=100\n", "list.txt=Abel\n"]

    write_file("gallery/donors/new.txt", "Baker\n")
    write_file("studio/hours.txt", "10 to 6\n")
    expect sync() == CommandResult { stdout: "copied hours.txt to gallery\n{both}" }

    on_disk(() => staff.rename("studio/donors", "studio/patrons"))
    expect sync()
      == CommandResult { stdout: "restricted: studio/patrons\nrestricted: gallery/donors\n" }
  })
}

test "a folder that only has the same name gets no marker" with scenarios {
  files: [(Str, [u8])] = [
    ("studio/donors/.restricted", ""),
    ("studio/donors/list.txt", "Abel\n"),
    ("gallery/donors/own.txt", "Baker\n"),
  ]

  scenarios.run(main, autostart: false, files: files, () => {
    expect sync() == CommandResult { stdout: "restricted: studio/donors\n" }
  })
}

test "a top folder gets no marker" with scenarios {
  files: [(Str, [u8])] = [
    ("studio/loans/terms.txt", "One year\n"),
    ("gallery/hours.txt", "9 to 5\n"),
  ]
  scenarios.run(main, autostart: false, files: files, () => {
    stdout =
      "copied hours.txt to studio\ncopied loans to gallery\ncopied loans/terms.txt to gallery\n"
    expect sync() == CommandResult { stdout }
    write_file("gallery/.restricted", "")
    expect sync() == CommandResult { stdout: "restricted: gallery\n" }
  })
}

test "versions are kept, restricted, restored and forgotten" with scenarios {
  files: [(Str, [u8])] = [
    ("studio/hours.txt", "9 to 5\n"),
    ("gallery/loans/terms.txt", "One year\n"),
    ("studio/spring/list.txt", "Heron\n"),
  ]

  scenarios.run(main, autostart: false, files: files, () => {
    expect sync() == printing([
      "copied hours.txt to gallery",
      "copied loans to studio",
      "copied loans/terms.txt to studio",
      "copied spring to gallery",
      "copied spring/list.txt to gallery",
    ])

    write_file("gallery/hours.txt", "10 to 6\n")
    write_file("gallery/loans/terms.txt", "Two years\n")
    write_file("studio/spring/list.txt", "")
    expect sync() == printing([
      "copied hours.txt to studio",
      "copied loans/terms.txt to studio",
      "copied spring/list.txt to gallery",
    ])

    write_file("gallery/loans/.restricted", "")
    (in_studio, in_gallery) = ("restricted: studio/loans", "restricted: gallery/loans")
    expect sync() == printing(["marked loans in studio", in_studio, in_gallery])
    expect run_command("restore studio gallery 1-3") == CommandResult {
      ..printing([
        "restored hours.txt in studio from version 1",
        "restored spring/list.txt in gallery from version 3",
      ]),
      exit_code: 1,
      stderr: "alike: can't restore studio/loans/terms.txt from version 2: it's restricted\n",
    }

    expect sync() == printing([
      "copied hours.txt to gallery",
      "copied spring/list.txt to studio",
      in_studio,
      in_gallery,
    ])

    for side in ["studio", "gallery"] {
      expect on_disk(() => staff.contents(side)) == [
        "hours.txt=9 to 5\n",
        "loans/.restricted=",
        "loans/terms.txt=Two years\n",
        "spring/list.txt=Heron\n",
      ]
    }

    expect run_command("forget studio gallery 4-5")
      == printing(["forgot version 4", "forgot version 5"])
    expect run_command("history studio gallery") == printing([
      "1 replaced hours.txt in studio, 7 B",
      "2 replaced loans/terms.txt in studio, 9 B, restricted",
      "3 replaced spring/list.txt in gallery, 6 B",
      "6 replaced hours.txt in gallery, 8 B",
      "7 replaced spring/list.txt in studio, 0 B",
    ])

    expect run_command("restore studio gallery 3-99") == printing([
      "unchanged spring/list.txt in gallery",
      "restored hours.txt in gallery from version 6",
    ])
  })
}

fn printing(lines: [Str]) -> CommandResult { CommandResult { stdout: "{lines.join("\n")}\n" } }

fn sync_ignoring(ignored: [Str]) -> CommandResult {
  run_command("sync studio gallery {ignored.map(pattern => "--ignore '{pattern}'").join(" ")}")
}

test "lock and thumbnail files stay where they are" with scenarios {
  files: [(Str, [u8])] = [
    ("studio/spring/list.txt", "Heron\n"),
    ("studio/spring/.DS_Store", "studio 1\n"),
    ("studio/spring/.~lock.list.txt#", "open\n"),
    ("gallery/spring/.DS_Store", "gallery 1\n"),
  ]

  scenarios.run(main, autostart: false, files: files, () => {
    ignored = [".DS_Store", ".~lock.*#"]
    expect sync_ignoring(ignored) == printing(["copied spring/list.txt to gallery"])

    write_file("gallery/spring/list.txt", "Heron, oil\n")
    write_file("studio/spring/.DS_Store", "studio 2\n")
    write_file("gallery/spring/.DS_Store", "gallery 2\n")
    write_file("gallery/autumn/.DS_Store", "gallery 3\n")
    expect sync_ignoring(ignored)
      == printing(["copied autumn to studio", "copied spring/list.txt to studio"])
    for side in ["studio", "gallery"] {
      expect read_file("{side}/spring/.DS_Store") == "{side} 2\n"
    }
  })
}

test "patterns match whole names, and aren't remembered" with scenarios {
  files: [(Str, [u8])] = [
    ("studio/.tmp", "1\n"),
    ("studio/B.TMP", "2\n"),
    ("studio/a.tmp", "3\n"),
    ("studio/a.tmp.txt", "4\n"),
    ("studio/a?c", "5\n"),
    ("studio/abc", "6\n"),
    ("studio/img/cache/heron.jpg", "7\n"),
    ("studio/img/cached", "8\n"),
    ("gallery/hours.txt", "9 to 5\n"),
  ]

  scenarios.run(main, autostart: false, files: files, () => {
    expect sync_ignoring(["*.tmp", "cache", "a?c"]) == printing([
      "copied B.TMP to gallery",
      "copied a.tmp.txt to gallery",
      "copied abc to gallery",
      "copied hours.txt to studio",
      "copied img to gallery",
      "copied img/cached to gallery",
    ])

    write_file("gallery/hours.txt", "10 to 6\n")
    write_file("gallery/abc", "six\n")
    expect sync_ignoring(["*.tmp", "cache", "a?c", "h*r*.txt"])
      == printing(["copied abc to studio"])
    expect read_file("studio/hours.txt") == "9 to 5\n"

    write_file("studio/hours.txt", "10 to 6\n")
    expect sync_ignoring(["a?c"]) == printing([
      "copied .tmp to gallery",
      "copied a.tmp to gallery",
      "copied img/cache to gallery",
      "copied img/cache/heron.jpg to gallery",
    ])

    expect run_command("history studio gallery") == printing(["1 replaced abc in studio, 2 B"])
  })
}

test "a pattern that's empty or has a slash changes nothing" with scenarios {
  files: [(Str, [u8])] = [
    ("studio/spring/list.txt", "Heron\n"),
    ("studio/.thumbs/heron.png", "small\n"),
    ("gallery/hours.txt", "9 to 5\n"),
    ("gallery/.hours.txt.swp", "open\n"),
  ]

  scenarios.run(main, autostart: false, files: files, () => {
    (command, pattern) = (each("sync", "watch"), each("spring/list.txt", "", "/"))
    ran = run_command("{command} studio gallery --ignore '*.tmp' --ignore '{pattern}'")
    expect ran.exit_code == 2
      and ran.stdout == ""
      and ran.stderr.contains("can't be empty or have a /")
    expect read_file_bytes("studio/.alike/record") is none
    expect sync_ignoring([".*"]) == printing([
      "copied hours.txt to studio",
      "copied spring to gallery",
      "copied spring/list.txt to gallery",
    ])
  })
}

test "only sync and watch take patterns, which may begin with a dash" with scenarios {
  with_folders_that_differ(() => {
    write_file("studio/-a", "")
    expect sync_ignoring(["-*", "d"]) == printing(["copied a to gallery"])
    write_file("studio/a", "2")
    _ = sync()
    command = each("history studio gallery", "restore studio gallery 1", "forget studio gallery 1")
    expect run_command("{command} --ignore b").exit_code == 2
    expect run_command(command).exit_code == 0
  })
}

test "the watcher removes a folder that has stayed, as soon as its ignored things go"
    with scenarios {
  with_folders_that_differ(() => {
    process = start_command("watch studio gallery --ignore .DS_Store")
    write_file("gallery/d/.DS_Store", "")
    wait(10s)
    caught_up = process.stdout()
    on_disk(() => staff.delete("studio/d"))
    wait(5m)
    expect process.stdout() == "{caught_up}deleted d/b in gallery\n"

    on_disk(() => staff.delete("gallery/d/.DS_Store"))
    wait(5s)
    expect process.stdout() == "{caught_up}deleted d/b in gallery\ndeleted d in gallery\n"
    expect process.stderr() == ""
  })
}

test "new folders with ignored files cross once they're still, unless they're restricted"
    with scenarios {
  files: [(Str, [u8])] = [
    ("studio/spring/list.txt", "Heron\n"),
    ("studio/spring/big.tmp", "half\n"),
    ("studio/donors/gifts.txt", "100\n"),
    ("studio/donors/big.tmp", "half\n"),
    ("studio/donors/.restricted", ""),
    ("gallery/hours.txt", "9 to 5\n"),
  ]

  scenarios.run(main, autostart: false, files: files, () => {
    expect sync_ignoring(["*.tmp"]) == printing([
      "copied hours.txt to studio",
      "copied spring to gallery",
      "copied spring/list.txt to gallery",
      "restricted: studio/donors",
    ])

    write_file("studio/spring/big.tmp", "whole\n")
    write_file("studio/spring/list.txt", "Heron, oil\n")
    write_file("gallery/autumn/work.tmp/part", "half\n")
    write_file("gallery/autumn/list.txt", "Wren\n")
    expect sync_ignoring(["*.tmp"]) == printing([
      "copied autumn to studio",
      "copied autumn/list.txt to studio",
      "copied spring/list.txt to gallery",
      "restricted: studio/donors",
    ])
  })
}

test "a log that isn't this run's output is carried, and so is an edit back to older bytes"
    with scenarios {
  files: [(Str, [u8])] = [
    ("studio/list.txt", "old\n"),
    ("studio/alike.log", "copied alike.log to gallery\n"),
    ("gallery/nohup.out", "done\n"),
  ]

  scenarios.run(main, autostart: false, files: files, () => {
    expect sync() == printing([
      "copied alike.log to gallery",
      "copied list.txt to gallery",
      "copied nohup.out to studio",
    ])

    write_file("studio/list.txt", "new\n")
    write_file("gallery/list.txt", "old\n")
    write_file("gallery/alike.log", "cleared\n")
    expect sync() == printing(["copied alike.log to studio", "copied list.txt to gallery"])

    write_file("studio/list.txt", "new\n")
    write_file("gallery/list.txt", "old\n")
    expect sync() == printing(["copied list.txt to studio"])
    expect run_command("history studio gallery") == printing([
      "1 replaced alike.log in studio, 28 B",
      "2 replaced list.txt in gallery, 4 B",
      "3 replaced list.txt in studio, 4 B",
    ])
  })
}

test "sides are named by what sets their paths apart, and bad ranges and nested folders are refused"
    with scenarios {
  files: [(Str, [u8])] = [
    ("studio/catalog/price list.txt", "100\n"),
    ("studio/catalog/hours.txt", "9 to 5\n"),
    ("gallery/catalog/hours.txt", "9 to 5\n"),
    ("gallery/catalog/spring/list.txt", "Heron\n"),
    ("studio/catalog/springs.txt", "Three\n"),
  ]

  scenarios.run(main, autostart: false, files: files, () => {
    expect run_command("sync studio/catalog gallery/catalog") == printing([
      `copied "price list.txt" to gallery`,
      "copied spring to studio",
      "copied spring/list.txt to studio",
      "copied springs.txt to gallery",
    ])

    for side in ["studio", "gallery"] { write_file("{side}/catalog/hours.txt", "10 to 6\n") }
    write_file("studio/catalog/spring/list.txt", "Heron, oil\n")
    write_file("gallery/catalog/springs.txt", "Four\n")
    expect run_command("sync gallery/catalog studio/catalog")
      == printing(["copied spring/list.txt to gallery", "copied springs.txt to studio"])
    expect run_command("history studio/catalog gallery/catalog ./spring/")
      == printing(["1 replaced spring/list.txt in gallery, 6 B"])

    for (command, complaint) in [
      ("forget studio/catalog gallery/catalog 3-9", "version"),
      ("restore studio/catalog gallery/catalog 2-1", "range"),
      ("sync studio studio/catalog", "inside"),
    ] {
      ran = run_command(command)
      expect ran.exit_code == 2 and ran.stdout == "" and ran.stderr.contains(complaint)
    }
  })
}

test "a marker may be a folder, and another pair's record folder is skipped" with scenarios {
  files: [(Str, [u8])] = [
    ("studio/donors/.restricted/why.txt", "Ask first.\n"),
    ("studio/donors/gifts.txt", "100\n"),
    ("gallery/spring/.alike/record", "other\n"),
    ("gallery/spring/list.txt", "Heron\n"),
  ]

  scenarios.run(main, autostart: false, files: files, () => {
    expect sync() == printing([
      "copied spring to studio",
      "copied spring/list.txt to studio",
      "restricted: studio/donors",
      "skipped: gallery/spring/.alike isn't an ordinary file or folder",
    ])
  })
}

test "a file that's named like a spare is recovered, and then carried" with scenarios {
  files: [(Str, [u8])] = [
    ("studio/.alike-spare-00-notes.txt", "mine\n"),
    ("gallery/hours.txt", "9 to 5\n"),
  ]

  scenarios.run(main, autostart: false, files: files, () => {
    expect sync() == printing([
      "recovered studio/notes.txt",
      "copied hours.txt to studio",
      "copied notes.txt to gallery",
    ])
  })
}
