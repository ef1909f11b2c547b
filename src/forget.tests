import sim
import server/scenarios { CommandResult, main_host, run_command, start_command, wait, write_file }
import ./testing/machine { alike, on_disk, sync, with_versions }
import ./testing/staff

fn numbers() -> Text {
  alike("history").stdout.lines().map(line => copy line.cut(' ').0).join(" ")
}

test "forget removes a version or a range, and leaves nothing of them" with scenarios {
  with_versions(() => {
    expect alike("forget", "2") == CommandResult { stdout: "forgot version 2\n" }
    expect numbers() == "1 3"
    expect alike("forget", each("1-3", "0-99999999999999999999"))
      == CommandResult { stdout: "forgot version 1\nforgot version 3\n" }
    expect numbers() == ""
    left = main_host().edit_disk(disk => {
      disk.files.filter((path, _) => path.contains("/versions/")).values().join("")
    })

    expect not ["Heron", "list.txt", "9 to 5"].any(text => left.contains(text))
  })
}

test "a range that's malformed or empty changes nothing" with scenarios {
  with_versions(() => {
    command = each("forget", "restore")
    changes = main_host().edit_disk(disk => disk.changes_tried)
    for range in ["", "0", "4", "4-9", "3-1", "-3", "3-", "+3", "1-2-3", "1,2", "1.0", "x"] {
      ran = alike(command, range)
      expect ran.exit_code == 2 and ran.stdout == "" and ran.stderr != ""
    }

    expect main_host().edit_disk(disk => disk.changes_tried) == changes
  })
}

test "whatever fails, a version that's said to be forgotten stays so, and no number is used again"
    with scenarios {
  with_versions(() => {
    on_disk(() => staff.here().sync_tree())
    ran = simulate(() => run_command("forget studio gallery 1-3"))
    write_file("gallery/springs", "newer")
    _ = sync()
    expect numbers().ends_with("4")
    if ran.stdout != "" { expect numbers() == "4" }
  })
}

test "forget makes room on a full disk" with scenarios {
  with_versions(() => {
    main_host().edit_disk(disk => { disk.free_bytes = 0 })
    expect alike("forget", "1-3").exit_code == 0 and numbers() == ""
  })
}

test "forget works while the watcher runs, at any moment of a round" with scenarios {
  with_versions(() => {
    write_file("studio/springs", "newer")
    wait(5s)
    (watcher, forgetting) = sim.pause_at_file_operation(
      each(1..300),
      1m,
      () => {
        process = start_command("watch studio gallery")
        wait(10s)
        process
      },
      _ => start_command("forget gallery studio 1-3"),
    )

    expect (forgetting else start_command("forget gallery studio 1-3")).wait_for_exit(1m) == 0
    wait(10s)
    expect alike("history").stdout == "4 replaced springs in gallery, 3 B\n"
    expect watcher.stderr() == ""
  })
}
