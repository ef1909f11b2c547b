// Interrupts the real main at each of its file operations, with a fault or with a person's save.
// A test belongs here if it needs a whole command, or someone who acts while that's running.
import file_details
import sim
import server/scenarios { main_host, read_file, run_command, start_command, wait, write_file }
import ./main as program
import ./testing/archives { Backup, back_up }
import ./testing/machine { on_disk, sync }
import ./testing/staff

// Lets the latest changes settle first, and returns the exit code.
fn settle_and_sync() -> Int {
  wait(5s)
  sync().exit_code
}

// Starts with these files on both sides, then makes `changes`, and syncs the disk.
fn with_changes(shared: [Str], changes: fn(), scene: fn()) {
  scenarios.run(program.main, autostart: false, () => {
    for path in shared {
      for side in ["studio", "gallery"] { write_file("{side}/{path}", "old") }
    }

    expect settle_and_sync() == 0
    on_disk(changes)
    on_disk(() => staff.here().sync_tree())
    wait(5s)
    scene()
  })
}

fn synced_outcome() -> List<Text> {
  expect settle_and_sync() == 0
  studio = on_disk(() => staff.contents("studio"))
  expect on_disk(() => staff.contents("gallery")) == studio
  studio
}

// A crash can leave one file kept twice, so this leaves out numbers and repeats.
fn distinct_versions() -> List<Text> {
  Set.of(on_disk(() => staff.list_versions()).map(line => copy line.cut(' ').1 else ""))
    .keys()
    .sorted()
}

test "whatever fails, an edit and a deletion are carried in the end, and the old files are kept"
    with scenarios {
  with_changes(
    ["a", "b"],
    () => {
      staff.save("studio/a", "edit")
      staff.delete("gallery/b")
    },
    () => {
      supports_swaps = each(true, false)
      main_host().edit_disk(disk => { disk.supports_swaps = supports_swaps })
      _ = simulate(() => sync())
      expect synced_outcome() == ["a=edit"]
      expect distinct_versions() == ["deleted studio/b=old", "replaced gallery/a=old"]
    },
  )
}

test "whatever fails, two edits in a renamed folder both survive" with scenarios {
  with_changes(
    ["d/a"],
    () => {
      staff.rename("studio/d", "studio/e")
      staff.save("gallery/d/a", "theirs")
      staff.save("studio/e/a", "ours")
    },
    () => {
      _ = simulate(() => sync())
      expect synced_outcome() == ["e/a=ours", "e/a (conflict from gallery)=theirs"]
    },
  )
}

test "whatever fails, a deleted file that someone puts back stays" with scenarios {
  with_changes(
    ["a"],
    () => staff.delete("studio/a"),
    () => {
      path = each("studio/a", "gallery/a")
      _ = simulate(() => sync())
      is_gone = read_file(path) is none
      if is_gone { on_disk(() => staff.save(path, "old")) }
      expect synced_outcome().join(" ") == if is_gone { "a=old" } else { "" }
    },
  )
}

test "whatever fails, an edit that someone takes back isn't made again" with scenarios {
  with_changes(
    ["a"],
    () => staff.save("studio/a", "edit"),
    () => {
      _ = simulate(() => sync())
      write_file("studio/a", "old")
      expect synced_outcome().first() == "a=old"
    },
  )
}

const usual_operations = 420

// Pauses `sync` before one of its file operations, and runs `interruption` then, or else after it.
fn interrupt_sync<R: Owned>(
  interruption: concurrent fn() -> R,
  operations: Int = usual_operations,
) -> R {
  operation = each(1..=operations)
  (_, interrupted) = sim.pause_at_file_operation(operation, 1m, () => sync(), _ => interruption())

  if operation == operations { expect interrupted is none }  // So no operation was left out.
  interrupted else interruption()
}

fn save_either_way(path: Str, text: Str, is_in_place: Bool) {
  on_disk(() => if is_in_place { staff.write_in_place(path, text) } else { staff.save(path, text) })
}

test "a save survives at any moment of a replacement" with scenarios {
  with_changes(
    ["a"],
    () => staff.save("studio/a", "edit"),
    () => {
      is_in_place = each(true, false)
      overwritten = interrupt_sync(() => {
        seen = read_file("gallery/a")
        save_either_way("gallery/a", "late", is_in_place)
        seen
      })

      // Once the edit has arrived, a save over it is just the next edit.
      texts = synced_outcome().map(line => copy line.cut('=').1 else "").sorted().join(" ")
      expect texts == if overwritten == "edit" { "late" } else { "edit late" }
    },
  )
}

test "a save survives at any moment of a deletion" with scenarios {
  with_changes(
    ["d/a"],
    () => staff.delete("studio/d"),
    () => {
      is_in_place = each(true, false)
      interrupt_sync(() => save_either_way("gallery/d/a", "late", is_in_place))
      expect synced_outcome() == ["d/a=late"]
    },
  )
}

test "what's written after a folder is marked stays there, whenever that happens" with scenarios {
  with_changes(
    ["d/a"],
    () => staff.save("studio/d/a", "edit"),
    () => {
      interrupt_sync(() => {
        for name in [".restricted", "a", "b"] { write_file("studio/d/{name}", "secret") }
      })

      expect settle_and_sync() == 0
      expect on_disk(() => staff.contents("gallery")) is ["d/.restricted=", "d/a=old" | "d/a=edit"]
      expect scenarios.count_writes_containing("secret") == 0
    },
  )
}

test "what's written to a file after it's moved or linked into a restricted folder stays there"
    with scenarios {
  with_changes(
    ["a"],
    () => {
      staff.save("studio/donors/.restricted", "")
      staff.save("studio/a", "edit")
    },
    () => {
      is_linked = each(true, false)
      interrupt_sync(() => on_disk(() => {
        if is_linked {
          staff.link("studio/a", "studio/donors/a")
        } else {
          staff.rename("studio/a", "studio/donors/a")
        }

        staff.write_in_place("studio/donors/a", "secret")
      }))

      expect settle_and_sync() == 0
      expect on_disk(() => staff.contents("gallery")).all(line => line is "a=old" | "a=edit")
    },
  )
}

test "a restricted folder that takes a file's place keeps it, whenever that happens"
    with scenarios {
  with_changes(
    ["a"],
    () => staff.save("studio/a", "edit"),
    () => {
      supports_swaps = each(true, false)
      main_host().edit_disk(disk => { disk.supports_swaps = supports_swaps })
      interrupt_sync(() => on_disk(() => {
        staff.delete("gallery/a")
        staff.save("gallery/a/.restricted", "secret")
      }))

      expect settle_and_sync() == 0
      expect on_disk(() => staff.contents("gallery"))
        == ["a (conflict from studio)=edit", "a/.restricted=secret"]
    },
  )
}

// A large side takes seconds to scan, so a round may go on long after a person has stopped.
fn during_slow_sync(work: concurrent fn(), operations: Int = usual_operations) {
  interrupt_sync(() => {
    on_disk(work)
    wait(5s)
  }, operations)
}

test "an edit follows its folder, if that's moved to where a slow scan has already been"
    with scenarios {
  with_changes(
    ["a/show/list", "z/b"],
    () => staff.save("gallery/a/show/list", "edit"),
    () => {
      during_slow_sync(() => staff.rename("studio/a/show", "studio/z/show"))
      expect synced_outcome() == ["a/", "z/b=old", "z/show/list=edit"]
    },
  )
}

test "edits follow whatever is moved, wherever it goes, at any moment of a slow round"
    with scenarios {
  set_time_limit(300s)
  files = ["a/show/list", "z/b"]
  from = each("a", "a/show", "a/show/list", "z", "z/b")
  to = each("moved", "a/moved", "z/moved")
  if to.starts_with("{from}/") { return }
  with_changes(
    files,
    () => {},
    () => {
      during_slow_sync(() => {
        staff.rename("studio/{from}", "studio/{to}")
        for path in files { staff.save("gallery/{path}", "edit") }
      })

      wanted = on_disk(() => staff.contents("studio")).map(line => line.replace("=old", "=edit"))
      expect synced_outcome() == wanted
    },
  )
}

fn empty_out(top: Str) {
  for name in staff.here().list_names(top) { staff.delete("{top}/{name}") }
}

test "a side that's emptied during a round, record and all, is filled again" with scenarios {
  with_changes(
    ["a", "d/b"],
    () => staff.save("studio/c", "new"),
    () => {
      during_slow_sync(() => empty_out("gallery"))
      expect synced_outcome() == ["a=old", "c=new", "d/b=old"]
    },
  )
}

// The other side gains a file before each round. A backup from before the first round is empty.
test "a side that's put back as it once was costs the other nothing, whenever that happens"
    with scenarios {
  (restored, other) = each(("gallery", "studio"), ("studio", "gallery"))
  (backup_round, restore_round) = each((0, 0), (0, 1), (1, 1), (1, 2))
  scenarios.run(program.main, autostart: false, () => {
    on_disk(() => staff.make_folder(restored))
    var backup = Backup {}
    for round in 0..=restore_round {
      if round == backup_round { backup = on_disk(() => back_up(restored, _ => false)) }
      write_file("{other}/{round}", "work")
      if round < restore_round { expect settle_and_sync() == 0 }
    }

    wanted = on_disk(() => staff.contents(other))
    wait(5s)
    during_slow_sync(() => {
      empty_out(restored)
      backup.copy_files_back()
    })

    expect synced_outcome() == wanted
  })
}

test "a round's copies don't come back, whatever is put out of its reach meanwhile" with scenarios {
  with_changes(
    ["old"],
    () => {
      for path in ["a", "d/b"] { staff.save("studio/{path}", "new") }
    },
    () => {
      path = "{each("studio", "gallery")}/{each("d", "d/b")}"
      is_link = each(true, false)
      during_slow_sync(() => {
        if not staff.here().exists(path) { return }
        if is_link {
          staff.delete(path)
          file_details.make_symlink_below(staff.here(), path, "elsewhere")
        } else {
          file_details.set_metadata(staff.here(), path, mode: 0)
        }
      })

      on_disk(() => staff.delete("studio/a"))
      _ = settle_and_sync()
      expect read_file("studio/a") is none and read_file("gallery/a") is none
    },
  )
}

test "the gallery follows the studio's changes to what a killed round had copied" with scenarios {
  with_changes(
    ["old"],
    () => {
      for number in 0..10 { staff.save("studio/new/{number}", "first") }
    },
    () => {
      process = start_command("sync studio gallery")
      while read_file("gallery/new/2") is none { wait(1ms) }
      process.signal(:kill)
      _ = process.wait_for_exit(1s)
      expect read_file("gallery/new/9") is none
      wanted = on_disk(() => {
        staff.delete("studio/new/0")
        staff.save("studio/new/1", "second")
        staff.rename("studio/new/2", "studio/new/renamed")
        staff.contents("studio")
      })

      expect synced_outcome() == wanted
    },
  )
}

test "whatever fails, a copy follows the deletion of its original" with scenarios {
  with_changes(
    ["a"],
    () => {
      for path in ["a", "d/b"] { staff.save("studio/{path}", "new") }
    },
    () => {
      _ = simulate(() => sync())
      on_disk(() => for path in ["a", "d"] { staff.delete("studio/{path}") })
      expect synced_outcome().is_empty()
    },
  )
}

test "the copies that were made before the disk filled up don't come back" with scenarios {
  with_changes(
    ["old"],
    () => {
      for name in ["a", "b", "c"] { staff.save("studio/{name}", name.repeat(1000)) }
    },
    () => {
      room = 100 * each(0..50)
      main_host().edit_disk(disk => { disk.free_bytes = room })
      _ = settle_and_sync()
      main_host().edit_disk(disk => { disk.free_bytes = 1_000_000 })
      on_disk(() => for name in ["a", "b", "c"] { staff.delete("studio/{name}") })
      expect synced_outcome() == ["old=old"]
    },
  )
}

test "whatever fails, a file with another name is kept as it was" with scenarios {
  with_changes(
    ["a"],
    () => {
      staff.link("gallery/a", "backup/a")
      staff.delete("studio/a")
    },
    () => {
      _ = simulate(() => sync())
      expect synced_outcome().is_empty()
      on_disk(() => staff.write_in_place("backup/a", "later"))
      expect distinct_versions() == ["deleted gallery/a=old"]
    },
  )
}

// The gallery's version 1 is "old", and its file has an edit that no round has seen.
fn with_version(scene: fn()) {
  with_changes(
    ["a"],
    () => staff.save("studio/a", "second"),
    () => {
      expect settle_and_sync() == 0
      on_disk(() => staff.save("gallery/a", "third"))
      scene()
    },
  )
}

test "whatever fails, a restore is whole or not at all, and keeps the file that it replaces"
    with scenarios {
  with_version(() => {
    ran = simulate(() => run_command("restore studio gallery 1"))
    is_restored = synced_outcome() == ["a=old"]
    expect is_restored or (synced_outcome() == ["a=third"] and ran.exit_code != 0)
    expect distinct_versions().has("replaced gallery/a=third") == is_restored
  })
}

test "a save survives at any moment of a restore" with scenarios {
  with_version(() => {
    (operation, is_in_place) = (each(1..=150), each(true, false))
    (_, interrupted) = sim.pause_at_file_operation(
      operation,
      1m,
      () => run_command("restore studio gallery 1"),
      _ => save_either_way("gallery/a", "late", is_in_place),
    )

    if operation == 150 { expect interrupted is none }
    if interrupted is not none {
      expect (synced_outcome() + distinct_versions()).any(line => line.ends_with("=late"))
    }
  })
}

test "a restore, a forget and a round that start together each see the others whole or not at all"
    with scenarios {
  with_version(() => {
    on_disk(() => staff.save("gallery/b", "new"))
    wait(5s)
    exit_codes = simulate(only: [], () => {
      ["sync studio gallery", "restore gallery studio 1", "forget studio gallery 2"]
        .map(command => start_command(command))
        .map(process => process.wait_for_exit(1m))
    })

    expect exit_codes[0] == 0 and exit_codes[1] == 0
    expect synced_outcome() == ["a=old", "b=new"]
    numbers = on_disk(() => staff.list_versions()).map(line => copy line.cut(' ').0).join(" ")
    expect if exit_codes[2] == 0 {
      numbers is "1 3" | "1 3 4"
    } else {
      numbers is "1 2 3" | "1 2 3 4"
    }
  })
}
