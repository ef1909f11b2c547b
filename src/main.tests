// These tests run the real main on a simulated machine.
import file_details
import server/scenarios { CommandResult, main_host, read_file, run_command, wait, write_file }
import ./staff

fn with_folders_that_differ(scene: fn()) {
  scenarios.run(main, autostart: false, files: [("studio/a", "1"), ("gallery/d/b", "2")], scene)
}

fn sync() -> CommandResult { run_command("sync studio gallery") }

test "sync says what it carries, and has nothing to do a second time" with scenarios {
  with_folders_that_differ(() => {
    stdout = "copied a to gallery\ncopied d to studio\ncopied d/b to studio\n"
    expect sync() == CommandResult { stdout }
    expect sync() == CommandResult {}
  })
}

test "sync finishes a clash, whichever way round the folders are named" with scenarios {
  with_folders_that_differ(() => {
    _ = run_command("sync gallery studio")
    write_file("studio/a", "first")
    wait(1s)
    write_file("gallery/a", "second")
    expect sync().stdout.starts_with("clash: a from studio is kept as \"a (conflict from studio ")
    for side in ["studio", "gallery"] {
      expect main_host().run_function(() => staff.contents(side))
        == ["a=second", "a (conflict from studio)=first", "d/b=2"]
    }
  })
}

test "sync carries what it can, and exits with 1 for the rest" with scenarios {
  with_folders_that_differ(() => {
    main_host().run_function(() => file_details.chmod("studio/a", 0))
    ran = sync()
    expect ran.exit_code == 1 and ran.stderr == "alike: studio/a: access is denied\n"
    expect read_file("studio/d/b") == "2"
  })
}

test "folders that are missing, nested or the same are refused" with scenarios {
  with_folders_that_differ(() => {
    ran = run_command(
      "sync gallery {each("missing", "studio/a", "gallery/d", "./gallery", ".", "")}"
    )
    expect ran.exit_code == 2 and ran.stdout == ""
  })
}
