// Runs the real main on a simulated machine.
import server/scenarios { CommandResult, main_host, run_command, write_file }
import ../main as program
import ./staff

// Runs `work` on the machine's disk, so that it can use the helpers in staff.
pub fn on_disk<R>(work: fn() -> R) -> R { main_host().run_function(work) }

pub fn alike(command: Str, rest: Str = "") -> CommandResult {
  run_command("{command} studio gallery {rest}")
}

pub fn sync() -> CommandResult { alike("sync") }

// Version 1 is spring/list.txt in gallery, 2 is hours.txt in studio, and 3 is springs in gallery.
pub fn with_versions(scene: fn()) {
  files: [(Str, [u8])] = [
    ("gallery/hours.txt", "9 to 5\n"),
    ("studio/spring/list.txt", "Heron\n"),
    ("studio/springs", ""),
  ]

  scenarios.run(program.main, autostart: false, files: files, () => {
    expect alike("history") == CommandResult {}
    _ = sync()
    on_disk(() => staff.delete("studio/spring"))
    write_file("gallery/hours.txt", "10 to 6\n")
    write_file("studio/springs", "new")
    _ = sync()
    scene()
  })
}
