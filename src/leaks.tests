// `cp -r` and `rm -r` leave a restricted folder without its marker for a while. Here they take
// seconds, but never stall for one, so nothing in the folder may cross.
import sim
import system { FakeDisk }
import tasks
import server/scenarios { wait, write_file }
import ./main as program
import ./patterns { Pattern, Patterns }
import ./testing/disks { Births }
import ./testing/machine { on_disk, sync }
import ./testing/staff { contents }

const pause = 400ms

// What had the folder's name, until just before the copy began.
type Forerunner = nothing | deleted_file | deleted_folder | renamed_folder | their_new_folder

fn Forerunner.clear_the_way(self) {
  match self {
    :nothing => {}
    :deleted_file | :deleted_folder => {
      staff.share([if self is :deleted_file { "donors" } else { "donors/2027/a" }])
      staff.delete("studio/donors")
    }
    :renamed_folder => {
      staff.share(["donors/2027/a"])
      staff.rename("studio/donors", "studio/past")
    }
    :their_new_folder => staff.save("gallery/donors/2027/a", "theirs")
  }
}

test "cp -r leaks nothing, whatever had the name before"
    with Fs, Disk, FileInfo, FileControl = FakeDisk.new() {
  with FileInfo = Births.new(:with_births) {
    staff.share(["show/a"])
    each(Forerunner.all).clear_the_way()
    if each(true, false) { staff.rename("studio/show", "studio/donors/show") }
    for name in ["a", "b", "2027/a", "2027/b", "2027/c", "2027/d", "2027/e", ".restricted"] {
      staff.save("studio/donors/{name}", "secret")
      _ = tasks.sleep(pause)
      _ = staff.run_round_at_once()
    }

    staff.catch_up()
    expect not contents("gallery").any(line => line.ends_with("=secret"))
  }
}

test "cp -r and rm -r leak nothing while they're busy in an ignored folder"
    with Fs, Disk, FileInfo, FileControl = FakeDisk.new() {
  patterns = Patterns { all: ["cache"] }
  cached = List.filled_by(8, number => "cache/2027/{number}")
  for name in ["a"] + cached + [".restricted"] {
    staff.save("studio/donors/{name}", "secret")
    _ = tasks.sleep(pause)
    _ = staff.run_round_at_once(patterns)
  }

  staff.catch_up(patterns)
  for name in [".restricted"] + cached + ["a"] {
    staff.delete("studio/donors/{name}")
    _ = tasks.sleep(pause)
    _ = staff.run_round_at_once(patterns)
  }

  expect contents("gallery").is_empty()
}

// The first round's scans are among this many file operations.
const operations = 100

test "rm -r leaks nothing, wherever a round stalls" with scenarios {
  folders = each(["x", "y"], ["y", "x"]).map(name => "studio/donors/{name}")
  files = folders.map(folder => List.filled_by(4, number => "{folder}/{number}"))
  (marker, last) = ("studio/donors/.restricted", "studio/donors/list")
  order = [[marker], files[0], [folders[0]], files[1], [folders[1], last, "studio/donors"]]
  scenarios.run(program.main, autostart: false, files: [("gallery/a", "old")], () => {
    for path in [marker, last] + files[0] + files[1] { write_file(path, "secret") }
    wait(5s)
    (start, operation) = (pause * each(0..10), each(1..=operations))
    _ = tasks.all(
      () => {
        wait(start)
        sim.pause_at_file_operation(operation, 1m, () => sync(), _ => wait(3 * pause))
      },
      () => for path in order.flat_map(paths => copy paths) {
        on_disk(() => staff.delete(path))
        wait(pause)
      },
    )

    expect scenarios.count_writes_containing("secret") == 0
  })
}

test "a new folder doesn't cross while an ignored file in it is being written" with scenarios {
  scenarios.run(program.main, autostart: false, files: [("gallery/a", "old")], () => {
    write_file("studio/donors/gifts.txt", "secret")
    _ = scenarios.start_command("{each("watch", "sync")} studio gallery --ignore '*.tmp'")
    for count in 0..100 {
      on_disk(() => staff.write_in_place("studio/donors/big.tmp", "{count}"))
      wait(100ms)
    }

    write_file("studio/donors/.restricted", "")
    wait(10s)
    expect on_disk(() => contents("gallery")) == ["a=old"]
  })
}

// The kinds of file that a copy can be busy with. A round doesn't list most of them.
table Part     | path: Str {
  plain        | "big"
  scratch      | "big.tmp"
  cached       | "cache/2027/big"
  linked       | "linked"
  restricted   | "inner/2027/big"
  reserved     | ".alike-draft-old/big"
  other_record | ".alike/versions/big"
}

// What the folder that's being filled was before.
type Start = new | remade | given_a_shared_folder | staying

fn Start.prepare(self, patterns: Patterns) {
  staff.share(["show/a", "vault/.restricted"])
  if self is :remade | :staying { staff.share(["donors/d/a"]) }
  match self {
    :new => {}
    :remade => staff.delete("studio/donors")
    :given_a_shared_folder => staff.rename("studio/show", "studio/donors/show")
    :staying => {
      staff.save("studio/donors/d/litter", "")
      staff.delete("gallery/donors")
      staff.catch_up(patterns)
    }
  }
}

const some_patterns: List<Text> = ["*.tmp", "cache", "big", "linked", "inner", "2027", ".*", "d"]

test "whatever a folder is being filled with, and whatever is ignored, it waits for its marker" (
  parts: List<(Part, Bool)>,
  picks: List<u8>,
  start: Start,
) with Fs, Disk, FileInfo, FileControl = FakeDisk.new() {
  with FileInfo = Births.new(:with_births) {
    var patterns = Patterns { all: ["litter"] }
    for pick in picks.first_items(3) {
      patterns.all.push(Pattern(some_patterns[pick % some_patterns.size]))
    }

    start.prepare(patterns)
    staff.save("studio/donors/gifts", "secret")
    for number, folder in ["studio/donors", "studio/donors/d"] {
      for part in Part.all { staff.save("{folder}/{part.path}", "secret") }
      staff.save("{folder}/inner/.restricted", "")
      staff.link("{folder}/linked", "studio/vault/{number}")
    }

    for (part, is_deep) in parts {
      for _ in 0..3 {
        staff.write_in_place("studio/donors/{if is_deep { "d/" } else { "" }}{part.path}", "secret")
        _ = tasks.sleep(pause)
        _ = staff.run_round_at_once(patterns)
      }
    }

    // Without a marker, it has to cross once it's still.
    expect not contents("gallery").any(line => line.ends_with("=secret"))
    staff.catch_up(patterns)
    expect contents("gallery").has("donors/gifts=secret")
  }
}
