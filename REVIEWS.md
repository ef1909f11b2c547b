# Reviews

## 2027-01-08, of ee95550
I ran the built program, as root, on ext4 and tmpfs:
- 1,440 random histories of work on both sides, with and without marks and patterns, and 900 more under a live `watch` or with kills partway through a round. None lost work or leaked a restricted file.
- Odd, long and non-UTF-8 names, paths over 4,096 bytes, extreme times, odd patterns, links, one pair inside another, restored sides, and versions across renames and marks.
- 20,000 to 40,000 renames, chains and swaps at once, 20,000 folders that stay for ignored things, and 5,000 marks. The slowest run took 14 s.
- Renames that fail, and folders that change during a scan. Bugs 1 to 3 came from these.

I didn't try denied permissions, a full disk, or a real FAT or network disk.

### Bugs, worst first
**1. On a disk that can't swap two names, a disk error and then another, or a kill, loses an edit for good.**
- Input: sync `list.txt`. Write `gallery-edit` to the gallery's, and then `studio-edit` to the studio's. Run `sync` with `RENAME_EXCHANGE` answering `EINVAL`, as on a disk without swaps (the tests' `supports_swaps = false`). Fail the rename to `list (conflict from gallery …).txt` with `EIO`. Let the next rename pass, and at the one after it, give `EIO` again or kill the program. These are the 6th and 8th calls of `renameat2` with `RENAME_NOREPLACE`, and I injected the faults by ptrace. Then `sync` without faults.
- Right: both edits survive (SPEC.md, and rules 2 and 6). They do after the first error alone, and after two errors on a disk that can swap.
- Seen: the last `sync` prints nothing and exits with 0. Both sides have `studio-edit`. `history` is empty, and `gallery-edit` is nowhere on either side, `.alike/` included.
- With only the studio's edit, failing the rename into `.alike/versions/` (the 5th) and killing at the 7th leaves no version of the overwritten file, against rule 8.

**2. A folder's rename splits it in two if files are being deleted in the other side's copy.** It happened 5 times of 5, and also without `--ignore`.
- Input: sync `spring/list.txt` and 5,000 empty files in `spring/thumbs/`. Then:

      echo x > gallery/spring/.DS_Store; echo new > gallery/spring/new.txt
      mv studio/spring studio/autumn; sleep 2
      find gallery/spring/thumbs -type f -delete &
      alike sync studio gallery --ignore .DS_Store

- Right: `renamed spring to autumn in gallery`, with `new.txt` and `.DS_Store` in `autumn`, as happens if the deleting ends first. The ticket says that ignored things go along. NOTES.md only excepts a folder that holds a restricted one, or whose new name is taken.
- Seen: `renamed spring/list.txt to autumn/list.txt in gallery`, `copied spring to studio`, and exit 0. Both sides keep both folders for good: `list.txt` is in `autumn`, while `new.txt` and the gallery's `.DS_Store` are in `spring`.

**3. Clearing an ignored folder makes `sync` skip an unrelated edit, and exit with 0.** It happened 5 times of 5.
- Input: the file has a hard link outside the two folders, as a `cp -al` backup gives every file. Nothing is restricted.

      mkdir studio/cache; echo old > studio/list.txt; ln studio/list.txt backup.txt
      alike sync studio gallery --ignore cache
      (cd studio/cache; touch $(seq 5000)); echo new > studio/list.txt; sleep 2
      rm -r studio/cache &
      alike sync studio gallery --ignore cache

- Right: `copied list.txt to gallery`, as without the `rm`. What's ignored should change nothing else, and every folder here can be searched. At the least, a `sync` that leaves this undone exits with 1 (README.md).
- Seen: `skipped: studio/list.txt may have another name in a restricted folder`, exit 0, and the gallery still has `old`. A later `sync` carries it if `cache` is quiet. With a program busily making and removing files there, 7 runs of 8 skipped it.

**4. Under `watch`, writing to an ignored file makes every other change wait.** This one is small.
- Input: `alike watch studio gallery --ignore '*.log'`. Append to `studio/x.log` five times a second, and edit `studio/a` a few times.
- Right: each edit is carried in about a second, as it is without the log (1.1 s). README.md and NOTES.md both say that writing to an ignored file makes nothing wait.
- Seen: each took 5.1 s.

### For the owner to decide
I saw each of these. README.md or NOTES.md allows it or leaves it open, but it could hurt someone.

Ways in which what was meant to be restricted gets out:
- **A mark can miss the other copy.** If the studio marks the shared `a/donors` and the gallery renames `a` to `b` between two rounds, the gallery's copy gets no marker. It's copied to the studio as an ordinary `b/donors`.
- **A folder that's marked while it's ignored** gets no marker across, even once the pattern is dropped. When it's later renamed, the gallery's old copy comes to the studio unmarked.
- **Marking and renaming a folder between two rounds** leaves its versions free on both sides. `restore` brought one back, and `sync` carried it across.
- **A hard link's outer name is copied** once the restricted name is saved by replacement, and it has the old restricted contents.
- **A marker that comes late is too late.** A new folder that was only busy writing an ignored file was copied before its marker came, as a `cp -r` of a restricted one could be.
- **A marker above a side's top doesn't count.** `sync studio/donors/2026 other` copies out of a restricted `donors`.

Permissions:
- **Restoring a file from a deleted private folder** (0700) makes that folder 0755 on both sides.
- **`chmod 600` isn't carried, but later edits are,** so the new contents are 0644 on the other side.

Others:
- **A person's file named like `.alike-draft-notes` is deleted,** with no message and no version.
- **Ignored names that keep coming and going** kept a new folder from being copied at all, and `sync` exited with 1, though the ticket says that ignored things don't affect the exit code. This is NOTES.md's first question.
- **When two folders swap names, their ignored things don't,** so each ends up among the other's files. That would matter for an ignored `.git`. This is NOTES.md's second question.
- **`watch` takes a kernel watch for every ignored folder** (503 in all, with 500 inside `cache`). So ignoring a large tree won't get it under the system's limit. I didn't run into that limit.

## 2027-01-08, second review, of 042cabe
The code hasn't changed since the review above, so its findings stand, and these bugs are numbered on from its four. I looked where it hadn't, with the built program on ext4:
- Denied permissions: unreadable, read-only and sticky folders, other people's files, groups and ACLs. For these I ran it as root with no capabilities, under `setpriv --bounding-set=-all --inh-caps=-all`.
- 1,000 random histories with open files, denied permissions or `ENOSPC` (injected by strace). None lost work, leaked a restricted file or ended with the sides unlike. 51 brought back a deleted folder (bug 8).
- Backups, the program's own output inside a side, `nohup`, and hard links between the sides.
- A disk that refuses every flag of `renameat2`, as NFS does, with and without hard links (by seccomp). Copies, renames, clashes and restores all worked.
- 20,000 renames beside 50,000 links, 10,000 moves into new folders, and 5,000 clashes of a file with a folder. The slowest took 12 s.

I didn't try a disk that's really full or ignores case, a real FAT or network disk, or running out of kernel watches.

### Bugs, worst first
**5. Restoring a side from a backup deletes, on the other side, whatever the backup missed.**
- Input: sync `list.txt` and `heron.tif`. Then:

      tar cf backup.tar --exclude '*.tif' gallery
      rm -r gallery; tar xf backup.tar
      alike sync studio gallery

- Right: `copied heron.tif to gallery`. By rule 6, "a side that's wiped or restored deletes nothing". Nobody deleted that file, and no watcher ran during the restore, as README.md asks.
- Seen: `deleted heron.tif in studio`, and exit 0. It's on neither side, and its only copy is a version that's dropped in 30 days.
- A backup that excludes nothing does it too, if it's taken under `watch`. I archived the gallery's files, let a new one be carried there, and then archived its `.alike/`. After the restore, `sync` deleted the new file in the studio.

**6. If an edit has had to wait, an unedited file can take its name, on both sides.** No crash is needed.
- Input: sync `list.txt`, holding `old`. Then:

      exec 7>>gallery/list.txt                  # someone has it open
      echo new > studio/list.txt
      alike sync studio gallery                 # "in use, so it's left for later"
      exec 7>&-; echo old > gallery/list.txt    # saved unchanged; `touch` does it too
      alike sync studio gallery

- Right: `copied list.txt to gallery`, as happens without the first `sync`. NOTES.md says "Saving the same bytes again is no edit, and nor is a change of mode, owner or time".
- Seen: a clash, and exit 0. Both sides' `list.txt` hold `old`, so the studio's edit is undone where its author will look for it. `new` is only in `list (conflict from studio …).txt`.
- The same happens under `watch`, and after a copy that failed for its size. If the studio deleted the file instead, it comes back.

**7. A log inside either folder makes `watch` chase its own writes without end.**
- Input: `cd studio; alike watch . ../gallery > alike.log`. `nohup` from a terminal puts its `nohup.out` there too.
- Right: it comes to rest, or refuses to start. SPEC.md says "The watcher's own writes never bounce back as new changes".
- Seen: each `copied alike.log to gallery` changes the log, which is copied again, and each time the last copy is kept as a version. A minute made 53 versions, each 28 bytes longer than the last. At that rate they'd take some 80 GB in the first day, and they're kept for 30.

**8. While the watcher may not read something, the other side's rename or deletion of its folder goes wrong for good.**
- Input, with no capabilities: sync `d/f`. Edit `gallery/d/f`, `chmod 0 gallery/d`, `mv studio/d studio/e`, and `sync`. Then `chmod 755 gallery/d`, and `sync` again.
- Right: both sides end with just `e`, and the edit in `e/f` (rule 5, and SPEC.md's own example). NOTES.md only excepts moving something *into* a folder that can't be read.
- Seen: the first `sync` copies `e` to the gallery as a new folder, and reports `gallery/d` as denied. The second copies `d` back to the studio, and exits with 0. Both sides keep both folders: `e/f` has the old text, and the edit is in `d/f`. An unreadable folder further down splits the renamed one in the same way.
- Likewise, after `chmod 0 studio/d/f; rm -r gallery/d`, `sync` prints `copied d to gallery`. Once `f` can be read it's deleted, but the empty `d` stays on both sides, though a change of mode is no edit.

**9. One file that can't be replaced in a sticky folder stops that side's deletions there.**
- Input, with no capabilities: sync `d/f` and `d/g`. Give `gallery/d` and `gallery/d/f` to another owner, and `chmod 3775 gallery/d`, as for a shared group. Edit `studio/d/f`, and `sync`, which rightly says that access is denied. Then `rm gallery/d/g`, and `sync`.
- Right: `deleted d/g in studio`, as without the edit. Nobody is changing that folder, and the watcher's own writes aren't changes (rule 4).
- Seen: every `sync` retries for over 10 s, and says `gallery/d/g: still changing`. `watch` hadn't carried the deletion after 70 s, and never mentioned it.
- Each run also leaves a whole copy of the edit in `gallery/d`, as `.alike-spare-…`. With 1,000 such files, a run took 25 s and left 1,000 of them.

**10. A restricted file is copied if its other hard link is on the other side.** This one is small, since the link has already shown it to that side.
- Input: `studio/donors` is restricted. `ln studio/donors/list.txt gallery/list.txt`, and `sync`. A tool that links duplicates across both folders could do that.
- Right: `gallery/list.txt` is reported and left alone. NOTES.md says "A file is restricted if any of its hard links is in a restricted folder".
- Seen: `copied list.txt to studio`, and exit 0, so the studio has an unrestricted copy too.

**11. Under `watch`, a deleted file that can't be kept is hidden and put back every second.** This one is small.
- Input: sync a 3 MB file, give the gallery's copy a hard link outside, and delete the studio's. Run `watch` after `trap '' XFSZ; ulimit -f 1000`, which stands in for a quota.
- Right: the file stays, and is tried less and less often, as a copy that fails under the same limit is (5 tries in 30 s). The watcher's own renames shouldn't start rounds (rule 4).
- Seen: 28 tries in 30 s. Each takes the file's name away while it's being copied.

### For the owner to decide
I saw each of these. The spec, README.md or NOTES.md allows it or leaves it open, but it could hurt someone.

Ways in which what was meant to be restricted gets out:
- **An `rm -r` of a restricted folder that partly fails** publishes the rest. `rm` removed the marker and couldn't empty a read-only subfolder, and the next `sync` copied that across.
- **A folder that's marked and also closed to the watcher** (`chmod 700` by its owner) only counts as denied. The other copy gets no marker, and its versions aren't listed as restricted. When that copy was renamed, it crossed unmarked. When the closed one was renamed, the other copy was deleted.

Permissions:
- **A copy can be read by people who couldn't read its source.** A 0640 file of a small group becomes 0640 of the whole shared group, in the set-group-ID folders that README.md advises. A file whose ACL shuts out its group loses the ACL, and that group can read the copy.
- **The winner of a clash gets the loser's permissions.** A new 0600 file arrived as 0644, since the other side had a file of that name.
- **A replaced file doesn't always keep its permissions,** though README.md says that it does. If the watcher isn't in its group, another person's 0664 file becomes the watcher's 0644, so they can't edit it any more.

Others:
- **An unreadable `lost+found` stops every file that has an outside hard link** on that side, so with a `cp -al` backup that's all of them. It also makes every `sync` exit with 1.
- **A deleted file's versions follow the next file of that name.** I deleted `Untitled.txt`, made another, and renamed that `poem.txt`. `history` then listed `deleted poem.txt`, and restoring it replaced the poem.
- **A sparse file is copied in full.** One that took no room in the studio took 2 GB in the gallery.
