# Reviews

## 2027-01-08, of ee95550
I ran the built program, as root, on ext4 and tmpfs:
- 1,440 random histories of work on both sides, with and without marks and patterns, and 900 more under a live `watch` or with kills partway through a round. None lost work or leaked a restricted file.
- Odd, long and non-UTF-8 names, paths over 4,096 bytes, extreme times, odd patterns, links, one pair inside another, restored sides, and versions across renames and marks.
- 20,000 to 40,000 renames, chains and swaps at once, 20,000 folders that stay for ignored things, and 5,000 marks. The slowest run took 14 s.
- Renames that fail, and folders that change during a scan. Bugs 1 to 3 came from these.

I didn't try denied permissions, a full disk, or a real FAT or network disk.

### Bugs, worst first
**1. On a disk that can't swap two names, a disk error and then another, or a kill, loses an edit for good.**
- Input: sync `list.txt`. Write `gallery-edit` to the gallery's, and then `studio-edit` to the studio's. Run `sync` with `RENAME_EXCHANGE` answering `EINVAL`, as on a disk without swaps (the tests' `supports_swaps = false`). Fail the rename to `list (conflict from gallery …).txt` with `EIO`. Let the next rename pass, and at the one after it, give `EIO` again or kill the program. These are the 6th and 8th calls of `renameat2` with `RENAME_NOREPLACE`, and I injected the faults by ptrace. Then `sync` without faults.
- Right: both edits survive (SPEC.md, and rules 2 and 6). They do after the first error alone, and after two errors on a disk that can swap.
- Seen: the last `sync` prints nothing and exits with 0. Both sides have `studio-edit`. `history` is empty, and `gallery-edit` is nowhere on either side, `.alike/` included.
- With only the studio's edit, failing the rename into `.alike/versions/` (the 5th) and killing at the 7th leaves no version of the overwritten file, against rule 8.

**2. A folder's rename splits it in two if files are being deleted in the other side's copy.** It happened 5 times of 5, and also without `--ignore`.
- Input: sync `spring/list.txt` and 5,000 empty files in `spring/thumbs/`. Then:

      echo x > gallery/spring/.DS_Store; echo new > gallery/spring/new.txt
      mv studio/spring studio/autumn; sleep 2
      find gallery/spring/thumbs -type f -delete &
      alike sync studio gallery --ignore .DS_Store

- Right: `renamed spring to autumn in gallery`, with `new.txt` and `.DS_Store` in `autumn`, as happens if the deleting ends first. The ticket says that ignored things go along. NOTES.md only excepts a folder that holds a restricted one, or whose new name is taken.
- Seen: `renamed spring/list.txt to autumn/list.txt in gallery`, `copied spring to studio`, and exit 0. Both sides keep both folders for good: `list.txt` is in `autumn`, while `new.txt` and the gallery's `.DS_Store` are in `spring`.

**3. Clearing an ignored folder makes `sync` skip an unrelated edit, and exit with 0.** It happened 5 times of 5.
- Input: the file has a hard link outside the two folders, as a `cp -al` backup gives every file. Nothing is restricted.

      mkdir studio/cache; echo old > studio/list.txt; ln studio/list.txt backup.txt
      alike sync studio gallery --ignore cache
      (cd studio/cache; touch $(seq 5000)); echo new > studio/list.txt; sleep 2
      rm -r studio/cache &
      alike sync studio gallery --ignore cache

- Right: `copied list.txt to gallery`, as without the `rm`. What's ignored should change nothing else, and every folder here can be searched. At the least, a `sync` that leaves this undone exits with 1 (README.md).
- Seen: `skipped: studio/list.txt may have another name in a restricted folder`, exit 0, and the gallery still has `old`. A later `sync` carries it if `cache` is quiet. With a program busily making and removing files there, 7 runs of 8 skipped it.

**4. Under `watch`, writing to an ignored file makes every other change wait.** This one is small.
- Input: `alike watch studio gallery --ignore '*.log'`. Append to `studio/x.log` five times a second, and edit `studio/a` a few times.
- Right: each edit is carried in about a second, as it is without the log (1.1 s). README.md and NOTES.md both say that writing to an ignored file makes nothing wait.
- Seen: each took 5.1 s.

### For the owner to decide
I saw each of these. README.md or NOTES.md allows it or leaves it open, but it could hurt someone.

Ways in which what was meant to be restricted gets out:
- **A mark can miss the other copy.** If the studio marks the shared `a/donors` and the gallery renames `a` to `b` between two rounds, the gallery's copy gets no marker. It's copied to the studio as an ordinary `b/donors`.
- **A folder that's marked while it's ignored** gets no marker across, even once the pattern is dropped. When it's later renamed, the gallery's old copy comes to the studio unmarked.
- **Marking and renaming a folder between two rounds** leaves its versions free on both sides. `restore` brought one back, and `sync` carried it across.
- **A hard link's outer name is copied** once the restricted name is saved by replacement, and it has the old restricted contents.
- **A marker that comes late is too late.** A new folder that was only busy writing an ignored file was copied before its marker came, as a `cp -r` of a restricted one could be.
- **A marker above a side's top doesn't count.** `sync studio/donors/2026 other` copies out of a restricted `donors`.

Permissions:
- **Restoring a file from a deleted private folder** (0700) makes that folder 0755 on both sides.
- **`chmod 600` isn't carried, but later edits are,** so the new contents are 0644 on the other side.

Others:
- **A person's file named like `.alike-draft-notes` is deleted,** with no message and no version.
- **Ignored names that keep coming and going** kept a new folder from being copied at all, and `sync` exited with 1, though the ticket says that ignored things don't affect the exit code. This is NOTES.md's first question.
- **When two folders swap names, their ignored things don't,** so each ends up among the other's files. That would matter for an ignored `.git`. This is NOTES.md's second question.
- **`watch` takes a kernel watch for every ignored folder** (503 in all, with 500 inside `cache`). So ignoring a large tree won't get it under the system's limit. I didn't run into that limit.
