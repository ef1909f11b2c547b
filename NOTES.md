# Notes

## Open questions
- Should this break of rule 4 be mended? It was found during a ticket that changed no behavior, so README.md only lists it. Share `draft/list`. The gallery renames `draft` to `show`, then moves that to `show/past/2026` in a new `show`, and then to `archive`. If the round after each move is killed just after its first change to the studio, `show/past` ends up as `archive/past` on both sides. `Layout.after` in src/recovery.stet takes the first rename for unmade, since the folder no longer has that name.

## Rules that must always hold
README.md's known limits say where the program falls short of these.

1. An edit always wins over a deletion.
2. Two different edits both survive, one of them as a labeled copy.
3. Nothing inside a restricted folder is ever copied across, by way of a version or a pattern either, and the folder stays where it is.
4. The watcher's own writes, its output and its versions included, never cross or come back as new changes, however its round ended.
5. An edit follows its file when the other side renames the file or its folder.
6. A crash, a failing disk or a save at the wrong moment loses nobody's work. What a person copied or moved across by hand is work, and a side that's wiped or restored deletes nothing. Where the watcher can't tell what's work, this rule wins over rules 4 and 11.
7. Once people stop, the two folders end up alike, however long the watcher was down, apart from what's ignored and the folders that stay for it.
8. Whatever the program deletes or overwrites is kept byte for byte, even across a crash, until it's forgotten or 30 days old. If it can't be kept, it stays.
9. No version's number is used twice, unless a side is wiped or comes from a backup.
10. A round never copies, overwrites or deletes an ignored file, and only this run's patterns make one ignored.
11. Saving the same bytes again is no edit, however long the other side's change has waited. Nor is a change of mode, owner or time.

## Other rules
### Restricted folders
- A folder is restricted if it holds anything named `.restricted`, whatever its kind or contents, and even if a pattern matches that name. A marker in a side's top folder restricts everything.
- If the other side renames or deletes the folder around a restricted one, everything else follows, and the restricted folder keeps its path. The folders above it exist on both sides, so they come back empty, unless it's ignored.
- Marking a folder doesn't take back the other side's copy, which only gains a marker. A marker that's removed stays away. When both marks are lifted, the two copies are merged as if they had never met.
- Only the very folder that was shared gets a marker, or one that still holds something from it with its old time, as after a restore. A top folder gets none, and nor does one that has been renamed or only has the same name. No folder is made for a marker.
- Of nested folders that are marked together, only the outermost gets a marker, even if they're marked on different sides.
- A restricted folder that's made in a shared or a restricted one's place, between two rounds, counts as that folder.
- A marker that couldn't be written is tried again, even if the marked folder has since been renamed or deleted, but not if its mark has been lifted.
- A round that writes a marker leaves its copies and deletions to the next, about a second later.
- Moving something into a restricted folder, or one that the watcher may not read, deletes the other side's untouched copy. So does renaming and marking a folder between two rounds.
- A hard link to a restricted file is reported and left alone. So is any file with a name that the watcher can't find, while some folder on its side can't be searched.

### Waiting
- A new folder waits for all of its parts to be still, even those that are ignored, skipped or restricted.
- A folder that's made in place of a shared one waits like a new folder. On a disk that keeps no times of creation, it doesn't if it gets the old one's inode.
- A move into a new folder waits with that folder, unless it's one that was made in place of a shared one.
- A deletion waits until its folder has been still for a second, and while a read on its side, or in the other side's copy, is failing for a reason other than permissions.
- On a disk with coarse times, such as FAT, each wait of a second is one of three.

### Renames and clashes
- If a file is renamed and a new one takes its name, as when an editor makes a backup, that's an edit and a new file. So when two files swap names, that's two edits, and an edit on the other side clashes under the old name. When two folders swap names, edits follow.
- Some renames are carried as a copy and a deletion, so that an edit on the other side survives under the old name. They're those onto a name that's taken, those of a file with several hard links, and those of a file that's also saved by replacing it before the watcher has seen either.
- On a disk that keeps no times of creation, that goes for a write in place too, and a renamed folder is only recognized if something in it has kept its name.
- An edit inside a deleted folder brings back the folder, but not its untouched files. A rename of the folder brings back all of it.
- In a clash of two edits with the same time, the side that's named first keeps the name.
- A folder keeps its name against a file, which gets the label. That holds even if the folder is restricted, or only stays for ignored things.
- A label has the last part of the side's path that differs from the other's, and the date in UTC. A number is added if that name is taken, and a long name is shortened to fit.

### Crashes and backups
- A round is recorded when it ends, or at Ctrl-C.
- If a side is swapped for an empty folder or loses its `.alike/`, the two are merged.
- Whatever a restored side lacks is copied back, even if someone did delete it, and even if that round is cut off. Edits and later deletions are carried as usual. A file that's older than the backup's record says counts as an edit, so the other side's newer one becomes a version.
- If a round wasn't recorded, a write in place to one of its copies, or a rename of one, is carried back. Such a write is work even if the bytes are the same.
- A side that has been copied to another disk counts as restored. A restored side's unrecorded rounds are forgotten, so their copies count as a person's, and what was renamed there since its record was saved ends up under both names.
- On a disk that keeps no times of creation and numbers its inodes anew, a record that has since been linked to or given another mode passes for a copy.
- Nothing named `.alike` is carried. A folder whose name begins with `.alike-draft-` or `.alike-spare-` is left alone like a link, except for two that a crash can leave: `.alike-spare-…-NAME` gets NAME back, and an empty draft with 16 hex digits is removed. A file whose name begins with `.alike-spare-` gets a visible name, and is reported as `recovered`.
- If a crash leaves a file with a long name hidden, it comes back with the end of that name and a label.

### Versions
- A file that gives way to a folder is a `deleted` version. The loser of a clash is no version, since it's still there.
- Versions follow a rename that's carried as one, or that both sides made alike. They don't follow rival renames, and if a folder's contents are moved one by one, only their own versions follow.
- A version is listed as `restricted` once a round has found its folder marked, and renaming or deleting the folder doesn't free it. It's freed when the very folder that was restricted is shared, under any name, and neither side's copy still has a marker. The version keeps its old path. An ordinary folder that later takes a deleted one's name frees nothing.
- On a disk that keeps no times of creation, that folder has to be shared under the name that it was last seen with, and a new one that gets both its name and its inode between two rounds passes for it.
- If a side's list of versions is damaged, they're listed as `unknown` and restricted, and their contents stay in `.alike/versions/`.
- A crash can leave a file kept as two versions if it had to be copied.
- On a disk that can't swap two names, a `restore` that's cut off can leave a file whose name has over 187 bytes only as a version.
- `restore` and `forget` run no round, and take turns with the rounds, so each may wait for the other.
- A restored file goes back on the side that kept it, with its old permissions and the present time.
- `restore` refuses a version if a folder or link has its name, something is in place of one of its folders, the file there is open for writing, or either side's file is restricted by a hard link. If it refuses the oldest version of a path in a range, it uses no later one.
- A restore that writes a file is an edit even if the file then has the agreed contents. One that prints `unchanged` is none, so a deletion that has yet to be carried still takes that file, and keeps it.
- A number or range is decimal digits, and a range's first number can't be above its last. `history` takes PATH from a side's top, and lists nothing if no version matches.

### Ignored things
- In a pattern, `*` also stands for no characters or a leading dot. Any other character stands for itself, and case matters. A pattern that's empty or has a `/` is refused, with exit code 2.
- What matches is ignored even if it was shared before, and it never gets a label. Renaming something to an ignored name counts as deleting it, and the reverse as adding it.
- Ignored things go along when their folder's rename is carried. If that folder can't be moved whole, they stay, as if it had been deleted.
- If one side deletes a folder that holds ignored things on the other, the rest of it goes. The folder stays there until they're gone, and isn't copied back for them.
- A restricted folder that's ignored, or is in an ignored one, isn't reported, and its other copy gets no marker, even one that was owed. It still keeps its path, and restricts its versions and its files' hard links.
- An ignored folder that can't be searched isn't reported, but may hold a restricted one. So it keeps its path too, and counts as a folder that can't be searched.
- The hidden files that a crash leaves are tidied even if a pattern matches them, but not inside an ignored folder. A person's file that only begins like one can be ignored.
- New work in a folder that stays for ignored things, or a rename of it, brings it back. Once something is added to it, it waits like a new folder.
- A new folder is carried even if all that it holds is ignored. A labeled copy whose name matches a pattern stays on its side.
- When a pattern is dropped, what it matched is merged as if the sides had never met, so long as a round that ignored it was recorded.

### The program's output
- A file that's this run's standard output or standard error is left alone on both sides, and is reported once unless it's ignored or restricted.
- It's known under any of its hard links, and only for that run. To a later run that writes elsewhere, it's an ordinary file. Like a link, it goes along with its folder's rename, and brings back a folder that the other side deletes.
