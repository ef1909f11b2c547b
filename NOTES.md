# Notes

## Open questions
None.

## Rules that must always hold
1. An edit always wins over a deletion.
2. Two different edits both survive, one of them as a labeled copy.
3. Nothing inside a restricted folder is ever copied across, by way of a version or a pattern either, and the folder stays where it is.
4. The watcher's own writes, its output included, never come back as new changes, however its round ended. Where it can't tell its own file from a person's, rule 6 wins.
5. An edit follows its file when the other side renames the file or its folder.
6. A crash, a failing disk or a save at the wrong moment loses nobody's work. What a person copied or moved across by hand is work, and a side that's wiped or restored deletes nothing.
7. Once people stop, the two folders end up alike, however long the watcher was down, apart from what's ignored and the folders that stay for it.
8. Whatever the program deletes or overwrites is kept byte for byte, even across a crash, until it's forgotten or 30 days old. If it can't be kept, it stays.
9. Versions never cross, and keeping one never comes back as a change.
10. No version's number is used twice, unless a side is wiped or comes from a backup.
11. An ignored file is never copied, overwritten or deleted by a round.
12. Without `--ignore`, nothing is ignored, whatever an earlier run was given.
13. Saving the same bytes again is no edit, however long the other side's change has waited. Where a cut-off round leaves that in doubt, rule 6 wins.

## Other rules
- A folder is restricted if it holds anything named `.restricted`, whatever its kind or contents.
- If the other side renames or deletes the folder around a restricted one, everything else follows, and the restricted folder keeps its path.
- A restricted folder that's made in a shared one's place, between two rounds, counts as that folder being marked.
- Marking a folder doesn't take back the copy that the other side has. That copy only gains a marker.
- Of nested folders that are marked together, only the outermost gets a marker, even if they're marked on different sides. No folder is made for a marker, and none goes in a top folder.
- Only the very folder that was shared gets a marker, or one that still holds something from it with its old time, as after a restore. One that has been renamed, or that only has the same name, gets none.
- A marker that couldn't be written is tried again, even if the marked folder has since been renamed or deleted, but not if its mark has been lifted.
- A round that writes a marker leaves its copies and deletions to the next, about a second later.
- A folder that's both renamed and marked between two rounds counts as moved into a restricted one.
- A file is restricted if any of its hard links is in a restricted folder. Its outer name is reported and left alone. So is any file with a name that the watcher can't find, while some folder on its side can't be searched.
- A rename is someone's work. If the two sides give one thing different names, it's kept under both, with no label.
- When two files swap names, that's carried as two edits, so an edit on the other side clashes under the old name. When two folders swap names, edits follow.
- If a round wasn't recorded, a write in place to one of its copies, or a rename of one, is carried back. Such a write is work even if the bytes are the same.
- A side that has been copied to another disk counts as restored. What was renamed there since its record was saved ends up under both names.
- A restored side's unrecorded rounds are forgotten, so their copies count as a person's.
- On a disk that keeps no times of creation and numbers its inodes anew, a record that has since been linked to or given another mode passes for a copy.
- In a clash of two edits with the same time, the folder that's named first keeps the name.
- A folder keeps its name against a file, even if the folder is restricted. The file gets the label.
- A label has the last part of the side's path that differs from the other's, and the date in UTC. A number is added if that name is taken, and a long name is shortened to fit. If a crash leaves a file with a long name hidden, it comes back with the end of that name and a label.
- An edit inside a deleted folder brings back the folder, but not its untouched files. A rename of the folder brings back all of it.
- A change of mode, owner or time is no edit.
- If a file is renamed and a new one takes its name, as when an editor makes a backup, that's an edit and a new file.
- A rename onto a name that's taken, or of a file with several hard links, is carried as a copy and a deletion. An edit on the other side then survives under the old name.
- The same goes for a file that one side both renames and saves by replacing it, before the watcher has seen either. On a disk that keeps no times of creation, it goes for a write in place too, and a renamed folder is only recognized if something in it has kept its name.
- Moving something into a restricted folder, or one that the watcher may not read, deletes the other side's untouched copy.
- When both marks are lifted, the two sides' copies are merged as if they had never met.
- A folder that's made in place of a shared one waits like any new folder. On a disk that keeps no times of creation, it doesn't if it gets the old one's inode.
- A move into a new folder waits until all of that folder has been still for a second.
- The folders above a restricted one exist on both sides, so they come back empty if they're deleted, unless it's ignored.
- A marker in a side's top folder restricts everything.
- A deletion waits until its folder has been still for a second, and while a read on its side, or in the other side's copy, is failing for a reason other than permissions. On a disk with coarse times, such as FAT, these waits are three seconds.
- Names that begin with `.alike-draft-` or `.alike-spare-` are the watcher's own, and it removes or renames such files. Such a folder is left alone like a link, except for two that a crash can leave: `.alike-spare-…-NAME` gets NAME back, and an empty draft with 16 hex digits is removed. Nothing named `.alike` is carried.
- A file that gives way to a folder is a `deleted` version. The loser of a clash is no version, since it's still there.
- A crash can leave one file kept as two versions, if it had to be copied or the disk keeps no journal of its own.
- Versions also follow a rename that both sides made alike. They don't follow one that's carried as a copy and a deletion, or rival renames. If a folder's contents are moved one by one, only their own versions follow.
- A restricted version is freed when the very folder that was restricted is shared, under any name, and neither side's copy still has a marker. The version keeps its old path. A restricted folder that takes another's place between two rounds counts as that one.
- If a restricted folder is deleted and an ordinary one later takes its name, the old one's versions stay restricted.
- On a disk that keeps no times of creation, that folder has to be shared under the name that it was last seen with, and a new one that gets both its name and its inode between two rounds passes for it.
- If a side's list of versions is damaged, they're listed as `unknown` and restricted, and their contents stay in `.alike/versions/`.
- On a disk that can't swap two names, a `restore` that's cut off can leave a file whose name has over 187 bytes only as a version.
- If the oldest version of a path in a range is refused, no later one is used in its place.
- A restore that writes a file is an edit even if the file then has the agreed contents. One that prints `unchanged` is none, so a deletion that has yet to be carried still takes that file, and keeps it.
- `restore` refuses a path whose file, on either side, is restricted by a hard link.
- A number or range is decimal digits, and a range's first number can't be above its last. `history` takes PATH from a side's top, and lists nothing if no version matches.
- A marker counts, and is written, even if a pattern matches `.restricted`.
- A restricted folder that's ignored, or is in an ignored one, isn't reported, and its other copy gets no marker, even one that was owed. It still keeps its path, and restricts its versions and its files' hard links.
- An ignored folder that can't be searched isn't reported, but may hold a restricted one. So it keeps its path too, and counts as a folder that can't be searched.
- The hidden files that a crash leaves are tidied even if a pattern matches them, but not inside an ignored folder. A person's file that only begins like one can be ignored.
- A folder that stays for ignored things keeps its name against the other side's file, which gets a label. New work in it, or a rename of it, brings it back. Once something is added to it, it waits like a new folder.
- A new folder is carried even if all that it holds is ignored. A labeled copy whose name matches a pattern stays on its side.
- What was shared only loses its agreement once a round that ignores it has been recorded.
- The program's output is known under any of its hard links, and only for that run. To a later run that writes elsewhere, it's an ordinary file. Like a link, it goes along with its folder's rename, and brings back a folder that the other side deletes.
