# Notes

## Open questions
- **Is a restricted folder that's made in a shared one's place, between two rounds, that folder being marked?** Here it is, so the other side's old copy gets a marker. Otherwise that copy would come back unmarked when the new folder was renamed.
- **Should deleted and replaced files be kept for a while?** The owner has left this for later, so they aren't. A slow `rm -r` of one side under a running watcher deletes from the other, and where Linux won't say that a file is open, later writes to a replaced one are lost.

## Rules that must always hold
1. An edit always wins over a deletion.
2. Two different edits both survive, one of them as a labeled copy.
3. Nothing inside a restricted folder is ever copied across, and the folder stays where it is.
4. The watcher's own writes never come back as new changes, however its round ended. Where it can't tell its own file from a person's, rule 6 wins.
5. An edit follows its file when the other side renames the file or its folder.
6. A crash, a failing disk or a save at the wrong moment loses nobody's work. What a person copied or moved across by hand is work, and a side that's wiped or restored deletes nothing.
7. Once people stop, the two folders end up alike, however long the watcher was down.

## Other rules
- A folder is restricted if it holds anything named `.restricted`, whatever its kind or contents.
- If the other side renames or deletes the folder around a restricted one, everything else follows, and the restricted folder keeps its path.
- Marking a folder doesn't take back the copy that the other side has. That copy only gains a marker.
- Of nested folders that are marked together, only the outermost gets a marker, even if they're marked on different sides. No folder is made for a marker, and none goes in a top folder.
- Only the very folder that was shared gets a marker, or one that still holds something from it with its old time, as after a restore. One that has been renamed, or that only has the same name, gets none.
- A marker that couldn't be written is tried again, even if the marked folder has since been renamed or deleted, but not if its mark has been lifted.
- A round that writes a marker leaves its copies and deletions to the next, about a second later.
- A folder that's both renamed and marked between two rounds counts as moved into a restricted one.
- A file is restricted if any of its hard links is in a restricted folder. Its outer name is reported and left alone. So is any file with a name that the watcher can't find, while some folder on its side can't be searched.
- A rename is someone's work. If the two sides give one thing different names, it's kept under both, with no label.
- When two files swap names, that's carried as two edits, so an edit on the other side clashes under the old name. When two folders swap names, edits follow.
- If a round wasn't recorded, a write in place to one of its copies, or a rename of one, is carried back. Such a write is work even if the bytes are the same.
- In a clash of two edits with the same time, the folder that's named first keeps the name.
- A folder keeps its name against a file, even if the folder is restricted. The file gets the label.
- A label has the last part of the side's path that differs from the other's, and the date in UTC. A number is added if that name is taken, and a long name is shortened to fit. If a crash leaves a file with a long name hidden, it comes back with the end of that name and a label.
- An edit inside a deleted folder brings back the folder, but not its untouched files. A rename of the folder brings back all of it.
- Saving the same bytes again is no edit, and nor is a change of mode, owner or time.
- If a file is renamed and a new one takes its name, as when an editor makes a backup, that's an edit and a new file.
- A rename onto a name that's taken, or of a file with several hard links, is carried as a copy and a deletion. An edit on the other side then survives under the old name.
- The same goes for a file that one side both renames and saves by replacing it, before the watcher has seen either. On a disk that keeps no times of creation, it goes for a write in place too, and a renamed folder is only recognized if something in it has kept its name.
- Moving something into a restricted folder, or one that the watcher may not read, deletes the other side's untouched copy.
- When both marks are lifted, the two sides' copies are merged as if they had never met.
- A folder that's made in place of a shared one waits like any new folder. On a disk that keeps no times of creation, it doesn't if it gets the old one's inode.
- A move into a new folder waits until all of that folder has been still for a second.
- The folders above a restricted one exist on both sides, so they come back empty if they're deleted.
- A marker in a side's top folder restricts everything.
- A deletion waits until its folder has been still for a second, and while a read on its side, or in the other side's copy, is failing for a reason other than permissions. On a disk with coarse times, such as FAT, these waits are three seconds.
- Names that begin with `.alike-draft-` or `.alike-spare-` are the watcher's own, and it removes or renames such files. Such a folder is left alone like a link, except for two that a crash can leave: `.alike-spare-…-NAME` gets NAME back, and an empty draft with 16 hex digits is removed. Nothing named `.alike` is carried.
