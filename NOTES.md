# Notes

## Open questions
- **May a round's copies come back if the round couldn't be recorded?** The spec says never. Here they do, after a kill, a power cut or a full disk, if someone deletes or edits an original before a round is recorded. Taking a matching file for the watcher's own would delete the only copy of one that a person had moved across by hand. The safe alternative is to log each copy on both sides as it's made, which slows copying.
- **Should deleted and replaced files be kept for a while?** Here they aren't. So a slow `rm -r` of one side under a running watcher deletes from the other, and where Linux won't say that a file is open, later writes to a replaced one are lost. A trash folder would cover both, and take up room.
- **What becomes of the other side's old copy when a restricted folder is renamed or deleted?** Here it's an ordinary folder again, so it's copied back unmarked, with whatever was added to it. But if the watcher never saw the mark under the old name, its untouched files are deleted. The alternative is to mark that copy too, and then a mark would have to be lifted on both sides.
- **Does a marker above a side's top folder count?** Here it doesn't, so naming a part of a restricted folder as a side copies that part. Looking would need the right to read outside the two folders.
- **How is a folder marked as restricted?** The spec doesn't say. Here it holds something named `.restricted`.
- **Does "stay where they are" also forbid a move on the folder's own side?** Here it does. If the other side renames or deletes the folder around a restricted one, everything else follows, and the restricted folder keeps its path.
- **Should marking a folder take back the copy that the other side already has?** Here it doesn't, since that could discard work. The old copy is left alone.
- **Is a file restricted if it has one hard link inside a restricted folder and another outside?** Here it is, since a leak can't be undone. The outer name is reported and left alone. So is any file with a name that the watcher can't find, while some folder on its side can't be searched.
- **Must an edit follow its file when two files swap names?** Here it doesn't. The swap is carried as two edits, so an edit on the other side clashes under the old name, and both versions survive. When two folders swap names, edits do follow.
- **Is a rename someone's work?** Here it is. It wins over a deletion, and if the two sides give one thing different names, it's kept under both, with no label.

## Rules that must always hold
1. An edit always wins over a deletion.
2. Two different edits both survive, one of them as a labeled copy.
3. Nothing inside a restricted folder is ever copied across, and the folder stays where it is.
4. The watcher's own writes never come back as new changes. The first open question has the exception.
5. An edit follows its file when the other side renames the file or its folder.
6. A crash, a failing disk or a save at the wrong moment loses nobody's work.
7. Once people stop, the two folders end up alike, however long the watcher was down.

## Other rules
- In a clash of two edits with the same time, the folder that's named first keeps the name.
- A folder keeps its name against a file, even if the folder is restricted. The file gets the label.
- A label has the last part of the side's path that differs from the other's, and the date in UTC. A number is added if that name is taken, and a long name is shortened to fit. If a crash leaves a file with a long name hidden, it comes back with the end of that name and a label.
- An edit inside a deleted folder brings back the folder, but not its untouched files. A rename of the folder brings back all of it.
- Saving the same bytes again is no edit, and nor is a change of mode, owner or time.
- If a file is renamed and a new one takes its name, as when an editor makes a backup, that's an edit and a new file.
- A rename onto a name that's taken, or of a file with several hard links, is carried as a copy and a deletion. An edit on the other side then survives under the old name.
- The same goes for a file that one side both renames and saves by replacing it, before the watcher has seen either. On a disk that keeps no times of creation, it goes for a write in place too, and a renamed folder is only recognized if something in it has kept its name.
- Moving something into a restricted folder, or one that the watcher may not read, deletes the other side's untouched copy.
- When a mark is lifted, the two sides' copies are merged as if they had never met.
- A folder that's made in place of a shared one waits like any new folder. On a disk that keeps no times of creation, it doesn't if it gets the old one's inode.
- A move into a new folder waits until all of that folder has been still for a second.
- The folders above a restricted one exist on both sides, so they come back empty if they're deleted.
- A marker in a side's top folder restricts everything.
- A deletion waits until its folder has been still for a second, and while a read on its side is failing for a reason other than permissions. On a disk with coarse times, such as FAT, these waits are three seconds.
- Names that begin with `.alike-draft-` or `.alike-spare-` are the watcher's own, and it removes or renames such files. Such a folder is reported and left alone, except that `.alike-spare-…-NAME` gets NAME back, since a crash can leave a person's folder so. Nothing named `.alike` is carried.
