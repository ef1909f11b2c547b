# Notes

## Open questions
- **How is a folder marked as restricted?** The spec doesn't say. Here it holds something named `.restricted`.
- **Does "stay where they are" also forbid a move on the folder's own side?** Here it does. If the other side renames or deletes the folder around a restricted one, everything else follows, and the restricted folder keeps its path.
- **Should marking a folder take back the copy that the other side already has?** Here it doesn't, since that could discard work. The old copy is left alone.
- **Is a rename someone's work?** Here it is. It wins over a deletion, and if the two sides give one thing different names, it's kept under both, with no label.

## Rules that must always hold
1. An edit always wins over a deletion.
2. Two different edits both survive, one of them as a labeled copy.
3. Nothing inside a restricted folder is ever copied across, and the folder stays where it is.
4. The watcher's own writes never come back as new changes.
5. An edit follows its file when the other side renames the file or its folder.
6. A crash, a failing disk or a save at the wrong moment loses nobody's work.
7. Once people stop, the two folders end up alike, however long the watcher was down.
