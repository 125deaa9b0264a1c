# Notes

## Open questions
- **Should a removal wait for a new folder that can't be read?** It does, until `--max-wait`, and once for each such folder. The ticket on restores only asks that the folder keep its files. But while another user's `cp -a` fills one layer out of sight, the next is still gone, and reporting that would break rule 8. The price is a late report if a folder that's private for good is made just as something is removed.

## Rules that must always hold
1. The file that the game gets comes from the highest layer that has it, unless something above that layer hides it.
2. If I remove an override or a marker, I'm told which file that uncovers.
3. The game is never told to reload a file whose visible bytes are the same.
4. No change is missed: once the folders are quiet, the reports add up to what's really on the disk, even after a layer was replaced or the order was edited.
5. If I save an edit that the game won't see, I'm told what hides it, unless the file is ignored. I get no such warning about a file that the game does see.
6. A file that's half saved or can't be read is never reported as changed or removed.
7. The watcher never changes my files.
8. A job that deletes layers and copies them back within README.md's waits reports only their differences, whoever runs it and whatever is ignored in them, and an ordinary save or removal is still reported after `--settle`.
9. A file that comes into view half saved isn't reported until it's complete, within README.md's limits.
10. A stack file that names one existing folder twice never becomes the order.
11. An ignored file is never in the game, hides nothing, and causes no reload or warning while it stays ignored.
12. However the patterns are edited, once the folders are quiet the reports add up to what `list` shows, and no file whose visible bytes are the same was reloaded.
13. While nothing is gone, an ordinary save is reported after `--settle`, however busy the ignored files are.
14. An ignored log doesn't put off the report of a save or a removal, within README.md's limit.
15. No file is reported as removed or uncovered just because a folder can't be read.

## Other rules that a user would notice
- Adding a layer to the stack, or reordering it, gives no warnings about the files that end up hidden. Replacing a layer warns about each hidden file whose bytes are new.
- Anything whose name begins with `.wh.` is a marker, even a folder, and never a game file. Its contents don't matter, and it hides nothing in its own layer.
- No other name is special, so an editor's backup or a .git folder inside a layer counts as game content unless a pattern ignores it.
- A space or a tab follows `ignore` or `keep`. In a pattern, only `*`, `?` and `/` are special, so a backslash, `!` or `#` matches itself.
- A symbolic link is no folder, wherever it leads, so `ignore raw/` doesn't match one. A name whose kind can't be found out is warned about unless it would be ignored both as a file and as a folder.
- A hidden file that's half saved or unreadable when its layer joins the stack, or when it stops being ignored, gets a warning once it has been read.
- Ignored folders are still watched, and ignored files are opened to ask whether they're being saved, since they may be hard links.
- Making, moving or saving through an ignored hard link changes the file under its other names too, so it counts for the waits once a scan finds that under a name that isn't ignored.
- A new pattern doesn't turn back the clock for `--max-wait` if a file had started it before it was ignored.
- A stack file has to name at least one layer.
- An order is in use once it has been reported. While two of its layers are one folder, any other order that has both is refused, along with its patterns. The patterns alone can still be edited.
- Where Linux can't say whether a file is open for writing, as with another user's, a save counts as complete at its close, when it or its folder is moved into place, or after 5 s without a write. A close isn't heard in a folder that's too new to be watched, or under another hard link, so that file waits the 5 s. The same goes for the stack file.
- A file that's open for writing when the watcher starts is taken as it stands, though if it's hidden it can't be uncovered until it's closed. One that can't be read then is reported as changed once it can, since its earlier bytes are unknown.
- A save through one hard link counts under all the file's names.
- A file that keeps growing while it's open, such as a log or a large copy, puts off one report until `--max-wait`, and no later ones.
- A large file is back as soon as any regular file is at its path in its layer, even a smaller or unfinished one. A marker is never a large file. A batch with nothing to print counts as the last report.
- A file that's kept in an unreadable folder, and comes into view, is reported once it can be read. What can't be read or watched is tried again every second, with one warning.
- In JSON, a byte B of a name that isn't UTF-8 is written as the character U+10FE00 + B. Plain lines show U+FFFD, and quote any name that has spaces or odd characters.
- Nothing is saved between runs, so changes made while the watcher is stopped aren't reported.

### Settled by the owner
- Markers are spelled as in container images: `.wh.NAME` and `.wh..wh..opq`.
- The stacking order is kept in a text file with one folder on each line, lowest first.
- If a removed override had the same bytes as the file that it uncovers, that's reported as `same`, which is no reload.
- Saving a hidden file with the bytes that it already had is no edit.
- Where one layer has a file and another has a folder, the higher one hides the lower one.
- The game doesn't follow symbolic links inside a layer. A layer's own folder may be a link.
- Unless the watcher is root, rule 6 rests on the 5 s guess for another user's files. A save that pauses for 5 s, or is moved while it's still open, is reported early, and again when it's complete.
- After `cp -al base season`, saving season's file in place changes base's too. That gives `changed`, and also a warning about base's twin, which shows that the base game was altered.
- Asking Linux whether a file is open holds a lease on it for an instant. A program that opens it to write just then, with `O_NONBLOCK`, is told to try again.
- `--settle` stays at 200 ms, since artists want quick answers. Only a large file that's gone makes the wait longer.
- Reports may wait for a rescan, even one that ignored files brought on.
- A needless reload is worse than a late report.
- A tree that's thousands of folders deep may be slow, and hold up reports.
- A layer's name that can't be looked up is compared as spelled.
- A visible file that's half saved or unreadable when a new pattern ignores it is reported as `removed`.
