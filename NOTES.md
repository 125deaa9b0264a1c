# Notes

## Rules that must always hold
1. The file that the game gets comes from the highest layer that has it, unless something above that layer hides it.
2. If I remove an override or a marker, I'm told which file that uncovers.
3. The reports miss no change and ask for no needless reload. Once the folders are quiet, they add up to what's really on the disk, as `list` shows it, however the layers were replaced or the order and the patterns were edited. The game is never told to reload a file whose visible bytes are the same.
4. If I save an edit that the game won't see, I'm told what hides it, unless the file is ignored. I get no such warning about a file that the game does see.
5. A file that's half saved or can't be read, even one that has just come into view, isn't reported until it's complete and readable, within README.md's limits. No file is reported as removed or uncovered just because a folder can't be read.
6. A job that deletes layers and copies them back within README.md's waits reports only their differences, whoever runs it and whatever is ignored in them.
7. An ordinary save or removal is reported after `--settle`. An ignored log puts off neither, within README.md's limits, and while nothing is gone, no other work on ignored files puts off a save.
8. An ignored file is never in the game, hides nothing, and causes no reload or warning while it stays ignored.
9. A stack file that names one existing folder twice never becomes the order.
10. The watcher never changes my files.

Where two of these pull apart, a needless reload is worse than a late report.

## Other rules that a user would notice

### Layers and markers
- Adding a layer to the stack, or reordering it, gives no warnings about the files that end up hidden. Replacing a layer warns about each hidden file whose bytes are new.
- Anything whose name begins with `.wh.` is a marker, even a folder, and never a game file. Its contents don't matter, and it hides nothing in its own layer.
- A save through one hard link counts under all the file's names. After `cp -al base season`, saving season's file in place gives `changed`, and also a warning about base's twin, which shows that the base game was altered.

### The stack file
- A stack file has to name at least one layer.
- A layer's name that can't be looked up is compared as it's spelled.
- An order is in use once it has been reported. While two of its layers are one folder, any other order that has both is refused, along with its patterns. The patterns alone can still be edited.

### Patterns
- A space or a tab follows `ignore` or `keep`. In a pattern, only `*`, `?` and `/` are special, so a backslash, `!` or `#` matches itself.
- Only a pattern leaves a file out, so without one an editor's backup or a .git folder inside a layer counts as game content.
- A symbolic link is no folder, wherever it leads, so `ignore raw/` doesn't match one. A name whose kind can't be found out is warned about unless it would be ignored both as a file and as a folder.
- Ignored folders are still watched, and ignored files are opened to ask whether they're being saved, since they may be hard links.
- A visible file that's half saved or unreadable when a new pattern ignores it is reported as `removed`.

### Files that are half saved or can't be read
- Where Linux can't say whether a file is open for writing, as with another user's, a save counts as complete at its close, when it or its folder is moved into place, or after 5 s without a write. A close isn't heard in a folder that's too new to be watched, or under another hard link, so that file waits the 5 s. The same goes for the stack file.
- A file that's open for writing when the watcher starts is taken as it stands, though if it's hidden it can't be uncovered until it's closed. One that can't be read then is reported as changed once it can, since its earlier bytes are unknown.
- A hidden file that's half saved or unreadable when its layer joins the stack, or when it stops being ignored, gets a warning once it has been read.
- A file that's kept in an unreadable folder, and comes into view, is reported once it can be read. What can't be read or watched is tried again every second, with one warning.

### The waits
- A file that keeps growing while it's open, such as a log or a large copy, puts off one report until `--max-wait`, and no later ones.
- Removals wait only once for each new folder that can't be read.
- Making, moving or saving through an ignored hard link changes the file under its other names too, so it counts for the waits once a scan finds that under a name that isn't ignored.
- A new pattern doesn't turn back the clock for `--max-wait` if a file had started it before it was ignored.
- A large file is back as soon as any regular file is at its path in its layer, even a smaller or unfinished one. A marker is never a large file. A batch with nothing to print counts as the last report.

### Output
- In JSON, a byte B of a name that isn't UTF-8 is written as the character U+10FE00 + B. Plain lines show U+FFFD, and quote any name that has spaces or odd characters.
- Nothing is saved between runs, so changes made while the watcher is stopped aren't reported.
