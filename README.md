# layerwatch: which layer wins now

A game is built from stacked folders, called layers, such as the base game, the new season, a region and late patches. A file in a higher layer overrides the same file in a lower one, so it's easy to edit a file that the game never loads. `layerwatch` watches the layers on Linux. It reports changes to the files that the game would really load, and warns you when a higher layer hides your edit.

## Try it

Build the program from the top of this project:

    stet build -o tmp/layerwatch

Then run this in the same folder. It makes a small game, watches it, and edits it four times.

```sh
PATH=$PWD/tmp:$PATH; cd "$(mktemp -d)"
mkdir -p base/kits season/kits patch
printf 'base\nseason\npatch\n' > stack
echo red > base/kits/home.png; echo stripes > season/kits/home.png

layerwatch watch stack & sleep 1
echo blue > base/kits/home.png; sleep 1       # an edit that the game won't see
echo stripes > season/kits/home.png; sleep 1  # the same bytes again
rm season/kits/home.png; sleep 1              # an override goes
touch patch/.wh.kits; sleep 1                 # a marker hides a folder
kill $!
```

It prints:

```text
ready 1 file from base < season < patch
warning base/kits/home.png is hidden by the file season/kits/home.png
uncovered kits/home.png from base, was season
reload 1 file
removed kits/home.png, was base, hidden by the marker patch/.wh.kits
reload 1 file
```

## Daily use

| Command | What it does |
|-|-|
| `layerwatch watch STACK` | It reports changes and hidden edits until you stop it |
| `layerwatch list STACK` | It prints each visible file with its layer |
| `layerwatch why STACK kits/home.png` | It says which layer wins that path, and what hides the other versions |

Reports go to standard output, and trouble, such as a file that can't be read, goes to standard error. The exit code is 1 if `list` or `why` warned of something, 2 for a bad command line or stack file, 3 if inotify or the output fails, and 141 if the reader has gone.

### The stack file

STACK is a text file that names one folder on each line, **lowest first**. A name is absolute, or relative to the stack file's folder. Blank lines and lines that begin with `#` are skipped.

While the watcher runs, you can edit the stack file, and replace a layer by renaming it, by pointing a link elsewhere, or by deleting it and copying a new one in. A missing layer is empty until it appears. A broken stack file leaves the last good order and patterns in use. Symbolic links and special files *inside* a layer are left out. Each of those gets a warning on standard error.

A stack file is refused if it repeats a name, or has two names that lead to one existing folder, by spelling or by a symbolic link. Names of missing folders are compared as they're spelled. If two layers that are already in use later become one folder, the watcher says so once on standard error and carries on with both, so an edit there is reported as `changed` and also as hidden.

### What hides a file

| In a layer | Hides, in every lower layer |
|-|-|
| a file `NAME` | the file or folder `NAME` |
| a folder `NAME` | the file `NAME`. Folders of one name are merged |
| a marker `.wh.NAME` | the file or folder `NAME` beside it |
| a marker `.wh..wh..opq` | everything in the marker's folder |

### What `watch` prints

The watcher waits for the folders to be quiet, and then prints what has changed as one batch of lines.

| Line | Meaning | Reload? |
|-|-|-|
| `ready` | The first scan is done. Load the game after this line, and no change is missed | |
| `added` | A new file is visible | yes |
| `changed` | The visible file was edited, or a new override replaced it | yes |
| `uncovered` | A file that was hidden is now visible | yes |
| `removed` | The path was deleted, hidden or ignored | yes |
| `same` | Another layer wins, with identical bytes | no |
| `warning` | A hidden file is new, or has new bytes | no |
| `order` | The stacking order is new | no |
| `reload` | Ends a batch that has files to reload. No other batch has this line | |

| Option | Default | What it does |
|-|-|-|
| `--json` | | Print each line as an object, such as `{"event":"uncovered","path":"kits/home.png","layer":"base","was":"season"}`. What hides a file is in `hidden_by`, with a `kind`, a `layer` and a `path`. A file that's now ignored has its pattern in `ignored_by` instead |
| `--settle TIME` | 200ms | Report once the folders have been quiet for this long. What's undone before then isn't reported |
| `--max-wait TIME` | 30s | Report after this long even if they aren't quiet |
| `--rescan TIME` | 1m | Look this often for changes that Linux doesn't announce, as on a network disk |

### Leaving working files out

A line anywhere in the stack file may be `ignore PATTERN` or `keep PATTERN`, and applies to every layer. The pattern is the rest of the line, trimmed. Either word alone is still a layer's name, and so is `./keep this`. This set suits git and common editors:

```text
base
season

# git
ignore .git
ignore .gitignore
ignore .gitattributes
ignore .gitmodules
# Backups and temporary files
ignore *~
ignore *.bak
ignore *.tmp
ignore .DS_Store
# Vim, Emacs, gedit, VS Code, JetBrains and Blender
ignore .*.sw?
ignore 4913
ignore #*#
ignore .#*
ignore .goutputstream-*
ignore .vscode/
ignore .idea/
ignore *___jb_???___
ignore *.blend?
```

| Pattern | Matches |
|-|-|
| `*.tmp` | a file or folder at any depth. `*` is any run of characters within a name, even none or a leading dot |
| `lod?.bin` | `lod1.bin`, but not `lod10.bin` or `LOD1.bin`. `?` is one character, and case matters |
| `raw/` | only folders, because of the final `/` |
| `/raw`, `kits/*.psd` | the whole path from the top of the layer, because of any other `/` |

The last line that matches a file or folder decides, so `keep credits.log` goes below `ignore *.log`. Everything inside an ignored folder is ignored, whatever `keep` says. A pattern never matches a marker or a layer's own folder, but a marker inside an ignored folder goes with it. A pattern with `**`, `[`, or an empty, `.` or `..` name makes the stack file broken.

What's ignored is as if it weren't in its layer. It isn't counted, listed or reported, it hides nothing, and its bytes aren't read. **It gets no warning, even if you save it,** and doesn't affect the exit code. `why` names the pattern, as in `raw/credits.log is ignored by raw/`. Moving an ignored file onto a game path is a save there, and a save through an ignored hard link counts under the file's other names.

If you edit the patterns while watching, they take effect in one batch, together with any new order. A visible file that's now ignored gives `removed raw/a.psd, was season, ignored by raw/`, and what it hid is `uncovered`. Files that stop being ignored are like those of a layer that has just joined: a visible one is `added` once it's fully saved and readable, and hidden ones get no warning.

## When a report comes

**A report comes once the folders have been quiet for `--settle`, or else at `--max-wait`,** which ends every wait below. A change to the stack file, to a layer's own folder, or to any file or folder that isn't ignored breaks the quiet. That includes a file that a `keep` line brings back.

Creating, writing, moving or deleting an ignored file neither puts off a report nor starts the clock for `--max-wait`, whether Linux announces it or a scan finds it. A new pattern applies as soon as the stack file is accepted, so you can quiet a log that's already running. The one exception is for when something is gone.

### While something is gone

Something is gone if a layer lacks a file, folder or marker that it had at the last report, and that isn't ignored. Taking a layer out of the stack file doesn't count as its files going.

A job may be deleting layers and copying them back, and it isn't pausing while it works through a .git folder. So **while something is gone, all work on ignored files counts for the waits, in every layer, except for a log's lines.** A log is any file that only grows, by less than 1,000,000 bytes a second. A new folder that can't be read counts as busy then too, because another user's `cp -a` keeps each new folder private until it's full.

Deleting a large file takes a while, and such a pause can't be told from the end of a job. So while a file that had 100,000,000 bytes or more at the last report, visible or hidden, is missing from its path in its layer, the folders have to be quiet for 3 s, or for `--settle` if that's longer. Once the file is back, or that wait has run out, the usual `--settle` applies again. An ignored file brings on this wait only while something else is gone.

As a result, **a job that deletes layers and copies them back reports only their differences,** provided that it never pauses for as long as the wait that applies, and ends within `--max-wait` of the first change that's waiting to be reported. Swapping in a finished folder has no such conditions.

### Files that aren't ready

A file that's open for writing, or can't be read, is reported once it's closed and readable.

Each file is looked at again just before a report sends the game to it, since Linux doesn't announce a save through a hard link outside the layers. If it comes into view half saved, because an override or a marker went or the order changed, nothing is said of its path until the save is closed. Its finished bytes then decide the report, about a second later.

A folder that can't be read keeps the files that it had at the last report, even if it was deleted and has come back meanwhile. A folder that's moved, or whose layer joins the stack, has no files to keep.

## Limits

The owner has accepted all of these.

**A job that pauses is reported half done,** as the game would see it, so files may be reloaded though they end up the same. Each of these is a pause:

- Deleting a movie takes over 3 s, or the copy stops for `--settle` after the last movie is back.
- An ignored file is copied at less than 1,000,000 bytes a second, which looks like a log.
- An editor moves a file away, and then writes an ignored temporary file slowly. One such save gave `uncovered` and then `changed`.
- The job spends time outside the layers, as when it restores a whole project that has a large folder of documents beside them.
- The job works in an old folder that the watcher can't read.

**A report can come late:**

- While something is gone, a cleanup, a git command or an ignored file that keeps being rewritten looks like a restore. So does a log that passes 1,000,000 bytes a second, even for 20 ms. The removal, and any save made meanwhile, is reported when that work ends, or at `--max-wait`.
- If a new folder stays unreadable while something is gone, the report comes at `--max-wait`.
- While something is gone, ignored files that have just been moved in or out, even with their layer, are scanned first. That took 1 s for 60,000 files and 3.5 s for 500,000.
- A save through a hard link outside the layers may wait for the next rescan, and so may one through a link that's too new for any scan to have seen.
- Reports wait for a rescan, even one that ignored files brought on. A rescan goes through ignored files all at once, unless their folder is ignored. With 400,000 `*.tmp` files it held up a save for 1.5 s, and with 300,000 in one folder, a save just after `touch season` took 4.9 s.
- If Linux's queue of notices overflows during a slow scan or report, the layers have to be rescanned. That takes thousands of changes a second, even to ignored files, and with 500,000 game files a save then took 7 s.
- In a game of that size, thousands of writes a second to a file beside the stack file can keep the layers being rescanned. Each report then waits until `--max-wait`, and the watcher uses a whole core until the writes stop.
- After a `chmod` or a hard-link backup such as `cp -al`, the files are read again, and reports wait for that. It took 8 s for 20 GB of sparse files, and real ones would take longer.
- A program that holds a lease on a file, even an ignored one, and won't give it up, stops all reports for 45 s. A file server whose client has stalled could do that. It outlasts `--max-wait`, and gets no warning.
- A tree that's thousands of folders deep may be slow, and hold up reports.

**Sharing the layers with other programs and users has rough edges:**

- Unless the watcher is root, Linux doesn't say whether another user's file is open, so the watcher guesses, as NOTES.md describes. Such a save is reported early if it pauses for 5 s, if it's moved while it's still open, or if something else, such as `touch`, closes the file. It's reported again when it's complete.
- Another user's copy can print a line on standard error for each file.
- Asking Linux whether a file is open holds a lease on it for an instant. A program that opens it to write just then, with `O_NONBLOCK`, is told to try again.

## Speed

These times are for 500,000 small files on four cores.

| Job | Time |
|-|-|
| Starting, which also took 350 MB | 9 s |
| A rescan. One that finds an unannounced change is repeated until it finds no more | 2.5 s |
| Reporting a new order that uncovered 125,000 files | 2.5 s |
| Reporting an edit of the patterns, which rescans the layers | 5 to 7 s |
| Reporting a save while 490,000 files in ignored folders were being created, moved or deleted, and nothing was gone | 0.3 s |

A dozen patterns, or 5,000 ignored paths, added about 1 s to starting and to the new order, and nothing to a single save.

## What's proved

The proofs start from what the scans found in the layers, and end at the batch that's handed over to be printed. They take as given which patterns match a name, and they don't rule out a panic or a hang. **Nothing is proved about when a report comes.** Bytes are compared by their SHA-256 hashes.

For any one path (src/stacking.stet and src/changes.stet):

- The visible file is that of the highest layer that has one, unless a layer above hides it. All the other versions count as hidden. An ignored path has no versions, and an ignored file or folder hides nothing.
- A reload is asked for exactly when the visible bytes differ from those at the last report, or the path appears or disappears. No change is reported while the winning file hasn't been read in full.
- A change names the layer that the file now comes from, and the one that it came from. A file that had already been read and comes into view is `uncovered` or `same`.
- A hidden file with new bytes gets a warning, unless its layer has only just joined the stack or it has only just stopped being ignored. No visible, unchanged or unread file gets one.
- What a report says hides a file is really in a higher layer, is the kind of thing that it's called, and is enough to hide that file.

For the whole game (src/view.stet and src/watcher.stet):

- Each batch has those changes and warnings for **every** path, and no others, with or without a new order or new patterns.
- After each batch, what's been reported agrees with the layers at every path. A file that hasn't been read in full is remembered as it was.
- An ignored path isn't in the game and gets no warning. Its only change is its removal, which names the pattern, in the batch in which it becomes ignored.
- Each batch is handed over to be printed once, unchanged, before the next is worked out.

For the patterns, the waits and the stack file, only a part of each rule is proved (src/patterns.stet, src/watches.stet, src/large_files.stet, src/view.stet and src/stack_file.stet):

| Rule | Proved | Only tested |
|-|-|-|
| The last matching pattern decides | That, however long the list, and that no pattern decides a marker or a layer's own folder. Everything inside an ignored folder is ignored, and the outermost folder's pattern is named | Reading the lines, matching a pattern, not reading an ignored file, and leaving it out of standard error |
| Ignored files don't count for the waits | When Linux announces a change to a path, the patterns discount it exactly if that path is ignored. They never discount the stack file or a layer's own folder | Acting on that answer, changes that only a scan finds, notices that Linux loses, and the rule for when something is gone |
| A large file that's missing makes the wait longer | Every file of at least the given size is listed as large, and no other. The wait that's chosen is the longer of 3 s and `--settle` while one is missing from a layer in the stack, unless it's ignored and nothing is gone. Otherwise it's `--settle` | The size of 100,000,000 bytes, making the list at each report, telling whether anything is gone, and the waiting itself |
| A file that comes into view half saved is held back | Every file that a report would send the game to is on the list to look at again first | Looking at those files, and holding one back |
| One folder can't be two layers | Given the folder that each name leads to, a clash is found exactly when one existing folder is there twice | Looking up the folders, and refusing the stack file |

The program can't change a file, since package.stet only lets it read. The build checks that. That a scan gives the index only relative paths, and markers only under markers' names, is checked on every call.

## What's only tested

That the scans find what's really on the disk is only tested: watching, hashing, recording each entry, following hard links, and telling when a save is complete or the folders are quiet. That includes the promises that a save is reported after `--settle`, that restored layers report only their differences, that an ignored log puts off no report, and that an unreadable folder keeps its files. The spelling of markers, the order of a batch's lines and that none is repeated, the counts, and the printing are only tested too.

| Tests | What they do |
|-|-|
| src/patterns.tests | They compare drawn patterns, long lists and paths with an independent model (src/model.tests) |
| src/view.tests | They compare every line of each batch with that model and src/audit.tests, for drawn edits of files and patterns in memory |
| src/scenes/ | They run the whole program on a simulated machine, with a file for each rule, such as restores.tests. Besides written cases, they compare drawn edits with the model, and draw stack files, restores, logs and folders that come back unreadable |
| test/studio.py | It compares changes and warnings with a second model, on a real disk with several editors at once |
| test/ignored.py | It compares the reports with `list`, on a real disk where patterns and files are edited at once. It also has written cases of ignored hard links and large files |
| test/linux.py | It tries open files, mappings, links and an overflow of the queue with the real kernel |
| test/restores.py | It restores large layers with the real `rm` and `cp` |
| test/movies.py, busy.py, long_lists.py and large.py | They time the wait for large files at their real size, saves while ignored files are busy, long lists of patterns, and a large game |
| src/main.tests and test/run.sh | They check the commands' output and exit codes |

Failing disk calls, running out of watches and other users' files are tested only on the simulated machine, where a folder that nobody may read stands in for a private one. Network disks are tested only as changes that it doesn't announce.

To check everything, run `stet prove --thorough` and then `stet test --thorough --scripts`.

## The code

| In src/ | What it's for |
|-|-|
| names, patterns, outlines, plan, layer, stacking, changes, view | These are the rules for what the game sees, with no input or output |
| stack_file, stack, scanner, scanner/, agenda, problems, contents, writers, links, second_look | These read the disk |
| activity, losses, large_files, countdown | These decide what counts for the waits, what's gone, and when a report is due |
| watches, watcher | These are inotify and the event loop |
| main, queries, wording, json_lines, output | These are the commands, and what they print |
| proofs/ | These are lemmas for layer and view |
