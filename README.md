# layerwatch: which layer wins now

A game is built from stacked folders, such as the base game, the new season, a region and late patches. `layerwatch` watches them on Linux. It reports changes to the files that the game would really load, and warns when a higher layer hides an edit.

    stet build -o tmp/layerwatch

## Try it

```sh
PATH=$PWD/tmp:$PATH; cd "$(mktemp -d)"
mkdir -p base/kits season/kits patch
printf 'base\nseason\npatch\n' > stack
echo red > base/kits/home.png; echo stripes > season/kits/home.png

layerwatch watch stack & sleep 1
echo blue > base/kits/home.png; sleep 1       # an edit that the game won't see
echo stripes > season/kits/home.png; sleep 1  # the same bytes again
rm season/kits/home.png; sleep 1              # an override goes
touch patch/.wh.kits; sleep 1                 # a marker hides a folder
kill $!
```
```text
ready 1 file from base < season < patch
warning base/kits/home.png is hidden by the file season/kits/home.png
uncovered kits/home.png from base, was season
reload 1 file
removed kits/home.png, was base, hidden by the marker patch/.wh.kits
reload 1 file
```

Two commands answer once and exit. `layerwatch list stack` prints each visible file with its layer, and `layerwatch why stack kits/home.png` says which layer wins that path and what hides the others.

## Stacks and markers

The stack file names one folder on each line, **lowest first**. A name is absolute, or relative to the stack file's folder. Blank lines and lines that begin with `#` are skipped.

| In a layer | Hides, in every lower layer |
|-|-|
| a file `NAME` | the file or folder `NAME` |
| a folder `NAME` | the file `NAME`. Folders of one name are merged |
| a marker `.wh.NAME` | the file or folder `NAME` beside it |
| a marker `.wh..wh..opq` | everything in the marker's folder |

While it runs, you can edit the stack file, and replace a layer by renaming it, by pointing a link elsewhere, or by deleting it and copying a new one in. A missing layer is empty until it appears. A broken stack file leaves the last good order in use. Symbolic links and special files *inside* a layer are left out. Each of those gets a warning on standard error.

## What `watch` prints

| Line | Meaning | Reload? |
|-|-|-|
| `ready` | The first scan is done. Load the game after this line, and no change is missed | |
| `added` | A new file is visible | yes |
| `changed` | The visible file was edited, or a new override replaced it | yes |
| `uncovered` | A file that was hidden is now visible | yes |
| `removed` | The path was deleted or hidden | yes |
| `same` | Another layer wins, with identical bytes | no |
| `warning` | A hidden file is new, or has new bytes | no |
| `order` | The stacking order is new | no |
| `reload` | Ends a batch that has files to reload. No other batch has this line | |

| Option | Default | |
|-|-|-|
| `--json` | | Print each line as an object, such as `{"event":"uncovered","path":"kits/home.png","layer":"base","was":"season"}`. What hides a file is in `hidden_by`, with a `kind`, a `layer` and a `path` |
| `--settle TIME` | 200ms | Report once the folders have been quiet for this long. What's undone before then isn't reported |
| `--max-wait TIME` | 30s | Report after this long even if they aren't quiet |
| `--rescan TIME` | 1m | Look this often for changes that Linux doesn't announce, as on a network disk |

A layer that's deleted and copied back reports only its differences, provided that the copy ends within `--max-wait` and never pauses for `--settle`. Otherwise the half-copied layer is reported too, as the game would see it. Swapping in a finished folder has no such limit.

A file that's open for writing, or can't be read, is reported once it's closed and readable.

The exit code is 1 if `list` or `why` warned of something, 2 for a bad command line or stack file, 3 if inotify or the output fails, and 141 if the reader has gone.

With 500,000 small files on four cores, starting took 9 s and 350 MB. A rescan took 2.5 s, and reports wait for it.

## What's proved

These hold for any one path, given what the layers were found to contain. Bytes are compared by their SHA-256 hashes.

- The visible file is that of the highest layer that has one, unless a layer above hides it. All the other versions count as hidden (src/stacking.stet).
- A reload is asked for exactly when the visible bytes differ from the last ones, or the path appears or disappears. Nothing is said about a winner that hasn't been read in full (src/changes.stet).
- When a file that was already there comes into view, the report names its layer.
- A hidden file with new bytes gets a warning, unless its layer has only just joined the stack. No visible or unchanged file gets one.
- Looking again at a path that hasn't changed repeats no report.

The program can't change a file, since package.stet only lets it read.

Everything else is only tested: splitting paths and spelling markers, naming what hides a file, scanning, watching, telling when a save is complete, choosing which paths to look at again, and printing. The tests compare it with two independent models, one of them on a real disk with several editors at once (test/studio.py). They also fail disk calls, run out of watches and overflow the kernel's queue.

## The code

| In src/ | |
|-|-|
| names, layer, stacking, changes, view | The rules, with no input or output |
| stack_file, stack, scanner, contents, writers | Reading the disk |
| watches, watcher | inotify, and the event loop |
| main, queries, wording, json_lines, output | The commands, and what they print |
