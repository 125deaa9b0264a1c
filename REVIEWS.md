# Reviews

## 2027-01-08, of 6d00bbb
All of this was run with the built program on a local disk, with the default options unless it says otherwise. Other users' files and network disks weren't tried.

These gave right answers:
- The ticket's cases 1, 3, 6 and 7, and saves by Vim and git.
- 720 drawn rounds of saves, moves, markers, hard links, 700-file folders, new orders and new patterns, against a separate model of the winners and their bytes.
- Odd names and patterns, a layer inside another, the output written into a layer, two watchers at once, a deleted log that's still open, and a half-finished save through an ignored hard link.
- Saves while 300,000 ignored files were linked or deleted, with 100,000 ignored symbolic links, and with more ignored folders than Linux has watches. Each was reported within 1 s.

### Bugs
**1. Deleting two layers and copying them back takes their files out of the game, if .git is ignored.**

```sh
mkdir -p base/.git season/.git backup
echo red > base/a.png; echo blue > season/b.png
for layer in base season; do (cd $layer/.git; seq 40000 | xargs touch); done
cp -a base season backup
printf 'base\nseason\nignore .git/\n' > stack
layerwatch watch stack & sleep 2
rm -rf base season; cp -a backup/base backup/season .
```

Nothing should follow `ready`. The job never pauses, ends in a few seconds and changes no bytes (rule 8), and README.md says that such a job "isn't pausing while it works through a .git folder". The program printed `removed a.png, was base`, `removed b.png, was season`, `added a.png from base` and `added b.png from season`, each with its own `reload 1 file`. So the game was emptied and loaded again. With a fuller stack, a hidden file that nobody had edited also got a warning.

It depends on the order in which the disk lists the names, so try `season base` too. Here the order above failed in both runs and the other in neither, while in the fuller stack it was `season base` that failed. One layer alone is fine, and the program from before the last ticket (314ceb6) prints nothing in either order.

**2. After a layer's link is pointed elsewhere, an ignored log holds up a save for 30 s.** The stack file has `base`, `season` and `ignore *.log`. `season` is a link to `v1`, and `v2` is a finished copy of `v1` without `old.png`. A program keeps `v2/game.log` open, and appends to it every 50 ms. Run `rm season; ln -s v2 season`, and a second later save `season/kits/home.png`.

`removed old.png` should come after `--settle`, and so should the save (rule 13). README.md's exception is for deleting ignored files and copying them in, and this does neither. Nothing was printed until 30 s after the link was made, in all three runs. It takes 0.24 s with `ln -sfn`, or if `v2` lacks nothing. The same 30 s follow `rm -rf season; cp -a v2 season`, if the game starts its log as soon as the copy ends.

**3. A lease on one file, even an ignored one, stops all reports for 45 s.** With `ignore *.log`, a program opens `x.log`, takes a write lease on it (`F_SETLEASE`, `F_WRLCK`), moves it into `season`, and doesn't give the lease up when Linux asks. A file server whose client has stalled could do that, though only a script was tried. Then save `season/kits/home.png`.

The save should be reported after `--settle` (rule 13). It took 45 s, which is also past `--max-wait`, and nothing was said on standard error. The wait is the same for a leased file that isn't ignored.

### Known gaps, for the owner to decide
README.md or NOTES.md allows each of these, but they could hurt a user. The first three remove and reload game files whose bytes end up the same.

- **Restoring a layer into its own folder.** With `ignore .git/` and 20,000 files in .git, `rm -rf season/* season/.git; cp -a backup/season/. season/` took 0.6 s, and gave `removed` and then `added` for 100 unchanged files. It prints nothing without the pattern.
- **Replacing a layer while the game logs there.** With `ignore .git/`, `ignore *.log`, 60,000 files in .git and the ticket's log running, `rm -rf season; cp -a backup/season .` did the same in all three runs. (The new log also makes `rm` leave the folder itself.)
- **Replacing a layer that has an ignored movie.** With `ignore *.mov` and a 3 GB `take.mov`, the same job took 0.8 s and did the same.
- **Removing an override during a cleanup.** While an ignored cache in that layer lost one file every 100 ms, the `uncovered` line waited 10 s, until the cleanup ended. So did a save in another layer.
- **Rescans go through ignored files all at once, unless their folder is ignored.** With 400,000 `*.tmp` files and one game file, the rescan that comes each minute held up a save for 1.5 s, against 0.6 s with their folder ignored. With 300,000 in one folder, a save just after `touch season` took 4.9 s. README.md says that ignored files are scanned a little at a time.

## 2027-01-08, second review, of 1d98df3
The code is the same as in the review above, so its bugs still stand, and weren't run again. This one used the built program on ext4 and tmpfs, with four cores and the default options unless it says otherwise. For other users' files, the watcher ran as root without its capabilities, on files given to another owner. No second user ran anything, and network disks and mounts weren't tried.

These gave right answers:
- The ticket's cases 2, 4 and 5.
- 705 drawn rounds in which two programs at once saved, held open, mapped and exchanged files, folders and whole layers, and edited the order and patterns. The watcher was sometimes stopped meanwhile, and its waits were as short as 1 ms. A separate model found no wrong winner or missed reload, and there was no panic. It didn't check warnings or needless reloads.
- Another owner's ordinary and slow saves, and files and folders that become unreadable and then readable.
- File times millions of years off, waits of centuries, odd names for the project's folder, a path of 5,000 bytes, a file that keeps changing places with a pipe, and an unnamed temporary file that keeps growing.
- Signals during a wait, and output that's full, closed, or non-blocking with a slow reader.
- 502 layers, moving 100,000 ignored folders, and replacing a layer of 20,000 files while ignored logs in another are written at full speed.

### Bugs
**1. A list of 1,000 ignored paths stops all reports for 3 minutes.** `base` has 100,000 small files, named `leagues/{n/2000}/teams/{n/40}/asset{n}.png`. While watching, add a line such as `ignore /leagues/0/teams/2/asset100.png` for every hundredth file, as for a list of cut assets. A second later, save `season/kits/home.png`.

The report should take seconds. README.md sets no limit on patterns, and `git ls-files -o -X` applies the same list to the same files in 1.5 s. The save was reported after 183 s, far past `--max-wait`, with nothing on standard error. The other commands are as slow, though their answers are right:

| Patterns | `list` | Until `ready` | Swapping two layers, which changes one file |
|-|-|-|-|
| 0 | 0.7 s | 1.1 s | 0.5 s |
| 100 | 15 s | 17 s | 19 s |
| 1,000 | 134 s | 152 s | 244 s |

**2. When another user deletes a layer and copies it back with `cp -a`, its files leave the game.** The watcher can't read other users' private folders, and `season` has 20,000 files that belong to someone else. They run `rm -rf season; cp -a backup season`. `cp -a` makes each folder with mode 0700, and opens it up once it's full. Here a script played that user: it did the same, as `strace` shows `cp` doing it, and gave each new file and folder to the other owner.

Nothing should follow `ready`, since the job took 1.2 s, never paused and changed no bytes (rule 8). The watcher said `season: can't be read` on standard error, and still reported 16,000 files in one run and 20,000 in the other as `removed`, and then as `added`, with a reload each time. No patterns are involved. It prints nothing if the folders are made 0755, as `cp -r` makes them.

**3. In a large game, a busy log outside every layer makes each save wait 30 s.** The stack is `base` and `season`, with 500,000 files and no patterns. A program opens `game.log` *beside the stack file*, appends a line and closes it, 10,000 times a second. Wait for the first rescan, a minute after `ready`, and then save `season/kits/home.png` a few times.

Each save should be reported after `--settle`, or after the 2.5 s of a rescan, since by README.md only the stack file and the layers count for the waits. A save before the rescan took 0.25 s. The four after it took 30 to 34 s each, and the watcher used a whole core throughout. It recovered when the log stopped. At 5,000 lines a second, saves took 30 s, 15 s and then 0.25 s. With a pattern that matches nothing, they took 6 to 8 s at that rate.

**4. Deleting one layer and copying it back reloads its files, if an ignored folder is full of symbolic links.** A build's output or a package cache can be such a folder.

```sh
mkdir -p base/kits season/kits season/cache
echo red > base/kits/home.png; echo stripes > season/kits/home.png
seq -f ../x/%g 30000 | xargs ln -s -t season/cache
cp -a season backup
printf 'base\nseason\nignore cache/\n' > stack
layerwatch watch stack & sleep 2
rm -rf season; cp -a backup season
```

Nothing should follow `ready`. The job takes 1 s and never pauses (rule 8), and README.md says that copying ignored files into a layer that's been made anew counts for the waits. In 8 of 10 runs it printed `uncovered kits/home.png from base, was season` and then `changed kits/home.png from season, was base`, each with a reload. It depends on the order in which `cp` takes the folders: with `mkdir season; cp -a backup/cache backup/kits season` as the copy, all five runs failed. Nothing is printed if the links are regular files, or without the pattern.

### Known gaps, for the owner to decide
- **Restoring the whole project.** With the layers in `game/`, beside a `game/docs` of 20,000 files that's no layer, `rm -rf game/*; cp -a backup/* game` took 0.7 s, and reloaded an unchanged override twice. The layers really were quiet meanwhile, but README.md's promise is for any job that "never pauses".
- **A backup or a `chmod` holds up every save while the files are read again.** With 20 GB of movies in `base`, a save waited 7.7 s after `chmod -R g+w base`. After `cp -al base snapshot`, a save during the next rescan waited 7 s. These were sparse files, so real ones would take longer. README.md's figures are only for small files.
- **Another user's half-saved file is reported if anything else closes it.** A `touch` in the middle of a slow save gave `changed` and a reload for half the file, and again for the whole. NOTES.md says that such a save "counts as complete at its close", but this close isn't the save's.
