# Reviews

## 2027-01-08, of 6d00bbb
All of this was run with the built program on a local disk, with the default options unless it says otherwise. Other users' files and network disks weren't tried.

These gave right answers:
- The ticket's cases 1, 3, 6 and 7, and saves by Vim and git.
- 720 drawn rounds of saves, moves, markers, hard links, 700-file folders, new orders and new patterns, against a separate model of the winners and their bytes.
- Odd names and patterns, a layer inside another, the output written into a layer, two watchers at once, a deleted log that's still open, and a half-finished save through an ignored hard link.
- Saves while 300,000 ignored files were linked or deleted, with 100,000 ignored symbolic links, and with more ignored folders than Linux has watches. Each was reported within 1 s.

### Bugs
**1. Deleting two layers and copying them back takes their files out of the game, if .git is ignored.**

```sh
mkdir -p base/.git season/.git backup
echo red > base/a.png; echo blue > season/b.png
for layer in base season; do (cd $layer/.git; seq 40000 | xargs touch); done
cp -a base season backup
printf 'base\nseason\nignore .git/\n' > stack
layerwatch watch stack & sleep 2
rm -rf base season; cp -a backup/base backup/season .
```

Nothing should follow `ready`. The job never pauses, ends in a few seconds and changes no bytes (rule 8), and README.md says that such a job "isn't pausing while it works through a .git folder". The program printed `removed a.png, was base`, `removed b.png, was season`, `added a.png from base` and `added b.png from season`, each with its own `reload 1 file`. So the game was emptied and loaded again. With a fuller stack, a hidden file that nobody had edited also got a warning.

It depends on the order in which the disk lists the names, so try `season base` too. Here the order above failed in both runs and the other in neither, while in the fuller stack it was `season base` that failed. One layer alone is fine, and the program from before the last ticket (314ceb6) prints nothing in either order.

**2. After a layer's link is pointed elsewhere, an ignored log holds up a save for 30 s.** The stack file has `base`, `season` and `ignore *.log`. `season` is a link to `v1`, and `v2` is a finished copy of `v1` without `old.png`. A program keeps `v2/game.log` open, and appends to it every 50 ms. Run `rm season; ln -s v2 season`, and a second later save `season/kits/home.png`.

`removed old.png` should come after `--settle`, and so should the save (rule 13). README.md's exception is for deleting ignored files and copying them in, and this does neither. Nothing was printed until 30 s after the link was made, in all three runs. It takes 0.24 s with `ln -sfn`, or if `v2` lacks nothing. The same 30 s follow `rm -rf season; cp -a v2 season`, if the game starts its log as soon as the copy ends.

**3. A lease on one file, even an ignored one, stops all reports for 45 s.** With `ignore *.log`, a program opens `x.log`, takes a write lease on it (`F_SETLEASE`, `F_WRLCK`), moves it into `season`, and doesn't give the lease up when Linux asks. A file server whose client has stalled could do that, though only a script was tried. Then save `season/kits/home.png`.

The save should be reported after `--settle` (rule 13). It took 45 s, which is also past `--max-wait`, and nothing was said on standard error. The wait is the same for a leased file that isn't ignored.

### Known gaps, for the owner to decide
README.md or NOTES.md allows each of these, but they could hurt a user. The first three remove and reload game files whose bytes end up the same.

- **Restoring a layer into its own folder.** With `ignore .git/` and 20,000 files in .git, `rm -rf season/* season/.git; cp -a backup/season/. season/` took 0.6 s, and gave `removed` and then `added` for 100 unchanged files. It prints nothing without the pattern.
- **Replacing a layer while the game logs there.** With `ignore .git/`, `ignore *.log`, 60,000 files in .git and the ticket's log running, `rm -rf season; cp -a backup/season .` did the same in all three runs. (The new log also makes `rm` leave the folder itself.)
- **Replacing a layer that has an ignored movie.** With `ignore *.mov` and a 3 GB `take.mov`, the same job took 0.8 s and did the same.
- **Removing an override during a cleanup.** While an ignored cache in that layer lost one file every 100 ms, the `uncovered` line waited 10 s, until the cleanup ended. So did a save in another layer.
- **Rescans go through ignored files all at once, unless their folder is ignored.** With 400,000 `*.tmp` files and one game file, the rescan that comes each minute held up a save for 1.5 s, against 0.6 s with their folder ignored. With 300,000 in one folder, a save just after `touch season` took 4.9 s. README.md says that ignored files are scanned a little at a time.
