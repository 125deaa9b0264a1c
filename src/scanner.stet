// Brings a layer's index up to date with its folder on the disk.
part scanner/walk, scanner/record, scanner/unreadable

import cores
import file_details
import io
import system { FsError }
import unix { ChangeKind }
import ./activity { Activity }
import ./agenda { Agenda, Due }
import ./contents
import ./layer { Entry, File, Inode, Layer }
import ./links { Links }
import ./losses { Losses }
import ./names
import ./patterns { Kind, Patterns }
import ./problems { Problem }
import ./second_look
import ./writers { Writers }

pub type Scanner {
  pub readonly root: Path,
  pub readonly problems: Map<Text, Problem> = Map(),
  agenda: Agenda = Agenda(),
  writers: Writers = Writers(),
  // The index has ignored files and folders too, since the files may be hard links.
  patterns: Patterns = Patterns(),
  // The folder that `root` led to at the last scan.
  root_inode: Inode? = none,
  pub readonly losses: Losses = Losses(),
  pub readonly activity: Activity = Activity(),
}

// What a scan does with a file that's open for writing. The first view takes the bytes as they are,
// since it needs something to compare the finished file with.
pub type OpenFiles = read_now | wait_for_close

pub fn Scanner.new(root: Path) -> Scanner {
  var scanner = Scanner { root }
  scanner.mark_stale("")
  scanner
}

pub fn Scanner.mark_stale(edit self, path: Str) { @agenda.mark_stale(path) }

pub fn Scanner.has_backlog(self) -> Bool { @agenda.has_backlog() }

pub fn Scanner.set_patterns(edit self, patterns: Patterns) {
  if patterns == @patterns { return }
  @patterns = patterns
  @losses.note_patterns(patterns)
  @mark_stale("")  // A file that was skipped may have to be read now.
}

pub fn Scanner.note(edit self, path: Str, kind: Kind, change: ChangeKind) {
  is_ignored = @patterns.ignores(path, kind)
  @agenda.add(path, is_ignored)
  @activity.note_notice(path, change, is_ignored)
  @writers.note(path, change, Clock.monotonic())
  if kind is :folder and change is :created { @losses.note_new_folder(path) }
}

pub fn Scanner.note_report(edit self) { @losses.note_report() }

// A refresh is one or two scans of every layer.
pub fn Scanner.start_refresh(edit self) { @activity.start_refresh() }

pub fn Scanner.end_refresh(edit self, layer: Layer, is_anything_gone: Bool) {
  for folder in @new_unreadable_folders(layer) { @activity.note(folder, :in_unreadable_folder) }
  @activity.end_refresh(is_anything_gone)
}

// Every scan looks at the files that were being written anyway.
pub fn Scanner.mark_problems_stale(edit self) {
  for path, problem in @problems {
    if problem.needs_retry() and problem is not :being_written { @agenda.mark_stale(path) }
  }
}

// Looks at the names at the stale paths, outside ignored folders, and reads no file.
pub fn Scanner.scan_names(edit self, edit layer: Layer) { _ = @walk(edit layer, (_, _) => none) }

// Looks at the stale paths, and reads each file there that may have changed. `watch` gets each
// folder's path and place before it's listed, so that no change falls between the two. It returns
// the reason if it couldn't watch the folder. `links` is told of each file that's read. Ignored
// files aren't left for later if anything is gone from the stack, since they count for the waits.
pub fn Scanner.scan(
  edit self,
  edit layer: Layer,
  open_files: OpenFiles,
  is_anything_gone: Bool,
  edit links: Links,
  watch: fn(Str, Path) -> FsError?,
) {
  claim layer.has_baseline_of(old layer)

  // Linux announces a close just before the file stops counting as open, so no notice may follow.
  for path, problem in copy @problems {
    if problem is :being_written { @agenda.add(path, @patterns.ignores(path, :file)) }
  }

  @agenda.renew_allowance(is_rationed: open_files is :wait_for_close and not is_anything_gone)
  @check_root()
  were_unreadable = @unreadable_paths()
  if @walk(edit layer, watch) is some(pass) {
    @read_files(pass, edit layer, open_files, edit links)
  }

  @account_for_unreadable(edit layer, were_unreadable)
}

fn Scanner.read_files(
  edit self,
  pass: Pass,
  edit layer: Layer,
  open_files: OpenFiles,
  edit links: Links,
) {
  claim layer.has_baseline_of(old layer)

  now = Clock.now()
  @writers.forget_idle(Clock.monotonic())
  readings = cores.map(pass.unread, path => {
    contents.read(
      pass.top,
      path,
      now,
      modified => open_files is :wait_for_close and @writers.has(pass.top, path, modified),
      is_ignored: @patterns.ignores(path, :file),
    )
  })

  for at, reading in readings {
    path = pass.unread[at]
    links.note_reading(reading)
    match reading {
      :complete(file, _) => @put(edit layer, path, :file(file))
      :being_written(_) => @problems[path] = :being_written
      :failed(reason) => @note_failure(edit layer, path, reason)
    }
  }
}

// Takes back the reading of each of these files that's now in doubt, so that the next scan tries it
// again. Returns false if there were any.
pub fn Scanner.confirm(edit self, edit layer: Layer, paths: [Text]) -> Bool {
  claim layer.has_baseline_of(old layer)

  doubts = second_look.find_doubts(@root, layer, paths, @writers)
  for doubt in doubts {
    // The stamp may have changed long ago, so the next scan mustn't take it for a discovery.
    layer.put(doubt.path, :file(File { stamp: doubt.stamp }))
    @problems[doubt.path] = :being_written
  }

  doubts.is_empty()
}

// No notice says that the layer was replaced if a folder on the way to it can't be watched.
fn Scanner.check_root(edit self) {
  found = file_details.metadata(@root, true) catch _ { none }  // The walk will say what's wrong.
  inode = found.map(details => contents.stamp_of(details).inode)
  if replace(edit @root_inode, inode) != inode {
    @mark_stale("")
    @activity.note("", :on_game_file)
    @losses.note_new_folder("")
  }
}
