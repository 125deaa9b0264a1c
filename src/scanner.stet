// Brings a layer's index up to date with its folder on the disk.
import cores
import file_details
import io
import system { FsError }
import unix { ChangeKind }
import ./activity { Activity }
import ./agenda { Agenda, Due }
import ./contents
import ./layer { Entry, File, Inode, Layer }
import ./links { Links }
import ./losses { Losses }
import ./names
import ./patterns { Kind, Patterns }
import ./problems { Problem }
import ./second_look
import ./writers { Writers }

pub type Scanner {
  pub readonly root: Path,
  pub readonly problems: Map<Text, Problem>,
  agenda: Agenda = Agenda(),
  writers: Writers,
  // The index has ignored files and folders too, since the files may be hard links.
  patterns: Patterns = Patterns(),
  // The folder that `root` led to at the last scan.
  root_inode: Inode? = none,
  pub readonly losses: Losses = Losses(),
  pub readonly activity: Activity = Activity(),
}

// What a scan does with a file that's open for writing. The first view takes the bytes as they are,
// since it needs something to compare the finished file with.
pub type OpenFiles = read_now | wait_for_close

pub fn Scanner.new(root: Path) -> Scanner {
  var scanner = Scanner { root, problems: Map(), writers: Writers() }
  scanner.mark_stale("")
  scanner
}

pub fn Scanner.mark_stale(edit self, path: Str) { @agenda.mark_stale(path) }

pub fn Scanner.has_backlog(self) -> Bool { @agenda.has_backlog() }

pub fn Scanner.set_patterns(edit self, patterns: Patterns) {
  if patterns == @patterns { return }
  @patterns = patterns
  @losses.note_patterns(patterns)
  @mark_stale("")  // A file that was skipped may have to be read now.
}

pub fn Scanner.note(edit self, path: Str, kind: Kind, change: ChangeKind) {
  is_ignored = @patterns.ignores(path, kind)
  @agenda.add(path, is_ignored)
  @activity.note_notice(path, change, is_ignored)
  @writers.note(path, change, Clock.monotonic())
  if kind is :folder and change is :created { @losses.note_new_folder(path) }
}

pub fn Scanner.note_report(edit self) { @losses.note_report() }

// A refresh is one or two scans of every layer.
pub fn Scanner.start_refresh(edit self) { @activity.start_refresh() }

pub fn Scanner.end_refresh(edit self, layer: Layer, is_anything_gone: Bool) {
  for folder in @new_unreadable_folders(layer) { @activity.note(folder, :in_unreadable_folder) }
  @activity.end_refresh(is_anything_gone)
}

fn Scanner.new_unreadable_folders(self, layer: Layer) -> List<Text> {
  @unreadable_paths().keys().filter(path => layer.has_folder(path) and @losses.may_be_new(path))
}

fn Scanner.unreadable_paths(self) -> Set<Text> {
  var paths = Set<Text>()
  for path, problem in @problems {
    if problem is :unreadable(_) { paths.add(path) }
  }

  paths
}

// Every scan looks at the files that were being written anyway.
pub fn Scanner.mark_problems_stale(edit self) {
  for path, problem in @problems {
    if problem.needs_retry() and problem is not :being_written { @agenda.mark_stale(path) }
  }
}

// One scan of a layer's open folder.
type Pass {
  top: io.Folder,
  stale: Set<Text>,
  // The files whose bytes may be new.
  unread: List<Text> = [],
  // How many links and special files it has come to.
  left_out: Int = 0,
}

// Looks at the names at the stale paths, outside ignored folders, and reads no file.
pub fn Scanner.scan_names(edit self, edit layer: Layer) { _ = @walk(edit layer, (_, _) => none) }

// Looks at the stale paths, and reads each file there that may have changed. `watch` gets each
// folder's path and place before it's listed, so that no change falls between the two. It returns
// the reason if it couldn't watch the folder. `links` is told of each file that's read. Ignored
// files aren't left for later if anything is gone from the stack, since they count for the waits.
pub fn Scanner.scan(
  edit self,
  edit layer: Layer,
  open_files: OpenFiles,
  is_anything_gone: Bool,
  edit links: Links,
  watch: fn(Str, Path) -> FsError?,
) {
  claim layer.has_baseline_of(old layer)

  // Linux announces a close just before the file stops counting as open, so no notice may follow.
  for path, problem in copy @problems {
    if problem is :being_written { @agenda.add(path, @patterns.ignores(path, :file)) }
  }

  @agenda.renew_allowance(is_rationed: open_files is :wait_for_close and not is_anything_gone)
  @check_root()
  were_unreadable = @unreadable_paths()
  if @walk(edit layer, watch) is some(pass) {
    @read_files(pass, edit layer, open_files, edit links)
  }

  @account_for_unreadable(edit layer, were_unreadable)
}

fn Scanner.read_files(
  edit self,
  pass: Pass,
  edit layer: Layer,
  open_files: OpenFiles,
  edit links: Links,
) {
  claim layer.has_baseline_of(old layer)

  now = Clock.now()
  @writers.forget_idle(Clock.monotonic())
  readings = cores.map(pass.unread, path => {
    contents.read(
      pass.top,
      path,
      now,
      modified => open_files is :wait_for_close and @writers.has(pass.top, path, modified),
      is_ignored: @patterns.ignores(path, :file),
    )
  })

  for at, reading in readings {
    path = pass.unread[at]
    links.note_reading(reading)
    match reading {
      :complete(file, _) => @put(edit layer, path, :file(file))
      :being_written(_) => @problems[path] = :being_written
      :failed(reason) => @note_failure(edit layer, path, reason)
    }
  }
}

// What can't be read keeps the files that it had at the last report, even if a scan saw them go.
fn Scanner.account_for_unreadable(edit self, edit layer: Layer, were_unreadable: Set<Text>) {
  claim layer.has_baseline_of(old layer)

  // Nothing is heard of the work in a folder while it can't be read.
  unreadable = @unreadable_paths()
  for path in were_unreadable.difference(unreadable) {
    @losses.note_new_folder(path)
    @activity.note(path, :in_unreadable_folder)
  }

  if unreadable.is_empty() { return }

  // Whatever scans have seen in a new folder's place since then belonged to an earlier folder.
  for folder in @new_unreadable_folders(layer) {
    if not were_unreadable.has(folder) { @keep_only(edit layer, folder, Set()) }
  }

  // Sorting puts each folder before its entries.
  lost =
    @losses.lost.keys().filter(path => unreadable.has(path) or names.is_below_any(path, unreadable))
  for path in lost.sorted() {
    if layer.has_folder(names.split(path).0) and layer.entry_at(path) is none {
      @put(edit layer, path, @losses.lost[path])
    }
  }
}

// Takes back the reading of each of these files that's now in doubt, so that the next scan tries it
// again. Returns false if there were any.
pub fn Scanner.confirm(edit self, edit layer: Layer, paths: [Text]) -> Bool {
  claim layer.has_baseline_of(old layer)

  doubts = second_look.find_doubts(@root, layer, paths, @writers)
  for doubt in doubts {
    // The stamp may have changed long ago, so the next scan mustn't take it for a discovery.
    layer.put(doubt.path, :file(File { stamp: doubt.stamp }))
    @problems[doubt.path] = :being_written
  }

  doubts.is_empty()
}

// No notice says that the layer was replaced if a folder on the way to it can't be watched.
fn Scanner.check_root(edit self) {
  found = file_details.metadata(@root, true) catch _ { none }  // The walk will say what's wrong.
  inode = found.map(details => contents.stamp_of(details).inode)
  if replace(edit @root_inode, inode) != inode {
    @mark_stale("")
    @activity.note("", :on_game_file)
    @losses.note_new_folder("")
  }
}

// Makes the index agree with the disk at the paths that are due, and finds their problems afresh.
// It leaves alone what it can't examine, and `account_for_unreadable` then decides what that holds.
fn Scanner.walk(edit self, edit layer: Layer, watch: fn(Str, Path) -> FsError?) -> Pass? {
  claim layer.has_baseline_of(old layer)

  due = @agenda.take_due()
  if due.paths.is_empty() { return none }
  left_out_before = @forget_problems(due)
  pass = @visit_all(edit layer, due, watch)

  // Links and special files aren't in the index, so `put` and `remove` don't see them come and go.
  if (pass?.left_out else 0) != left_out_before { @activity.note("", :on_left_out_file) }
  pass
}

// Forgets the problems that are due for a look. Returns how many links and special files had one.
fn Scanner.forget_problems(edit self, due: Due) -> Int {
  var left_out = 0
  @problems.retain((path, problem) => {
    is_forgotten = due.covers(path)
    if is_forgotten and problem is :not_regular { left_out += 1 }
    not is_forgotten
  })

  left_out
}

// Returns none if the layer's folder can't be opened.
fn Scanner.visit_all(
  edit self,
  edit layer: Layer,
  take due: Due,
  watch: fn(Str, Path) -> FsError?,
) -> Pass? {
  claim layer.has_baseline_of(old layer)

  top = io.Folder.open_to_read(@root) catch e {
    @note_failure(edit layer, "", e.reason)
    return none
  }

  outermost = due.outermost()
  var pass = Pass { top, stale: take due.stale }
  for path in outermost {
    // If a path's folder isn't in the index, it's gone, or it's new and will be scanned whole.
    if layer.has_folder(names.split(path).0) { @visit(edit pass, edit layer, path, watch) }
  }

  pass
}

fn Scanner.visit(
  edit self,
  edit pass: Pass,
  edit layer: Layer,
  path: Str,
  watch: fn(Str, Path) -> FsError?,
) {
  claim layer.has_baseline_of(old layer)

  @examine(edit pass, edit layer, path, watch) catch e { @note_failure(edit layer, path, e.reason) }
}

fn Scanner.examine(
  edit self,
  edit pass: Pass,
  edit layer: Layer,
  path: Str,
  watch: fn(Str, Path) -> FsError?,
) fails io.Error {
  claim layer.has_baseline_of(old layer)

  found = file_details.metadata_in(pass.top, path) else fail pass.top.error(path, :missing)
  stamp = contents.stamp_of(found)
  if names.is_marker(names.split(path).1) { return @put(edit layer, path, :marker(stamp.inode)) }

  match found.kind {
    :file => {
      // A file that's stale by its own name is read whatever its stamp says.
      looks_same = layer.entry_at(path) is some(:file(known))
        and known.is_unchanged(stamp)
        and (not known.was_skipped or @patterns.ignores(path, :file))
      if looks_same and not pass.stale.has(path) { return }
      @put(edit layer, path, :file(File { stamp }))
      pass.unread.push(path)
    }
    :folder => {
      if not path.is_empty() { @put(edit layer, path, :folder) }
      if watch(path, @place_of(path)) is some(reason) { @problems[path] = :unwatched(reason) }
      children = pass.top.list_names(path)
      @keep_only(edit layer, path, Set.of(children))
      is_ignored = @patterns.ignores(path, :folder)
      for child in children {
        if is_ignored and not @agenda.spend_allowance() {
          @agenda.put_off(names.join(path, child))
        } else {
          @visit(edit pass, edit layer, names.join(path, child), watch)
        }
      }
    }
    else => {
      @remove(edit layer, path)
      @problems[path] = :not_regular
      pass.left_out += 1
    }
  }
}

fn Scanner.put(edit self, edit layer: Layer, path: Str, entry: Entry) {
  claim layer.has_baseline_of(old layer)

  former = layer.entry_at(path)
  @activity.note_entry(path, former, entry, @patterns)
  if former?.kind() != entry.kind() {
    if former is some(gone) { @note_removal(layer, path, gone.kind()) }
    @losses.note_addition(path, entry.kind())
  }

  layer.put(path, entry)
}

fn Scanner.note_removal(edit self, layer: Layer, path: Str, kind: Kind) {
  @activity.note_difference(path, kind, @patterns)
  @losses.note_removal(layer, path, @patterns)
}

fn Scanner.remove(edit self, edit layer: Layer, path: Str) {
  claim layer.has_baseline_of(old layer)

  gone = layer.entry_at(path) else return
  if gone is :folder and @patterns.ignores(path, :folder) and not @empty_out(edit layer, path) {
    @agenda.put_off(path)
    return
  }

  @note_removal(layer, path, gone.kind())
  layer.remove(path)
}

// Removes what an ignored folder held. Returns false if the allowance runs out first.
fn Scanner.empty_out(edit self, edit layer: Layer, folder: Str) -> Bool {
  claim layer.has_baseline_of(old layer)

  for name in layer.names_in(folder) {
    path = names.join(folder, name)
    if not @empty_out(edit layer, path) or not @agenda.spend_allowance() { return false }
    layer.remove(path)
  }

  true
}

fn Scanner.keep_only(edit self, edit layer: Layer, folder: Str, present: Set<Text>) {
  claim layer.has_baseline_of(old layer)

  for name in layer.names_in(folder) {
    if not present.has(name) { @remove(edit layer, names.join(folder, name)) }
  }
}

fn Scanner.place_of(self, path: Str) -> Path {
  if path.is_empty() { @root } else { @root.inside(path) else panic("the system gave these names") }
}

fn Scanner.note_failure(edit self, edit layer: Layer, path: Str, reason: FsError) {
  if reason is not :missing | :not_folder | :link {
    @problems[path] = :unreadable(reason)
  } else if path.is_empty() {
    @keep_only(edit layer, "", Set())
    @problems[path] = :missing_layer
  } else {
    @remove(edit layer, path)
    @problems.swap_remove(path)
  }
}
