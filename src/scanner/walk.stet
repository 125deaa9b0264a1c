// Goes through a layer's folders, and finds the files that have to be read.
part of scanner

// One scan of a layer's open folder.
type Pass {
  top: io.Folder,
  stale: Set<Text>,
  // The files whose bytes may be new.
  unread: List<Text> = [],
  // How many links and special files it has come to.
  left_out: Int = 0,
}

// Makes the index agree with the disk at the paths that are due, and finds their problems afresh.
// It leaves what it can't examine as it was last seen. `account_for_unreadable` comes next, and may
// take that back to how it was at the last report.
fn Scanner.walk(edit self, edit layer: Layer, watch: fn(Str, Path) -> FsError?) -> Pass? {
  claim layer.has_baseline_of(old layer)

  due = @agenda.take_due()
  if due.paths.is_empty() { return none }
  left_out_before = @forget_problems(due)
  pass = @visit_all(edit layer, due, watch)

  // Links and special files aren't in the index, so `put` and `remove` don't see them come and go.
  if (pass?.left_out else 0) != left_out_before { @activity.note("", :on_left_out_file) }
  pass
}

// Forgets the problems that are due for a look. Returns how many links and special files had one.
fn Scanner.forget_problems(edit self, due: Due) -> Int {
  var left_out = 0
  @problems.retain((path, problem) => {
    is_forgotten = due.covers(path)
    if is_forgotten and problem is :not_regular { left_out += 1 }
    not is_forgotten
  })

  left_out
}

// Returns none if the layer's folder can't be opened.
fn Scanner.visit_all(
  edit self,
  edit layer: Layer,
  take due: Due,
  watch: fn(Str, Path) -> FsError?,
) -> Pass? {
  claim layer.has_baseline_of(old layer)

  top = io.Folder.open_to_read(@root) catch e {
    @note_failure(edit layer, "", e.reason)
    return none
  }

  outermost = due.outermost()
  var pass = Pass { top, stale: take due.stale }
  for path in outermost {
    // If a path's folder isn't in the index, it's gone, or it's new and will be scanned whole.
    if layer.has_folder(names.split(path).0) { @visit(edit pass, edit layer, path, watch) }
  }

  pass
}

fn Scanner.visit(
  edit self,
  edit pass: Pass,
  edit layer: Layer,
  path: Str,
  watch: fn(Str, Path) -> FsError?,
) {
  claim layer.has_baseline_of(old layer)

  @examine(edit pass, edit layer, path, watch) catch e { @note_failure(edit layer, path, e.reason) }
}

fn Scanner.examine(
  edit self,
  edit pass: Pass,
  edit layer: Layer,
  path: Str,
  watch: fn(Str, Path) -> FsError?,
) fails io.Error {
  claim layer.has_baseline_of(old layer)

  found = file_details.metadata_in(pass.top, path) else fail pass.top.error(path, :missing)
  stamp = contents.stamp_of(found)
  if names.is_marker(names.split(path).1) { return @put(edit layer, path, :marker(stamp.inode)) }

  match found.kind {
    :file => {
      // A file that's stale by its own name is read whatever its stamp says.
      looks_same = layer.entry_at(path) is some(:file(known))
        and known.is_unchanged(stamp)
        and (not known.was_skipped or @patterns.ignores(path, :file))
      if looks_same and not pass.stale.has(path) { return }
      @put(edit layer, path, :file(File { stamp }))
      pass.unread.push(path)
    }
    :folder => {
      if not path.is_empty() { @put(edit layer, path, :folder) }
      if watch(path, @place_of(path)) is some(reason) { @problems[path] = :unwatched(reason) }
      children = pass.top.list_names(path)
      @keep_only(edit layer, path, Set.of(children))
      is_ignored = @patterns.ignores(path, :folder)
      for child in children {
        if is_ignored and not @agenda.spend_allowance() {
          @agenda.put_off(names.join(path, child))
        } else {
          @visit(edit pass, edit layer, names.join(path, child), watch)
        }
      }
    }
    else => {
      @remove(edit layer, path)
      @problems[path] = :not_regular
      pass.left_out += 1
    }
  }
}

fn Scanner.place_of(self, path: Str) -> Path {
  if path.is_empty() { @root } else { @root.inside(path) else panic("the system gave these names") }
}
