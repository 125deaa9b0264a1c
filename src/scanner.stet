// Brings a layer's index up to date with its folder on the disk.
import file_details
import io
import system { FsError }
import ./layer { File, Layer }
import ./names

// Why the index may not match the disk at some path.
pub type Problem = missing_layer | unreadable(FsError) | not_regular

pub type Scanner {
  pub readonly root: Path,
  pub readonly problems: Map<Text, Problem>,
  // The paths to look at in the next scan, each with all that's below it.
  stale: Set<Text>,
}

pub fn Scanner.new(root: Path) -> Scanner {
  var scanner = Scanner { root, problems: Map(), stale: Set() }
  scanner.mark_stale("")
  scanner
}

pub fn Scanner.mark_stale(edit self, path: Str) { @stale.add(path) }

// Looks at the stale paths. Whatever can't be examined stays in the index as it was last seen.
pub fn Scanner.scan(edit self, edit layer: Layer) {
  stale = replace(edit @stale, Set())
  if stale.is_empty() { return }
  @problems.retain((path, _) => not stale.has(path) and not is_below_any(path, stale))

  top = io.Folder.open_to_read(@root) catch e { return @note_failure(edit layer, "", e.reason) }
  for path in stale {
    // If a path's folder isn't in the index, it's gone, or it's new and will be scanned whole.
    if not is_below_any(path, stale) and layer.has_folder(names.split(path).0) {
      @visit(top, edit layer, path)
    }
  }
}

fn is_below_any(path: Str, folders: Set<Text>) -> Bool {
  var rest = path
  while not rest.is_empty() {
    rest = names.split(rest).0
    if folders.has(rest) { return true }
  }

  false
}

fn Scanner.visit(edit self, top: io.Folder, edit layer: Layer, path: Str) {
  @examine(top, edit layer, path) catch e { @note_failure(edit layer, path, e.reason) }
}

fn Scanner.examine(edit self, top: io.Folder, edit layer: Layer, path: Str) fails io.Error {
  found = file_details.metadata_in(top, path) else fail top.error(path, :missing)
  if names.is_marker(names.split(path).1) { return layer.put(path, :marker) }

  match found.kind {
    :file => layer.put(path, :file(File { digest: none }))
    :folder => {
      if not path.is_empty() { layer.put(path, :folder) }
      present = top.list_names(path)
      layer.keep_only(path, Set.of(present))
      for name in present { @visit(top, edit layer, names.join(path, name)) }
    }
    else => {
      layer.remove(path)
      @problems[path] = :not_regular
    }
  }
}

fn Scanner.note_failure(edit self, edit layer: Layer, path: Str, reason: FsError) {
  if reason is not :missing | :not_folder | :link {
    @problems[path] = :unreadable(reason)
  } else if path.is_empty() {
    layer.keep_only("", Set())
    @problems[path] = :missing_layer
  } else {
    layer.remove(path)
  }
}
