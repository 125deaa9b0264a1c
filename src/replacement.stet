// Helps to tell when layers are being deleted and copied back. Such a job can spend a long time on
// ignored files, and a report made then would take the rest out of the game. So while anything is
// gone from a layer, all work on ignored files counts for the waits, except for a log's lines.
import ./layer { Entry, File, Layer, Stamp }
import ./names
import ./patterns { Kind, Patterns }

// A file that grows more slowly than this is taken for a log, and any other for a copy.
const slowest_copy_bytes_per_ms = 1000

// Growth is averaged over at least this long, since two lines can be written at the same instant.
const shortest_span = 20ms

// Whether a file has only had some lines added between two looks at it.
pub fn looks_like_logging(before: Stamp, after: Stamp) -> Bool {
  span = max(after.changed.moment() - before.changed.moment(), shortest_span)
  after.inode == before.inode
    and after.size > before.size
    and (after.size - before.size) / slowest_copy_bytes_per_ms < span.ms()
}

// What one layer had at the last report and lacks now, unless that's ignored.
pub type Losses {
  // A layer that has never been in a report has nothing to lose.
  was_reported: Bool = false,
  // Each file here counts as unread, so nothing is said of one that's put back.
  pub readonly lost: Map<Text, Entry> = Map(),
  // What it has now and lacked then.
  gained: Set<Text> = Set(),
  // Where folders may have been made since then, even in place of ones of the same name.
  new_folders: Set<Text> = Set(),
}

pub fn Losses.new() -> Losses { Losses {} }

pub fn Losses.is_empty(self) -> Bool { @lost.is_empty() }

pub fn Losses.note_report(edit self) { self = Losses { was_reported: true } }

pub fn Losses.note_patterns(edit self, patterns: Patterns) {
  @lost.retain((path, entry) => not patterns.ignores(path, entry.kind()))
}

pub fn Losses.note_addition(edit self, path: Str, kind: Kind) {
  if not @was_reported { return }
  if @lost.get(path)?.kind() == kind { @lost.swap_remove(path) } else { @gained.add(path) }
  if kind is :folder { @note_new_folder(path) }
}

pub fn Losses.note_new_folder(edit self, path: Str) {
  if @was_reported { @new_folders.add(path) }
}

pub fn Losses.may_be_new(self, folder: Str) -> Bool {
  names.any_at_or_above(folder, above => @new_folders.has(above))
}

// The entry at this path is about to leave the layer, with all that's below it.
pub fn Losses.note_removal(edit self, layer: Layer, path: Str, patterns: Patterns) {
  entry = layer.entry_at(path) else panic("it has yet to leave")
  if not @was_reported or @gained.swap_remove(path) or patterns.ignores(path, entry.kind()) {
    return
  }

  @lost[path] = if entry is :file(file) { :file(File { stamp: file.stamp }) } else { entry }
  for child in layer.names_in(path) { @note_removal(layer, names.join(path, child), patterns) }
}
