// What's gone from a layer: what it had at the last report and lacks now, unless that's ignored.
import ./layer { Entry, File, Layer }
import ./names
import ./patterns { Kind, Patterns }

pub type Losses {
  // A layer that has never been in a report has nothing to lose.
  was_reported: Bool = false,
  // Each file here counts as unread, so nothing is said of one that's put back.
  lost: Map<Text, Entry> = Map(),
  // What it has now and lacked then.
  gained: Set<Text> = Set(),
  // Where folders may have been made since then, even in place of ones of the same name.
  new_folders: Set<Text> = Set(),
}

pub fn Losses.new() -> Losses { Losses {} }

pub fn Losses.is_empty(self) -> Bool { @lost.is_empty() }

// Returns what's gone at or below these paths, with each folder before its entries.
pub fn Losses.within(self, tops: Set<Text>) -> List<(Text, Entry)> {
  paths = @lost.keys().filter(path => tops.has(path) or names.is_below_any(path, tops))
  paths.sorted().map(path => (path, @lost[path]))
}

pub fn Losses.note_report(edit self) { self = Losses { was_reported: true } }

pub fn Losses.note_patterns(edit self, patterns: Patterns) {
  @lost.retain((path, entry) => not patterns.ignores(path, entry.kind()))
}

pub fn Losses.note_addition(edit self, path: Str, kind: Kind) {
  if not @was_reported { return }
  if @lost.get(path)?.kind() == kind { @lost.swap_remove(path) } else { @gained.add(path) }
  if kind is :folder { @note_new_folder(path) }
}

pub fn Losses.note_new_folder(edit self, path: Str) {
  if @was_reported { @new_folders.add(path) }
}

pub fn Losses.may_be_new(self, folder: Str) -> Bool {
  names.any_at_or_above(folder, above => @new_folders.has(above))
}

// The entry at this path is about to leave the layer, with all that's below it.
pub fn Losses.note_removal(edit self, layer: Layer, path: Str, patterns: Patterns) {
  entry = layer.entry_at(path) else panic("it has yet to leave")
  if not @was_reported or @gained.swap_remove(path) or patterns.ignores(path, entry.kind()) {
    return
  }

  @lost[path] = if entry is :file(file) { :file(File { stamp: file.stamp }) } else { entry }
  for child in layer.names_in(path) { @note_removal(layer, names.join(path, child), patterns) }
}
