// Tells when a layer seems to be being deleted and copied back. Such a job can spend a long time in
// an ignored folder, and a report made then would take the rest of the layer out of the game.
import unix { ChangeKind }
import ./layer { Layer, Stamp }
import ./names
import ./patterns { Kind, Patterns }

// A file that grows more slowly than this is taken for a log, and any other for a copy.
const slowest_copy_bytes_per_ms = 1000

// Growth is averaged over at least this long, since two lines can be written at the same instant.
const shortest_span = 20ms

// Whether a file has only had some lines added between two looks at it.
pub fn looks_like_logging(before: Stamp, after: Stamp) -> Bool {
  span = max(after.changed.moment() - before.changed.moment(), shortest_span)
  after.inode == before.inode
    and after.size > before.size
    and (after.size - before.size) / slowest_copy_bytes_per_ms < span.ms()
}

// What has happened to one layer since the last report.
pub type Replacement {
  // A layer that has never been in a report has nothing to lose.
  was_reported: Bool = false,
  // What it had then and lacks now, unless that's ignored.
  lost: Map<Text, Kind> = Map(),
  // What it has now and lacked then.
  gained: Set<Text> = Set(),
  origin: Origin = :as_reported,
  // Nothing has appeared since the last loss.
  is_shrinking: Bool = false,
  // The deleting or the copying has got further among the ignored files.
  has_progress: Bool = false,
}

// Where the layer's own folder came from. One that was moved into place is already complete.
type Origin = as_reported | made_anew | moved_in

pub fn Replacement.new() -> Replacement { Replacement {} }

pub fn Replacement.note_report(edit self) { self = Replacement { was_reported: true } }

pub fn Replacement.note_patterns(edit self, patterns: Patterns) {
  @lost.retain((path, kind) => not patterns.ignores(path, kind))
}

// Linux has announced a change to the layer's own name.
pub fn Replacement.note_root_change(edit self, change: ChangeKind) {
  if change is :created { @origin = :made_anew }
  if change is :moved_here { @origin = :moved_in }
}

// A scan has found that the layer's name leads somewhere new.
pub fn Replacement.note_new_root(edit self) {
  if @origin is :as_reported { @origin = :made_anew }
}

pub fn Replacement.note_addition(edit self, path: Str, kind: Kind, patterns: Patterns) {
  if not @was_reported { return }
  if @lost.swap_remove(path) is none { @gained.add(path) }
  @is_shrinking = false
  @note_filling(path, kind, patterns)
}

// Something has been added, or an unfinished file has been copied further.
pub fn Replacement.note_filling(edit self, path: Str, kind: Kind, patterns: Patterns) {
  if @origin is :made_anew and patterns.ignores(path, kind) { @has_progress = true }
}

// The entry at this path is about to leave the layer, with all that's below it.
pub fn Replacement.note_removal(edit self, layer: Layer, path: Str, patterns: Patterns) {
  if not @was_reported { return }
  (folder, name) = names.split(path)
  entry = layer.entry(folder, name) else panic("it has yet to leave")
  if patterns.ignores(path, entry.kind()) {
    if @is_shrinking and @origin is not :moved_in { @has_progress = true }
  } else if not @gained.swap_remove(path) {
    @lost[path] = entry.kind()
    @is_shrinking = true
    for child in layer.names_in(path) { @note_removal(layer, names.join(path, child), patterns) }
  }
}

pub fn Replacement.is_copying(self) -> Bool { @origin is :made_anew and not @lost.is_empty() }

// Returns whether there's been progress since the last call, with files still to bring back.
pub fn Replacement.take_progress(edit self) -> Bool {
  replace(edit @has_progress, false) and not @lost.is_empty()
}
