// Decides which of the work in a layer counts for the waits. A notice about a path that isn't
// ignored counts by itself (Notice.counts), so this is about all the rest.
//
// A job that deletes layers and copies them back can spend a long time on what the game doesn't
// see, and a report made then would take the rest out of the game. So while something is gone from
// any layer, that work counts too, except for a log's lines.
import unix { ChangeKind }
import ./layer { Entry, File, Stamp }
import ./names
import ./patterns { Kind, Patterns }

type Counts = always | while_gone | not_at_all

// This is README.md's rule. "File" stands for a folder or a marker too.
pub table Work         | counts: Counts {
  on_game_file         | :always
  on_ignored_file      | :while_gone
  on_ignored_log       | :not_at_all
  // These are links and special files, whether they're ignored or not.
  on_left_out_file     | :while_gone
  // Another user's `cp -a` keeps each new folder private until it's full, which hides the work.
  in_unreadable_folder | :while_gone
}

pub type Activity {
  // Where the last refresh found work that always counts, at the path or below it, with no notice
  // of it since.
  pub readonly discoveries: Set<Text> = Set(),
  // Whether the last refresh ended with something gone, and with work that counts only then.
  pub readonly may_be_restoring: Bool = false,
  // Whether there's been such work since.
  has_side_work: Bool = false,
}

pub fn Activity.new() -> Activity { Activity {} }

pub fn Activity.note(edit self, path: Str, work: Work) {
  match work.counts {
    :always => @discoveries.add(path)
    :while_gone => @has_side_work = true
    :not_at_all => {}
  }
}

pub fn Activity.start_refresh(edit self) {
  @discoveries = Set()
  @may_be_restoring = false
}

// Only now is it known whether anything is gone, since that may be from another layer.
pub fn Activity.end_refresh(edit self, is_anything_gone: Bool) {
  @may_be_restoring = @has_side_work and is_anything_gone
  @has_side_work = false
}

pub fn Activity.note_notice(edit self, path: Str, change: ChangeKind, is_ignored: Bool) {
  // What a scan found here has now been announced. The layer's own folder stands for all of it.
  @discoveries.swap_remove(path)
  if path.is_empty() { @may_be_restoring = false }

  // Only a scan can tell whether a write is a log's.
  if is_ignored and change is not :written | :closed_after_write { @note(path, :on_ignored_file) }
}

// A scan has found `entry` in place of `former`. A file with the same stamp is no work, even if
// it's going to be read again.
pub fn Activity.note_entry(edit self, path: Str, former: Entry?, entry: Entry, patterns: Patterns) {
  match (former, entry) {
    (
      some(:file(File { stamp: some(before), .. })),
      :file(File { stamp: some(now), .. }),
    ) => if before != now {
      @note_difference(path, :file, patterns, looks_like_logging(before, now))
    }
    (known, _) => if known != entry { @note_difference(path, entry.kind(), patterns) }
  }
}

// A scan has found that something came, went or changed.
pub fn Activity.note_difference(
  edit self,
  path: Str,
  kind: Kind,
  patterns: Patterns,
  is_like_log: Bool = false,
) {
  if names.is_below_any(path, @discoveries) { return }
  if not patterns.ignores(path, kind) { return @note(path, :on_game_file) }
  @note(path, if is_like_log { :on_ignored_log } else { :on_ignored_file })
}

// A file that grows more slowly than this is taken for a log, and any other for a copy.
const slowest_copy_bytes_per_ms = 1000

// Growth is averaged over at least this long, since two lines can be written at the same instant.
const shortest_span = 20ms

// Whether a file has only had some lines added between two looks at it.
fn looks_like_logging(before: Stamp, after: Stamp) -> Bool {
  span = max(after.changed.moment() - before.changed.moment(), shortest_span)
  after.inode == before.inode
    and after.size > before.size
    and (after.size - before.size) / slowest_copy_bytes_per_ms < span.ms()
}
