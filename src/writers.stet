// Tells whether a file is still being saved. Linux only answers that for this user's own files on a
// local disk, so for others it's judged by the notices and by the file's modification time.
import io
import unix { ChangeKind }
import ./names

// Some writes have no close, such as setting a file's size by its name. So a file that has had
// neither for this long is taken to be complete.
const longest_pause = 5s

pub type Writers {
  // When each file that hasn't been closed since was last written to.
  last_writes: Map<Text, MonotonicTime>,
  // When each file was closed, or each file or folder was moved into place, if that was lately.
  finishes: Map<Text, MonotonicTime>,
}

pub fn Writers.new() -> Writers { Writers { last_writes: Map(), finishes: Map() } }

pub fn Writers.note(edit self, path: Str, kind: ChangeKind, now: MonotonicTime) {
  if kind is :created | :written {
    @last_writes[path] = now
  } else if kind is not :metadata_changed {
    @last_writes.swap_remove(path)
  }

  if kind is :closed_after_write | :moved_here { @finishes[path] = now }
}

pub fn Writers.forget_idle(edit self, now: MonotonicTime) {
  @last_writes.retain((_, written_at) => now - written_at < longest_pause)
  @finishes.retain((_, finished_at) => now - finished_at < longest_pause)
}

pub fn Writers.has(self, top: io.Folder, path: Str, modified: Moment) -> Bool {
  top.is_open_for_writing(path) else @seems_open(path, modified)
}

// The guess, for when Linux can't say.
pub fn Writers.seems_open(self, path: Str, modified: Moment) -> Bool {
  @last_writes.has(path) or @has_unheard_write(path, modified)
}

// A write has no notice if it came before its folder was watched, or through another hard link.
fn Writers.has_unheard_write(self, path: Str, modified: Moment) -> Bool {
  now = Clock.monotonic()
  age = Clock.now() - modified  // It's negative if the writer's clock is ahead.
  age.abs() < longest_pause and not names.any_at_or_above(path, place => {
    @finishes.get(place) is some(finished_at) and finished_at >= now - age
  })
}
