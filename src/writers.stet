// Tells whether a file is still being saved. Linux only answers that for this user's own files on a
// local disk, so for others it's judged by the notices.
import io
import unix { ChangeKind }

// Some writes have no close, such as setting a file's size by its name. So a file that has had
// neither for this long is taken to be complete.
const longest_pause = 5s

// When each file that hasn't been closed since was last written to.
pub type Writers { last_writes: Map<Text, MonotonicTime> }

pub fn Writers.new() -> Writers { Writers { last_writes: Map() } }

pub fn Writers.note(edit self, path: Str, kind: ChangeKind, now: MonotonicTime) {
  if kind is :created | :written {
    @last_writes[path] = now
  } else if kind is not :metadata_changed {
    @last_writes.swap_remove(path)
  }
}

pub fn Writers.forget_idle(edit self, now: MonotonicTime) {
  @last_writes.retain((_, written_at) => now - written_at < longest_pause)
}

pub fn Writers.has(self, top: io.Folder, path: Str) -> Bool {
  top.is_open_for_writing(path) else @last_writes.has(path)
}
