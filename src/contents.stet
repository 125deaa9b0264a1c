// Reads a file's bytes, to tell later whether they have changed.
import file_details
import io
import sha256 { Sha256 }
import system { FsError }
import unix { Metadata }
import ./layer { Digest, File, Inode, Stamp }

// Two writes within one tick of a disk's clock leave the same time. FAT has the longest tick.
const longest_tick = 2s

pub type Reading =
  | complete(file: File, has_other_names: Bool)
  | being_written(linked: Inode?)  // It has the inode if the file has other names.
  | failed(FsError)

pub fn stamp_of(file: Metadata) -> Stamp {
  inode = Inode { device: file.device, number: file.inode }
  Stamp { inode, size: file.size, changed: file.changed }
}

// `has_writer` gets the file's modification time, and says whether some program is in the middle of
// saving it. That's asked of an ignored file too, since it may be a hard link, but its bytes are
// skipped.
pub fn read(
  top: io.Folder,
  path: Str,
  now: Moment,
  has_writer: fn(Moment) -> Bool fails io.Error,
  is_ignored: Bool = false,
) -> Reading {
  file = top.open(path) catch e { return unfinished(e.reason, none) }
  details = file_details.metadata_of(file) catch e { return unfinished(e.reason, none) }
  stamp = stamp_of(details)
  has_other_names = details.links > 1
  digest = hash(file, is_ignored, () => has_writer(details.modified.moment())) catch e {
    return unfinished(e.reason, if has_other_names { stamp.inode } else { none })
  }

  was_just_written = now - details.changed.moment() <= longest_tick
  :complete(File { digest, stamp, was_just_written, was_skipped: is_ignored }, has_other_names)
}

fn unfinished(reason: FsError, linked: Inode?) -> Reading {
  if reason is :changed | :busy { :being_written(linked) } else { :failed(reason) }
}

fn hash(file: io.File, is_ignored: Bool, has_writer: fn() -> Bool fails io.Error) -> Digest? {
  var hasher = Sha256()

  // A writer that comes after this question, and writes before the last byte is read, changes the
  // file.
  file.fail_if_changed(() => {
    if has_writer() { fail file.error(:busy) }
    if not is_ignored { file.read_with(chunk => hasher.add(chunk)) }
  })

  if is_ignored { none } else { hasher.digest() }
}
