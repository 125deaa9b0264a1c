// Reads a file's bytes, to tell later whether they have changed.
import file_details
import io
import sha256 { Sha256 }
import system { FsError }
import unix { Metadata }
import ./layer { File, Stamp }

// Two writes within one tick of a disk's clock leave the same time. FAT has the longest tick.
const longest_tick = 2s

pub type Reading = complete(File) | being_written | failed(FsError)

pub fn stamp_of(file: Metadata) -> Stamp {
  Stamp { device: file.device, inode: file.inode, size: file.size, changed: file.changed }
}

pub fn read(top: io.Folder, path: Str, now: Moment) -> Reading {
  :complete(hash(top.open(path), now)) catch e {
    if e.reason is :changed | :busy { :being_written } else { :failed(e.reason) }
  }
}

fn hash(file: io.File, now: Moment) -> File {
  stamp = stamp_of(file_details.metadata_of(file))
  var hasher = Sha256()
  file.fail_if_changed(() => file.read_with(chunk => hasher.add(chunk)))
  is_old = now - stamp.changed.moment() > longest_tick
  File { digest: hasher.digest(), stamp: if is_old { stamp } else { none } }
}
