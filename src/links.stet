// Linux announces a write only under the name that was opened, but `cp -al` gives a file several.
// This gathers what's newly known of such files, so that their other names can be looked at too.
import ./contents { Reading }
import ./layer { Digest, File, Inode, Layer }
import ./names

// A file has no digest here if its bytes are in doubt, or were skipped.
pub type Links { latest: Map<Inode, Digest?> }

pub fn Links.new() -> Links { Links { latest: Map() } }

pub fn Links.is_empty(self) -> Bool { @latest.is_empty() }

// The name that was written to may be gone before a scan can ask whether it has others.
pub fn Links.note_write(edit self, layer: Layer, path: Str) {
  if layer.entry_at(path)?.inode() is some(inode) { @latest[inode] = none }
}

pub fn Links.note_reading(edit self, reading: Reading) {
  match reading {
    :complete(File { digest, stamp: some(stamp), .. }, has_other_names) => {
      if has_other_names { @latest[stamp.inode] = digest } else { @latest.swap_remove(stamp.inode) }
    }
    :being_written(some(inode)) => @latest[inode] = none
    else => {}
  }
}

// Returns the path of each file that may no longer hold what the layer's index says.
pub fn Links.outdated(self, layer: Layer) -> List<Text> {
  var paths = List<Text>()
  for folder, listing in layer.listings {
    for name, entry in listing {
      :file(File { digest, .. }) = entry else continue
      inode = entry.inode() else continue
      if @latest.get(inode) is some(newer) and (newer is none or digest != newer) {
        paths.push(names.join(folder, name))
      }
    }
  }

  paths
}
