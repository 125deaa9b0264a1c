// Checks that files are still as a scan read them, just before a report sends the game to them.
import cores
import file_details
import io
import ./contents
import ./layer { Layer, Stamp }
import ./writers { Writers }

// A file that may no longer hold what was read, with the latest stamp that's known for it.
pub data Doubt { path: Text, stamp: Stamp? }

data Look { stamp: Stamp? = none, is_closed: Bool = false }

// Returns those of the layer's files that have been opened for writing or changed since they were
// read. One that can't be looked at is in doubt too, and the next scan will say what's wrong.
pub fn find_doubts(root: Path, layer: Layer, paths: [Text], writers: Writers) -> List<Doubt> {
  if paths.is_empty() { return [] }
  looks = {
    top = io.Folder.open_to_read(root)
    cores.map(paths, path => look_at(top, path, writers) catch _ { Look {} })
  } catch _ {
    List.filled(paths.size, Look {})
  }

  var doubts = List<Doubt>()
  for at, look in looks {
    known = if layer.entry_at(paths[at]) is some(:file(file)) { file.stamp } else { none }
    if not look.is_closed or look.stamp != known {
      doubts.push(Doubt { path: paths[at], stamp: look.stamp else known })
    }
  }

  doubts
}

fn look_at(top: io.Folder, path: Str, writers: Writers) -> Look {
  found = file_details.metadata_in(top, path) else return Look {}
  is_closed = not writers.has(top, path, found.modified.moment())
  Look { stamp: contents.stamp_of(found), is_closed }
}
