// What scans couldn't do.
import system { FsError }
import ./layer { Layer }
import ./patterns { Kind }

// Why the index may not match the disk at some path.
pub type Problem =
  | missing_layer
  | unreadable(FsError)
  | not_regular
  | being_written
  | unwatched(FsError)

// Most problems can end without any notice from the system.
pub fn Problem.needs_retry(self) -> Bool { self is not :not_regular }

// Returns what the thing that has this problem may be.
pub fn Problem.possible_kinds(self, layer: Layer, path: Str) -> List<Kind> {
  match (self, layer.entry_at(path)) {
    (:not_regular, _) | (_, some(:file(_))) => [:file]
    (_, some(:folder)) => [:folder]
    else => [:file, :folder]
  }
}
