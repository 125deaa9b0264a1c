// Deleting a large file takes a while, and shows no change meanwhile. That can't be told from the
// end of a job, so the folders have to be quiet for longer while such a file is gone.
import ./layer { Entry, File, Layer }

const deleting_time = 3s

// The files that were large when the layers were looked at, whether they were visible or hidden.
pub type LargeFiles { places: List<Place> }

data Place { layer: Text, folder: Text, name: Text }

pub fn LargeFiles.new(layers: [Layer], min_bytes: Int) -> LargeFiles {
  var places = List<Place>()
  for layer in layers {
    for folder, listing in layer.listings {
      for name, entry in listing {
        if entry is :file(File { stamp: some(stamp), .. }) and stamp.size >= min_bytes {
          places.push(Place { layer: layer.name, folder, name })
        }
      }
    }
  }

  LargeFiles { places }
}

// Returns how long the folders have to be quiet. A layer that has left the stack doesn't count.
pub fn LargeFiles.quiet_time(self, layers: [Layer], settle: Duration) -> Duration {
  is_any_gone = @places.any(place => layers.any(layer => {
    layer.name == place.layer and layer.entry(place.folder, place.name) is not some(:file(_))
  }))

  if is_any_gone { max(settle, deleting_time) } else { settle }
}
