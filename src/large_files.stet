// Deleting a large file takes a while, and shows no change meanwhile. That can't be told from the
// end of a job, so the folders have to be quiet for longer while such a file is missing.
//
// Being missing isn't the same as being gone (src/losses.stet), in two ways. An ignored file is
// never gone, but takes as long to delete as any other. And a layer that leaves the stack and comes
// straight back has a new scanner, which knows of no losses, though the report is still to come.
import ./layer { File, Layer, entry_in }
import ./names
import ./patterns { Patterns }

const deleting_time = 3s

// The files that were large when the layers were looked at, whether they were visible or hidden.
pub type LargeFiles { places: List<Place> }

data Place { layer: Text, folder: Text, name: Text }

spec fn Place.is_large_in(self, layer: Layer, min_bytes: Int) -> Bool {
  layer.name == @layer
    and entry_in(layer.listings, @folder, @name) is some(:file(File { stamp: some(stamp), .. }))
    and stamp.size >= min_bytes
}

spec fn Place.is_missing_from(self, layers: [Layer]) -> Bool {
  any layer in layers {
    layer.name == @layer and entry_in(layer.listings, @folder, @name) is not some(:file(_))
  }
}

fn Place.is_ignored_by(self, patterns: Patterns) -> Bool {
  patterns.ignores(names.join(@folder, @name), :file)
}

pub fn LargeFiles.new(layers: [Layer], min_bytes: Int) -> LargeFiles {
  claim every place: Place {
    result.places.has(place) == any layer in layers { place.is_large_in(layer, min_bytes) }
  }

  LargeFiles { places: layers.flat_map(layer => large_places(layer, min_bytes)) }
}

fn large_places(layer: Layer, min_bytes: Int) -> List<Place> {
  claim every place: Place { result.has(place) == place.is_large_in(layer, min_bytes) }

  var places = List<Place>()
  for folder, listing in layer.listings {
    invariant every place: Place {
      places.has(place) == (place.is_large_in(layer, min_bytes) and not _rest.has(place.folder))
    }

    spec earlier = places
    for name, entry in listing {
      invariant every place: Place {
        places.has(place)
          == (earlier.has(place)
            or (place.is_large_in(layer, min_bytes)
              and place.folder == folder
              and not _rest.has(place.name)))
      }

      if entry is :file(File { stamp: some(stamp), .. }) and stamp.size >= min_bytes {
        places.push(Place { layer: layer.name, folder, name })
      }
    }
  }

  places
}

// Returns how long the folders have to be quiet. A layer that has left the stack doesn't count, and
// an ignored file counts only while something is gone, like all work on ignored files.
pub fn LargeFiles.quiet_time(
  self,
  layers: [Layer],
  patterns: Patterns,
  is_anything_gone: Bool,
  settle: Duration,
) -> Duration {
  // A job gets the whole wait while a large file that counts is missing, and nothing else is
  // slowed down.
  claim if any place in @places {
    place.is_missing_from(layers) and (is_anything_gone or not place.is_ignored_by(patterns))
  } {
    result >= 3s and result >= settle and (result == 3s or result == settle)
  } else {
    result == settle
  }

  is_any_missing = @places.any(place => layers.any(layer => {
    layer.name == place.layer
      and layer.entry(place.folder, place.name) is not some(:file(_))
      and (is_anything_gone or not place.is_ignored_by(patterns))
  }))

  if is_any_missing { max(settle, deleting_time) } else { settle }
}
