// Decides which layer wins a path. A stack lists its layers from the lowest to the highest.
import ./layer { Digest, Layer }
import ./names { Route, Step, joined }

// One layer's file at some path.
pub data Version { layer: Text, digest: Digest? }

pub type CoverKind = file | folder | marker

// An entry that keeps the game from looking for some path in lower layers.
pub data Cover { kind: CoverKind, layer: Text, path: Text }

// How a path stands in a stack. `cover` is what hides the versions in `hidden`, which are listed
// lowest first. It's often the visible file itself.
pub data Standing { visible: Version?, hidden: List<Version>, cover: Cover }

pub spec fn provides(layer: Layer, route: Route) -> Bool {
  route.ignored_by is none and layer.entry(route.file.folder, route.file.name) is some(:file(_))
}

spec fn marks(layer: Layer, step: Step) -> Bool {
  layer.entry(step.folder, step.marker) is some(:marker(_))
    or layer.entry(step.folder, names.folder_marker) is some(:marker(_))
}

// A layer hides a path by a marker for it or for a folder above it, by a folder in its place, or by
// a file in place of a folder above it. An ignored file or folder hides nothing.
pub spec fn hides(layer: Layer, route: Route) -> Bool {
  marks(layer, route.file)
    or (layer.entry(route.file.folder, route.file.name) is some(:folder)
      and not route.file.is_obstacle_ignored)
    or any step in route.folders {
      marks(layer, step)
        or (layer.entry(step.folder, step.name) is some(:file(_)) and not step.is_obstacle_ignored)
    }
}

pub spec fn wins(layers: [Layer], at: Int, route: Route) -> Bool {
  0 <= at < layers.size and provides(layers[at], route) and every above in at + 1..layers.size {
    not provides(layers[above], route) and not hides(layers[above], route)
  }
}

// The cover's path is that of this entry, and its kind is what the layer really has there.
spec fn is_entry(cover: Cover, layer: Layer, folder: Str, name: Str) -> Bool {
  cover.path == joined(folder, name) and match layer.entry(folder, name) {
    some(:file(_)) => cover.kind is :file
    some(:folder) => cover.kind is :folder
    some(:marker(_)) => cover.kind is :marker
    none => false
  }
}

spec fn blocks(cover: Cover, layer: Layer, step: Step) -> Bool {
  if cover.kind is :marker {
    is_entry(cover, layer, step.folder, step.marker)
      or is_entry(cover, layer, step.folder, names.folder_marker)
  } else {
    is_entry(cover, layer, step.folder, step.name)
  }
}

// The cover is an entry of this layer, and is enough to hide the path in all the layers below.
spec fn covers(cover: Cover, layer: Layer, route: Route) -> Bool {
  cover.layer == layer.name
    and ((blocks(cover, layer, route.file)
        and not (cover.kind is :folder and route.file.is_obstacle_ignored))
      or (cover.kind is not :folder and any step in route.folders {
        blocks(cover, layer, step) and not (cover.kind is :file and step.is_obstacle_ignored)
      }))
}

pub spec fn is_hidden_by(cover: Cover, layers: [Layer], at: Int, route: Route) -> Bool {
  any above in 0..layers.size { above > at and covers(cover, layers[above], route) }
}

// Returns none if the path is ignored, or if no layer provides it or hides it.
pub fn resolve(layers: [Layer], route: Route) -> Standing? {
  // The game gets the file of the highest layer that has one, unless a layer above hides it.
  claim every at in 0..layers.size {
    if wins(layers, at, route) { result?.visible == version_in(layers[at], route) }
  }

  claim if result?.visible is not none {
    any at in 0..layers.size { wins(layers, at, route) }
  }

  claim if route.ignored_by is not none { result is none }

  // The hidden versions are all the others.
  claim every at in 0..layers.size {
    if version_in(layers[at], route) is some(version) and not wins(layers, at, route) {
      result is some(standing) and standing.hidden.has(version)
    }
  }

  // The cover that's named really hides each of them.
  claim if result is some(standing) {
    every version in standing.hidden {
      any at in 0..layers.size {
        version_in(layers[at], route) == version
          and not wins(layers, at, route)
          and is_hidden_by(standing.cover, layers, at, route)
      }
    }
  }

  if route.ignored_by is not none { return none }
  for at, layer in reverse layers {
    cover = cover_in(layer, route) else continue
    hidden = layers[..at].filter_map(lower => version_in(lower, route))
    return Standing { visible: version_in(layer, route), hidden, cover }
  }

  none
}

pub fn version_in(layer: Layer, route: Route) -> Version? {
  claim (result is not none) == provides(layer, route)
  claim if result is some(version) {
    layer.entry(route.file.folder, route.file.name) is some(:file(file))
      and version.layer == layer.name
      and version.digest == file.digest
  }

  if route.ignored_by is not none { return none }
  some(:file(file)) = layer.entry(route.file.folder, route.file.name) else return none
  Version { layer: layer.name, digest: file.digest }
}

fn cover_in(layer: Layer, route: Route) -> Cover? {
  proved require route.ignored_by is none
  claim (result is not none) == (provides(layer, route) or hides(layer, route))
  claim if result is some(cover) { covers(cover, layer, route) }

  for step in route.folders {
    cover = marker_for(layer, step) else obstacle(layer, :file, step)
    if cover is not none { return cover }
  }

  last = route.file
  marker_for(layer, last)
    else find(layer, :file, last.folder, last.name)
    else obstacle(layer, :folder, last)
}

fn obstacle(layer: Layer, kind: CoverKind, step: Step) -> Cover? {
  if step.is_obstacle_ignored { none } else { find(layer, kind, step.folder, step.name) }
}

fn marker_for(layer: Layer, step: Step) -> Cover? {
  find(layer, :marker, step.folder, names.folder_marker)
    else find(layer, :marker, step.folder, step.marker)
}

fn find(layer: Layer, kind: CoverKind, folder: Str, name: Str) -> Cover? {
  found: CoverKind = match try layer.entry(folder, name) {
    :file(_) => :file
    :folder => :folder
    :marker(_) => :marker
  }

  if found == kind {
    Cover { kind, layer: layer.name, path: names.join(folder, name) }
  } else {
    none
  }
}
