// Decides what to say about one path, given what was last said about it and how it stands now.
import ./layer { Layer }
import ./names { Route }
import ./stacking { Cover, Standing, Version, version_in, wins }

// What has happened to the file that the game gets. `was` is the layer that it used to come from.
pub type Change =
  | added(layer: Text)
  | changed(layer: Text, was: Text)
  | uncovered(layer: Text, was: Text?)
  | removed(was: Text, cover: Cover?)
  | ignored(was: Text, pattern: Text)
  | same(layer: Text, was: Text)  // Another layer wins, with the same bytes.

pub fn Change.needs_reload(self) -> Bool { self is not :same(_, _) }

// An edit in `layer` that the game won't see.
pub data HiddenEdit { layer: Text, cover: Cover }

// What the reports so far have said about a path. `versions` has the last version of each layer
// that was read in full, whether it was visible or not.
pub data Reported { visible: Version? = none, versions: List<Version> = [] }

// The reports agree with the layers, as far as their files have been read.
pub spec fn Reported.is_current(self, layers: [Layer], route: Route) -> Bool {
  (@visible is none or any at in 0..layers.size { wins(layers, at, route) })
    and every at, layer in layers {
      if version_in(layer, route) is some(version) and version.digest is not none {
        @versions.has(version) and (@visible == version or not wins(layers, at, route))
      }
    }
    and every version in @versions {
      any layer in layers {
        version_in(layer, route) is some(now)
          and now.layer == version.layer
          and (now.digest is none or now == version)
      }
    }
}

// Nothing is said about the game's file while the winner's bytes are unknown.
fn is_undecided(now: Standing?) -> Bool { now?.visible is some(winner) and winner.digest is none }

// `ignored_by` is the pattern that now ignores the path.
pub fn Reported.change(self, now: Standing?, ignored_by: Text?) -> Change? {
  // A reload is asked for exactly when the visible bytes differ.
  claim if @visible is some(before) and now?.visible is some(after) and after.digest is not none {
    (result is some(change) and change.needs_reload()) == (before.digest != after.digest)
  }

  claim if @visible is none and now?.visible is some(after) and after.digest is not none {
    result is some(change) and change.needs_reload()
  }

  claim if now?.visible is none {
    if @visible is none {
      result is none
    } else {
      result is some(change) and change is :removed(_, _) | :ignored(_, _) and change.needs_reload()
    }
  }

  // The game is never sent to a file that hasn't been read in full.
  claim if now?.visible is some(after) and after.digest is none { result is none }

  // When a file that was already there comes out from under something, its layer is named.
  claim if now?.visible is some(after) and after.digest is not none and @versions.has(after) {
    @visible?.layer == after.layer
      or (result is some(:uncovered(layer, _) | :same(layer, _)) and layer == after.layer)
  }

  // A change names the layer that the game had the file from, and the one that it has it from now.
  claim match result {
    some(:added(layer)) => now?.visible?.layer == layer and @visible is none
    some(:changed(layer, was) | :same(layer, was)) =>
      now?.visible?.layer == layer and @visible?.layer == was
    some(:uncovered(layer, was)) => now?.visible?.layer == layer and @visible?.layer == was
    some(:removed(was, _) | :ignored(was, _)) => now?.visible is none and @visible?.layer == was
    none => now?.visible == @visible or (now?.visible is some(after) and after.digest is none)
  }

  // If a removed file is only hidden, the change says by what.
  claim if result is some(:removed(_, cover)) {
    if now is some(standing) and standing.hidden.size > 0 {
      cover == standing.cover
    } else {
      cover is none
    }
  }

  // If it's ignored, the change says by which pattern.
  claim if result is some(:removed(_, _)) { ignored_by is none }
  claim if result is some(:ignored(_, pattern)) { ignored_by == pattern }

  if is_undecided(now) { return none }
  winner = now?.visible else {
    was = (try @visible).layer
    if ignored_by is some(pattern) { return :ignored(was, pattern) }
    return :removed(was, cover_of_hidden(now))
  }

  was_there = @versions.any(version => version.layer == winner.layer)
  last = @visible else {
    return if was_there { :uncovered(winner.layer, none) } else { :added(winner.layer) }
  }

  if last == winner {
    none
  } else if last.digest == winner.digest {
    :same(winner.layer, last.layer)
  } else if was_there and last.layer != winner.layer {
    :uncovered(winner.layer, last.layer)
  } else {
    :changed(winner.layer, last.layer)
  }
}

fn cover_of_hidden(now: Standing?) -> Cover? {
  standing = try now
  if standing.hidden.is_empty() { none } else { standing.cover }
}

// A hidden file has been read, its bytes are new, and the warning names its layer and its cover.
pub spec fn Reported.calls_for(
  self,
  warning: HiddenEdit,
  now: Standing?,
  old_layers: [Text],
) -> Bool {
  now is some(standing)
    and warning.cover == standing.cover
    and old_layers.has(warning.layer)
    and any version in standing.hidden {
      version.layer == warning.layer and version.digest is not none and not @versions.has(version)
    }
}

// Only files in `old_layers` count, since a file isn't edited by joining the game.
pub fn Reported.hidden_edits(self, now: Standing, old_layers: [Text]) -> List<HiddenEdit> {
  // Each hidden file with new bytes gets a warning, and nothing else does.
  claim every version in now.hidden {
    if version.digest is not none and not @versions.has(version) and old_layers.has(version.layer) {
      result.has(HiddenEdit { layer: version.layer, cover: now.cover })
    }
  }

  claim every warning in result { @calls_for(warning, now, old_layers) }

  now.hidden
    .filter(version => version.digest is not none and not @versions.has(version))
    .filter(version => old_layers.has(version.layer))
    .map(version => HiddenEdit { layer: version.layer, cover: now.cover })
}

// A file that hasn't been read in full is remembered as it was, to be compared when it has been.
pub spec fn Reported.keeps_unread(self, before: Reported, now: Standing?) -> Bool {
  standing = now else return true
  (@visible == before.visible or standing.visible is not some(Version { digest: none, .. }))
    and every unread: Version {
      if unread.digest is none and (standing.visible == unread or standing.hidden.has(unread)) {
        @versions.any(version => version.layer == unread.layer)
          or not before.versions.any(version => version.layer == unread.layer)
      }
    }
    and every version in @versions {
      before.versions.has(version)
        or (version.digest is not none
          and (standing.visible == version or standing.hidden.has(version)))
    }
}

// Returns what has been said about the path once its change and its hidden edits are reported.
pub fn Reported.after(self, now: Standing?) -> Reported {
  claim result.keeps_unread(self, now)

  standing = now else return Reported {}
  var present = copy standing.hidden
  if standing.visible is some(winner) { present.push(winner) }
  Reported {
    visible: if is_undecided(now) { @visible } else { standing.visible },
    versions: present.filter_map(version => @last_read(version)),
  }
}

fn Reported.last_read(self, version: Version) -> Version? {
  if version.digest is not none { return version }
  try @versions.first_where(earlier => earlier.layer == version.layer)
}

// Looking again at a path that hasn't changed never repeats a report.
pub proof fn nothing_is_said_twice(
  reported: Reported,
  now: Standing?,
  ignored_by: Text?,
  layers: [Text],
) {
  claim reported.after(now).change(now, ignored_by) is none
  claim if now is some(standing) {
    reported.after(now).hidden_edits(standing, layers).is_empty()
  }
}

pub proof fn looking_catches_up(reported: Reported, layers: [Layer], route: Route) {
  claim reported.after(stacking.resolve(layers, route)).is_current(layers, route)
}

pub proof fn current_has_no_news(
  reported: Reported,
  layers: [Layer],
  route: Route,
  old_layers: [Text],
) {
  require reported.is_current(layers, route)
  claim if stacking.resolve(layers, route) returns now {
    reported.change(now, route.ignored_by) is none
      and every warning: HiddenEdit { not reported.calls_for(warning, now, old_layers) }
  }
}
