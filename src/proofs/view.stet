// Why the paths that an update doesn't look at have nothing to report.
part of view

// The path wasn't touched, and it's no layer's file below one that was.
spec fn can_skip(path: Str, touched: Set<Text>, layers: [Layer]) -> Bool {
  not touched.has(path) and every top in touched {
    every layer in layers { not (is_within(path, top) and layer.has_file(path)) }
  }
}

// These paths stand for all that has changed in the layers since they were seen.
spec fn covers_changes(touched: Set<Text>, seen: [Layer], layers: [Layer]) -> Bool {
  touched.has("") or every layer in layers {
    any earlier in seen {
      earlier.name == layer.name and accounts_for(touched, earlier.listings, layer.listings)
    }
  }
}

// A path that was looked at is in the batch and is up to date, and any other is left alone.
spec fn is_handled(
  path: Text,
  was_looked_at: Bool,
  batch: Batch,
  before: Reported,
  after: Reported,
  layers: [Layer],
  patterns: Patterns,
  old_layers: [Text],
) -> Bool {
  if was_looked_at {
    if patterns.route_to(path) returns route {
      after.is_current(layers, route)
        and if stacking.resolve(layers, route) returns now {
          batch.tells(path, before, now, route.ignored_by, old_layers)
            and after.keeps_unread(before, now)
        }
    }
  } else {
    after == before
      and every change: Change { not batch.changes.has((path, change)) }
      and every warning: HiddenEdit { not batch.hidden_edits.has((path, warning)) }
  }
}

proof fn untouched_is_unchanged(
  earlier: Layer,
  layer: Layer,
  touched: Set<Text>,
  path: Str,
  route: Route,
) {
  require is_relative(path), route.leads_to(path), not touched.has(""), not touched.has(path)
  require earlier.name == layer.name, accounts_for(touched, earlier.listings, layer.listings)
  claim version_in(earlier, route) == version_in(layer, route)
  claim stacking.hides(earlier, route) == stacking.hides(layer, route)
    or any top in touched { is_within(path, top) }

  names.each_step_reaches(route, path)
}

proof fn skipping_is_safe(
  reported: Reported,
  seen: [Layer],
  layers: [Layer],
  touched: Set<Text>,
  path: Str,
  route: Route,
) {
  require is_relative(path), route.leads_to(path), can_skip(path, touched, layers)
  require reported.is_current(seen, route)
  require covers_changes(touched, seen, layers)
  require reported == Reported {}
    or (not touched.has("")
      and has_distinct_names(layers)
      and seen.map(layer => layer.name) == layers.map(layer => layer.name))
  claim reported.is_current(layers, route)

  prove every layer in layers {
    stacking.provides(layer, route) == (route.ignored_by is none and layer.has_file(path))
  }

  // If nothing is remembered, no layer had a file here that was read, and reading one would have
  // touched the path. Otherwise the order is the same, and so is each layer's file. What hides the
  // path can only have changed below a touch, and then no layer has a file to hide.
  if reported != Reported {} {
    prove seen.size == layers.size
    prove every at, layer in layers { seen[at].name == layer.name }
    prove every at, layer in layers {
      version_in(seen[at], route) == version_in(layer, route)
        and (stacking.hides(seen[at], route) == stacking.hides(layer, route)
          or any top in touched { is_within(path, top) })
    } by {
      untouched_is_unchanged(seen[at], layer, touched, path, route)
    }

    prove every at, layer in layers {
      stacking.provides(seen[at], route) == stacking.provides(layer, route)
    }

    prove every at in 0..layers.size { wins(seen, at, route) == wins(layers, at, route) }
  }
}
