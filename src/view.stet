// The combined view of a stack, as it was last reported.
part proofs/view

import parallel
import ./changes { Change, HiddenEdit, Reported }
import ./layer { Layer, accounts_for, carry_on_from, has_distinct_names, keeps, more_touches_cover }
import ./names { Route, is_relative, is_within }
import ./patterns { Patterns }
import ./plan { Plan }
import ./stacking { Standing, version_in, wins }

// What there is to say after some changes to a stack. Changes and edits are sorted by path.
pub data Batch {
  new_order: List<Text>? = none,
  changes: List<(Text, Change)> = [],
  hidden_edits: List<(Text, HiddenEdit)> = [],
}

pub fn Batch.reload_count(self) -> Int { @changes.count(((_, change)) => change.needs_reload()) }

// The batch has all that there is to say about this path, and nothing else about it.
spec fn Batch.tells(
  self,
  path: Text,
  before: Reported,
  now: Standing?,
  ignored_by: Text?,
  old_layers: [Text],
) -> Bool {
  every change: Change {
    @changes.has((path, change)) == (before.change(now, ignored_by) == change)
  }
    and every warning: HiddenEdit {
      @hidden_edits.has((path, warning)) == before.calls_for(warning, now, old_layers)
    }
}

// The routes are the path's by the old patterns and by the new ones.
spec fn Batch.respects_patterns(self, path: Text, before: Route, now: Route) -> Bool {
  every warning: HiddenEdit {
    if @hidden_edits.has((path, warning)) { before.ignored_by is none and now.ignored_by is none }
  }
    and every change: Change {
      if @changes.has((path, change)) and now.ignored_by is not none {
        before.ignored_by is none and change is :ignored(_, pattern) and now.ignored_by == pattern
      }
    }
}

pub type View {
  pub readonly plan: Plan,
  paths: Map<Text, Reported>,
  // The layers as they were at the last report.
  pub readonly seen: ProofOnly<List<Layer>>,
}
  claim @plan.order == @seen.map(layer => layer.name)
  // The reports add up to what those layers held, at every path.
  claim every path: Text {
    if is_relative(path) and @plan.patterns.route_to(path) returns route {
      reported_in(@paths, path).is_current(@seen, route)
    }
  }

spec fn reported_in(paths: Map<Text, Reported>, path: Str) -> Reported {
  if paths.has(path) { paths[path] } else { Reported {} }
}

// Starts from the stack as it is, which the game is taken to have loaded.
pub fn View.new(edit layers: [Layer], patterns: Patterns) -> View {
  proved require every layer in layers { layer.baseline is none }
  claim identical(result.seen, layers) and are_taken(layers, old layers)

  touched = take_touched(edit layers)
  paths = with_files_below(touched, layers)
  var reports = Map<Text, Reported>()
  for path in paths {
    invariant every other: Text {
      if paths.has(other) and not _rest.has(other) {
        if patterns.route_to(other) returns route {
          reported_in(reports, other).is_current(layers, route)
        }
      } else {
        not reports.has(other)
      }
    }

    route = patterns.route_to(path)
    now = stacking.resolve(layers, route)
    remember(edit reports, path, Reported { ..Reported {}.after(now), visible: now?.visible })
    proof changes.looking_catches_up(Reported {}, layers, route)
  }

  prove every path: Text, route: Route {
    if is_relative(path) and not paths.has(path) and route.leads_to(path) {
      Reported {}.is_current(layers, route)
    }
  } by {
    skipping_is_safe(Reported {}, [], layers, touched, path, route)
  }

  View { plan: Plan(layers, patterns), paths: reports, seen: proof_only(layers) }
}

pub fn View.visible_count(self) -> Int { @paths.count((_, path) => path.visible is not none) }

// An update would report a change at this path, after which the game has this layer's file.
spec fn View.is_arriving(
  self,
  path: Text,
  layer: Text,
  layers: [Layer],
  patterns: Patterns,
) -> Bool {
  if is_relative(path)
      and patterns.route_to(path) returns route
      and stacking.resolve(layers, route) returns now {
    return reported_in(@paths, path).change(now, route.ignored_by) is not none
      and now?.visible?.layer == layer
  }

  false
}

// Returns the layer and path of each file that an update would now send the game to.
pub fn View.arrivals(self, layers: [Layer], patterns: Patterns) -> List<(Text, Text)> {
  proved require carry_on_from(layers, @seen)

  // None is missed, however it came into view.
  claim every path: Text, layer: Text {
    if @is_arriving(path, layer, layers, patterns) { result.has((layer, path)) }
  }

  paths = @paths_to_look_at(all_touched(layers), layers, patterns).keys()

  // There's nothing to say about the paths that are left out.
  prove every path: Text, route: Route {
    if reported_in(@paths, path).is_current(layers, route) {
      if stacking.resolve(layers, route) returns now {
        reported_in(@paths, path).change(now, route.ignored_by) is none
      }
    }
  }

  prove every path: Text, layer: Text {
    if @is_arriving(path, layer, layers, patterns) { paths.has(path) }
  }

  parallel.map(paths, path => @arrival(path, layers, patterns)).filter_map(arrival => arrival)
}

fn View.arrival(self, path: Text, layers: [Layer], patterns: Patterns) -> (Text, Text)? {
  claim every layer: Text {
    if @is_arriving(path, layer, layers, patterns) { result == (layer, path) }
  }

  winner = try stacking.resolve(layers, patterns.route_to(path))?.visible
  is_new = winner.digest is not none and @paths.get(path)?.visible != winner
  if is_new { (winner.layer, path) } else { none }
}

fn View.paths_to_look_at(
  self,
  take touched: Set<Text>,
  layers: [Layer],
  patterns: Patterns,
) -> Set<Text> {
  proved require has_distinct_names(layers), covers_changes(touched, @seen, layers)

  // The reports about the paths that are left out are still right.
  claim every path: Text {
    if is_relative(path) and not result.has(path) and patterns.route_to(path) returns route {
      reported_in(@paths, path).is_current(layers, route)
    }
  }

  // New patterns can change any path, as a new layer can.
  if patterns != @plan.patterns { touched.add("") }
  var paths = with_files_below(touched, layers)
  if layers.map(layer => layer.name) != @plan.order or touched.has("") {
    paths.extend(@paths.keys())
  }

  prove every path: Text, route: Route {
    if is_relative(path) and not paths.has(path) and route.leads_to(path) and touched.has("") {
      Reported {}.is_current(layers, route)
    }
  } by {
    skipping_is_safe(Reported {}, [], layers, touched, path, route)
  }

  prove every path: Text, route: Route {
    if is_relative(path)
        and not paths.has(path)
        and route.leads_to(path)
        and not touched.has("")
        and reported_in(@paths, path).is_current(@seen, route) {
      reported_in(@paths, path).is_current(layers, route)
    }
  } by {
    skipping_is_safe(reported_in(@paths, path), @seen, layers, touched, path, route)
  }

  paths
}

// Catches up with the layers. Unless the order or the patterns are new, it looks only at the paths
// that they touched.
pub fn View.update(edit self, edit layers: [Layer], patterns: Patterns) -> Batch {
  proved require carry_on_from(layers, @seen)

  // This is about every path, and not only those that it looked at.
  claim every path: Text {
    if is_relative(path)
        and patterns.route_to(path) returns route
        and stacking.resolve(layers, route) returns now {
      result.tells(
        path,
        reported_in(old @paths, path),
        now,
        route.ignored_by,
        (old @plan).layers_at(path),
      ) and reported_in(@paths, path).keeps_unread(reported_in(old @paths, path), now)
    }
  }

  // An ignored path is out of the game and gets no warning. Its only change is its removal, when a
  // new pattern takes it out. Nor is there a warning when it stops being ignored.
  claim every path: Text {
    if is_relative(path)
        and patterns.route_to(path) returns route
        and (old @plan).patterns.route_to(path) returns old_route
        and stacking.resolve(layers, route) returns _ {
      result.respects_patterns(path, old_route, route)
        and (route.ignored_by is none or reported_in(@paths, path).visible is none)
    }
  }

  claim identical(@seen, layers) and @plan.patterns == patterns and are_taken(layers, old layers)
  claim if @plan.order == old @plan.order {
    result.new_order is none
  } else {
    result.new_order == @plan.order
  }

  touched = take_touched(edit layers)
  plan = Plan(layers, patterns)
  paths = @paths_to_look_at(touched, layers, patterns)

  var batch = report(edit @paths, paths.keys().sorted(), layers, patterns, @plan)
  if plan.order != @plan.order { batch.new_order = plan.order }

  // There was nothing to say about the paths that were left out.
  prove every path: Text, route: Route {
    if reported_in(old @paths, path).is_current(layers, route) and not paths.has(path) {
      if stacking.resolve(layers, route) returns now {
        batch.tells(
          path,
          reported_in(old @paths, path),
          now,
          route.ignored_by,
          @plan.layers_at(path),
        )
      }
    }
  } by {
    changes.current_has_no_news(reported_in(old @paths, path), layers, route, @plan.order)
  }

  @plan = plan
  @seen = proof_only(layers)
  batch
}

// Looks at each of these paths, and brings what's remembered of it up to date.
fn report(
  edit reports: Map<Text, Reported>,
  paths: [Text],
  layers: [Layer],
  patterns: Patterns,
  old_plan: Plan,
) -> Batch {
  proved require every at, path in paths { not paths[..at].has(path) }
  claim result.new_order is none
  claim every path: Text {
    is_handled(
      path,
      paths.has(path),
      result,
      reported_in(old reports, path),
      reported_in(reports, path),
      layers,
      patterns,
      old_plan.layers_at(path),
    )
  }

  var batch = Batch {}
  for at, path in paths {
    invariant every other: Text {
      is_handled(
        other,
        paths[..at].has(other),
        batch,
        reported_in(old reports, other),
        reported_in(reports, other),
        layers,
        patterns,
        old_plan.layers_at(other),
      )
    }

    route = patterns.route_to(path)
    now = stacking.resolve(layers, route)
    before = reports.swap_remove(path) else Reported {}
    batch.add(path, before, now, route.ignored_by, old_plan.layers_at(path))
    remember(edit reports, path, before.after(now))
    proof changes.looking_catches_up(before, layers, route)
  }

  batch
}

fn Batch.add(
  edit self,
  path: Text,
  before: Reported,
  now: Standing?,
  ignored_by: Text?,
  old_layers: [Text],
) {
  claim @new_order == old @new_order
  claim every other: Text, change: Change {
    @changes.has((other, change))
      == ((old @changes).has((other, change))
        or (other == path and before.change(now, ignored_by) == change))
  }

  claim every other: Text, warning: HiddenEdit {
    @hidden_edits.has((other, warning))
      == ((old @hidden_edits).has((other, warning))
        or (other == path and before.calls_for(warning, now, old_layers)))
  }

  if before.change(now, ignored_by) is some(change) { @changes.push((path, change)) }
  if now is some(standing) {
    for warning in before.hidden_edits(standing, old_layers) { @hidden_edits.push((path, warning)) }
  }
}

fn remember(edit reports: Map<Text, Reported>, path: Str, take reported: Reported) {
  if reported != Reported {} { reports[path] = reported }
}

// Only the layers' touches have been taken, so the next update can carry on from here.
pub spec fn are_taken(layers: [Layer], before: [Layer]) -> Bool {
  layers.size == before.size and every at, layer in layers {
    layer.name == before[at].name
      and identical(layer.listings, before[at].listings)
      and layer.carries_on_from(layer)
  }
}

// Returns the paths that any layer has touched.
fn take_touched(edit layers: [Layer]) -> Set<Text> {
  claim are_taken(layers, old layers)
  claim every layer in old layers { layer.is_covered_by(result) }

  touched = all_touched(layers)
  for edit layer in layers { _ = layer.take_touched() }
  touched
}

fn all_touched(layers: [Layer]) -> Set<Text> {
  claim every layer in layers { layer.is_covered_by(result) }

  var touched = Set<Text>()
  for layer in layers { touched.add_all(layer.touched) }

  prove every layer in layers { layer.is_covered_by(touched) } by {
    more_touches_cover(layer, touched)
  }

  touched
}

// Returns these paths, and those of every layer's files below them.
fn with_files_below(touched: Set<Text>, layers: [Layer]) -> Set<Text> {
  claim every path: Text { result.has(path) or can_skip(path, touched, layers) }

  var paths = copy touched
  for folder in touched {
    for layer in layers { layer.collect_files(folder, edit paths) }
  }

  paths
}
