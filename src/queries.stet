// Answers questions about a stack at one moment.
import ./layer { Layer }
import ./patterns { Patterns }
import ./stacking
import ./wording

// Returns a line for each file that the game would load, sorted by path.
pub fn list(layers: [Layer], patterns: Patterns) -> List<Text> {
  var paths = Set<Text>()
  for layer in layers { layer.collect_files("", edit paths) }

  paths.keys().sorted().filter_map(path => {
    winner = try stacking.resolve(layers, patterns.route_to(path))?.visible
    wording.visible_file(path, winner.layer)
  })
}

// Says which layer wins a path, and then what hides each other version, from the highest down.
pub fn why(layers: [Layer], patterns: Patterns, path: Str) -> List<Text> {
  route = patterns.route_to(path)
  if route.ignored_by is some(pattern) {
    return [wording.no_file(path), wording.ignored_file(path, pattern)]
  }

  standing = stacking.resolve(layers, route) else return [wording.no_file(path)]
  var lines = standing.hidden.map(loser => wording.hidden_file(path, loser.layer, standing.cover))
  lines.push(match standing.visible {
    some(winner) => wording.visible_file(path, winner.layer)
    none => wording.no_file(path)
  })

  lines.reversed()
}
