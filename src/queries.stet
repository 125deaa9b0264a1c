// Answers questions about a stack at one moment.
import ./layer { Layer }
import ./names { Route }
import ./stacking
import ./wording

// Returns a line for each file that the game would load, sorted by path.
pub fn list(layers: [Layer]) -> List<Text> {
  var paths = Set<Text>()
  for layer in layers { layer.collect_files("", edit paths) }

  paths.keys().sorted().filter_map(path => {
    winner = try stacking.resolve(layers, Route.to(path))?.visible
    wording.visible_file(path, winner.layer)
  })
}

// Says which layer wins a path, and then what hides each other version, from the highest down.
pub fn why(layers: [Layer], path: Str) -> List<Text> {
  standing = stacking.resolve(layers, Route.to(path)) else return [wording.no_file(path)]
  var lines = standing.hidden.map(loser => wording.hidden_file(path, loser.layer, standing.cover))
  lines.push(match standing.visible {
    some(winner) => wording.visible_file(path, winner.layer)
    none => wording.no_file(path)
  })

  lines.reversed()
}
