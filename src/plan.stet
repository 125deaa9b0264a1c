// What a stack file says: the layers' names, lowest first, and the patterns.
import ./layer { Layer }
import ./patterns { Patterns }

pub data Plan { order: List<Text>, patterns: Patterns = Patterns() }

pub fn Plan.new(layers: [Layer], patterns: Patterns) -> Plan {
  claim result.order == layers.map(layer => layer.name) and result.patterns == patterns

  Plan { order: layers.map(layer => layer.name), patterns }
}

// Returns the layers whose files at this path can be in the game.
pub fn Plan.layers_at(self, path: Str) -> [Text] {
  if @patterns.ignores(path, :file) { [] } else { @order }
}
