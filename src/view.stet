// The combined view of a stack, as it was last reported.
import ./changes { Change, HiddenEdit, Reported }
import ./layer { Layer }
import ./names { Route }
import ./stacking

// What there is to say after some changes to a stack. Changes and edits are sorted by path.
pub data Batch {
  new_order: List<Text>? = none,
  changes: List<(Text, Change)> = [],
  hidden_edits: List<(Text, HiddenEdit)> = [],
}

pub fn Batch.reload_count(self) -> Int { @changes.count(((_, change)) => change.needs_reload()) }

pub type View { pub readonly order: List<Text>, paths: Map<Text, Reported> }

// Starts from the stack as it is, which the game is taken to have loaded.
pub fn View.new(edit layers: [Layer]) -> View {
  var view = View { order: layers.map(layer => layer.name), paths: Map() }
  for path in take_touched_files(edit layers) {
    now = stacking.resolve(layers, Route.to(path))
    view.remember(path, Reported { ..Reported {}.after(now), visible: now?.visible })
  }

  view
}

pub fn View.visible_count(self) -> Int { @paths.count((_, path) => path.visible is not none) }

// Catches up with the layers. Unless their order is new, it looks only at the paths they touched.
pub fn View.update(edit self, edit layers: [Layer]) -> Batch {
  order = layers.map(layer => layer.name)
  var paths = take_touched_files(edit layers)
  if order != @order or paths.has("") { paths.extend(@paths.keys()) }

  var batch = Batch { new_order: if order == @order { none } else { order } }
  for path in paths.keys().sorted() {
    now = stacking.resolve(layers, Route.to(path))
    before = @paths.swap_remove(path) else Reported {}
    if before.change(now) is some(change) { batch.changes.push((path, change)) }
    if now is some(standing) {
      for warning in before.hidden_edits(standing, @order) {
        batch.hidden_edits.push((path, warning))
      }
    }

    @remember(path, before.after(now))
  }

  @order = order
  batch
}

fn View.remember(edit self, path: Str, take reported: Reported) {
  if reported != Reported {} { @paths[path] = reported }
}

// Returns the paths that any layer has touched, and those of every layer's files below them.
fn take_touched_files(edit layers: [Layer]) -> Set<Text> {
  var touched = Set<Text>()
  for edit layer in layers { touched.add_all(layer.take_touched()) }

  var paths = copy touched
  for folder in touched {
    for layer in layers { layer.collect_files(folder, edit paths) }
  }

  paths
}
