import ./model { Color, Level, Spot, Tree }
import ./samples { layer_of, save }
import ./stacking { Cover }

type Game { layers: List<Layer>, view: View }

// Starts with kits/home in both base and patch, and kits/away only in base.
fn Game.new() -> Game {
  var layers: List<Layer> = [
    layer_of("base", ["kits/home", "kits/away"]),
    layer_of("patch", ["kits/home"]),
  ]
  view = View(edit layers)
  Game { layers, view }
}

fn Game.update(edit self) -> Batch { @view.update(edit @layers) }

fn Game.saving(edit self, at: Int, path: Str, contents: Str?) -> Batch {
  save(edit @layers[at], path, contents)
  @update()
}

fn Game.removing(edit self, at: Int, path: Str) -> Batch {
  @layers[at].remove(path)
  @update()
}

fn only(path: Str, change: Change) -> Batch { Batch { changes: [(path, change)] } }

test "a visible file is added, changed, overridden, uncovered and removed" {
  var game = Game()
  expect game.saving(0, "ball", "1") == only("ball", :added("base"))
  expect game.saving(0, "ball", "2") == only("ball", :changed("base", "base"))
  expect game.saving(1, "ball", "3") == only("ball", :changed("patch", "base"))
  expect game.removing(1, "ball") == only("ball", :uncovered("base", "patch"))
  expect game.removing(0, "ball") == only("ball", :removed("base", none))
}

test "the same bytes are no reload, whichever layer they come from" {
  var game = Game()
  expect game.saving(1, "kits/away", "base") == only("kits/away", :same("patch", "base"))
  expect game.removing(1, "kits/away") == only("kits/away", :same("base", "patch"))
  game.layers[0].remove("kits/away")
  expect game.saving(0, "kits/away", "base") == Batch {}
}

test "a marker removes what's below it, until it's taken away" {
  var game = Game()
  cover = Cover { kind: :marker, layer: "patch", path: ".wh.kits" }
  expect game.saving(1, ".wh.kits", "") == only("kits/away", :removed("base", cover))
  expect game.removing(1, ".wh.kits") == only("kits/away", :uncovered("base", none))
}

test "each hidden edit is warned about once, when it's complete" {
  var game = Game()
  cover = Cover { kind: :file, layer: "patch", path: "kits/home" }
  warning = Batch { hidden_edits: [("kits/home", HiddenEdit { layer: "base", cover })] }
  expect game.saving(0, "kits/home", none) == Batch {}
  expect game.saving(0, "kits/home", "stripes") == warning
  expect game.saving(0, "kits/home", none) == Batch {}
  expect game.saving(0, "kits/home", "stripes") == Batch {}
  expect game.saving(0, "kits/home", "hoops") == warning
}

test "a layer that joins the stack at the bottom has no hidden edits" {
  var game = Game()
  game.layers.insert(0, layer_of("engine", ["kits/home"]))
  expect game.update() == Batch { new_order: ["engine", "base", "patch"] }
}

test "a winner that's half saved is compared with its old bytes when it's complete" {
  var game = Game()
  expect game.saving(1, "kits/home", none) == Batch {}
  expect game.saving(1, "kits/home", "patch") == Batch {}
}

type Edit = save(Level, Spot, Color) | remove(Level, Spot) | empty(Level) | swap(Level, Level)

test "a game that reloads what it's told has the model's files" (rounds: List<List<Edit>>) {
  var layers = Level.all.map(level => Layer(level.name))
  var trees: List<Tree> = [Map(), Map(), Map()]
  var view = View(edit layers), loaded = Map<Text, Text>()
  for edits in rounds {
    for step in edits { apply(step, edit layers, edit trees) }
    for (path, change) in view.update(edit layers).changes {
      before = loaded.swap_remove(path)
      if change is :added(name) | :changed(name, _) | :uncovered(name, _) | :same(name, _) {
        at = layers.find_where(layer => layer.name == name) else panic("it's in the stack")
        loaded[path] = trees[at][path] else panic("it's a file")
      }

      expect change.needs_reload() == (loaded.get(path) != before)
    }

    expect loaded == model.install(trees) and view.visible_count() == loaded.size
  }
}

fn apply(step: Edit, edit layers: [Layer], edit trees: [Tree]) {
  match step {
    :save(level, spot, color) => {
      save(edit layers[Int(level)], spot.path, color.name)
      model.write(edit trees[Int(level)], spot.path, color.name)
    }
    :remove(level, spot) => {
      layers[Int(level)].remove(spot.path)
      model.delete(edit trees[Int(level)], spot.path)
    }
    :empty(level) => {
      layers[Int(level)] = Layer(layers[Int(level)].name)
      trees[Int(level)].clear()
    }
    :swap(one, other) => {
      layers.swap(Int(one), Int(other))
      trees.swap(Int(one), Int(other))
    }
  }
}
