import ./audit { Audit, Snapshot }
import ./json_lines
import ./model { Color, Level, Rule, Spot, Tree }
import ./samples { layer_of, patterns_of, save }
import ./stacking { Cover }

type Game { layers: List<Layer>, view: View }

// Starts with kits/home in both base and patch, and kits/away only in base.
fn Game.new() -> Game {
  var layers: List<Layer> = [
    layer_of("base", ["kits/home", "kits/away"]),
    layer_of("patch", ["kits/home"]),
  ]
  view = View(edit layers, Patterns())
  Game { layers, view }
}

fn Game.update(edit self) -> Batch { @view.update(edit @layers, @view.plan.patterns) }

fn Game.with_lines(edit self, lines: [Text]) -> Batch {
  @view.update(edit @layers, patterns_of(lines))
}

fn Game.saving(edit self, at: Int, path: Str, contents: Str?) -> Batch {
  save(edit @layers[at], path, contents)
  @update()
}

fn Game.removing(edit self, at: Int, path: Str) -> Batch {
  @layers[at].remove(path)
  @update()
}

fn only(path: Str, change: Change) -> Batch { Batch { changes: [(path, change)] } }

test "a visible file is added, changed, overridden, uncovered and removed" {
  var game = Game()
  expect game.saving(0, "ball", "1") == only("ball", :added("base"))
  expect game.saving(0, "ball", "2") == only("ball", :changed("base", "base"))
  expect game.saving(1, "ball", "3") == only("ball", :changed("patch", "base"))
  expect game.removing(1, "ball") == only("ball", :uncovered("base", "patch"))
  expect game.removing(0, "ball") == only("ball", :removed("base", none))
}

test "the same bytes are no reload, whichever layer they come from" {
  var game = Game()
  expect game.saving(1, "kits/away", "base") == only("kits/away", :same("patch", "base"))
  expect game.removing(1, "kits/away") == only("kits/away", :same("base", "patch"))
  game.layers[0].remove("kits/away")
  expect game.saving(0, "kits/away", "base") == Batch {}
}

test "a marker removes what's below it, until it's taken away" {
  var game = Game()
  cover = Cover { kind: :marker, layer: "patch", path: ".wh.kits" }
  expect game.saving(1, ".wh.kits", "") == only("kits/away", :removed("base", cover))
  expect game.removing(1, ".wh.kits") == only("kits/away", :uncovered("base", none))
}

test "each hidden edit is warned about once, when it's complete" {
  var game = Game()
  cover = Cover { kind: :file, layer: "patch", path: "kits/home" }
  warning = Batch { hidden_edits: [("kits/home", HiddenEdit { layer: "base", cover })] }
  expect game.saving(0, "kits/home", none) == Batch {}
  expect game.saving(0, "kits/home", "stripes") == warning
  expect game.saving(0, "kits/home", none) == Batch {}
  expect game.saving(0, "kits/home", "stripes") == Batch {}
  expect game.saving(0, "kits/home", "hoops") == warning
}

test "a warning names the marker, the folder or the file that hides the edit" {
  (entry, cover) = each(
    ("kits/.wh.away", Cover { kind: :marker, layer: "patch", path: "kits/.wh.away" }),
    (".wh..wh..opq", Cover { kind: :marker, layer: "patch", path: ".wh..wh..opq" }),
    ("kits/away/front", Cover { kind: :folder, layer: "patch", path: "kits/away" }),
    ("kits", Cover { kind: :file, layer: "patch", path: "kits" }),
  )
  var game = Game()
  expect game.saving(1, entry, "").hidden_edits.is_empty()
  expect game.saving(0, "kits/away", "stripes")
    == Batch { hidden_edits: [("kits/away", HiddenEdit { layer: "base", cover })] }
}

test "an edit is warned about if the order that hides it comes in the same batch" {
  var game = Game()
  game.layers.swap(0, 1)
  cover = Cover { kind: :file, layer: "base", path: "kits/home" }
  expect game.saving(0, "kits/home", "stripes") == Batch {
    new_order: ["patch", "base"],
    changes: [("kits/home", :uncovered("base", "patch"))],
    hidden_edits: [("kits/home", HiddenEdit { layer: "patch", cover })],
  }
}

test "a layer that joins the stack at the bottom has no hidden edits" {
  var game = Game()
  game.layers.insert(0, layer_of("engine", ["kits/home"]))
  expect game.update() == Batch { new_order: ["engine", "base", "patch"] }
}

test "a winner that's half saved is compared with its old bytes when it's complete" {
  var game = Game()
  expect game.saving(1, "kits/home", none) == Batch {}
  expect game.saving(1, "kits/home", "patch") == Batch {}
}

test "files that stop being ignored are added, with no warning until they're saved again" {
  var game = Game()
  expect game.with_lines(["ignore home"]) == only("kits/home", :ignored("patch", "home"))
  expect game.saving(0, "kits/home", "blue") == Batch {}
  expect game.with_lines([]) == only("kits/home", :added("patch"))
  expect game.saving(0, "kits/home", "green").hidden_edits.size == 1
}

test "what an ignored file or folder used to hide is uncovered" {
  obstacle = each("kits/away/front", "kits")
  var game = Game()
  game.layers[1] = layer_of("season", [obstacle])
  _ = game.update()
  news = game.with_lines(["ignore away/", "ignore kits", "keep kits/"])
  expect news.changes.has(("kits/away", :uncovered("base", none))) and news.hidden_edits.is_empty()
}

type Edit =
  | save(Level, Spot, Color)
  | start_saving(Level, Spot)
  | remove(Level, Spot)
  | empty(Level)
  | swap(Level, Level)
  | rename(Level)

// The edits before one batch, and up to two lines to add to the patterns or take out of them.
type Round = (List<Edit>, Rule?, Rule?)

fn expect_the_models_batches(first: [Edit], take lines: List<Text>, rounds: [Round]) {
  var layers = Level.all.map(level => Layer(level.name))
  var stack: Snapshot = Level.all.map(level => (level.name, Map()))
  for step in first.filter(step => step is not :start_saving(_, _)) {
    apply(step, edit layers, edit stack)
  }

  var view = View(edit layers, patterns_of(lines)), expected = Audit(stack, lines)
  for (edits, one, other) in rounds {
    for step in edits { apply(step, edit layers, edit stack) }
    for rule in [one, other].filter_map(rule => rule) { model.toggle(edit lines, rule) }
    expected.check(json_lines.batch(view.update(edit layers, patterns_of(lines))), stack, lines)
    expect view.visible_count() == expected.loaded_count()
  }
}

test "each batch has the model's changes and warnings" (
  first: List<Edit>,
  rounds: List<List<Edit>>,
) {
  expect_the_models_batches(first, [], rounds.map(edits => (edits, none, none)))
}

test "each batch matches the model while the patterns are edited too" (
  first: List<Edit>,
  first_rule: Rule,
  rounds: List<Round>,
) {
  expect_the_models_batches(first, [first_rule.line], rounds)
}

fn apply(step: Edit, edit layers: [Layer], edit stack: Snapshot) {
  match step {
    :save(level, spot, color) => {
      save(edit layers[Int(level)], spot.path, color.name)
      model.write(edit stack[Int(level)].1, spot.path, color.name)
    }
    :start_saving(level, spot) => {
      save(edit layers[Int(level)], spot.path, none)
      model.write(edit stack[Int(level)].1, spot.path, audit.half_saved)
    }
    :remove(level, spot) => {
      layers[Int(level)].remove(spot.path)
      model.delete(edit stack[Int(level)].1, spot.path)
    }
    :empty(level) => {
      layers[Int(level)] = Layer(layers[Int(level)].name)
      stack[Int(level)].1.clear()
    }
    :swap(one, other) => {
      layers.swap(Int(one), Int(other))
      stack.swap(Int(one), Int(other))
    }
    // A layer leaves the stack, and a copy of it joins under another name.
    :rename(level) => {
      edit renamed = stack[Int(level)]
      renamed.0 = renamed.0.strip_prefix("new ") else "new {renamed.0}"
      layers[Int(level)] = scanned(renamed.0, renamed.1)
    }
  }
}

fn scanned(name: Str, tree: Tree) -> Layer {
  var layer = Layer(name)
  for path in tree.keys().sorted() {
    match tree[path] {
      some(contents) if contents == audit.half_saved => save(edit layer, path, none)
      some(contents) => save(edit layer, path, contents)
      none => layer.put(path, :folder)
    }
  }

  layer
}
