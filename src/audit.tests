// Works out from the model which lines each batch should have, and compares them with the JSON that
// the program gives. Like the model, it shares no code with the program.
import json { Json }
import ./model { Tree }

// What a file holds while it's being saved.
pub const half_saved = "half saved"

// Each layer's name and contents, lowest first.
pub type Snapshot = List<(Text, Tree)>

data Line is Json {
  event: Text,
  path: Text? = none,
  layer: Text? = none,
  was: Text? = none,
  layers: List<Text>? = none,
  files: Int? = none,
  hidden_by: HiddenBy? = none,
  ignored_by: Text? = none,
}

data HiddenBy is Json { kind: Text, layer: Text, path: Text }

data Loaded { layer: Text, contents: Text }

pub type Audit {
  order: List<Text> = [],
  patterns: List<Text> = [],
  // What the game has for each path.
  loaded: Map<Text, Loaded> = Map(),
  // The last complete contents of each file, under its layer and path.
  saved: Map<(Text, Text), Text> = Map(),
}

pub fn Audit.new(stack: Snapshot, patterns: [Text] = []) -> Audit {
  var audit = Audit {}
  _ = audit.expected_lines(without_ignored(stack, patterns), patterns)
  audit
}

pub fn Audit.loaded_count(self) -> Int { @loaded.size }

fn without_ignored(stack: Snapshot, patterns: [Text]) -> Snapshot {
  stack.map(((name, tree)) => (name, model.without_ignored(tree, patterns)))
}

// `patterns` are the stack file's `ignore` and `keep` lines.
pub fn Audit.check(edit self, batch: [Text], on_disk: Snapshot, patterns: [Text] = []) {
  stack = without_ignored(on_disk, patterns)
  lines = batch.map(text => json.try_decode<Line>(text) else panic("not a report: {text}"))
  expect lines.map(line => Line { ..line, hidden_by: none }) == @expected_lines(stack, patterns)

  // If several things hide a file, the program may name any of them.
  for line in lines {
    if line is Line { event: "warning", path: some(path), layer: some(layer), .. } {
      expect line.hidden_by is some(cover) and really_hides(cover, layer, path, stack)
    } else if line is Line { event: "removed", path: some(path), .. } {
      holders = stack.filter(((_, tree)) => has_file(tree, path))
      expect match line.hidden_by {
        some(cover) =>
          holders.last() is some((layer, _)) and really_hides(cover, layer, path, stack)
        none => holders.is_empty()
      }
    } else {
      expect line.hidden_by is none
    }
  }
}

fn is_marker(path: Str) -> Bool { path.contains(".wh.") }

fn has_file(tree: Tree, path: Str) -> Bool { tree.get(path) is some(some(_)) }

// The cover has to be what it's called, to be above the file, and to hide it with no other help.
fn really_hides(cover: HiddenBy, layer: Str, path: Str, stack: Snapshot) -> Bool {
  at = stack.find_where(((name, _)) => name == cover.layer) else return false
  contents = stack[at].1.get(cover.path) else return false
  kind = if is_marker(cover.path) { "marker" } else if contents is none { "folder" } else { "file" }

  var lower: Tree = Map(), upper: Tree = Map()
  model.write(edit lower, path, "hidden")
  model.write(edit upper, cover.path, contents)
  cover.kind == kind
    and stack[..at].any(((name, _)) => name == layer)
    and model.install([lower, upper]).get(path) != "hidden"
}

// Returns the layer of each visible file, by installing layers whose files hold the layer's name.
fn winners(stack: Snapshot) -> Map<Text, Text> {
  model.install(stack.map(((name, tree)) => {
    Map.of_pairs(tree.map((path, contents) => (path, contents.map(_ => name))))
  }))
}

fn Audit.expected_lines(edit self, stack: Snapshot, patterns: [Text]) -> List<Line> {
  before = replace(edit self, Audit { order: stack.map(((name, _)) => name), patterns })
  visible = winners(stack)
  var changes = List<Line>(), warnings = List<Line>()
  for (layer, tree) in stack {
    for path, entry in tree {
      if is_marker(path) { continue }
      contents = entry else continue
      earlier = before.saved.get((layer, path))
      wins = visible.get(path) == layer
      if contents == half_saved {
        if earlier is some(complete) { @saved[(layer, path)] = complete }
        if wins and before.loaded.get(path) is some(last) { @loaded[path] = last }
        continue
      }

      @saved[(layer, path)] = contents
      if wins {
        @loaded[path] = Loaded { layer, contents }
        last = before.loaded.get(path)
        event = event_for(last, @loaded[path], earlier is not none) else continue
        changes.push(Line { event, path, layer, was: last?.layer })
      } else if earlier != contents
          and before.order.has(layer)
          and model.ignored_by(before.patterns, path, false) is none {
        warnings.push(Line { event: "warning", path, layer })
      }
    }
  }

  for path, last in before.loaded {
    if not visible.has(path) {
      ignored_by = model.ignored_by(patterns, path, false)
      changes.push(Line { event: "removed", path, was: last.layer, ignored_by })
    }
  }

  var lines = by_path(changes) + by_path(warnings)
  if @order != before.order { lines.insert(0, Line { event: "order", layers: @order }) }
  reloads = changes.count(line => line.event != "same")
  if reloads > 0 { lines.push(Line { event: "reload", files: reloads }) }
  lines
}

fn event_for(last: Loaded?, now: Loaded, was_there: Bool) -> Text? {
  if last == now { return none }
  if last?.contents == now.contents { return "same" }
  if was_there and last?.layer != now.layer { return "uncovered" }
  if last is none { "added" } else { "changed" }
}

fn by_path(take lines: List<Line>) -> List<Line> { lines.sorted_by(line => line.path else "") }
