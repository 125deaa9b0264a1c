// A slow and obvious model of the spec, which shares no code with the program. It builds the game's
// folder by copying each layer over the ones below, as an installer would.

// A folder's contents by path. Each subfolder is listed too, with no contents.
pub type Tree = Map<Text, Text?>

// So few names make generated edits run into each other often.
pub table Spot  | path: Str {
  a             | "a"
  b             | "b"
  a_a           | "a/a"
  a_b           | "a/b"
  a_a_b         | "a/a/b"
  hide_a        | ".wh.a"
  hide_a_a      | "a/.wh.a"
  hide_a_b      | "a/.wh.b"
  hide_all      | ".wh..wh..opq"
  hide_all_in_a | "a/.wh..wh..opq"
}

pub type Level = base | season | patch
pub type Color = red | blue | green

fn is_at_or_below(path: Str, top: Str) -> Bool { path == top or path.starts_with("{top}/") }

pub fn delete(edit tree: Tree, top: Str) { tree.retain((path, _) => not is_at_or_below(path, top)) }

// Writes a file or makes a folder, in place of whatever is in the way.
pub fn write(edit tree: Tree, path: Str, contents: Text?) {
  if contents is not none { delete(edit tree, path) }
  for at in 0..path.size {
    if path[at] == '/' { tree[path[..at]] = none }
  }

  tree[path] = contents
}

// Returns the contents of each file that the game would load.
pub fn install(layers: [Tree]) -> Map<Text, Text> {
  var game: Tree = Map()
  for layer in layers {
    for path, _ in layer {
      (folder, some(name)) = path.cut_text(".wh.") else continue
      if name == ".wh..opq" {
        game.retain((other, _) => not other.starts_with(folder))
      } else {
        delete(edit game, folder + name)
      }
    }

    for path, contents in layer {
      if not path.contains(".wh.") { write(edit game, path, contents) }
    }
  }

  Map.of_pairs(game.filter_map((path, contents) => (path, try contents)))
}

fn fits(pattern: [Char], name: [Char]) -> Bool {
  first = pattern.first() else return name.is_empty()
  if first == '*' {
    return fits(pattern[1..], name) or (name.size > 0 and fits(pattern, name[1..]))
  }

  name.size > 0 and (first == '?' or first == name[0]) and fits(pattern[1..], name[1..])
}

fn matches(pattern: Str, way: [Str], is_folder: Bool) -> Bool {
  parts = pattern.split('/').filter(part => part != "")
  compared = if pattern.trim_suffix("/").has('/') { way } else { way.last_items(1) }
  if parts.size != compared.size or (pattern.ends_with("/") and not is_folder) { return false }
  for at, part in parts {
    if not fits(part.char_list(), compared[at].char_list()) { return false }
  }

  true
}

// `lines` are the stack file's `ignore` and `keep` lines.
pub fn ignored_by(lines: [Text], path: Str, is_folder: Bool) -> Text? {
  way = path.split('/').list()
  for depth in 1..=way.size {
    var decided: Text? = none
    for line in lines {
      (word, some(pattern)) = line.cut(' ') else panic("a line has a pattern")
      if matches(pattern, way[..depth], is_folder or depth < way.size) {
        decided = if word == "ignore" { pattern } else { none }
      }
    }

    if decided is not none and not way[depth - 1].starts_with(".wh.") { return decided }
  }

  none
}

pub fn without_ignored(tree: Tree, lines: [Text]) -> Tree {
  var kept = copy tree
  kept.retain((path, contents) => ignored_by(lines, path, contents is none) is none)
  kept
}

// Lines that tell the spots apart in many ways.
pub table Rule    | line: Str {
  ignore_all      | "ignore *"
  ignore_a        | "ignore a"
  ignore_b        | "ignore b"
  ignore_folders  | "ignore a/"
  ignore_top      | "ignore /?"
  ignore_inner    | "ignore a/a/"
  ignore_children | "ignore a/*"
  ignore_dotted   | "ignore .*"
  keep_folders    | "keep */"
  keep_a          | "keep /a"
  keep_b          | "keep b"
}

// Takes the line out if it's there, and otherwise adds it.
pub fn toggle(edit lines: List<Text>, rule: Rule) {
  if lines.find(rule.line) is some(at) { _ = lines.remove(at) } else { lines.push(rule.line) }
}
