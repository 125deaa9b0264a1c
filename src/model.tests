// A slow and obvious model of the spec, which shares no code with the program. It builds the game's
// folder by copying each layer over the ones below, as an installer would.

// A folder's contents by path. Each subfolder is listed too, with no contents.
pub type Tree = Map<Text, Text?>

// So few names make generated edits run into each other often.
pub table Spot  | path: Str {
  a             | "a"
  b             | "b"
  a_a           | "a/a"
  a_b           | "a/b"
  a_a_b         | "a/a/b"
  hide_a        | ".wh.a"
  hide_a_a      | "a/.wh.a"
  hide_a_b      | "a/.wh.b"
  hide_all      | ".wh..wh..opq"
  hide_all_in_a | "a/.wh..wh..opq"
}

pub type Level = base | season | patch
pub type Color = red | blue | green

fn is_at_or_below(path: Str, top: Str) -> Bool { path == top or path.starts_with("{top}/") }

pub fn delete(edit tree: Tree, top: Str) { tree.retain((path, _) => not is_at_or_below(path, top)) }

// Writes a file or makes a folder, in place of whatever is in the way.
pub fn write(edit tree: Tree, path: Str, contents: Text?) {
  if contents is not none { delete(edit tree, path) }
  for at in 0..path.size {
    if path[at] == '/' { tree[path[..at]] = none }
  }

  tree[path] = contents
}

// Returns the contents of each file that the game would load.
pub fn install(layers: [Tree]) -> Map<Text, Text> {
  var game: Tree = Map()
  for layer in layers {
    for path, _ in layer {
      (folder, some(name)) = path.cut_text(".wh.") else continue
      if name == ".wh..opq" {
        game.retain((other, _) => not other.starts_with(folder))
      } else {
        delete(edit game, folder + name)
      }
    }

    for path, contents in layer {
      if not path.contains(".wh.") { write(edit game, path, contents) }
    }
  }

  Map.of_pairs(game.filter_map((path, contents) => (path, try contents)))
}
