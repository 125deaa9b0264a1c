// Helpers that build layers and patterns in memory.
import sha256
import ./layer { Digest, File, Layer }
import ./names { Route }
import ./patterns { Pattern, Patterns }

pub fn digest_of(contents: Str) -> Digest { sha256.sha256(contents) }

// Puts a file or a marker in a layer, with the folders that lead to it. A file with no contents is
// one that hasn't been read.
pub fn save(edit into: Layer, path: Str, contents: Str?) {
  route = Route.to(path)
  for step in route.folders { into.put(names.join(step.folder, step.name), :folder) }
  file = File { digest: contents.map(text => digest_of(text)) }
  into.put(path, if names.is_marker(route.file.name) { :marker(none) } else { :file(file) })
}

// Returns a layer in which each file holds the layer's name.
pub fn layer_of(name: Str, paths: [Str]) -> Layer {
  var built = Layer(name)
  for path in paths { save(edit built, path, name) }
  built
}

pub fn patterns_of(lines: [Text]) -> Patterns {
  Patterns(lines.map(line => {
    (word, some(text)) = line.cut(' ') else panic("a line has a pattern")
    Pattern(if word == "keep" { :keep } else { :ignore }, text) catch flaw { panic(flaw.name) }
  }))
}
