import ./samples { layer_of, save }

fn Layer.files(self) -> Text {
  var paths = Set<Text>()
  @collect_files("", edit paths)
  paths.keys().sorted().join(" ")
}

fn Layer.news(edit self) -> Text { @take_touched().keys().sorted().join(" ") }

test "markers and folders aren't files" {
  expect layer_of("base", ["a/b/c", "a/.wh.d", "e"]).files() == "a/b/c e"
}

test "a file that replaces a folder touches all that the folder held or hid" {
  var base = layer_of("base", ["a/b/c", "a/.wh.d", "e"])
  expect base.take_touched().keys() == [""]
  save(edit base, "a", "now a file")
  expect base.files() == "a e" and not base.has_folder("a/b")
  expect base.news() == "a a/b a/b/c a/d"
}

test "putting what's there, or removing what isn't, touches nothing" {
  var base = layer_of("base", ["a/b"])
  _ = base.take_touched()
  save(edit base, "a/b", "base")
  base.remove("a/c")
  base.remove("x/y")
  expect base.take_touched().is_empty() and base.files() == "a/b"
}
