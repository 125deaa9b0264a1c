import ./model
import ./samples { patterns_of }

fn ignores_file(pattern: Str, path: Str) -> Bool {
  patterns_of(["ignore {pattern}"]).ignores(path, :file)
}

test "wildcards stay within a name" {
  expect ignores_file("*.tmp", each("a.tmp", ".tmp", ".a.tmp", "kits/a.tmp", "a.tmp/b"))
  expect not ignores_file("*.tmp", "a.TMP") and not ignores_file("*.tmp", "a.tmp2")
  expect ignores_file("lod?.bin", "ui/lodé.bin") and not ignores_file("lod?.bin", "lod10.bin")
  expect not ignores_file("kits/*.psd", "kits/old/a.psd") and not ignores_file("/a?b", "a/b")
}

test "a slash at the end means a folder, and any other means the whole path" {
  expect ignores_file("raw/", "ui/raw/a") and not ignores_file("raw/", "raw")
  expect ignores_file("/raw", "raw") and not ignores_file("/raw", "ui/raw")
  expect ignores_file("ui/raw/", "ui/raw/a") and not ignores_file("ui/raw/", "old/ui/raw/a")
}

test "no other character is special" {
  name = each(`a\b`, `a\`, "!a", "#a#", `{a,b}`, "a]", "a b", "...")
  expect ignores_file(name, name) and not ignores_file(name, "a") and not ignores_file(name, "ab")
}

test "the last line decides, but can't keep what's in an ignored folder" {
  patterns = patterns_of(["ignore raw/", "ignore *.log", "keep credits.log", "ignore old"])
  expect patterns.ignored_by("game.log", :file) == "*.log"
  expect patterns.ignored_by("credits.log", :file) is none
  expect patterns.ignored_by(each("raw/credits.log", "raw/x.log", "raw/old/a"), :file) == "raw/"
}

test "no pattern matches a marker or a layer's own folder" {
  patterns = patterns_of(["ignore *"])
  expect not patterns.ignores(each("", ".wh.kits", ".wh..wh..opq"), each(Kind.all))
  expect patterns.ignores("kits/.wh.home", :file)
}

expect Pattern(:ignore, "**/raw") fails :double_star
expect Pattern(:ignore, "*.[oa]") fails :bracket

test "a pattern can't have an empty, . or .. name" {
  expect Pattern(
    :keep,
    each("../x", "a//b", "/", "//", "//a", "a//", "./a", "a/.", "../"),
  ) fails :bad_name
}

test "many stars don't make matching slow" {
  expect not ignores_file("*a".repeat(100) + "*b", "a".repeat(255))
}

table Wildcards | text: Str {
  any_name      | "*"
  one           | "?"
  a             | "a"
  starts        | "a*"
  ends          | "*é"
  dotted        | ".*"
  inner         | "*?a*"
  backslash     | `a\*`
}

table Name  | text: Str {
  a         | "a"
  capital   | "A"
  accent    | "é"
  both      | "aéaé"
  dotted    | ".a"
  backslash | `a\é`
  marker    | ".wh.a"
}

data Line {
  verdict: Verdict,
  is_rooted: Bool,
  folder: Wildcards?,
  name: Wildcards,
  is_for_folders: Bool,
}

fn Line.text(self) -> Text {
  var text = "{@verdict.name} "
  if @is_rooted { text.add("/") }
  if @folder is some(folder) { text.add("{folder.text}/") }
  text.add(@name.text)
  if @is_for_folders { text.add("/") }
  text
}

test "patterns decide as the model does" (drawn: List<Line>, ways: List<[Name; 3]>, kind: Kind) {
  lines = drawn.map(line => line.text())
  patterns = patterns_of(lines)
  for way in ways {
    for depth in 1..=way.size {
      path = way[..depth].map(name => name.text).join("/")
      expect patterns.ignored_by(path, kind) == model.ignored_by(lines, path, kind is :folder)
    }
  }
}

// Names and patterns that are made of these have many pieces in common.
table Syllable | text: Str {
  kit          | "kit"
  s            | "s"
  ending       | ".png"
  accent       | "é"
  backslash    | `\`
}

type Word = List<Syllable> where 1 <= it.size <= 4

// How a line that's made from a path writes one of its syllables.
type Blur = spelled | spelled_too | star | question_marks

fn blurred(word: Word, blurs: [Blur; 4]) -> Text {
  var text = ""
  for at, syllable in word {
    match blurs[at] {
      :star => if not text.ends_with("*") { text.add("*") }
      :question_marks => text.add("?".repeat(syllable.text.char_count()))
      else => text.add(syllable.text)
    }
  }

  text
}

data Asset { folder: Word, name: Word, verdict: Verdict, is_whole_path: Bool, blurs: [Blur; 4] }

fn spelled(word: Word) -> Text { word.map(syllable => syllable.text).join("") }

test "a long list that's made from its own paths decides as the model does" (assets: [Asset; 30]) {
  lines = assets.map(asset => {
    folder = if asset.is_whole_path { blurred(asset.folder, asset.blurs) + "/" } else { "" }
    "{asset.verdict.name} {folder}{blurred(asset.name, asset.blurs)}"
  })

  for count in [5, 15, lines.size] {
    patterns = patterns_of(lines[..count])
    for asset in assets {
      path = "{spelled(asset.folder)}/{spelled(asset.name)}"
      expect patterns.ignored_by(path, :file) == model.ignored_by(lines[..count], path, false)
    }
  }
}
