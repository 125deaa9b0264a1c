// The stack file names one layer's folder on each line, from the lowest to the highest. Any line
// may instead be `ignore PATTERN` or `keep PATTERN`.
import file_details
import system
import ./contents
import ./layer { Inode }
import ./patterns { Flaw, Pattern, Patterns, Verdict }
import ./plan { Plan }
import ./watches { max_links }

// A stack file's plan, and the line that each layer's name is on.
pub data Parsed { plan: Plan, line_numbers: Map<Text, Int> }

pub type Invalid =
  | no_layers
  | repeated(name: Text, line_number: Int)
  | same_folder(SameFolder, line_number: Int)
  | not_text(line_number: Int)
  | bad_pattern(Flaw, line_number: Int)

// Two layers' names that lead to one existing folder.
pub data SameFolder { lower: Text, higher: Text }

pub Invalid is Shown {
  fn text(self) -> LogLine {
    match self {
      :no_layers => "it names no layers"
      :repeated(name, line_number) => "line {line_number}: {name} is already in the stack"
      :same_folder(SameFolder { lower, higher }, line_number) =>
        "line {line_number}: {higher} is already in the stack, as {lower}"
      :not_text(line_number) => "line {line_number}: it has a NUL byte"
      :bad_pattern(flaw, line_number) => "line {line_number}: {flaw.message}"
    }
  }
}

const byte_order_mark = "\u{feff}"
const blanks = ascii_set(" \t")

pub fn parse(text: Str) -> Parsed {
  // Reports tell layers apart by their names.
  claim if succeeds {
    every at, name in result.plan.order { not result.plan.order[..at].has(name) }
  }

  var order = List<Text>(), patterns = List<Pattern>(), line_numbers = Map<Text, Int>()
  for index, untrimmed in text.trim_prefix(byte_order_mark).lines() {
    line = untrimmed.trim()
    if line.is_empty() or line.starts_with("#") { continue }
    if line.has(0) { fail Invalid.not_text(index + 1) }
    pattern = pattern_in(line) catch flaw { fail Invalid.bad_pattern(flaw, index + 1) }
    if pattern is some(found) {
      patterns.push(found)
      continue
    }

    name = without_final_slashes(line)
    if order.has(name) { fail Invalid.repeated(name, index + 1) }
    order.push(name)
    line_numbers[name] = index + 1
  }

  if order.is_empty() { fail Invalid.no_layers }
  Parsed { plan: Plan { order, patterns: Patterns(patterns) }, line_numbers }
}

fn pattern_in(line: Str) -> Pattern? {
  gap = try line.find_in(blanks)
  Pattern(try Verdict.from_name(line[..gap]), line[gap..].trim())
}

fn without_final_slashes(name: Str) -> Str {
  var rest = name
  while rest.size > 1 and rest.strip_suffix("/") is some(shorter) { rest = shorter }
  rest
}

// Returns where a name in the stack file leads, or the target of a link that's in its place. The
// stack file is the operator's own, so it may name any folder.
pub fn locate(stack_file: Path, name: Str) -> Path {
  text = stack_file.display()
  (parent, file_name) = text.cut_last('/')
  system.any_path(if name.starts_with("/") or file_name is none { name } else { "{parent}/{name}" })
}

pub fn Parsed.refuse_same_folders(self, stack_file: Path) {
  [pair, ..] = same_folders(stack_file, @plan.order) else return
  fail Invalid.same_folder(pair, @line_numbers[pair.higher])
}

pub fn same_folders(stack_file: Path, order: [Text]) -> List<SameFolder> {
  pair_up(order, order.map(name => existing_folder(locate(stack_file, name))))
}

// `folders` has the folder that each name leads to, if there is one.
fn pair_up(order: [Text], folders: [Inode?]) -> List<SameFolder> {
  claim result.is_empty()
    == every at, folder in folders { folder is none or not folders[..at].has(folder) }

  var pairs = List<SameFolder>()
  for at, folder in folders {
    for below in 0..at {
      if folder is not none and folder == folders[below] {
        pairs.push(SameFolder { lower: order[below], higher: order[at] })
      }
    }
  }

  pairs
}

fn existing_folder(place: Path) -> Inode? {
  // A scan will say what's wrong.
  found = try (file_details.metadata(place, true) catch _ { none })
  if found.kind is :folder { contents.stamp_of(found).inode } else { none }
}

// Returns a path to the same file whose last name isn't a link.
pub fn without_links(stack_file: Path) -> Path {
  var path = stack_file
  for _ in 0..max_links {
    target = file_details.link_target(path) catch _ { break }  // It's no link.
    path = locate(path, system.decode_file_name(target))
  }

  path
}

expect parse("\u{feff}# 2027\r\nbase/\r\n\n  regions/north america \n").plan.order
  == ["base", "regions/north america"]

expect parse("base\npatch\nbase/") fails :repeated("base", 3)
expect parse("# nothing\n") fails :no_layers
expect parse("base\n\0\0\0") fails :not_text(2)
expect parse("ignore *.tmp") fails :no_layers
expect parse("base\n\nignore /") fails :bad_pattern(:bad_name, 3)

expect parse("ignore  old kits/ \nkeep \nignore/\n./keep this\nkeep\t#*#\nIgnore x").plan == Plan {
  order: ["keep", "ignore", "./keep this", "Ignore x"],
  patterns: Patterns([Pattern(:ignore, "old kits/"), Pattern(:keep, "#*#")]),
}

expect locate("game/stack", "base").display() == "game/base"
expect locate("game/stack", "/art/base").display() == "/art/base"
expect locate("stack", "../base").display() == "../base"
