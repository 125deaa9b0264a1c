// The stack file's `ignore` and `keep` lines, which say what isn't part of the game.
import glob
import ./names { Route }
import ./outlines { Index, Outline }

pub type Verdict = ignore | keep

// A symbolic link or a special file counts as a file.
pub type Kind = file | folder

pub type Pattern {
  verdict: Verdict,
  // The pattern as it was written.
  text: Text,
  // The same as `glob` reads it, with no slash at either end.
  wildcards: Text,
  outline: Outline,
  is_for_folders: Bool,
  is_whole_path: Bool,
}

pub table Flaw | message: LogLine {
  double_star  | "a pattern can't have **"
  bracket      | "a pattern can't have ["
  bad_name     | "a pattern can't have an empty, . or .. name"
}

pub fn Pattern.new(verdict: Verdict, text: Str) -> Pattern {
  if text.contains("**") { fail Flaw.double_star }
  if text.has('[') { fail Flaw.bracket }
  body = text.strip_suffix("/") else text
  path = body.strip_prefix("/") else body
  if not names.is_path(path) { fail Flaw.bad_name }

  Pattern {
    verdict,
    text,
    wildcards: path.replace("\\", "\\\\"),
    outline: Outline(path),
    is_for_folders: text.ends_with("/"),
    is_whole_path: body.has('/'),
  }
}

fn Pattern.matches(self, path: Str, name: Str, kind: Kind) -> Bool {
  if @is_for_folders and kind is :file { return false }

  // The wildcards alone would give the same answer. But the outline is quicker to try, and the
  // indexes only lead to lines whose outlines fit, so this is what proves that they miss no match.
  if not @outline.fits(if @is_whole_path { path } else { name }) { return false }
  if not @is_whole_path { return glob.matches_wildcard(@wildcards, name) }

  // If the pattern's own slashes use up the path's, no wildcard can match one.
  glob.matches_wildcard(@wildcards, path) and path.count("/") == @wildcards.count("/")
}

pub type Patterns {
  // The lines in the order of the stack file.
  pub readonly lines: List<Pattern>,
  for_names: Index,
  for_paths: Index,
}
  claim are_filed(@lines, @for_names, @for_paths)

// The indexes have only these lines, and lead to each one from all that fits its outline.
spec fn are_filed(lines: [Pattern], for_names: Index, for_paths: Index) -> Bool {
  every at: Int {
    if for_names.has(at) or for_paths.has(at) { 0 <= at < lines.size }
  }
    and every at, line in lines {
      every text: Text {
        if line.outline.fits(text) {
          if line.is_whole_path { for_paths.finds(at, text) } else { for_names.finds(at, text) }
        }
      }
    }
}

pub fn Patterns.new(take lines: List<Pattern> = []) -> Patterns {
  var for_names = Index(lines.size), for_paths = Index(lines.size)
  for at, line in lines {
    if line.is_whole_path {
      for_paths.add(at, line.outline)
    } else {
      for_names.add(at, line.outline)
    }
  }

  Patterns { lines, for_names, for_paths }
}

// Trying this many lines in turn is as quick as looking them up.
const few_lines = 12

fn Patterns.last_match(self, path: Str, name: Str, kind: Kind) -> Int? {
  claim if result is some(at) {
    0 <= at < @lines.size and @lines[at].matches(path, name, kind)
  }

  claim every at, line in @lines {
    if line.matches(path, name, kind) { result is some(last) and at <= last }
  }

  if @lines.size <= few_lines {
    return @lines.find_last_where(line => line.matches(path, name, kind))
  }

  candidates = @for_names.candidates(name) + @for_paths.candidates(path)
  candidates.filter(at => @lines[at].matches(path, name, kind)).max()
}

// This line matches the file or folder, and no later one does.
spec fn Patterns.decides(self, at: Int, path: Str, kind: Kind) -> Bool {
  0 <= at < @lines.size
    and @lines[at].matches(path, names.split(path).1, kind)
    and every later in at + 1..@lines.size {
      not @lines[later].matches(path, names.split(path).1, kind)
    }
}

// Returns the pattern that ignores this file or folder itself, whatever folders it's in.
fn Patterns.own_pattern(self, path: Str, kind: Kind) -> Text? {
  claim if path.is_empty() or names.is_marker(names.split(path).1) {
    result is none
  } else {
    every at, line in @lines {
      if @decides(at, path, kind) {
        if line.verdict is :ignore { result == line.text } else { result is none }
      }
    }
  }

  claim if result is not none {
    any at in 0..@lines.size { @decides(at, path, kind) }
  }

  name = names.split(path).1
  if path.is_empty() or names.is_marker(name) { return none }
  last = @lines[try @last_match(path, name, kind)]
  if last.verdict is :ignore { last.text } else { none }
}

// The first `end` bytes of the path name a folder that a pattern ignores.
spec fn Patterns.ignores_folder_at(self, path: Str, end: Int) -> Bool {
  0 <= end < path.size and path[end] == '/' and @own_pattern(path[..end], :folder) is not none
}

// Returns the pattern that ignores the outermost ignored folder on a path, or else its last name.
pub fn Patterns.ignored_by(self, path: Str, kind: Kind) -> Text? {
  claim every end in 0..path.size {
    if @ignores_folder_at(path, end) {
      result is not none
        and (result == @own_pattern(path[..end], :folder)
          or any outer in 0..end { @ignores_folder_at(path, outer) })
    }
  }

  claim result == @own_pattern(path, kind)
    or any end in 0..path.size { @ignores_folder_at(path, end) }

  if @lines.is_empty() { return none }
  for at, byte in path.bytes {
    if byte == '/' and @own_pattern(path[..at], :folder) is some(pattern) { return pattern }
  }

  @own_pattern(path, kind)
}

pub fn Patterns.ignores(self, path: Str, kind: Kind) -> Bool { @ignored_by(path, kind) is not none }

pub fn Patterns.route_to(self, path: Str) -> Route {
  claim result.leads_to(path) and result.ignored_by == @ignored_by(path, :file)
  claim result.file.is_obstacle_ignored == (@own_pattern(path, :folder) is not none)
  claim every step in result.folders {
    step.is_obstacle_ignored
      == (@own_pattern(names.join(step.folder, step.name), :file) is not none)
  }

  var route = Route.to(path)
  if @lines.is_empty() { return route }
  route.ignored_by = @ignored_by(path, :file)
  route.file.is_obstacle_ignored = @own_pattern(path, :folder) is not none
  for edit step in route.folders {
    step.is_obstacle_ignored = @own_pattern(names.join(step.folder, step.name), :file) is not none
  }

  route
}
