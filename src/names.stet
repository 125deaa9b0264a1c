// Paths inside a layer, such as kits/home.png, and the names of markers. The empty path is the
// layer's own folder.

// `.wh.NAME` hides the file or folder NAME beside it in every lower layer.
const marker_prefix = ".wh."

// This marker hides all that lower layers have in the folder that it's in.
pub const folder_marker = ".wh..wh..opq"

pub fn is_marker(name: Str) -> Bool { name.starts_with(marker_prefix) }

pub fn is_relative(path: Str) -> Bool { not path.starts_with("/") }

pub fn is_path(text: Str) -> Bool { text.split('/').all(name => name is not "" | "." | "..") }

pub spec fn joined(folder: [u8], name: [u8]) -> [u8] {
  if folder.size == 0 { name } else { folder + ['/'] + name }
}

pub fn join(folder: Str, name: Str) -> Text {
  claim result == joined(folder, name)

  if folder.is_empty() { name } else { "{folder}/{name}" }
}

pub spec fn folder_of(path: [u8]) -> [u8] { path[..path.find_last('/') else 0] }

pub spec fn name_of(path: [u8]) -> [u8] {
  if path.find_last('/') is some(slash) { path[slash + 1..] } else { path }
}

// Returns the folder that a path is in, and its last name.
pub fn split(path: Str) -> (Str, Str) {
  claim result.0 == folder_of(path) and result.1 == name_of(path)

  (before, after) = path.cut_last('/')
  if after is some(name) { (before, name) } else { ("", path) }
}

// Tries a path, and then each folder that it's in.
pub fn any_at_or_above(path: Str, is_wanted: fn(Str) -> Bool) -> Bool {
  var rest = path
  while not is_wanted(rest) {
    if rest.is_empty() { return false }
    rest = split(rest).0
  }

  true
}

pub fn is_below_any(path: Str, folders: Set<Text>) -> Bool {
  not path.is_empty() and any_at_or_above(split(path).0, above => folders.has(above))
}

// The path is `top`, or is somewhere in that folder.
pub spec fn is_within(path: [u8], top: [u8]) -> Bool {
  top.size == 0 or (top.is_prefix_of(path) and (path.size == top.size or path[top.size] == '/'))
}

pub spec fn reach_of(folder: [u8], name: [u8]) -> [u8] {
  if name == folder_marker { return folder }
  joined(folder, if marker_prefix.is_prefix_of(name) { name[marker_prefix.size..] } else { name })
}

// Returns the path at or below which an entry can affect what the game sees.
pub fn reach(folder: Str, name: Str) -> Text {
  claim result == reach_of(folder, name)

  if name == folder_marker { folder } else { join(folder, name.trim_prefix(marker_prefix)) }
}

// One name on the way to a file, with the folder that it's in and the marker that would hide it.
pub data Step {
  folder: Text,
  name: Text,
  marker: Text,
  // What would block the way here is ignored: a file in place of a folder, or else the reverse.
  is_obstacle_ignored: Bool = false,
}

// The way to a file: the folders that lead to it, from the top down, and then the file itself.
// Patterns.route_to fills in what's ignored.
pub data Route { folders: List<Step>, file: Step, ignored_by: Text? = none }

pub spec fn Step.ends(self, path: [u8]) -> Bool {
  @folder == folder_of(path) and @name == name_of(path) and @marker == marker_prefix + @name
}

pub spec fn Route.leads_to(self, path: [u8]) -> Bool {
  @file.ends(path)
    and every step in @folders {
      any at in 0..path.size { path[at] == '/' and step.ends(path[..at]) }
    }
    and every at in 0..path.size {
      path[at] != '/' or any step in @folders { step.ends(path[..at]) }
    }
}

pub fn Route.to(path: Str) -> Route {
  claim result.leads_to(path)

  var folders = List<Step>()
  for at, byte in path.bytes {
    if byte == '/' { folders.push(last_step(path[..at])) }
  }

  Route { folders, file: last_step(path) }
}

fn last_step(path: Str) -> Step {
  claim result.ends(path)

  (folder, name) = split(path)
  Step { folder, name, marker: "{marker_prefix}{name}" }
}

pub proof fn parts_rejoin(path: Str) {
  about folder_of(path)
  claim is_utf8(folder_of(path)) and is_utf8(name_of(path))
  claim if is_relative(path) { joined(folder_of(path), name_of(path)) == path }
}

// Each entry that's looked up at this step has the path within its reach.
pub spec fn Step.reaches(self, path: [u8]) -> Bool {
  is_within(path, reach_of(@folder, folder_marker))
    and is_within(path, reach_of(@folder, @marker))
    and (is_marker(@name) or is_within(path, reach_of(@folder, @name)))
}

pub proof fn each_step_reaches(route: Route, path: Str) {
  require route.leads_to(path), is_relative(path)
  claim route.file.reaches(path)
  claim every step in route.folders { step.reaches(path) }
  claim is_marker(route.file.name) or reach_of(route.file.folder, route.file.name) == path
}

expect split("a/b/c") == ("a/b", "c") and split("a") == ("", "a")
expect reach("kits", "home") == "kits/home" and reach("kits", ".wh.home") == "kits/home"
expect reach("kits", ".wh..wh..opq") == "kits" and reach("", ".wh..wh..opq") == ""

expect Route.to("kits/é/home") == Route {
  folders: [
    Step { folder: "", name: "kits", marker: ".wh.kits" },
    Step { folder: "kits", name: "é", marker: ".wh.é" },
  ],
  file: Step { folder: "kits/é", name: "home", marker: ".wh.home" },
}
