// Paths inside a layer, such as kits/home.png, and the names of markers. The empty path is the
// layer's own folder.

// `.wh.NAME` hides the file or folder NAME beside it in every lower layer.
const marker_prefix = ".wh."

// This marker hides all that lower layers have in the folder that it's in.
pub const folder_marker = ".wh..wh..opq"

pub fn is_marker(name: Str) -> Bool { name.starts_with(marker_prefix) }

pub fn is_path(text: Str) -> Bool { text.split('/').all(name => name is not "" | "." | "..") }

pub spec fn joined(folder: [u8], name: [u8]) -> [u8] {
  if folder.size == 0 { name } else { folder + ['/'] + name }
}

pub fn join(folder: Str, name: Str) -> Text {
  claim result == joined(folder, name)

  if folder.is_empty() { name } else { "{folder}/{name}" }
}

// Returns the folder that a path is in, and its last name.
pub fn split(path: Str) -> (Str, Str) {
  (before, after) = path.cut_last('/')
  if after is some(name) { (before, name) } else { ("", path) }
}

// Tries a path, and then each folder that it's in.
pub fn any_at_or_above(path: Str, is_wanted: fn(Str) -> Bool) -> Bool {
  var rest = path
  while not is_wanted(rest) {
    if rest.is_empty() { return false }
    rest = split(rest).0
  }

  true
}

// Returns the path at or below which an entry can affect what the game sees.
pub fn reach(path: Str) -> Text {
  (folder, name) = split(path)
  if name == folder_marker { folder } else { join(folder, name.trim_prefix(marker_prefix)) }
}

// One name on the way to a file, with the folder that it's in and the marker that would hide it.
pub data Step { folder: Text, name: Text, marker: Text }

// The way to a file: the folders that lead to it, from the top down, and then the file itself.
pub data Route { folders: List<Step>, file: Step }

pub fn Route.to(path: Str) -> Route {
  var folders = List<Step>()
  for at, byte in path.bytes {
    if byte == '/' { folders.push(last_step(path[..at])) }
  }

  Route { folders, file: last_step(path) }
}

fn last_step(path: Str) -> Step {
  (folder, name) = split(path)
  Step { folder, name, marker: "{marker_prefix}{name}" }
}

expect split("a/b/c") == ("a/b", "c") and split("a") == ("", "a")
expect reach("kits/home") == "kits/home" and reach("kits/.wh.home") == "kits/home"
expect reach("kits/.wh..wh..opq") == "kits" and reach(".wh..wh..opq") == ""

expect Route.to("kits/é/home") == Route {
  folders: [
    Step { folder: "", name: "kits", marker: ".wh.kits" },
    Step { folder: "kits", name: "é", marker: ".wh.é" },
  ],
  file: Step { folder: "kits/é", name: "home", marker: ".wh.home" },
}
