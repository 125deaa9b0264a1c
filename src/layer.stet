// What one layer holds, as it was last seen, and which of its paths have changed lately.
import system { FileTime }
import ./names

// The SHA-256 hash of a file's bytes.
pub type Digest = [u8; 32]

// Identifies a file, whichever of its names it's reached by.
pub data Inode { device: Int, number: Int }

// `changed` is the time that the system keeps, which `cp -p` and `touch` can't put back.
pub data Stamp { inode: Inode, size: Int, changed: FileTime }

// A file has no digest or stamp until all of its bytes have been read. If it had only just been
// written then, a second write could leave the stamp as it is.
pub data File { digest: Digest? = none, stamp: Stamp? = none, was_just_written: Bool = false }

pub fn File.is_unchanged(self, now: Stamp) -> Bool { @stamp == now and not @was_just_written }

pub type Entry = file(File) | folder | marker(Inode?)

pub fn Entry.inode(self) -> Inode? {
  match self {
    :file(file) => file.stamp?.inode
    :marker(inode) => inode
    :folder => none
  }
}

pub type Layer {
  pub readonly name: Text,
  // The entries of each folder by name, under the folder's path.
  pub readonly listings: Map<Text, Map<Text, Entry>>,
  // The paths at or below which the game may see something new.
  touched: Set<Text>,
}

pub fn Layer.new(name: Str) -> Layer {
  var layer = Layer { name, listings: Map(), touched: Set() }
  layer.listings[""] = Map()
  layer.touched.add("")
  layer
}

pub fn Layer.entry(self, folder: Str, name: Str) -> Entry? {
  claim (result is not none) == (@listings.has(folder) and @listings[folder].has(name))
  claim if result is some(found) { found == @listings[folder][name] }

  listing = try @listings.get(folder)
  try listing.get(name)
}

pub fn Layer.has_folder(self, path: Str) -> Bool { @listings.has(path) }

// Sets the entry at a path, whose folder has to be there. A folder that stays keeps its contents.
pub fn Layer.put(edit self, path: Str, entry: Entry) {
  (folder, name) = names.split(path)
  if @entry(folder, name) == entry { return }
  @remove_below(path)
  if entry is :folder { @listings[path] = Map() }
  edit listing = @listings.get(folder) else panic("a folder is put before its entries")
  listing[name] = entry
  @touch(path)
}

// Removes the entry at a path, and all that's below it.
pub fn Layer.remove(edit self, path: Str) {
  (folder, name) = names.split(path)
  edit listing = @listings.get(folder) else return
  if listing.swap_remove(name) is none { return }
  @remove_below(path)
  @touch(path)
}

// Removes each entry of a folder whose name isn't in `present`.
pub fn Layer.keep_only(edit self, folder: Str, present: Set<Text>) {
  listing = @listings.get(folder) else return
  gone = listing.keys().filter(name => not present.has(name))
  for name in gone { @remove(names.join(folder, name)) }
}

fn Layer.remove_below(edit self, folder: Str) {
  listing = @listings.swap_remove(folder) else return
  for name, _ in listing {
    path = names.join(folder, name)
    @remove_below(path)
    @touch(path)
  }
}

fn Layer.touch(edit self, path: Str) {
  (folder, name) = names.split(path)
  if not @touched.has("") { @touched.add(names.reach(folder, name)) }
}

// Returns the paths that were touched since the last call. Each stands for all that's below it too.
pub fn Layer.take_touched(edit self) -> Set<Text> { replace(edit @touched, Set()) }

// Adds the path of each file below a folder to `paths`.
pub fn Layer.collect_files(self, folder: Str, edit paths: Set<Text>) {
  listing = @listings.get(folder) else return
  for name, entry in listing {
    match entry {
      :file(_) => paths.add(names.join(folder, name))
      :folder => @collect_files(names.join(folder, name), edit paths)
      :marker(_) => {}
    }
  }
}
