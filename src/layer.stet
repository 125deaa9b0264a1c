// What one layer holds, as it was last seen, and which of its paths have changed lately.
part proofs/layer

import system { FileTime }
import ./names { folder_of, is_within, joined, name_of, reach_of }
import ./patterns { Kind }

// The SHA-256 hash of a file's bytes.
pub type Digest = [u8; 32]

// Identifies a file, whichever of its names it's reached by.
pub data Inode { device: Int, number: Int }

// `changed` is the time that the system keeps, which `cp -p` and `touch` can't put back.
pub data Stamp { inode: Inode, size: Int, changed: FileTime }

// A file has no digest until all of its bytes have been read. If it had only just been written
// then, a second write could leave the stamp as it is.
pub data File {
  digest: Digest? = none,
  stamp: Stamp? = none,
  was_just_written: Bool = false,
  // It could have been read, but it was ignored.
  was_skipped: Bool = false,
}

pub fn File.was_complete(self) -> Bool { @digest is not none or @was_skipped }

pub fn File.is_unchanged(self, now: Stamp) -> Bool {
  @was_complete() and @stamp == now and not @was_just_written
}

pub type Entry = file(File) | folder | marker(Inode?)

pub fn Entry.kind(self) -> Kind {
  if self is :folder { :folder } else { :file }
}

// A file has none until it has been read or skipped.
pub fn Entry.inode(self) -> Inode? {
  match self {
    :file(file) => if file.was_complete() { file.stamp?.inode } else { none }
    :marker(inode) => inode
    :folder => none
  }
}

// The entries of each folder by name, under the folder's path.
pub type Listings = Map<Text, Map<Text, Entry>>

pub type Layer {
  pub readonly name: Text,
  pub readonly listings: Listings,
  // The paths at or below which the game may see something new.
  pub readonly touched: Set<Text>,
  // The listings as they were when `touched` was last taken, if it has been.
  pub readonly baseline: ProofOnly<Listings?>,
}
  claim is_tree(@listings)
  claim has_markers_by_name(@listings)
  // No entry changes without a touch.
  claim @touched.has("")
    or (@baseline is some(before) and accounts_for(@touched, before, @listings))
  claim every method except [take_touched] { @has_baseline_of(old self) }

pub spec fn entry_in(listings: Listings, folder: Str, name: Str) -> Entry? {
  if listings.has(folder) and listings[folder].has(name) { listings[folder][name] } else { none }
}

// Each folder is listed in the one above it, so a walk from the top finds everything.
spec fn is_tree(listings: Listings) -> Bool {
  every path, _ in listings {
    path.is_empty()
      or (names.is_relative(path)
        and entry_in(listings, folder_of(path), name_of(path)) is some(:folder))
  }
}

spec fn has_markers_by_name(listings: Listings) -> Bool {
  every folder: Text, name: Text {
    if entry_in(listings, folder, name) is some(entry) {
      (entry is :marker(_)) == names.is_marker(name)
    }
  }
}

pub spec fn is_touched(touched: Set<Text>, folder: Str, name: Str) -> Bool {
  touched.has("") or any path in touched { path == reach_of(folder, name) }
}

pub spec fn accounts_for(touched: Set<Text>, before: Listings, after: Listings) -> Bool {
  every folder: Text, name: Text {
    entry_in(before, folder, name) == entry_in(after, folder, name)
      or is_touched(touched, folder, name)
  }
}

// These paths stand for all that has changed since the baseline.
pub spec fn Layer.is_covered_by(self, touched: Set<Text>) -> Bool {
  touched.has("") or (@baseline is some(before) and accounts_for(touched, before, @listings))
}

// This is the same layer as `earlier`, and its touches count from what that held.
pub spec fn Layer.carries_on_from(self, earlier: Layer) -> Bool {
  @name == earlier.name and @baseline is some(before) and identical(before, earlier.listings)
}

pub spec fn Layer.has_baseline_of(self, other: Layer) -> Bool {
  @name == other.name and identical(@baseline, other.baseline)
}

pub spec fn has_distinct_names(layers: [Layer]) -> Bool {
  every at in 0..layers.size {
    every lower in 0..at { layers[lower].name != layers[at].name }
  }
}

// Each layer is new, or carries on from one of those in `seen`.
pub spec fn carry_on_from(layers: [Layer], seen: [Layer]) -> Bool {
  has_distinct_names(layers) and every layer in layers {
    layer.baseline is none or any earlier in seen { layer.carries_on_from(earlier) }
  }
}

pub fn Layer.new(name: Str) -> Layer {
  claim result.name == name and result.baseline is none

  var listings: Listings = Map(), touched = Set<Text>()
  listings[""] = Map()
  touched.add("")
  Layer { name, listings, touched, baseline: proof_only(none) }
}

pub fn Layer.entry(self, folder: Str, name: Str) -> Entry? {
  claim result == entry_in(@listings, folder, name)

  listing = try @listings.get(folder)
  try listing.get(name)
}

pub fn Layer.entry_at(self, path: Str) -> Entry? {
  (folder, name) = names.split(path)
  @entry(folder, name)
}

pub fn Layer.names_in(self, folder: Str) -> List<Text> { @listings.get(folder)?.keys() else [] }

pub fn Layer.has_folder(self, path: Str) -> Bool { @listings.has(path) }

// Sets the entry at a path, whose folder has to be there. A folder that stays keeps its contents.
pub fn Layer.put(edit self, path: Str, entry: Entry) {
  require not path.is_empty(), names.is_relative(path)
  require (entry is :marker(_)) == names.is_marker(names.split(path).1)

  (folder, name) = names.split(path)
  if @entry(folder, name) == entry { return }
  proof names.parts_rejoin(path)
  remove_below(edit @listings, edit @touched, path)
  proof stays_a_tree(old @listings, @listings, @touched)
  prove accounts_for(@touched, old @listings, @listings)
  edit listing = @listings.get(folder) else panic("a folder is put before its entries")
  listing[name] = entry
  if entry is :folder { @listings[path] = Map() }
  touch(edit @touched, folder, name)
  prove keeps(@touched, old @touched)
  prove if (old @touched).has("") { @touched.has("") }
  prove accounts_for(@touched, old @listings, @listings)
  proof touches_add_up(@baseline else @listings, old @touched, old @listings, @touched, @listings)
}

// Removes the entry at a path, and all that's below it.
pub fn Layer.remove(edit self, path: Str) {
  require names.is_relative(path)

  (folder, name) = names.split(path)
  if @entry(folder, name) is none { return }
  proof names.parts_rejoin(path)
  remove_below(edit @listings, edit @touched, path)
  proof stays_a_tree(old @listings, @listings, @touched)
  prove accounts_for(@touched, old @listings, @listings)
  if edit @listings.get(folder) is some(listing) { listing.swap_remove(name) }
  touch(edit @touched, folder, name)
  prove keeps(@touched, old @touched)
  prove if (old @touched).has("") { @touched.has("") }
  prove accounts_for(@touched, old @listings, @listings)
  proof touches_add_up(@baseline else @listings, old @touched, old @listings, @touched, @listings)
}

fn remove_below(edit listings: Listings, edit touched: Set<Text>, folder: Str) {
  claim not listings.has(folder) and is_part_of(listings, old listings)
  claim keeps(touched, old touched)
  claim every path: Text, name: Text {
    if entry_in(old listings, path, name) is not none and not listings.has(path) {
      is_cleared(listings, touched, path, name)
    }
  }

  listing = listings.swap_remove(folder) else return
  for name, _ in listing {
    invariant not listings.has(folder) and is_part_of(listings, old listings)
    invariant keeps(touched, old touched)
    invariant every path: Text, other: Text {
      if entry_in(old listings, path, other) is not none and not listings.has(path) {
        is_cleared(listings, touched, path, other) or (path == folder and _rest.has(other))
      }
    }

    remove_below(edit listings, edit touched, names.join(folder, name))
    touch(edit touched, folder, name)
  }
}

fn touch(edit touched: Set<Text>, folder: Str, name: Str) {
  claim is_touched(touched, folder, name) and keeps(touched, old touched)

  if not touched.has("") { touched.add(names.reach(folder, name)) }
}

// Returns the paths that were touched since the last call. Each stands for all that's below it too.
pub fn Layer.take_touched(edit self) -> Set<Text> {
  @baseline = proof_only(@listings)
  replace(edit @touched, Set())
}

pub spec fn Layer.has_file(self, path: Str) -> Bool {
  names.is_relative(path) and entry_in(@listings, folder_of(path), name_of(path)) is some(:file(_))
}

// Adds the path of each file below a folder to `paths`.
pub fn Layer.collect_files(self, folder: Str, edit paths: Set<Text>) {
  claim every path in old paths { paths.has(path) }
  claim every path: Text {
    if @has_file(path) and is_within(path, folder) and path != folder { paths.has(path) }
  }

  prove every path: Text {
    if @has_file(path) and is_within(path, folder) and path != folder {
      has_way_to(@listings, folder, path)
    }
  } by {
    way_exists(@listings, folder, path)
  }

  listing = @listings.get(folder) else return
  for name, entry in listing {
    invariant every path in old paths { paths.has(path) }
    invariant every path: Text, done: Text {
      if @has_file(path) and not _rest.has(done) and is_way_to(@listings, folder, done, path) {
        paths.has(path)
      }
    }

    match entry {
      :file(_) => paths.add(names.join(folder, name))
      :folder => @collect_files(names.join(folder, name), edit paths)
      :marker(_) => {}
    }
  }
}
