// Why a layer stays a tree, and why a walk from any folder finds all the files below it.
part of layer

// Nothing is left below this entry, and it has been touched.
spec fn is_cleared(listings: Listings, touched: Set<Text>, folder: Str, name: Str) -> Bool {
  is_touched(touched, folder, name) and every path, _ in listings { path != joined(folder, name) }
}

pub spec fn keeps(touched: Set<Text>, earlier: Set<Text>) -> Bool {
  every path: Text { not earlier.has(path) or touched.has(path) }
}

pub proof fn more_touches_cover(layer: Layer, touched: Set<Text>) {
  require keeps(touched, layer.touched)
  claim layer.is_covered_by(touched)

  prove if layer.touched.has("") { touched.has("") }
}

// Whole listings may have been removed, and that's all.
spec fn is_part_of(part: Listings, whole: Listings) -> Bool {
  every path, listing in part { whole.has(path) and identical(listing, whole[path]) }
}

proof fn stays_a_tree(before: Listings, after: Listings, touched: Set<Text>) {
  require is_tree(before), is_part_of(after, before)
  require every path: Text, name: Text {
    if entry_in(before, path, name) is not none and not after.has(path) {
      is_cleared(after, touched, path, name)
    }
  }

  claim is_tree(after)
}

proof fn touches_add_up(
  first: Listings,
  earlier: Set<Text>,
  second: Listings,
  touched: Set<Text>,
  third: Listings,
) {
  require keeps(touched, earlier), accounts_for(touched, second, third)
  claim if accounts_for(earlier, first, second) { accounts_for(touched, first, third) }
}

// This entry is the path's own, or is a folder that the path is in.
spec fn is_way_to(listings: Listings, folder: Str, name: Str, path: Str) -> Bool {
  (folder == folder_of(path) and name == name_of(path))
    or (entry_in(listings, folder, name) is some(:folder)
      and is_within(path, joined(folder, name))
      and path != joined(folder, name))
}

spec fn has_way_to(listings: Listings, folder: Str, path: Str) -> Bool {
  any name: Text {
    entry_in(listings, folder, name) is not none and is_way_to(listings, folder, name, path)
  }
}

proof fn way_exists(listings: Listings, folder: Str, path: Str) {
  require is_tree(listings), names.is_relative(path), is_within(path, folder), path != folder
  require entry_in(listings, folder_of(path), name_of(path)) is not none
  claim has_way_to(listings, folder, path)
  decreases path.size

  if folder_of(path) != folder { way_exists(listings, folder, folder_of(path)) }
}
