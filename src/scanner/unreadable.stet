// What can't be read keeps the files that it had at the last report, even if a scan saw them go.
part of scanner

// Ends a scan. `were_unreadable` is from before it.
fn Scanner.account_for_unreadable(edit self, edit layer: Layer, were_unreadable: Set<Text>) {
  claim layer.has_baseline_of(old layer)

  // Nothing is heard of the work in a folder while it can't be read.
  unreadable = @unreadable_paths()
  for path in were_unreadable.difference(unreadable) {
    @losses.note_new_folder(path)
    @activity.note(path, :in_unreadable_folder)
  }

  if unreadable.is_empty() { return }

  // Whatever scans have seen in a new folder's place since the last report was an earlier folder's.
  for folder in @new_unreadable_folders(layer) {
    if not were_unreadable.has(folder) { @keep_only(edit layer, folder, Set()) }
  }

  for (path, entry) in @losses.within(unreadable) {
    if layer.has_folder(names.split(path).0) and layer.entry_at(path) is none {
      @put(edit layer, path, entry)
    }
  }
}

fn Scanner.new_unreadable_folders(self, layer: Layer) -> List<Text> {
  @unreadable_paths().keys().filter(path => layer.has_folder(path) and @losses.may_be_new(path))
}

fn Scanner.unreadable_paths(self) -> Set<Text> {
  var paths = Set<Text>()
  for path, problem in @problems {
    if problem is :unreadable(_) { paths.add(path) }
  }

  paths
}
