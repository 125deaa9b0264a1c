// Puts what a scan finds in the index, and tells `activity` and `losses` of each difference.
part of scanner

fn Scanner.put(edit self, edit layer: Layer, path: Str, entry: Entry) {
  claim layer.has_baseline_of(old layer)

  former = layer.entry_at(path)
  @activity.note_entry(path, former, entry, @patterns)
  if former?.kind() != entry.kind() {
    if former is some(gone) { @note_removal(layer, path, gone.kind()) }
    @losses.note_addition(path, entry.kind())
  }

  layer.put(path, entry)
}

fn Scanner.note_removal(edit self, layer: Layer, path: Str, kind: Kind) {
  @activity.note_difference(path, kind, @patterns)
  @losses.note_removal(layer, path, @patterns)
}

fn Scanner.remove(edit self, edit layer: Layer, path: Str) {
  claim layer.has_baseline_of(old layer)

  gone = layer.entry_at(path) else return
  if gone is :folder and @patterns.ignores(path, :folder) and not @empty_out(edit layer, path) {
    @agenda.put_off(path)
    return
  }

  @note_removal(layer, path, gone.kind())
  layer.remove(path)
}

// Removes what an ignored folder held. Returns false if the allowance runs out first.
fn Scanner.empty_out(edit self, edit layer: Layer, folder: Str) -> Bool {
  claim layer.has_baseline_of(old layer)

  for name in layer.names_in(folder) {
    path = names.join(folder, name)
    if not @empty_out(edit layer, path) or not @agenda.spend_allowance() { return false }
    layer.remove(path)
  }

  true
}

fn Scanner.keep_only(edit self, edit layer: Layer, folder: Str, present: Set<Text>) {
  claim layer.has_baseline_of(old layer)

  for name in layer.names_in(folder) {
    if not present.has(name) { @remove(edit layer, names.join(folder, name)) }
  }
}

fn Scanner.note_failure(edit self, edit layer: Layer, path: Str, reason: FsError) {
  if reason is not :missing | :not_folder | :link {
    @problems[path] = :unreadable(reason)
  } else if path.is_empty() {
    @keep_only(edit layer, "", Set())
    @problems[path] = :missing_layer
  } else {
    @remove(edit layer, path)
    @problems.swap_remove(path)
  }
}
