// What a layer's scans have yet to look at. Reports wait for scans, so ignored paths are rationed.
import ./names

// A rationed scan takes only this many ignored paths from the backlog, and goes through only this
// many more inside ignored folders. That takes about 20 ms.
const ignored_per_scan = 500

// Each path here stands for all that's below it too.
pub type Agenda {
  // The paths for the next scan.
  stale: Set<Text> = Set(),
  // Ignored paths, which may take many scans. The newest are last.
  backlog: Set<Text> = Set(),
  // How many more entries of ignored folders this scan may go through.
  allowance: Int = 0,
}

// What one scan has to look at. `stale` is the part that didn't come from the backlog.
pub data Due { paths: Set<Text>, stale: Set<Text> }

// Returns the paths that stand for all the others.
pub fn Due.outermost(self) -> List<Text> {
  @paths.keys().filter(path => not names.is_below_any(path, @paths))
}

pub fn Due.covers(self, path: Str) -> Bool { @paths.has(path) or names.is_below_any(path, @paths) }

pub fn Agenda.new() -> Agenda { Agenda {} }

pub fn Agenda.mark_stale(edit self, path: Str) { @stale.add(path) }

pub fn Agenda.put_off(edit self, path: Str) { @backlog.add(path) }

pub fn Agenda.add(edit self, path: Str, is_ignored: Bool) {
  if is_ignored { @put_off(path) } else { @mark_stale(path) }
}

pub fn Agenda.has_backlog(self) -> Bool { not @backlog.is_empty() }

pub fn Agenda.renew_allowance(edit self, is_rationed: Bool) {
  @allowance = if is_rationed { ignored_per_scan } else { Int.max_value() }
}

// Returns false if it has run out.
pub fn Agenda.spend_allowance(edit self) -> Bool {
  @allowance -= 1
  @allowance >= 0
}

// Takes the stale paths, and as many of the newest ignored ones as the allowance.
pub fn Agenda.take_due(edit self) -> Due {
  stale = replace(edit @stale, Set())
  if stale.has("") { @backlog = Set() }  // The scan will come to all of it.

  var taken = Set<Text>()
  while @has_backlog() and taken.size < @allowance {
    newest = copy @backlog.key_at(@backlog.size - 1)
    @backlog.swap_remove(newest)
    taken.put(newest)
  }

  Due { paths: taken.union(stale), stale }
}
