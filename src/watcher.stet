// The event loop. A notice only says where to look, and reports come from what's found there.
import tasks
import ./layer { carry_on_from, has_distinct_names }
import ./output { Format }
import ./stack { Stack, Trouble, keep_baselines }
import ./view { View }
import ./watches { Notice, Watches }
import ./wording

pub data Timing {
  settle: Duration,    // how long the folders have to be quiet before a report
  max_wait: Duration,  // how long a report can be put off because they aren't
  rescan: Duration,    // how often to look for changes that the system doesn't announce
}

// Notices are gathered for this long before each scan, since one save makes several.
const gathering_time = 20ms

// What couldn't be read or watched is tried again this often.
const retry_time = 1s

type Watcher {
  stack: Stack,
  watches: Watches,
  // The troubles that have been warned about, and haven't gone away since.
  troubles: Set<Trouble> = Set(),
}

pub fn run(stack_file: Path, timing: Timing, format: Format) {
  // Each batch goes to be printed once, as it is, before the next is worked out.
  claim before Format.print_batch(_, news) { last View.update returned batch and news == batch }
  claim before View.update(_, _) { Format.print_batch.calls.size == View.update.calls.size }

  var watcher = Watcher { stack: Stack.open(stack_file), watches: Watches.open() }
  watcher.stack.refresh(edit watcher.watches, :read_now)
  var view = View(edit watcher.stack.layers)
  watcher.warn_of_new_troubles()
  format.print_ready(view)

  var rescan_at = Clock.monotonic() + timing.rescan
  while not tasks.is_canceled() {
    invariant carry_on_from(watcher.stack.layers, view.seen)

    retry_at = if watcher.stack.needs_retry() { Clock.monotonic() + retry_time } else { rescan_at }
    _ = watcher.take_notices(min(retry_at, rescan_at))
    is_rescan = Clock.monotonic() >= rescan_at
    if is_rescan { watcher.stack.mark_all_stale() } else { watcher.stack.mark_problems_stale() }

    watcher.settle(timing)
    watcher.warn_of_new_troubles()
    format.print_batch(view.update(edit watcher.stack.layers))
    if is_rescan { rescan_at = Clock.monotonic() + timing.rescan }
  }
}

// Keeps scanning until the folders are quiet. The quiet has to come after a scan, since nothing is
// heard from a new folder until a scan has watched it.
fn Watcher.settle(edit self, timing: Timing) {
  proved require has_distinct_names(@stack.layers)
  claim has_distinct_names(@stack.layers) and keep_baselines(@stack.layers, old @stack.layers)

  latest = Clock.monotonic() + timing.max_wait
  loop {
    scan_at = Clock.monotonic() + gathering_time
    while @take_notices(scan_at) {}

    // Only a scan that starts after the deadline has all that was done by then.
    is_overdue = Clock.monotonic() >= latest
    @stack.refresh(edit @watches, :wait_for_close)
    if is_overdue { return }

    quiet_at = Clock.monotonic() + timing.settle
    if not @take_notices(min(quiet_at, latest)) and quiet_at <= latest { return }
  }
}

// Returns false if nothing happened before the deadline.
fn Watcher.take_notices(edit self, deadline: MonotonicTime) -> Bool {
  loop {
    notices = @watches.next(deadline)
    if notices.is_empty() { return false }
    for notice in notices { @stack.note(notice) }
    if not notices.all(notice => @is_noise(notice)) { return true }
  }
}

// A file that stays open, such as a log, puts off only the first report. If it has since been
// closed and read, a write starts a new save, which a scan has to find before the report.
fn Watcher.is_noise(self, notice: Notice) -> Bool {
  notice is :path(layer, path, :written)
    and @troubles.has(:in_layer(layer, path, :being_written))
    and @stack.is_being_written(layer, path)
}

fn Watcher.warn_of_new_troubles(edit self) {
  said = Set.of(@troubles.map(wording.trouble))
  @troubles = Set.of(@stack.troubles())
  for warning in Set.of(@troubles.map(wording.trouble)).difference(said) { output.warn(warning) }
}
