// The event loop. A notice only says where to look, and reports come from what's found there.
import tasks
import ./countdown { Countdown, Heard, Recheck }
import ./large_files { LargeFiles }
import ./layer { carry_on_from, has_distinct_names }
import ./output { Format }
import ./stack { Stack, Trouble, are_distinct, keep_baselines }
import ./view { View }
import ./watches { Notice, Watches }
import ./wording

pub data Timing {
  settle: Duration,    // how long the folders have to be quiet before a report
  max_wait: Duration,  // how long a report can be put off because they aren't
  rescan: Duration,    // how often to look for changes that the system doesn't announce
  // Deleting a file of this size can take longer than `settle`. Only tests change it.
  large_file_bytes: Int = 100_000_000,
}

// Notices are gathered for this long before each scan, since one save makes several.
const gathering_time = 20ms

// What couldn't be read or watched is tried again this often.
const retry_time = 1s

type Watcher {
  timing: Timing,
  stack: Stack,
  watches: Watches,
  // The troubles that there were at the last report, even with ignored files.
  troubles: Set<Trouble> = Set(),
  // What had to be said of them.
  warnings: Set<Text> = Set(),
}

pub fn run(stack_file: Path, timing: Timing, format: Format) {
  // Each batch goes to be printed once, as it is, before the next is worked out.
  claim before Format.print_batch(_, news) { last View.update returned batch and news == batch }
  claim before View.update(_, _) { Format.print_batch.calls.size == View.update.calls.size }

  var watcher = Watcher { timing, stack: Stack.open(stack_file), watches: Watches.open() }
  watcher.stack.refresh(edit watcher.watches, :read_now, watcher.stack.plan())
  var view = View(edit watcher.stack.layers, watcher.stack.patterns)
  watcher.warn_of_new_troubles()
  format.print_ready(view)

  var rescan_at = Clock.monotonic() + timing.rescan, retry_at = Clock.monotonic() + retry_time
  while not tasks.is_canceled() {
    invariant carry_on_from(watcher.stack.layers, view.seen) and are_distinct(view.plan.order)

    watcher.stack.note_report()
    large_files = LargeFiles(watcher.stack.layers, timing.large_file_bytes)
    heard =
      watcher.wait(if watcher.stack.needs_retry() { min(retry_at, rescan_at) } else { rescan_at })
    is_rescan = Clock.monotonic() >= rescan_at
    watcher.settle(view, large_files, heard, is_rescan)
    watcher.warn_of_new_troubles()
    format.print_batch(view.update(edit watcher.stack.layers, watcher.stack.patterns))
    if is_rescan { rescan_at = Clock.monotonic() + timing.rescan }
    if heard is not :ignored_work { retry_at = Clock.monotonic() + retry_time }
  }
}

// Keeps scanning until it's time to report. The quiet has to come after a scan, since nothing is
// heard from a new folder until a scan has watched it.
fn Watcher.settle(
  edit self,
  view: View,
  large_files: LargeFiles,
  take heard: Heard,
  is_rescan: Bool,
) {
  proved require carry_on_from(@stack.layers, view.seen), are_distinct(view.plan.order)
  claim has_distinct_names(@stack.layers) and keep_baselines(@stack.layers, old @stack.layers)

  var countdown = Countdown(Clock.monotonic(), @timing.max_wait, heard, is_rescan)
  loop {
    countdown.start_round(Clock.monotonic())
    if @gather_notices() { heard = :change }
    stage = countdown.stage(Clock.monotonic(), heard)
    match stage {
      :busy => {
        @refresh(view)
        if heard is :change or @has_discoveries() { countdown.put_off(@quiet_at(large_files)) }
      }
      :seems_quiet => {
        if @confirm_quiet(view, countdown.recheck()) { return }
        countdown.put_off(@quiet_at(large_files))
      }
      :overdue => {
        @refresh(view, countdown.recheck())
        @confirm_arrivals(view)
        return
      }
    }

    heard = @wait(countdown.deadline())

    // A rescan is slow, so it isn't repeated for changes that have now been announced.
    if stage is :seems_quiet and not @has_discoveries() { countdown.end_rescan() }
  }
}

// Returns when the folders will have been quiet for long enough, if nothing more counts.
fn Watcher.quiet_at(self, large_files: LargeFiles) -> MonotonicTime {
  is_anything_gone = @stack.is_anything_gone()
  time = large_files.quiet_time(@stack.layers, @stack.patterns, is_anything_gone, @timing.settle)
  Clock.monotonic() + time
}

fn Watcher.refresh(edit self, view: View, recheck: Recheck = :nothing) {
  proved require are_distinct(view.plan.order)
  claim keep_baselines(@stack.layers, old @stack.layers)
  claim if has_distinct_names(old @stack.layers) { has_distinct_names(@stack.layers) }

  match recheck {
    :nothing => {}
    :problems => @stack.mark_problems_stale()
    :everything => @stack.mark_all_stale()
  }

  @stack.refresh(edit @watches, :wait_for_close, view.plan)
}

// Nothing is heard from a polled folder, a network disk or a large file that's being copied, so a
// last scan has to confirm the quiet. Returns false if it finds something new.
fn Watcher.confirm_quiet(edit self, view: View, recheck: Recheck) -> Bool {
  proved require carry_on_from(@stack.layers, view.seen), are_distinct(view.plan.order)
  claim has_distinct_names(@stack.layers) and keep_baselines(@stack.layers, old @stack.layers)

  @refresh(view, recheck)
  if @has_discoveries() { return false }
  @confirm_arrivals(view)  // This may scan again.
  not @has_discoveries()
}

// A file that's coming into view may have been read long ago, and nothing is heard of a save
// through a hard link outside the layers. Reading takes time, so a confirmation comes last.
fn Watcher.confirm_arrivals(edit self, view: View) {
  proved require carry_on_from(@stack.layers, view.seen), are_distinct(view.plan.order)
  claim has_distinct_names(@stack.layers) and keep_baselines(@stack.layers, old @stack.layers)

  if @stack.confirm(view.arrivals(@stack.layers, @stack.patterns)) { return }
  @refresh(view)
  _ = @stack.confirm(view.arrivals(@stack.layers, @stack.patterns))
}

// Whether the last refresh found something that counts, and that Linux hasn't announced since.
fn Watcher.has_discoveries(self) -> Bool {
  @stack.discoveries().any(discovery => match discovery {
    :path(layer, path) => not @stays_open(layer, path)
    :restore | :new_plan => true
  })
}

fn Watcher.wait(edit self, deadline: MonotonicTime) -> Heard {
  if @stack.has_backlog() and Clock.monotonic() < deadline { return :ignored_work }
  @take_notices(deadline)
}

// Returns whether any of them count for the waits.
fn Watcher.gather_notices(edit self) -> Bool {
  scan_at = Clock.monotonic() + gathering_time
  var is_busy = false
  loop {
    match @take_notices(scan_at) {
      :nothing => return is_busy
      :ignored_work => {}
      :change => is_busy = true
    }
  }
}

fn Watcher.take_notices(edit self, deadline: MonotonicTime) -> Heard {
  loop {
    notices = @watches.next(deadline)
    if notices.is_empty() { return :nothing }
    for notice in notices { @stack.note(notice) }
    if notices.any(notice => notice.counts(@stack.patterns) and not @is_noise(notice)) {
      return :change
    }

    if not notices.all(notice => @is_noise(notice)) { return :ignored_work }
  }
}

fn Watcher.is_noise(self, notice: Notice) -> Bool {
  notice is :path(layer, path, _, :written) and @stays_open(layer, path)
}

// A file that stays open, such as a log, puts off only the first report. If it has since been
// closed and read, a write starts a new save, which a scan has to find before the report.
fn Watcher.stays_open(self, layer: Str, path: Str) -> Bool {
  @troubles.has(:in_layer(layer, path, :being_written)) and @stack.is_being_written(layer, path)
}

fn Watcher.warn_of_new_troubles(edit self) {
  @troubles = Set.of(@stack.troubles())
  said = replace(edit @warnings, Set.of(@stack.troubles_to_warn_of().map(wording.trouble)))
  for warning in @warnings.difference(said) { output.warn(warning) }
}
