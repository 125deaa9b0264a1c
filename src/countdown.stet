// The time until the next report. It comes when the folders have been quiet for long enough, or
// when --max-wait has passed since the first change that counts.

// While only ignored files are busy, an empty batch catches up with them this often, so that the
// next report doesn't have to.
const catching_up_time = 200ms

// What ended a wait. Ignored work has to be scanned too, since it may be a save through a hard
// link.
pub type Heard = nothing | ignored_work | change

// What the next scan is for.
pub type Stage =
  | busy         // to keep up with the notices
  | seems_quiet  // to confirm the quiet, and the report follows unless it finds something new
  | overdue      // to get all that was done by --max-wait, and the report follows whatever it finds

// What a scan that may be the last looks at, besides what Linux has announced.
pub type Recheck = nothing | problems | everything

pub type Countdown {
  max_wait: Duration,
  quiet_at: MonotonicTime,
  overdue_at: MonotonicTime,
  // Ignored work began this countdown, and nothing has counted since.
  is_all_ignored: Bool,
  needs_rescan: Bool,
}

// `heard` is what ended the wait after the last report. It's nothing for a retry or a rescan.
pub fn Countdown.new(
  now: MonotonicTime,
  max_wait: Duration,
  heard: Heard,
  is_rescan: Bool,
) -> Countdown {
  Countdown {
    max_wait,
    quiet_at: now + catching_up_time,
    overdue_at: now + max_wait,
    is_all_ignored: heard is :ignored_work,
    needs_rescan: is_rescan,
  }
}

// Ignored work doesn't start the clock for --max-wait.
pub fn Countdown.start_round(edit self, now: MonotonicTime) {
  if @is_all_ignored { @overdue_at = now + @max_wait }
}

// `heard` is what has come since the last scan.
pub fn Countdown.stage(self, now: MonotonicTime, heard: Heard) -> Stage {
  if now >= @overdue_at { :overdue } else if heard is :nothing { :seems_quiet } else { :busy }
}

pub fn Countdown.recheck(self) -> Recheck {
  if @needs_rescan { :everything } else if @is_all_ignored { :nothing } else { :problems }
}

// Something has counted, so the folders have to stay quiet until this time.
pub fn Countdown.put_off(edit self, quiet_at: MonotonicTime) {
  @is_all_ignored = false
  @quiet_at = quiet_at
}

pub fn Countdown.end_rescan(edit self) { @needs_rescan = false }

pub fn Countdown.deadline(self) -> MonotonicTime { min(@quiet_at, @overdue_at) }
