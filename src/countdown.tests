test "a change puts the report off, but not past --max-wait" {
  start = Clock.monotonic()
  var countdown = Countdown(start, 2s, :change, is_rescan: false)
  countdown.put_off(start + 1s)
  expect countdown.deadline() == start + 1s
  expect countdown.stage(start + 1s, :nothing) == :seems_quiet
  expect countdown.stage(start + 1s, each(Heard.change, Heard.ignored_work)) == :busy

  countdown.start_round(start + 1s)
  countdown.put_off(start + 3s)
  expect countdown.deadline() == start + 2s
  expect countdown.stage(start + 2s, each(Heard.all)) == :overdue
}

test "the clock for --max-wait starts in the round in which something first counts" {
  start = Clock.monotonic()
  var countdown = Countdown(start, 2s, :ignored_work, is_rescan: false)
  countdown.start_round(start + 5s)
  expect countdown.stage(start + 5s, :ignored_work) == :busy and countdown.recheck() == :nothing

  countdown.put_off(start + 1h)
  countdown.start_round(start + 6s)
  expect countdown.deadline() == start + 7s and countdown.recheck() == :problems
}

test "a rescan looks at everything until it's ended" {
  var countdown = Countdown(Clock.monotonic(), 2s, each(Heard.all), is_rescan: true)
  countdown.put_off(Clock.monotonic())
  expect countdown.recheck() == :everything
  countdown.end_rescan()
  expect countdown.recheck() == :problems
}
