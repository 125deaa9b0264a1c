import system { FileTime }
import ./layer { Inode }

fn stamp(size: Int, ms: Int, number: Int = 1) -> Stamp {
  Stamp { inode: Inode { device: 1, number }, size, changed: FileTime.from_nanos(ms * 1_000_000) }
}

test "a log grows by less than 1,000,000 bytes a second" {
  expect looks_like_logging(stamp(5, 0), stamp(5 + 999_999, 1000))
  expect not looks_like_logging(stamp(5, 0), stamp(5 + 1_000_000, 1000))
}

test "a few lines are a log's even if the clock stands still or goes back" {
  ms = each(1000, 1001, 0)
  expect looks_like_logging(stamp(0, 1000), stamp(19_999, ms))
  expect not looks_like_logging(stamp(0, 1000), stamp(20_000, ms))
}

test "a file that's rewritten or replaced is no log" {
  after = each(stamp(5, 1000), stamp(0, 1000), stamp(6, 1000, number: 2))
  expect not looks_like_logging(stamp(5, 0), after)
}

test "a time that's far off doesn't make growth overflow" {
  far_off = FileTime.from_seconds(Int.max_value())
  expect looks_like_logging(stamp(0, 0), Stamp { ..stamp(5, 0), changed: far_off })
}
