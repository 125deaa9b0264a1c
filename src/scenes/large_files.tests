// The folders have to be quiet for longer while a large file is missing.
import io
import tasks
import server/scenarios
import /src/audit { Snapshot }
import /src/model { Rule }
import /src/output { Format }
import /src/watcher { Timing }
import ./helpers/machine { save }
import ./helpers/session { Session, watch_three_layers_by }
import ./helpers/studio { Rounds, Studio, has_lost_anything }

// In these tests a file that holds "green" or "stripes" is large, and one that holds "blue" isn't.
// test/movies.py has the real sizes.
const large_file_bytes = 5

fn watch_small_movies(
  settle: Duration = 200ms,
  max_wait: Duration = 30s,
  format: Format = :words,
  scene: fn(edit Session) fails io.Error,
) {
  timing = Timing { settle, max_wait, rescan: 1h, large_file_bytes }
  watch_three_layers_by(
    () => run_with(timing, format),
    if format is :json { "--json" } else { "" },
    scene,
  )
}

fn run_with(timing: Timing, format: Format) -> u8 {
  watcher.run("stack", timing, format) catch _ { return 1 }
  0
}

test "--max-wait ends the wait for a large file" with scenarios {
  watch_small_movies(max_wait: 1s, session => {
    io.remove("base/kits/away")
    expect session.news(900ms) == ""
    expect session.news(200ms) == "removed kits/away, was base\nreload 1 file\n"
  })
}

test "a layer that leaves the stack isn't waited for, even if it's deleted" with scenarios {
  is_deleted = each(true, false)
  watch_small_movies(session => {
    expect session.after(() => if is_deleted { io.remove_tree("season") }) == ""
    expect session.after(() => save("stack", "base\npatch"))
      == "order base < patch\nuncovered kits/home from base, was season\nreload 1 file\n"
  })
}

test "a large file is waited for if its layer leaves the stack and comes straight back"
    with scenarios {
  watch_small_movies(session => {
    save("stack", "base\npatch")
    _ = tasks.sleep(100ms)
    io.remove_tree("season")
    save("stack", "base\nseason\npatch")
    expect session.news(2s) == ""
    save("season/kits/home", "stripes")
    expect session.news(5s) == ""
  })
}

test "a new pattern ends the wait for a large file that it ignores" with scenarios {
  watch_small_movies(session => {
    expect session.after(() => io.remove("base/kits/away")) == ""
    expect session.after(() => save("stack", "base\nseason\npatch\nignore away"))
      == "removed kits/away, was base, ignored by away\nreload 1 file\n"
  })
}

test "deleting an ignored movie isn't taken for the end of a restore" with scenarios {
  watch_small_movies(session => {
    save("stack", "base\nseason\npatch\nignore *.mov")
    save("patch/take.mov", "a long reel")
    expect session.news() == ""
    io.remove("patch/ball")
    io.remove("patch/take.mov")
    expect session.news(2s) == ""
    save("patch/take.mov", "a long reel")
    save("patch/ball", "gold")
    expect session.news(5s) == ""
  })
}

fn has_lost_a_large_file(reported: Snapshot, now: Snapshot, patterns: [Text]) -> Bool {
  trees = Map.of_pairs(now)
  do_ignored_files_count = has_lost_anything(reported, now, patterns)
  reported.any(((layer, tree)) => tree.any((path, contents) => {
    contents is some(text)
      and not path.contains(".wh.")
      and (do_ignored_files_count or model.ignored_by(patterns, path, false) is none)
      and text.size >= large_file_bytes
      and trees[layer].get(path) is not some(some(_))
  }))
}

test "a job may pause for 3 s while a large file is gone, and otherwise for --settle" (
  rounds: Rounds,
  is_patient: Bool,
  rule: Rule?,
) with scenarios {
  settle = if is_patient { 4s } else { 500ms }
  watch_small_movies(settle, 1h, :json, session => {
    var studio = Studio {}
    if rule is some(drawn) {
      studio.patterns = [drawn.line, "keep /step", "ignore *.mov"]
      for layer in studio.order { save("{layer}/take.mov", "green") }
      studio.save_stack()
      _ = session.news(5s)
    }

    var expected = studio.audit(), step = 0
    for actions in rounds {
      reported = studio.snapshot()
      for action in actions {
        studio.act(action)

        // This starts the wait, and gives it a report to end with, even if the action did nothing.
        step += 1
        save("patch/step", "{step}")
        is_gone = has_lost_a_large_file(reported, studio.snapshot(), studio.patterns)
        wait = if is_gone { max(settle, 3s) } else { settle }
        expect session.news(wait - 300ms) == ""
      }

      studio.check(edit expected, session.news(600ms))
    }
  })
}
