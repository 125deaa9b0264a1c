// Polls and rescans find the changes that Linux doesn't announce.
import file_details
import io
import tasks
import server/scenarios { main_host }
import ./helpers/busywork { Busywork, busy_patterns }
import ./helpers/machine { Medium, run_out_of_watches, save, write_unannounced }
import ./helpers/session { watch_three_layers, watch_two_layers }

test "folders are polled when the system runs out of watches" with scenarios {
  watch_three_layers(session => {
    run_out_of_watches()
    expect session.after(() => save("patch/boots/left/lace", "1"))
      == "added boots/left/lace from patch\nreload 1 file\n"
    save("patch/boots/left/lace", "2")
    expect session.news(2s) == "changed boots/left/lace from patch\nreload 1 file\n"
    expect session.process.stderr()
      == "layerwatch: some folders are polled, since fs.inotify.max_user_watches is too low\n"
  })
}

test "a link to a layer is polled if it can't be watched" with scenarios {
  watch_three_layers(session => {
    _ = session.after(() => {
      save("next/ball", "silver")
      io.make_folders("builds")
      file_details.make_symlink("../patch", "builds/latest")
    })

    run_out_of_watches()
    _ = session.after(() => save("stack", "builds/latest"))
    io.remove("builds/latest")
    file_details.make_symlink("../next", "builds/latest")

    expect session.news(2s) == "changed ball from builds/latest\nreload 1 file\n"
  })
}

test "a rescan finds a change that the system didn't announce" with scenarios {
  watch_three_layers("--rescan 10s", session => {
    write_unannounced("patch/boots", "black")
    expect session.news(5s) == ""
    expect session.news(1m) == "added boots from patch\nreload 1 file\n"
  })
}

test "a rescan isn't repeated for a change that's announced while it runs" with scenarios {
  watch_three_layers("--rescan 10s", session => {
    main_host().set_disk_fault(:stalled("base/kits/away"))
    expect session.news(11s) == ""
    save("patch/ball", "silver")

    // The rescan has passed base/kits, so only another would see this.
    write_unannounced("base/kits/third", "pink")
    main_host().set_disk_fault(:ok)
    expect session.news(5s) == "changed ball from patch\nreload 1 file\n"
    expect session.news(10s) == "added kits/third from base\nreload 1 file\n"
  })
}

test "an unannounced order that's undone at once isn't reported" with scenarios {
  start = 50ms * each(0..24)
  watch_three_layers("--rescan 1s", session => {
    _ = tasks.sleep(start)
    write_unannounced("stack", "patch\nseason\nbase\n")
    _ = tasks.sleep(150ms)
    write_unannounced("stack", "base\nseason\npatch\n")
    expect session.news(3s) == ""
  })
}

test "a pattern that's undone at once isn't reported, even if it's unannounced" with scenarios {
  start = 50ms * each(0..24)
  watch_two_layers("", options: "--rescan 1s", session => {
    _ = tasks.sleep(start)
    write_unannounced("stack", "base\nseason\nignore *.png")
    _ = tasks.sleep(150ms)
    write_unannounced("stack", "base\nseason")
    expect session.news(3s) == ""
  })
}

test "folders are still polled and rescanned while ignored files are busy" with scenarios {
  medium = each(Medium.out_of_watches, Medium.network)
  options = if medium is :network { "--rescan 1s" } else { "" }
  watch_two_layers(busy_patterns, options: options, session => {
    var work = Busywork { chore: :appending }
    if medium is :out_of_watches { run_out_of_watches() }
    io.make_folders("base/new")
    expect session.news_during(edit work) == ""
    write_unannounced("base/new/ball", "gold")
    expect session.news_during(edit work, 1.5s) == "added new/ball from base\nreload 1 file\n"
  })
}
