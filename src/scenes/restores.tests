// A job that deletes layers and copies them back reports only their differences.
import file_details
import io
import random
import tasks
import server/scenarios { main_host }
import ./helpers/busywork { busy_patterns }
import ./helpers/machine {
  Medium, copy_large_file, fill, finish, lock, place, run_out_of_watches, save, unlock,
  write_unannounced,
}
import ./helpers/session { old_removed, watch_three_layers, watch_two_layers }

test "a folder that's deleted and slowly copied back is no reload" with scenarios {
  watch_three_layers(session => {
    news = session.after(() => {
      io.remove_tree("base/kits")
      for _ in 0..10 {
        save("base/kits/home", "red")
        _ = tasks.sleep(100ms)
      }

      save("base/kits/away", "white")
    })

    expect news == ""
  })
}

test "a copy that ends within --max-wait is no reload, even if reading it takes longer"
    with scenarios {
  watch_three_layers("--max-wait 2s", session => {
    io.remove_tree("base/kits")
    save("base/kits/home", "red")
    main_host().set_disk_fault(:stalled("base/kits/home"))
    _ = tasks.sleep(100ms)
    save("base/kits/away", "white")

    expect session.news(3s) == ""
    main_host().set_disk_fault(:ok)
    expect session.news() == ""
  })
}

test "copying a large file back isn't taken for a pause" with scenarios {
  watch_three_layers(session => {
    news = session.after(() => {
      io.remove("base/kits/home")
      io.remove("base/kits/away")
      copy_large_file("base/kits/home", "red", 10)
      save("base/kits/away", "white")
    })

    expect news == ""
  })
}

fn Medium.empty_base(self) {
  if self is :network {
    main_host().edit_disk(disk => disk.files.retain((path, _) => not path.starts_with("base/")))
  } else {
    io.remove_tree("base")
  }
}

fn Medium.copy_in(self, path: Str, contents: Str, tenths: Size) {
  if self is :network {
    write_unannounced(path, contents)
  } else {
    io.make_folders(place(path.cut_last('/').0))
    copy_large_file(path, contents, tenths)
  }
}

// How a layer is copied back. It never pauses for --settle, and ends within --max-wait.
data Copying {
  medium: Medium,
  start_ms: Int where 0 <= it <= 1000,
  files: [CopiedFile; 6],
  slow_file: Int where 0 <= it < 6,
  reading_tenths: u8,
}

// Opening the file adds a few milliseconds to the pause before it.
data CopiedFile { pause_ms: Int where 0 <= it <= 190, copying_tenths: Int where 0 <= it <= 6 }

const copied_files: List<Text> = ["a", "kits/away", "kits/home", "kits/old/home", "movie", "z"]

fn expect_only_its_difference(copying: Copying) {
  rescan = if copying.medium is :network { "1s" } else { "1h" }
  watch_three_layers("--max-wait 6s --rescan {rescan}", session => {
    if copying.medium is :out_of_watches { run_out_of_watches() }
    for path in copied_files { save("base/{path}", "same") }
    _ = session.news(3s + Duration.from_ms(copying.start_ms))
    copying.medium.empty_base()
    for at, file in copying.files {
      path = "base/{copied_files[at]}"
      _ = tasks.sleep(Duration.from_ms(file.pause_ms))
      copying.medium.copy_in(
        path,
        if path == "base/z" { "new" } else { "same" },
        file.copying_tenths,
      )
      if at == copying.slow_file { main_host().set_disk_fault(:stalled(path)) }
    }

    _ = tasks.sleep(100ms * Int(copying.reading_tenths))
    main_host().set_disk_fault(:ok)
    expect session.news(5s) == "changed z from base\nreload 1 file\n"
  })
}

test "a layer that's copied back reports only its difference, whatever the timing" (
  copying: Copying,
) with scenarios {
  expect_only_its_difference(copying)
}

test "a scan that lands in an unannounced copy waits for the rest" with scenarios {
  expect_only_its_difference(Copying {
    medium: each(Medium.out_of_watches, Medium.network),
    start_ms: each(0, 500),
    files: [CopiedFile { pause_ms: 190, copying_tenths: 0 }; 6],
    slow_file: 0,
    reading_tenths: 0,
  })
}

test "work in an ignored folder keeps a layer that's being replaced from being reported"
    with scenarios {
  is_polled = each(false, true)
  watch_two_layers("ignore .git/", session => {
    if is_polled { run_out_of_watches() }
    io.remove_tree("season")
    for object in 0..40 {
      save("season/.git/{object}", "blob")
      _ = tasks.sleep(50ms)
    }

    save("season/kits/home.png", "stripes")
    expect session.news(5s) == ""
  })
}

test "a layer is no reload if its ignored files are slow to delete and to copy back"
    with scenarios {
  objects = List.filled_by(20, number => "season/.git/{number}")
  watch_two_layers("ignore .git/", session => {
    for object in objects { save(object, "blob") }
    save("base/ball", "gold")
    save("season/.wh.ball", "")
    _ = session.news()

    io.remove_tree("season/kits")
    for object in objects {
      io.remove(place(object))
      _ = tasks.sleep(190ms)
    }

    io.remove_tree("season")
    save("season/kits/home.png", "stripes")
    io.make_folders("season/.git")
    copy_large_file("season/.git/pack", "blobs", 20, bytes_per_tenth: 120_000)
    save("season/.wh.ball", "")
    expect session.news(5s) == ""
  })
}

test "an ignored movie that's being copied isn't taken for a log" with scenarios {
  bytes = each(60_000, 200_000)
  watch_two_layers("ignore *.mov", session => {
    io.remove_tree("season")
    io.make_folders("season")
    movie = io.open_to_write("season/take.mov")
    for _ in 0..20 {
      movie.add(".".repeat(bytes))
      _ = tasks.sleep(50ms)
    }

    movie.close()
    save("season/kits/home.png", "stripes")
    expect session.news(5s) == ""
  })
}

// This is long enough to be taken for a pause after two steps, but not after one.
const step_time = 150ms

fn for_slowly(count: Size, step: fn(Int) fails io.Error) {
  for number in 0..count {
    step(number)
    _ = tasks.sleep(step_time)
  }
}

fn fill_git(layer: Str) {
  for_slowly(4, number => save("{layer}/.git/{number}", "draft"))
}

fn empty_git(layer: Str) {
  for_slowly(4, number => io.remove(place("{layer}/.git/{number}")))
}

test "two layers that are restored together are no reload" with scenarios {
  layers = each(["base", "season"], ["season", "base"])
  watch_two_layers("ignore .git/", ["base/ball.png"], session => {
    for layer in layers { fill_git(layer) }
    for layer in layers {
      empty_git(layer)
      io.remove_tree(place(layer))
    }

    for layer in layers {
      fill_git(layer)
      save("{layer}/kits/home.png", if layer == "base" { "red" } else { "stripes" })
      if layer == "base" { save("base/ball.png", "draft") }
    }

    expect session.news(5s) == ""
  })
}

test "a layer that's restored into a folder that its log kept is no reload" with scenarios {
  watch_two_layers(busy_patterns, session => {
    fill_git("season")
    io.remove_tree("season/kits")
    save("season/game.log", "busy\n")
    empty_git("season")
    fill_git("season")
    save("season/kits/home.png", "stripes")
    expect session.news(5s) == ""
  })
}

// What each layer is made of. Only the first two are in the game.
type Piece = kits | ball | git | cache_of_links | movie

fn Piece.copy_to(self, layer: Str) {
  match self {
    :kits => save("{layer}/kits/home.png", if layer == "base" { "red" } else { "stripes" })
    :ball => save(if layer == "base" { "base/ball" } else { "season/.wh.ball" }, "gold")
    :git => for_slowly(4, number => {
      io.make_folders(place("{layer}/.git/objects"), durable: false)
      finish(io.open_to_write(place("{layer}/.git/objects/{number}")), :red)
    })
    :cache_of_links => for_slowly(4, number => {
      io.make_folders(place("{layer}/cache"), durable: false)
      io.remove(place("{layer}/cache/{number}"))
      file_details.make_symlink("elsewhere", place("{layer}/cache/{number}"))
    })
    :movie => {
      fill(io.open_to_write(place("{layer}/take.mov")), "")  // cp empties a file that's there.
      copy_large_file("{layer}/take.mov", ".".repeat(720_000), 5, bytes_per_tenth: 120_000)
    }
  }
}

fn Piece.delete_from(self, layer: Str) {
  match self {
    :kits => io.remove_tree(place("{layer}/kits"))
    :ball => io.remove(if layer == "base" { "base/ball" } else { "season/.wh.ball" })
    :git => for_slowly(4, number => io.remove(place("{layer}/.git/objects/{number}")))
    :cache_of_links => for_slowly(4, number => io.remove(place("{layer}/cache/{number}")))
    :movie => io.remove(place("{layer}/take.mov"))
  }
}

// How much of a layer a job deletes. Whatever it leaves, it copies over.
type Deletion = whole_folder | contents | game_files

// A job that never pauses for --settle.
data Restoring {
  base: Deletion,
  season: Deletion,
  has_difference: Bool,
  is_polled: Bool,
  is_another_users: Bool,
}

// The order in which a job goes through the layers, and through the pieces of each.
type Turns = List<(Text, List<Piece>)>

fn shuffled_turns(edit rng: random.Rng) -> Turns {
  var turns: Turns = [("base", copy Piece.all), ("season", copy Piece.all)]
  rng.shuffle(edit turns)
  for edit turn in turns { rng.shuffle(edit turn.1) }
  turns
}

// Another user's `cp -a` keeps each folder private until it's full, so the watcher can't see that.
fn Restoring.make_folder(self, folder: Str) {
  if io.exists(place(folder)) { return }
  io.make_folders(place(folder), durable: false)
  if not @is_another_users { return }
  lock(folder)
  _ = tasks.sleep(1s)
  unlock(folder)
}

fn Restoring.delete(self, turns: Turns) {
  for (layer, pieces) in turns {
    deletion = if layer == "base" { @base } else { @season }
    for piece in pieces {
      if deletion is not :game_files or piece is :kits | :ball { piece.delete_from(layer) }
    }

    if layer == "season" and @has_difference { io.remove("season/old.png") }
    if deletion is :whole_folder { io.remove_tree(place(layer)) }
  }
}

fn Restoring.copy_back(self, turns: Turns) {
  for (layer, pieces) in turns {
    @make_folder(layer)
    for piece in pieces {
      if piece is :kits { @make_folder("{layer}/kits") }
      if piece is :git { @make_folder("{layer}/.git") }
      piece.copy_to(layer)
    }
  }
}

fn expect_only_the_restores_difference(job: Restoring, deleting: Turns, copying: Turns) {
  watch_two_layers("ignore .git/\nignore cache/\nignore *.mov", session => {
    for layer in ["base", "season"] {
      for piece in Piece.all { piece.copy_to(layer) }
    }

    if job.has_difference { save("season/old.png", "draft") }
    _ = session.news(3s)
    if job.is_polled { run_out_of_watches() }
    job.delete(deleting)
    job.copy_back(copying)
    expect session.news(1s) == if job.has_difference { old_removed } else { "" }
    expect session.news(3s) == ""
  })
}

test "restored layers report only their difference, whoever's they are and whatever is ignored" (
  job: Restoring,
  seed: u16,
) with scenarios {
  var rng = random.new(seed)
  deleting = shuffled_turns(edit rng)
  expect_only_the_restores_difference(job, deleting, shuffled_turns(edit rng))
}

// Another user deletes the season's game files and all of base, and copies the season back first.
// No new folder can be watched, so a poll may be the first to find that a private one can be read,
// and may find nothing new in it yet. The opening up alone has to count as work.
test "a poll that finds a private folder opened up isn't taken for a pause" with scenarios {
  job = Restoring {
    base: :whole_folder,
    season: :game_files,
    has_difference: false,
    is_polled: true,
    is_another_users: true,
  }

  expect_only_the_restores_difference(
    job,
    deleting: [("season", [:kits, :ball]), ("base", [:kits, :cache_of_links, :ball, :movie, :git])],
    copying: [
      ("season", [:ball, :movie, :cache_of_links, :kits, :git]),
      ("base", [:cache_of_links, :git, :kits, :ball, :movie]),
    ],
  )
}
