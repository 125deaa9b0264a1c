// Drawn edits of the layers, and what the model expects of them.
import file_details
import io
import tasks
import /src/audit { Audit, Snapshot }
import /src/model { Color, Level, Spot, Tree }
import ./busywork { is_busywork }
import ./machine { fill, finish, place, save, short_pause }

pub type Action =
  | replace(Level, Spot, Color)
  | overwrite(nth_file: u8, Color)
  | start_saving(nth_file: u8)
  | start_new(Level, Spot)
  | finish_saving(Color)
  | link(nth_file: u8, Level, Spot)
  | move(nth_file: u8, Level, Spot)
  | remove_file(nth_file: u8)
  | remove(Level, Spot)
  | swap_folders(Level, Level)
  | swap_lines(Level, Level)
  | pause

pub type Actions = List<Action> where it.size <= 6
pub type Rounds = List<Actions> where it.size <= 12

// The people who change the files, and the saves that they haven't finished.
pub data Studio {
  order: List<Text> = ["base", "season", "patch"],
  patterns: List<Text> = [],
  open_files: List<io.File> = [],
}

pub fn Studio.act(edit self, action: Action) {
  match action {
    :replace(level, spot, color) => {
      save("spare", color.name)
      move_spare_to(level, spot)
    }
    :overwrite(nth, color) => finish(@open(nth) else return, color)
    :start_saving(nth) => @leave_half_saved(@open(nth) else return)
    :start_new(level, spot) => @leave_half_saved(io.open_to_write(make_room(level, spot)))
    :finish_saving(color) => finish(@open_files.pop() else return, color)
    :link(nth, level, spot) => {
      file_details.make_hard_link(place(@file(nth) else return), "spare")
      move_spare_to(level, spot)
    }
    :move(nth, level, spot) => {
      io.rename(place(@file(nth) else return), "spare")
      move_spare_to(level, spot)
    }
    :remove_file(nth) => io.remove(place(@file(nth) else return))
    :remove(level, spot) => _ = make_room(level, spot)
    :swap_folders(one, other) => _ = io.swap(place(one.name), place(other.name))
    :swap_lines(one, other) => {
      @order.swap(Int(one), Int(other))
      @save_stack()
    }
    :pause => _ = tasks.sleep(short_pause)
  }
}

pub fn Studio.save_stack(self) { save("stack", (@order + @patterns).join("\n")) }

pub fn Studio.snapshot(self) -> Snapshot {
  @order.map(layer => {
    var tree: Tree = Map()
    for entry in io.walk(place(layer), _ => true) {
      tree[entry.name] = if entry.stat.kind is :file { io.read_text(entry.path) } else { none }
    }

    (layer, tree)
  })
}

// Starts from the game as it is now.
pub fn Studio.audit(self) -> Audit { Audit(@snapshot(), @patterns) }

// `news` has to be the one batch that the model expects for the edits since the last check.
pub fn Studio.check(self, edit expected: Audit, news: Str) {
  expected.check(news.lines().map(line => "{line}"), @snapshot(), @patterns)
}

// A file doesn't stand in for a folder of the same name, nor the reverse.
pub fn has_lost_anything(reported: Snapshot, now: Snapshot, patterns: [Text]) -> Bool {
  trees = Map.of_pairs(now)
  reported.any(((layer, tree)) => model.without_ignored(tree, patterns).any((path, before) => {
    after = trees[layer].get(path) else return true
    (before is none) != (after is none)
  }))
}

fn Studio.file(self, nth: u8) -> Text? {
  files = @snapshot()
    .flat_map(((layer, tree)) => {
      tree.filter_map((path, contents) => contents.map(_ => "{layer}/{path}"))
    })
    .filter(path => not is_busywork(path))

  if files.is_empty() { none } else { files[Int(nth) % files.size] }
}

// Returns none if there are no files, or somebody else is saving this one.
fn Studio.open(self, nth: u8) -> io.File? {
  path = place(try @file(nth))
  if io.read_text(path) == audit.half_saved { return none }

  // The watcher gets to see a link before it's written through. One that comes and goes unseen is
  // left to the rescan, which has its own test.
  if (try file_details.metadata(path, false)).links > 1 { _ = tasks.sleep(short_pause) }
  io.open_to_write(path)
}

fn Studio.leave_half_saved(edit self, take file: io.File) {
  fill(file, audit.half_saved)
  @open_files.push(file)
}

// Moves the file called spare into a layer, in place of whatever is in the way.
fn move_spare_to(level: Level, spot: Spot) { io.rename("spare", make_room(level, spot)) }

fn make_room(level: Level, spot: Spot) -> Path {
  path = "{level.name}/{spot.path}"
  for at in 0..path.size {
    if path[at] == '/' and io.stat(place(path[..at]))?.kind is not some(:folder) {
      io.remove(place(path[..at]))
      io.make_folders(place(path[..at]))
    }
  }

  io.remove_tree(place(path))
  place(path)
}
