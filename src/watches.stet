// The inotify watches, and what each of them is for. They share one queue, so that a move from one
// layer to another is seen as a whole.
import io
import system { FsError }
import tasks
import unix { ChangeKind, Watcher }
import ./names

pub type Subject =
  | folder(layer: Text, path: Text)  // the entries of a folder in a layer

// Something that has to be looked at again.
pub type Notice = path(layer: Text, path: Text, kind: ChangeKind) | events_lost

pub type Watches {
  watcher: Watcher,
  // Linux has one watch for each folder, however many subjects it serves.
  subjects: Map<Int, List<Subject>>,
  ids: Map<Subject, Int>,
}

pub fn Watches.open() -> Watches {
  match Watch.open() {
    :ok(watcher) => Watches { watcher, subjects: Map(), ids: Map() }
    :failed(reason) => fail io.error("inotify", reason)
  }
}

// Watches the folder that's at `place` now, in place of any that the subject had before.
pub fn Watches.watch_folder(edit self, subject: Subject, place: Path) {
  id = @add(place)
  if @ids.get(subject) == id { return }
  @forget(subject)
  @ids[subject] = id
  @subjects.get_or_insert(id, []).push(subject)
}

fn Watches.add(self, folder: Path) -> Int {
  match Watch.add(@watcher, folder) {
    :ok(id) => id
    :failed(reason) => fail reason
  }
}

pub fn Watches.retain(edit self, is_wanted: fn(Subject) -> Bool) {
  unwanted = @ids.filter_map((subject, _) => if is_wanted(subject) { none } else { some(subject) })
  for subject in unwanted { @forget(subject) }
}

fn Watches.forget(edit self, subject: Subject) {
  id = @ids.swap_remove(subject) else return
  @subjects[id].retain(other => other != subject)
  if @subjects[id].is_empty() {
    @subjects.swap_remove(id)
    _ = Watch.remove(@watcher, id)  // This fails if the watch has already gone with its folder.
  }
}

// Waits for notices, and returns an empty list if there are none by the deadline.
pub fn Watches.next(self, deadline: MonotonicTime) -> List<Notice> {
  var notices = List<Notice>()
  while notices.is_empty() and Clock.monotonic() < deadline {
    match tasks.limit_waits(deadline - Clock.monotonic(), () => Watch.read(@watcher)) {
      :ok(changes) => for change in changes { notices.append(@notices_of(change)) }
      :timed_out | :canceled => break
      :failed(reason) => fail io.error("inotify", reason)
      :malformed => fail io.error("inotify", :other)
    }
  }

  notices
}

fn Watches.notices_of(self, change: unix.Change) -> List<Notice> {
  if change.kind is :events_lost { return [:events_lost] }
  subjects = @subjects.get(change.id) else return []
  name = system.decode_file_name(change.name)
  subjects.map(subject => match subject {
    :folder(layer, path) =>
      Notice.path(layer, if name.is_empty() { path } else { names.join(path, name) }, change.kind)
  })
}
