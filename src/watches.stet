// The inotify watches, and what each of them is for. They share one queue, so that a move from one
// layer to another is seen as a whole.
import file_details
import io
import system { FsError }
import tasks
import unix { ChangeKind, Watcher }
import ./names
import ./patterns { Kind, Patterns }

pub type Subject =
  | folder(layer: Text, path: Text)  // the entries of a folder in a layer
  | layer(name: Text)                // which folder a layer's name leads to
  | stack_file

// Something that has to be looked at again.
pub type Notice =
  | path(layer: Text, path: Text, kind: Kind, change: ChangeKind)
  | stack_file(ChangeKind)
  | events_lost

// Whether this counts for the waits by itself. If it doesn't, what a scan then finds still may.
pub fn Notice.counts(self, patterns: Patterns) -> Bool {
  claim if self is :path(_, path, kind, _) { result == (patterns.ignored_by(path, kind) is none) }

  // No pattern can quiet the stack file or a layer's own folder, and only a pattern quiets
  // anything.
  claim if self is :stack_file(_) | :path(_, "", _, _) or patterns.lines.is_empty() { result }

  match self {
    :path(_, path, kind, _) => not patterns.ignores(path, kind)
    :stack_file(_) => true
    :events_lost => patterns.lines.is_empty()  // Ignored files alone can fill the queue.
  }
}

// A subject's interest in a watched folder: in one name there, or else in all of them.
data Interest { id: Int, subject: Subject, name: Text? = none }

pub type Watches {
  watcher: Watcher,
  // Linux has one watch for each folder, however many subjects it serves.
  by_id: Map<Int, List<Interest>>,
  by_subject: Map<Subject, List<Interest>>,
}

// Linux gives up on a path after following this many links.
pub const max_links = 40

pub fn Watches.open() -> Watches {
  match Watch.open() {
    :ok(watcher) => Watches { watcher, by_id: Map(), by_subject: Map() }
    :failed(reason) => fail io.error("inotify", reason)
  }
}

// Watches the folder that's at `place` now. Returns the reason if it can't.
pub fn Watches.watch_folder(edit self, subject: Subject, place: Path) -> FsError? {
  id = @add(place) catch reason { return reason }
  @set(subject, [Interest { id, subject }])
  none
}

// Watches each name on the way to `place`, through any links, as far as the way exists. A watch
// stays with its folder and not with a path, so only this shows that the path leads somewhere new.
// Returns the reason if a part of the way can't be watched.
pub fn Watches.watch_way(edit self, subject: Subject, place: Path) -> FsError? {
  var interests = List<Interest>(), failure: FsError? = none
  var folder: Text = ".", ahead = List<Text>(), links = 0
  turn_toward(place.display(), edit folder, edit ahead)
  while links <= max_links and ahead.pop() is some(name) {
    interests.push(Interest { id: @add(system.any_path(folder)), subject, name }) catch reason {
      if reason is :missing | :not_folder { break }
      failure = reason
    }

    next = "{folder.trim_suffix("/")}/{name}"
    target = file_details.link_target(system.any_path(next)) catch _ {
      folder = next  // It's no link. If it's missing or can't be read, watching it will say so.
      continue
    }

    links += 1
    turn_toward(system.decode_file_name(target), edit folder, edit ahead)
  }

  @set(subject, interests)
  failure
}

// Makes `path` the next part of a way that has reached `folder`. `ahead` has its next name last.
fn turn_toward(path: Str, edit folder: Text, edit ahead: List<Text>) {
  if path.starts_with("/") { folder = "/" }
  for name in reverse path.split('/').list() {
    if name is not "" | "." { ahead.push(name) }
  }
}

fn Watches.add(self, folder: Path) -> Int {
  match Watch.add(@watcher, folder) {
    :ok(id) => id
    :failed(reason) => fail reason
  }
}

pub fn Watches.retain(edit self, is_wanted: fn(Subject) -> Bool) {
  unwanted =
    @by_subject.filter_map((subject, _) => if is_wanted(subject) { none } else { some(subject) })
  for subject in unwanted { @set(subject, []) }
}

// Replaces a subject's interests, and ends the watches that nobody is interested in any more.
fn Watches.set(edit self, subject: Subject, take interests: List<Interest>) {
  former = @by_subject.swap_remove(subject) else []
  for interest in former {
    @by_id[interest.id].retain(other => other.subject != subject)
  }

  for interest in interests { @by_id.get_or_insert(interest.id, []).push(interest) }
  if not interests.is_empty() { @by_subject[subject] = interests }

  for interest in former {
    if @by_id.get(interest.id) is some([]) {
      @by_id.swap_remove(interest.id)
      _ = Watch.remove(@watcher, interest.id)  // This fails if the watch has gone with its folder.
    }
  }
}

// Waits for notices, and returns an empty list if there are none by the deadline.
pub fn Watches.next(self, deadline: MonotonicTime) -> List<Notice> {
  var notices = List<Notice>()
  while notices.is_empty() and Clock.monotonic() < deadline {
    match tasks.limit_waits(deadline - Clock.monotonic(), () => Watch.read(@watcher)) {
      :ok(changes) => for change in changes { notices.append(@notices_of(change)) }
      :timed_out | :canceled => break
      :failed(reason) => fail io.error("inotify", reason)
      :malformed => fail io.error("inotify", :other)
    }
  }

  notices
}

fn Watches.notices_of(self, change: unix.Change) -> List<Notice> {
  if change.kind is :events_lost { return [:events_lost] }
  interests = @by_id.get(change.id) else return []
  name = system.decode_file_name(change.name)
  interests.filter_map(interest => interest.notice(name, change))
}

// An empty name means that the change is to the watched folder itself.
fn Interest.notice(self, name: Str, change: unix.Change) -> Notice? {
  if @name is some(wanted) and name != wanted and not name.is_empty() { return none }
  kind: Kind = if change.is_folder { :folder } else { :file }
  match @subject {
    :folder(layer, path) if name.is_empty() => :path(layer, path, :folder, change.kind)
    :folder(layer, path) => :path(layer, names.join(path, name), kind, change.kind)
    :layer(layer) => :path(layer, "", :folder, change.kind)
    :stack_file => :stack_file(change.kind)
  }
}
