// A stack on the disk: its stack file, and the layers that the file names.
import file_details
import io
import system { FsError }
import ./layer { Layer, has_distinct_names }
import ./links { Links }
import ./patterns { Patterns }
import ./plan { Plan }
import ./problems { Problem }
import ./scanner { OpenFiles, Scanner }
import ./stack_file { SameFolder }
import ./watches { Notice, Subject, Watches }
import ./writers { Writers }

pub type Stack {
  pub readonly file: Path,
  pub layers: List<Layer>,
  pub readonly patterns: Patterns = Patterns(),
  // Each layer's scanner, under the layer's name.
  scanners: Map<Text, Scanner>,
  links: Links,
  // The saves of the stack file, under the empty path.
  writers: Writers,
  // Whether the last refresh found a new order or new patterns.
  has_new_plan: Bool = false,
  // Why the stack file's present contents aren't in use.
  rejection: BadStackFile? = none,
  // The layers that have become one folder while they were in use.
  same_folders: List<SameFolder> = [],
  // Why some folder on the way to a layer or to the stack file isn't watched.
  blind_spot: FsError? = none,
}

// The stack file can't be read, or makes no sense.
pub data BadStackFile { message: Text }

fn BadStackFile.new(file: Path, reason: Str) -> BadStackFile {
  BadStackFile { message: "{file.display()}: {reason}" }
}

pub type Trouble =
  | in_layer(layer: Text, path: Text, problem: Problem)
  | order_kept(BadStackFile)
  | same_folder(SameFolder)
  | blind_spot(FsError)

// Something that counts for the waits, and that a refresh found.
pub type Discovery =
  | path(layer: Text, path: Text)  // a change at this path or below it
  | restore                        // work that counts because something is gone
  | new_plan

// Each layer is new, or is one of those before with its touches still to be taken.
pub spec fn keep_baselines(layers: [Layer], before: [Layer]) -> Bool {
  every layer in layers {
    layer.baseline is none or any earlier in before { layer.has_baseline_of(earlier) }
  }
}

pub spec fn are_distinct(order: [Text]) -> Bool {
  every at in 0..order.size {
    every lower in 0..at { order[lower] != order[at] }
  }
}

// Reads the stack file. The layers are empty until they're scanned.
pub fn Stack.open(file: Path) -> Stack {
  claim if succeeds {
    has_distinct_names(result.layers) and keep_baselines(result.layers, [])
  }

  var stack = Stack { file, layers: [], scanners: Map(), links: Links(), writers: Writers() }
  stack.follow(stack.read_plan(:read_now, []))
  stack
}

// A layer that stays in the stack keeps its index, so reordering reads no layer's files again.
fn Stack.follow(edit self, plan: Plan) {
  claim @layers.map(layer => layer.name) == plan.order and keep_baselines(@layers, old @layers)

  var former = replace(edit @layers, [])
  for name in plan.order {
    invariant keep_baselines(@layers, old @layers) and keep_baselines(former, old @layers)

    if former.find_where(layer => layer.name == name) is some(at) {
      @layers.push(former.swap_remove(at))
    } else {
      @layers.push(Layer(name))
      @scanners[name] = Scanner(stack_file.locate(@file, name))
    }
  }

  for dropped in former { @scanners.swap_remove(dropped.name) }
  @patterns = plan.patterns
  for name in plan.order { @scanners[name].set_patterns(plan.patterns) }
}

pub fn Stack.plan(self) -> Plan { Plan(@layers, @patterns) }

// Only the order that's already in use may have one folder twice.
fn Stack.read_plan(self, open_files: OpenFiles, in_use: [Text]) -> Plan {
  bytes = @read_whole(open_files) catch e { fail BadStackFile(@file, "{e.reason}") }
  text = bytes.utf8() else fail BadStackFile(@file, "it isn't UTF-8")
  {
    parsed = stack_file.parse(text)
    if parsed.plan.order != in_use { parsed.refuse_same_folders(@file) }
    parsed.plan
  } catch invalid {
    fail BadStackFile(@file, "{invalid}")
  }
}

fn Stack.read_whole(self, open_files: OpenFiles) -> List<u8> {
  file = file_details.open_regular_file(@file)  // A pipe couldn't be read a second time.
  file.fail_if_changed(() => {
    if open_files is :wait_for_close and @is_being_saved(file) { fail file.error(:busy) }
    file.read_all()
  })
}

fn Stack.is_being_saved(self, file: io.File) -> Bool {
  io.is_open_for_writing(stack_file.without_links(@file))  // It has no answer for a link.
    else @writers.seems_open("", file_details.metadata_of(file).modified.moment())
}

pub fn Stack.scan_names(edit self) {
  for edit layer in @layers { @scanners[layer.name].scan_names(edit layer) }
}

// Remembers to look at something in the next refresh.
pub fn Stack.note(edit self, notice: Notice) {
  match notice {
    :path(name, path, kind, change) => {
      @scanners[name].note(path, kind, change)
      if change is :written | :closed_after_write | :metadata_changed {
        for layer in @layers {
          if layer.name == name { @links.note_write(layer, path) }
        }
      }
    }
    :stack_file(kind) => @writers.note("", kind, Clock.monotonic())  // Every refresh reads it.
    :events_lost => @mark_all_stale()
  }
}

pub fn Stack.note_report(edit self) {
  for layer in @layers { @scanners[layer.name].note_report() }
}

pub fn Stack.mark_all_stale(edit self) {
  for layer in @layers { @scanners[layer.name].mark_stale("") }
}

pub fn Stack.mark_problems_stale(edit self) {
  for layer in @layers { @scanners[layer.name].mark_problems_stale() }
}

pub fn Stack.has_backlog(self) -> Bool { @scanners.any((_, scanner) => scanner.has_backlog()) }

// Whether some layer lacks a file or folder that it had at the last report, and that isn't ignored.
pub fn Stack.is_anything_gone(self) -> Bool {
  @scanners.any((_, scanner) => not scanner.losses.is_empty())
}

pub fn Stack.is_being_written(self, layer: Str, path: Str) -> Bool {
  @scanners[layer].problems.get(path) is some(:being_written)
}

// Returns each thing that the last refresh found new, unless Linux has announced it since.
pub fn Stack.discoveries(self) -> List<Discovery> {
  var found: List<Discovery> = if @has_new_plan { [:new_plan] } else { [] }
  for name, scanner in @scanners {
    if scanner.activity.may_be_restoring { found.push(:restore) }
    for path in scanner.activity.discoveries { found.push(:path(name, path)) }
  }

  found
}

pub fn Stack.needs_retry(self) -> Bool {
  @troubles().any(trouble => match trouble {
    :in_layer(_, _, problem) => problem.needs_retry()
    :order_kept(_) | :blind_spot(_) => true
    :same_folder(_) => false
  })
}

// Brings the plan, the layers and their watches up to date. `in_use` is the last reported plan.
pub fn Stack.refresh(edit self, edit watches: Watches, open_files: OpenFiles, in_use: Plan) {
  proved require are_distinct(in_use.order)
  claim keep_baselines(@layers, old @layers)
  claim if has_distinct_names(old @layers) { has_distinct_names(@layers) }

  @blind_spot = watches.watch_way(:stack_file, @file)
  @follow_stack_file(open_files, in_use)
  @scan_layers(edit watches, open_files)
  watches.retain(subject => @has_subject(subject))
}

fn Stack.follow_stack_file(edit self, open_files: OpenFiles, in_use: Plan) {
  proved require are_distinct(in_use.order)
  claim keep_baselines(@layers, old @layers)
  claim if has_distinct_names(old @layers) { has_distinct_names(@layers) }

  @rejection = none
  @writers.forget_idle(Clock.monotonic())
  former = @plan()
  plan = @read_plan(open_files, in_use.order) catch bad {
    @rejection = bad
    @last_good_plan(former, in_use)
  }

  @follow(plan)
  @has_new_plan = plan != former
  @same_folders = stack_file.same_folders(@file, plan.order)
}

// Returns the plan that was last accepted, unless its order has yet to be reported, and has gone
// bad since it was read.
fn Stack.last_good_plan(self, accepted: Plan, in_use: Plan) -> Plan {
  claim result.order == accepted.order or result.order == in_use.order

  is_good =
    accepted.order == in_use.order or stack_file.same_folders(@file, accepted.order).is_empty()
  if is_good { accepted } else { in_use }
}

fn Stack.scan_layers(edit self, edit watches: Watches, open_files: OpenFiles) {
  claim @layers.size == old @layers.size
  claim every at, layer in @layers { layer.has_baseline_of((old @layers)[at]) }

  for layer in @layers { @scanners[layer.name].start_refresh() }
  @scan_stale_paths(edit watches, open_files)
  @scan_hard_links(edit watches, open_files)
  is_anything_gone = @is_anything_gone()
  for layer in @layers { @scanners[layer.name].end_refresh(layer, is_anything_gone) }
}

// Looks at the other names of the files that were written to or read.
fn Stack.scan_hard_links(edit self, edit watches: Watches, open_files: OpenFiles) {
  claim @layers.size == old @layers.size
  claim every at, layer in @layers { layer.has_baseline_of((old @layers)[at]) }

  if @links.is_empty() { return }
  for layer in @layers {
    for path in @links.outdated(layer) { @scanners[layer.name].mark_stale(path) }
  }

  @scan_stale_paths(edit watches, open_files)
  @links = Links()
}

fn Stack.scan_stale_paths(edit self, edit watches: Watches, open_files: OpenFiles) {
  claim @layers.size == old @layers.size
  claim every at, layer in @layers { layer.has_baseline_of((old @layers)[at]) }

  is_anything_gone = @is_anything_gone()
  for edit layer in @layers {
    name = copy layer.name
    edit scanner = @scanners[name]
    @blind_spot = watches.watch_way(:layer(name), scanner.root) else @blind_spot
    scanner.scan(edit layer, open_files, is_anything_gone, edit @links, (path, place) => {
      watches.watch_folder(:folder(name, path), place)
    })
  }
}

// Does Scanner.confirm for these files, each given by its layer and path.
pub fn Stack.confirm(edit self, files: [(Text, Text)]) -> Bool {
  claim @layers.size == old @layers.size
  claim every at, layer in @layers { layer.has_baseline_of((old @layers)[at]) }

  var are_intact = true
  for edit layer in @layers {
    paths = files.filter_map(((name, path)) => if name == layer.name { some(path) } else { none })
    if not @scanners[layer.name].confirm(edit layer, paths) { are_intact = false }
  }

  are_intact
}

fn Stack.has_subject(self, subject: Subject) -> Bool {
  match subject {
    :folder(name, path) => @layers.any(layer => layer.name == name and layer.has_folder(path))
    :layer(name) => @scanners.has(name)
    :stack_file => true
  }
}

pub fn Stack.troubles(self) -> List<Trouble> {
  var found = @layers.flat_map(layer => {
    @scanners[layer.name].problems.map(
      (path, problem) => Trouble.in_layer(layer.name, path, problem)
    )
  })

  for pair in @same_folders { found.push(:same_folder(pair)) }
  if @rejection is some(bad) { found.push(:order_kept(bad)) }
  if @blind_spot is some(reason) { found.push(:blind_spot(reason)) }
  found
}

// Returns the troubles that aren't about an ignored file or folder.
pub fn Stack.troubles_to_warn_of(self) -> List<Trouble> {
  @troubles().filter(trouble => {
    :in_layer(name, path, problem) = trouble else return true
    layer = @layers.first_where(layer => layer.name == name) else panic("it's a layer's trouble")
    not problem.possible_kinds(layer, path).all(kind => @patterns.ignores(path, kind))
  })
}
