// A stack on the disk: its stack file, and the layers that the file names.
import io
import system { FsError }
import ./layer { Layer }
import ./scanner { Problem, Scanner }
import ./stack_file
import ./watches { Notice, Subject, Watches }

pub type Stack {
  pub readonly file: Path,
  pub layers: List<Layer>,
  // Each layer's scanner, under the layer's name.
  scanners: Map<Text, Scanner>,
  // Why some folder on the way to a layer isn't watched.
  blind_spot: FsError? = none,
}

// The stack file can't be read, or makes no sense.
pub data BadStackFile { message: Text }

pub type Trouble = in_layer(layer: Text, path: Text, problem: Problem) | blind_spot(FsError)

// Reads the stack file. The layers are empty until they're scanned.
pub fn Stack.open(file: Path) -> Stack {
  var stack = Stack { file, layers: [], scanners: Map() }
  stack.read_order()
  stack
}

fn Stack.read_order(edit self) {
  for name in read_stack_file(@file) {
    @layers.push(Layer(name))
    @scanners[name] = Scanner(stack_file.folder_of(@file, name))
  }
}

fn read_stack_file(file: Path) -> List<Text> {
  text = io.read_text(file) catch e { fail BadStackFile { message: e.unquoted() } }
  stack_file.parse(text) catch e { fail BadStackFile { message: "{file.display()}: {e}" } }
}

pub fn Stack.scan_names(edit self) {
  for edit layer in @layers { @scanners[layer.name].scan_names(edit layer) }
}

// Remembers to look at something in the next refresh.
pub fn Stack.note(edit self, notice: Notice) {
  match notice {
    :path(layer, path, _) => @scanners[layer].mark_stale(path)
    :events_lost => for layer in @layers { @scanners[layer.name].mark_stale("") }
  }
}

// Brings the layers and their watches up to date.
pub fn Stack.refresh(edit self, edit watches: Watches) {
  @blind_spot = none
  for edit layer in @layers {
    name = copy layer.name
    edit scanner = @scanners[name]
    @blind_spot = watches.watch_way(:layer(name), scanner.root) else @blind_spot
    scanner.scan(edit layer, (path, place) => watches.watch_folder(:folder(name, path), place))
  }

  watches.retain(subject => @has_subject(subject))
}

fn Stack.has_subject(self, subject: Subject) -> Bool {
  match subject {
    :folder(name, path) => @layers.any(layer => layer.name == name and layer.has_folder(path))
    :layer(name) => @scanners.has(name)
  }
}

pub fn Stack.troubles(self) -> List<Trouble> {
  var found = @layers.flat_map(layer => {
    @scanners[layer.name].problems.map(
      (path, problem) => Trouble.in_layer(layer.name, path, problem)
    )
  })

  if @blind_spot is some(reason) { found.push(:blind_spot(reason)) }
  found
}
