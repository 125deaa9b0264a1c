// A stack on the disk: its stack file, and the layers that the file names.
import io
import ./layer { Layer }
import ./scanner { Problem, Scanner }
import ./stack_file

pub type Stack {
  pub readonly file: Path,
  pub layers: List<Layer>,
  // Each layer's scanner, under the layer's name.
  scanners: Map<Text, Scanner>,
}

// The stack file can't be read, or makes no sense.
pub data BadStackFile { message: Text }

pub data LayerProblem { layer: Text, path: Text, problem: Problem }

// Reads the stack file. The layers are empty until they're scanned.
pub fn Stack.open(file: Path) -> Stack {
  var stack = Stack { file, layers: [], scanners: Map() }
  stack.read_order()
  stack
}

fn Stack.read_order(edit self) {
  for name in read_stack_file(@file) {
    @layers.push(Layer(name))
    @scanners[name] = Scanner(stack_file.folder_of(@file, name))
  }
}

fn read_stack_file(file: Path) -> List<Text> {
  text = io.read_text(file) catch e { fail BadStackFile { message: e.unquoted() } }
  stack_file.parse(text) catch e { fail BadStackFile { message: "{file.display()}: {e}" } }
}

pub fn Stack.scan_names(edit self) {
  for edit layer in @layers { @scanners[layer.name].scan_names(edit layer) }
}

pub fn Stack.problems(self) -> List<LayerProblem> {
  @layers.flat_map(layer => @scanners[layer.name].problems.map((path, problem) => {
    LayerProblem { layer: layer.name, path, problem }
  }))
}
