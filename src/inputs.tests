// What a split starts from, for the tests that call its steps directly.
import ./assembler
import ./binary { Module }
import ./samples { Sketch }
import ./screens { Screen }

// A Module borrows from its file, so this keeps the file.
pub data Inputs { file: List<u8>, screens: List<Screen> }

pub fn Inputs.of_file(take file: List<u8>, screens_file: Str) -> Inputs {
  wanted = screens.parse(screens_file, binary.decode_module(file))
  Inputs { file, screens: wanted }
}

pub fn Inputs.of_text(assembly: Str, screens_file: Str) -> Inputs {
  Inputs.of_file(assembler.assemble(assembly), screens_file)
}

pub fn Inputs.of_sketch(sketch: Sketch) -> Inputs {
  Inputs.of_text(sketch.assembly(), sketch.screens_file())
}

pub fn Inputs.program(self) -> Module { binary.decode_module(@file) }
