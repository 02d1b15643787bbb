import ./assembler
import ./binary { Module }
import ./inputs { Inputs }
import ./linker
import ./plan
import ./samples

// Loads a module that hasn't been split.
pub fn whole(program: Module) -> Machine {
  var machine = Machine.new()
  machine.load(Chunk { width: program.width, first_id: 0, items: program.items })
  machine
}

// Returns what a function prints, and then why it stopped, if it didn't finish.
pub fn transcript(
  edit device: Machine,
  entry: Int,
  max_steps: Size,
  fetch: fn(edit Machine, Int) -> Text?,
) -> List<Text> {
  var lines = List<Text>()
  device.run(entry, max_steps, line => lines.push(line.utf8_lossy()), fetch) catch trap {
    lines.push(trap.name)
  }

  lines
}

pub fn fetch_nothing(edit _machine: Machine, _target: Int) -> Text? { none }

// Loads those of the chunks that haven't been fetched yet.
pub fn fetch_chunks(
  edit device: Machine,
  files: [List<u8>],
  chunks: [Size],
  edit fetched: Set<Size>,
) {
  for chunk in chunks {
    if fetched.add(chunk) {
      device.load(binary.decode_chunk(files[chunk])) catch _ { panic("a chunk doesn't load") }
    }
  }
}

// Loads a function whose instructions are separated by commas.
fn machine_with(code: Str) -> Machine {
  file = assembler.assemble("""
    function f
    {code.replace(",", "\n")}
    function g
    push 7
    print
    constant c 5 g
    variable v 1
    text t "hi"
    """)
  whole(binary.decode_module(file))
}

fn output(code: Str, max_steps: Size = 100) -> Text {
  var machine = machine_with(code)
  transcript(edit machine, 0, max_steps, fetch_nothing).join(" ")
}

// Returns the functions that the machine asks to have fetched.
fn fetches(code: Str, max_steps: Size = 100) -> List<Int> {
  var machine = machine_with(code), targets = List<Int>()
  _ = transcript(edit machine, 0, max_steps, (edit _, target) => {
    targets.push(target)
    none
  })

  targets
}

test "each instruction does what README.md says" {
  expect output("push 7, push 2, subtract, dup, multiply, push 1, add, print") == "26"
  expect output("push 9223372036854775807, push 1, add, print") == "-9223372036854775808"
  expect output("push 1, push 2, swap, print, print, push 3, push 4, drop, print") == "1 2 3"
  expect output("push 1, push 2, less, print, push 2, push 2, less, print") == "1 0"
  expect output("ref c, ref c, equal, print, ref f, push 0, equal, print") == "1 0"
  expect output("push 0, jump_if_zero a, call g, a:, push 1, jump_if_zero b, call g, b:") == "7"
  expect output("jump a, call g, a:, ref t, print, exit, call g") == "hi"
  expect output("ref c, push 1, load, call_ref") == "7"
  expect output("ref v, push 0, push 9, store, ref v, push 0, load, print") == "9"
}

test "a mistake stops the program" {
  expect output("drop") == "stack_empty"
  expect output("call t") == "wrong_type" and output("push 1, call_ref") == "wrong_type"
  expect output("ref f, push 1, add") == "wrong_type" and output("ref f, print") == "wrong_type"
  expect output("ref t, push 0, push 0, store") == "wrong_type"
  expect output("ref c, push 0, push 0, store") == "read_only"
  expect output("ref c, push 2, load") == "out_of_range"
  expect output("ref v, push -1, push 0, store") == "out_of_range"
  expect output("call g", 3) == "7" and output("call g", 2) == "out_of_steps"
  expect output("call f", 2_000_000) == "stack_full"
  expect output("dup") == "stack_empty" and output("push 1, push 0, load") == "wrong_type"
  expect output("a:, push 1, jump a", 2 * 1_048_576) == "out_of_steps"
  expect output("a:, push 1, jump a", 2 * 1_048_576 + 1) == "stack_full"
}

test "a later reference is called and compared as a plain one, but isn't data" {
  expect output("call_later g, ref_later g, call_ref") == "7 7"
  expect output("call_later g", 3) == "7" and output("call_later g", 2) == "out_of_steps"
  expect output("ref_later g, ref g, equal, print, ref g, ref_later g, equal, print") == "1 1"
  expect output("ref_later g, dup, equal, print, ref_later g, ref_later f, equal, print") == "1 0"
  expect output("ref_later g, ref f, equal, print, ref_later g, push 1, equal, print") == "0 0"
  for use in ["print", "push 0, load", "push 0, push 0, store", "push 1, add"] {
    for target in ["g", "v", "t"] { expect output("ref_later {target}, {use}") == "wrong_type" }
  }
}

test "a later reference fetches only when it's called, wherever it has been" {
  expect fetches("call_later g") == [1] and fetches("ref_later g, dup, swap, call_ref") == [1]
  expect fetches("ref v, push 0, ref_later g, store, ref v, push 0, load, call_ref") == [1]
  expect fetches("ref_later g, dup, ref g, equal, drop, call_ref") == [1]
  expect fetches("call g, ref g, call_ref") == [] and fetches("call_later g", 0) == []
  for use in ["drop", "ref g, equal", "print", "push 0, load", "push 0, push 0, store"] {
    expect fetches("ref_later g, {use}") == []
  }
}

test "an import only has to be loaded when it's used" {
  file = assembler.assemble("function f\nref g\ndrop\npush 1\nprint\ncall g\nfunction g")
  linked = linker.link(binary.decode_module(file), [[0], [1]])
  var machine = Machine.new()
  machine.load(binary.decode_chunk(linked.files[0]))
  expect transcript(edit machine, 0, 100, fetch_nothing) == ["1", "not_loaded"]
  machine.load(binary.decode_chunk(linked.files[1]))
  expect transcript(edit machine, 0, 100, fetch_nothing) == ["1"]
  expect machine.load(binary.decode_chunk(linked.files[1])) fails Trap.loaded_twice
}

test "a visit to the chunks prints just what the whole module would" (
  seed: Int,
  min_bytes: u8,
  allowance: u8,
  visits: [u8; 5],
) {
  sketch = samples.sketch(seed)
  app = Inputs.of_sketch(sketch)
  (program, wanted) = (app.program(), app.screens)
  layout = plan.make(program, wanted, min_bytes, allowance)
  linked = linker.link(program, layout.chunks)

  var original = whole(program), split = Machine.new(), fetched = Set<Size>()
  for visit in visits {
    screen = Int(visit) % wanted.size
    fetch_chunks(edit split, linked.files, layout.loads[screen].list(), edit fetched)
    for entry in wanted[screen].entries {
      printed = transcript(edit split, linked.new_id[entry], 2000, (edit running, target) => {
        next = sketch.screen_of(linked.new_id.find(u32(target)) else panic("it's an item"))
        fetch_chunks(edit running, linked.files, layout.loads[next].list(), edit fetched)
        none
      })

      expect printed == transcript(edit original, entry, 2000, fetch_nothing)
    }
  }
}
