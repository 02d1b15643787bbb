// A plain interpreter, which defines what the bytecode means and how chunks are linked.
import ./binary { Chunk }
import ./bytecode { Instruction, Kind, Width }

// A reference holds an item's id among all the chunks, so it means the same in each of them.
type Value = number(Int) | reference(Int) | later(Int)

// A later reference is compared and called as the plain one to the same function.
fn Value.plain(self) -> Value {
  if self is :later(id) { :reference(id) } else { self }
}

type Loaded { kind: Kind, body: List<u8>, width: Width, first_id: Int, cells: List<Value> }

pub type Machine { items: Map<Int, Loaded>, stack: List<Value>, calls: List<Frame> }

type Frame { function: Int, at: Size }

// The most values, and the most calls, that the machine's stacks hold.
const stack_limit = 1 << 20

pub table Trap | message: Str {
  not_loaded   | "an item isn't in any loaded chunk"
  loaded_twice | "an item is in two chunks"
  wrong_type   | "an instruction was given the wrong kind of value"
  out_of_range | "a cell doesn't exist"
  read_only    | "a constant can't be changed"
  stack_empty  | "the stack is empty"
  stack_full   | "the stack is full"
  out_of_steps | "it ran out of steps"
}

pub fn Machine.new() -> Machine { Machine { items: Map(), stack: [], calls: [] } }

pub fn Machine.load(edit self, chunk: Chunk) fails Trap {
  for slot, item in chunk.items {
    id = slot + chunk.first_id
    if @items.has(id) { fail Trap.loaded_twice }
    var loaded = Loaded {
      kind: item.kind,
      body: item.body,
      width: chunk.width,
      first_id: chunk.first_id,
      cells: [],
    }

    if item.kind is :constant | :variable {
      for (_, cell) in bytecode.instructions(item.body, chunk.width) {
        loaded.cells.push(loaded.operand(cell))
      }
    }

    @items[id] = loaded
  }
}

fn Loaded.operand(self, instruction: Instruction) -> Value {
  match instruction.op.operand {
    :local => :reference(@first_id + instruction.argument)
    :foreign => :reference(instruction.argument)
    :later => :later(instruction.argument)
    :number | :offset | :nothing => :number(instruction.argument)
  }
}

// Calls a function with an empty stack. Variables keep their values from one call to the next.
// Before each later call, `fetch` is given the function's id, and has to load all that it needs.
// It may return a line to print.
pub fn Machine.run<E>(
  edit self,
  entry: Int,
  max_steps: Size,
  print: fn([u8]) fails E,
  fetch: fn(edit Machine, Int) -> Text? fails Trap | E,
) fails Trap | E {
  @stack.clear()
  @calls.clear()
  @call(:reference(entry))
  var steps_left = max_steps
  while edit @calls.last() is some(frame) {
    function = @items.get(frame.function) else panic("a running function is loaded")
    next = bytecode.read(function.body, frame.at, function.width) else {
      _ = @calls.pop()  // The decoder allows no bad instruction, so this is the function's end.
      continue
    }

    if steps_left == 0 { fail Trap.out_of_steps }
    steps_left -= 1
    frame.at = next.end
    @step(next, function.operand(next), print, fetch)
  }
}

fn Machine.step<E>(
  edit self,
  next: Instruction,
  operand: Value,
  print: fn([u8]) fails E,
  fetch: fn(edit Machine, Int) -> Text? fails Trap | E,
) fails Trap | E {
  match next.op {
    :push | :ref | :ref_import | :ref_later => @push(operand)
    :call | :call_import => @call(operand)
    :call_ref | :call_later => {
      callee = if next.op is :call_ref { @pop() } else { operand }
      if callee is :later(id) and fetch(edit self, id) is some(line) { print(line) }
      @call(callee.plain())
    }
    :exit => _ = @calls.pop()
    :jump => @jump(next.argument)
    :jump_if_zero => if @pop_number() == 0 { @jump(next.argument) }
    :dup => @push(@stack.last() else fail Trap.stack_empty)
    :drop => _ = @pop()
    :swap => {
      (top, below) = (@pop(), @pop())
      @push(top)
      @push(below)
    }
    :add => @compute((a, b) => a +% b)
    :subtract => @compute((a, b) => a -% b)
    :multiply => @compute((a, b) => a *% b)
    :less => @compute((a, b) => Int(a < b))
    :equal => @push(:number(Int(@pop().plain() == @pop().plain())))
    :load => {
      (index, data) = (@pop_number(), @pop())
      @push(@item(data).cell(index))
    }
    :store => {
      (value, index, data) = (@pop(), @pop_number(), @pop())
      edit item = @item(data)
      if item.kind is :constant { fail Trap.read_only }
      item.cell(index) = value
    }
    :print => match @pop() {
      :number(n) => print("{n}")
      reference => {
        item = @item(reference)
        if item.kind is not :text { fail Trap.wrong_type }
        print(item.body)
      }
    }
  }
}

fn Machine.item(self, value: Value) -> edit Loaded fails Trap {
  :reference(id) = value else fail Trap.wrong_type
  @items.get(id) else fail Trap.not_loaded
}

fn Loaded.cell(self, index: Int) -> edit Value fails Trap {
  if @kind is :function | :text { fail Trap.wrong_type }
  @cells.get(index) else fail Trap.out_of_range
}

fn Machine.call(edit self, callee: Value) fails Trap {
  :reference(function) = callee else fail Trap.wrong_type
  if @item(callee).kind is not :function { fail Trap.wrong_type }
  if @calls.size == stack_limit { fail Trap.stack_full }
  @calls.push(Frame { function, at: 0 })
}

fn Machine.jump(edit self, destination: Size) { @calls[@calls.size - 1].at = destination }

fn Machine.push(edit self, value: Value) fails Trap {
  if @stack.size == stack_limit { fail Trap.stack_full }
  @stack.push(value)
}

fn Machine.pop(edit self) -> Value fails Trap { @stack.pop() else fail Trap.stack_empty }

fn Machine.pop_number(edit self) -> Int fails Trap {
  :number(n) = @pop() else fail Trap.wrong_type
  n
}

fn Machine.compute(edit self, operation: fn(Int, Int) -> Int) fails Trap {
  (b, a) = (@pop_number(), @pop_number())
  @push(:number(operation(a, b)))
}
