// Text for a developer who wants to know what went where. `#n` is an item's id among all the
// chunks.
import json
import ./binary { Chunk, Module }
import ./bytecode { Instruction, ItemId }

// Chunks have no names in them, so this is the only record of which id each item was given.
pub fn item_names(program: Module, chunks: [List<ItemId>], new_id: [ItemId]) -> Text {
  var text = ""
  for number, members in chunks {
    text.add("\nchunk {number}\n")
    for id in members {
      item = program.items[id]
      text.add("  #{new_id[id]} {item.kind.name} {program.names[id]}, {item.record.size} bytes\n")
    }
  }

  text
}

pub fn disassemble(chunk: Chunk) -> Text {
  var text = ""
  for slot, item in chunk.items {
    text.add("#{slot + chunk.first_id} {item.kind.name}\n")
    if item.kind is :text {
      text.add("  {json.quote(item.body.utf8_lossy())}\n")
    } else {
      for (at, next) in bytecode.instructions(item.body, chunk.width) {
        text.add("  {at}: {next.op.name}{operand_text(next, chunk.first_id)}\n")
      }
    }
  }

  text
}

fn operand_text(instruction: Instruction, first_id: ItemId) -> Text {
  match instruction.op.operand {
    :nothing => ""
    :number | :offset => " {instruction.argument}"
    :local => " #{instruction.argument + first_id}"
    :foreign | :later => " #{instruction.argument}"
  }
}
