// The text that's printed for a developer: a split's report, its items and a chunk's instructions.
// `#n` is an item's id among all the chunks.
import bitset { BitSet }
import json
import unicode
import ./binary { Chunk, Module }
import ./bytecode { Instruction, ItemId }
import ./loading_list { LoadingList, ScreenLoad }

// `allowance` and `max_requests` are the options that the split was given.
pub fn report(list: LoadingList, allowance: Size, max_requests: Int?) -> Text {
  first_bytes = list.chunks[0].bytes
  var rows: List<List<Text>> = [["screen", "chunks", "bytes", "after first", "unused"]]
  for screen in list.screens {
    rows.push([
      screen.name,
      "{screen.chunks.size}",
      "{screen.download_bytes}",
      "{screen.download_bytes - first_bytes}",
      "{screen.unused_bytes}",
    ])
  }

  all_bytes = list.chunks.sum(chunk => chunk.bytes)
  var text = "The first download is {first_bytes} bytes, of {all_bytes} in "
  text.add("{list.chunks.size.with_noun("chunk", "chunks")}.\n")
  spare = list.chunks.size - 1
  if not list.screens.any(screen => screen.chunks.has(spare)) {
    text.add("No screen needs chunk {spare}, which is {list.chunks[spare].bytes} bytes.\n")
  }

  if max_requests is some(target) { text.add(report_requests(list, allowance, target)) }
  text.add("\n" + unicode.format_table(rows, [:left, :right, :right, :right, :right]))
  leads = report_leads(list)
  if leads.is_empty() { text } else { text + "\n" + leads }
}

fn report_requests(list: LoadingList, allowance: Size, max_requests: Int) -> Text {
  // On a tie, this is the first.
  most = list.screens.max_by(screen => screen.chunks.size) else panic("a split has a screen")
  var text = "Most requests after the first download: {requests_of(most)}, for {most.name}.\n"
  over = list.screens.count(screen => requests_of(screen) > max_requests)
  if over > 0 {
    text.add("Screens still over --max-requests: {over}. ")
    text.add("To merge further, raise --allowance from {allowance}.\n")
  }

  text
}

fn requests_of(screen: ScreenLoad) -> Int { screen.chunks.size - 1 }

fn report_leads(list: LoadingList) -> Text {
  var text = ""
  for screen in list.screens {
    if screen.leads_to.is_empty() { continue }
    loaded = BitSet.of(screen.chunks)
    for to in screen.leads_to {
      next = list.screens[to]
      bytes = next.chunks.sum(chunk => if loaded.has(chunk) { 0 } else { list.chunks[chunk].bytes })
      text.add("{screen.name} leads to {next.name}: {bytes} more bytes\n")
    }
  }

  text
}

// Chunks have no names in them, so this is the only record of which id each item was given.
pub fn item_names(program: Module, chunks: [List<ItemId>], new_id: [ItemId]) -> Text {
  var text = ""
  for number, members in chunks {
    text.add("\nchunk {number}\n")
    for id in members {
      item = program.items[id]
      text.add("  #{new_id[id]} {item.kind.name} {program.names[id]}, {item.record.size} bytes\n")
    }
  }

  text
}

pub fn disassemble(chunk: Chunk) -> Text {
  var text = ""
  for slot, item in chunk.items {
    text.add("#{slot + chunk.first_id} {item.kind.name}\n")
    if item.kind is :text {
      text.add("  {json.quote(item.body.utf8_lossy())}\n")
    } else {
      for (at, next) in bytecode.instructions(item.body, chunk.width) {
        text.add("  {at}: {next.op.name}{operand_text(next, chunk.first_id)}\n")
      }
    }
  }

  text
}

fn operand_text(instruction: Instruction, first_id: ItemId) -> Text {
  match instruction.op.operand {
    :nothing => ""
    :number | :offset => " {instruction.argument}"
    :local => " #{instruction.argument + first_id}"
    :foreign | :later => " #{instruction.argument}"
  }
}
