// Makes a module from its text form, which README.md describes.
import cursor
import json
import leb128
import ./binary
import ./bytecode { ItemId, Kind, Op, Width }
import ./source { Line, Mistake }

// An item's first line, what follows its name there, and the lines up to the next item.
data Definition { kind: Kind, head: Line, name: Str, value: Str, body: [Line] }

data Symbols { ids: Map<Str, ItemId>, width: Width }

const blank = ascii_set(" \t")

pub fn assemble(text: Str) -> List<u8> fails Mistake {
  lines = source.lines(text)
  definitions = find_definitions(lines)
  symbols = number_items(definitions)

  var file = List<u8>(), body = List<u8>()
  binary.put_module_header(edit file, symbols.width, u32(definitions.size))
  for definition in definitions {
    body.clear()
    match definition.kind {
      :function => put_code(edit body, definition, symbols)
      :constant | :variable => put_cells(edit body, definition, symbols)
      :text => body.extend(unquote(definition))
    }

    binary.put_record(edit file, definition.kind, body)
  }

  for definition in definitions { cursor.put_length_prefixed(edit file, definition.name) }
  file
}

fn cut_word(text: Str) -> (Str, Str) {
  end = text.find_in(blank) else text.size
  (text[..end], text[end..].trim())
}

fn kind_of(line: Line) -> Kind? { Kind.from_name(cut_word(line.text).0) }

fn find_definitions(lines: [Line]) -> List<Definition> fails Mistake {
  var definitions = List<Definition>(), at = 0
  while at < lines.size {
    head = lines[at]
    kind = kind_of(head) else fail head.mistake("expected function, constant, variable or text")
    (name, value) = cut_word(cut_word(head.text).1)

    // In data, a word that starts with a digit is a number.
    if not binary.is_name(name) or name[0].is_digit() {
      fail head.mistake("expected a name of letters, digits, _ and ., with no digit first")
    }

    at += 1
    start = at
    while kind is :function and at < lines.size and kind_of(lines[at]) is none { at += 1 }
    definitions.push(Definition { kind, head, name, value, body: lines[start..at] })
  }

  definitions
}

fn number_items(definitions: [Definition]) -> Symbols fails Mistake {
  var ids = Map<Str, ItemId>()
  for id, definition in definitions {
    if ids.has(definition.name) {
      fail definition.head.mistake("{definition.name} is defined twice")
    }

    ids[definition.name] = u32(id)
  }

  Symbols { ids, width: bytecode.width_for(u32(definitions.size)) }
}

fn unquote(definition: Definition) -> Text fails Mistake {
  text = json.try_decode<Text>(definition.value)
    else fail definition.head.mistake("expected text in double quotes")

  // It was read as U+FFFD, which isn't what was written.
  if json.has_lone_surrogate(definition.value) {
    fail definition.head.mistake("the text has half of a surrogate pair")
  }

  text
}

fn put_cells(edit body: List<u8>, definition: Definition, symbols: Symbols) fails Mistake {
  for word in definition.value.words() {
    op: Op = match word[0] {
      '0'..='9' | '-' => :push
      '@' => :ref_later
      else => :ref
    }

    put_instruction(edit body, op, word.trim_prefix("@"), definition.head, symbols)
  }
}

fn put_code(edit body: List<u8>, definition: Definition, symbols: Symbols) fails Mistake {
  if not definition.value.is_empty() {
    fail definition.head.mistake("a function's instructions go on the lines below its name")
  }

  var labels = Map<Str, u32>(), jumps = List<(Size, Str, Line)>()
  for line in definition.body {
    if line.text.strip_suffix(":") is some(label) and binary.is_name(label) {
      if labels.has(label) { fail line.mistake("the label {label} is defined twice") }
      labels[label] = u32(body.size)
      continue
    }

    (word, operand) = cut_word(line.text)
    op = Op.from_name(word) else fail line.mistake("unknown instruction {word}")
    put_instruction(edit body, op, operand, line, symbols)
    if op.operand is :offset { jumps.push((body.size, operand, line)) }
  }

  for (end, label, line) in jumps {
    destination = labels.get(label) else fail line.mistake("unknown label {label}")
    bytecode.store_fixed(edit body[end - bytecode.offset_size..end], destination)
  }
}

// Leaves a jump's destination as 0, for the caller to fill in.
fn put_instruction(edit body: List<u8>, op: Op, operand: Str, line: Line, symbols: Symbols)
    fails Mistake {
  if operand.is_empty() != (op.operand is :nothing) {
    fail line.mistake("{op.name} takes {if operand.is_empty() { "an" } else { "no" }} operand")
  }

  body.push(u8(Int(op)))
  match op.operand {
    :nothing => {}
    :number => {
      number = operand.to_int() else fail line.mistake("{operand} isn't a 64-bit whole number")
      leb128.put_signed(edit body, number)
    }
    :offset => body.put_le32(0)
    :local | :later => {
      target = symbols.ids.get(operand) else fail line.mistake("unknown name {operand}")
      bytes = target.le_bytes()
      body.extend(bytes[..symbols.width])
    }
    :foreign => fail line.mistake("only the splitter can write {op.name}")
  }
}
