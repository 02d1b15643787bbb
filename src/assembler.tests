test "each kind of item and operand, worked by hand" {
  text = """
    # A comment.
    function f
      push -2
    again:
      jump_if_zero end
      call f
      jump again
    end:
    constant c 300 t
    variable v
    text t "a\\n"
    """
  expect assemble(text) == concat([
    "BCM1",
    [1, 4, 0, 0, 0],
    [0, 14, 0, 0x7e, 8, 14, 0, 0, 0, 3, 0, 7, 2, 0, 0, 0],
    [1, 5, 0, 0xac, 0x02, 1, 3],
    [2, 0],
    [3, 2, 'a', '\n'],
    [1, 'f', 1, 'c', 1, 'v', 1, 't'],
  ])
}

test "later links, worked by hand" {
  expect assemble("function f\ncall_later g\nref_later f\nfunction g\nvariable v @g g") == concat([
    "BCM1",
    [1, 3, 0, 0, 0],
    [0, 4, 20, 1, 21, 0],
    [0, 0],
    [2, 4, 21, 1, 1, 1],
    [1, 'f', 1, 'g', 1, 'v'],
  ])
}

test "links are as wide as the module needs" {
  count = each(256, 257)
  var text = ""
  for n in 0..count { text.add("function f{n}\ncall f{count - 1}\n") }
  file = assemble(text)
  program = binary.decode_module(file)
  expect program.width == if count == 256 { 1 } else { 2 }
  expect program.links.all.size == count and program.links.all.all(link => link.target == count - 1)
}

fn complaint(text: Str) -> Text {
  _ = assemble(text) catch e { return "{e}" }
  "accepted"
}

test "a mistake is reported with its line" {
  expect complaint("\npush 1") == "line 2: expected function, constant, variable or text"
  expect complaint("variable v\npush 1") == "line 2: expected function, constant, variable or text"
  expect complaint("function").starts_with("line 1: expected a name")
  expect complaint("function 1f").starts_with("line 1: expected a name")
  expect complaint("function f\nvariable f") == "line 2: f is defined twice"
  expect complaint("function f dup").starts_with("line 1: a function's instructions go")
  expect complaint("function f\nfly") == "line 2: unknown instruction fly"
  expect complaint("function f\ncall g") == "line 2: unknown name g"
  expect complaint("function f\ncall") == "line 2: call takes an operand"
  expect complaint("function f\ndup 1") == "line 2: dup takes no operand"
  expect complaint("function f\na:\na:") == "line 3: the label a is defined twice"
  expect complaint("function f\na:\nfunction g\njump a") == "line 4: unknown label a"
  expect complaint("function f\ncall_import f") == "line 2: only the splitter can write call_import"
  expect complaint("function f\ncall_later g") == "line 2: unknown name g"
  expect complaint("constant c @") == "line 1: ref_later takes an operand"
  expect complaint("constant c @@c") == "line 1: unknown name @c"
  expect complaint("text t hello") == "line 1: expected text in double quotes"
  expect complaint("constant c 9223372036854775808")
    == "line 1: 9223372036854775808 isn't a 64-bit whole number"
}

test "half of a surrogate pair is refused" {
  escapes = each(`Now showing \ud83d`, `\ude00`, `\uDE00\uD83D!`, `\\ud83d\ude00`)
  expect complaint("text fine \"ok\"\n\ntext teaser \"{escapes}\"")
    == "line 3: the text has half of a surrogate pair"
}

table Piece   | written: Str | meant: Str {
  high        | `\ud83d`     | ""
  low         | `\uDE00`     | ""
  backslash   | `\\`         | `\`
  letters     | "ud83d"      | "ud83d"
  quote       | `\"`         | `"`
  escaped     | `\u0041`     | "A"
  replacement | `\ufffd`     | "\u{fffd}"
  emoji       | "😀"         | "😀"
}

// Returns none if a half is on its own.
fn meaning(pieces: [Piece]) -> Text? {
  match pieces {
    [] => ""
    [:high, :low, ..] => "😀{try meaning(pieces[2..])}"
    [:high | :low, ..] => none
    [first, ..] => "{first.meant}{try meaning(pieces[1..])}"
  }
}

test "a text is stored just as it was written, or refused" {
  pieces = List.filled_by(each(0..=4), _ => each(Piece.all))
  text = "text t \"{pieces.map(piece => piece.written).join("")}\""
  if meaning(pieces) is some(meant) {
    file = assemble(text)
    expect binary.decode_module(file).items[0].body == meant.bytes
  } else {
    expect complaint(text) == "line 1: the text has half of a surrogate pair"
  }
}
