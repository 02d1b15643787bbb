import ./assembler

const sample = assembler.assemble("function f\nfunction g\nvariable v")

fn complaint(text: Str, file: [u8] = sample) -> Text {
  _ = parse(text, binary.decode_module(file)) catch e { return "{e}" }
  "accepted"
}

test "screens keep their order, and may share entry points" {
  expect parse("# A comment.\r\nhome : g\r\n\r\nshop:f\tg", binary.decode_module(sample))
    == [Screen { name: "home", entries: [1] }, Screen { name: "shop", entries: [0, 1] }]
}

test "a mistake is reported with its line" {
  expect complaint("# nothing") == "line 1: there are no screens"
  expect complaint("a: f\nb g") == "line 2: expected SCREEN: FUNCTION..."
  expect complaint(": f") == "line 1: a screen's name is made of letters, digits, _ and ."
  expect complaint("a: ") == "line 1: a screen needs at least one entry point"
  expect complaint("a: f\na: g") == "line 2: the screen a is listed twice"
  expect complaint("a: f h") == "line 1: the module has no h"
  expect complaint("a: v") == "line 1: v isn't a function"
}

test "an entry point that could mean two items is refused" {
  expect complaint("a: f", sample.replace("g", "f")) == "line 1: the module has more than one f"
}
