// What the two kinds of text file, assembly and screens, have in common.

pub data Mistake { line_number: Int, message: Text }

Mistake is Shown {
  fn text(self) -> Text { "line {@line_number}: {@message}" }
}

// A line that is neither blank nor a comment, without its indentation.
pub data Line { number: Int, text: Str }

pub fn lines(source: Str) -> List<Line> {
  var kept = List<Line>()
  for index, line in source.lines() {
    text = line.trim()
    if not text.is_empty() and not text.starts_with("#") {
      kept.push(Line { number: index + 1, text })
    }
  }

  kept
}

pub fn Line.mistake(self, take message: Text) -> Mistake {
  Mistake { line_number: @number, message }
}
