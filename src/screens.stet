// Reads a screens file, which has a line such as `player: play pause` for each screen.
import ./binary { Module }
import ./bytecode { ItemId }
import ./graph { Links }
import ./source { Line, Mistake }

pub data Screen { name: Text, entries: List<ItemId> }

// Every screen opens after the first, so all of them count as needing what it can reach.
pub spec fn needs(links: Links, screens: [Screen], screen: Int, item: Int) -> Bool {
  opaque

  0 <= screen < screens.size
    and (links.reaches(screens[screen].entries, item) or links.reaches(screens[0].entries, item))
}

// The first screen is the one that visitors land on.
pub fn parse(text: Str, program: Module) -> List<Screen> fails Mistake {
  lines = source.lines(text)
  if lines.is_empty() {
    fail Mistake { line_number: 1, message: "there are no screens" }
  }

  // A module has far more names than entry points, so only those that are wanted go in the table.
  var matches = Map<Str, List<ItemId>>()
  for line in lines {
    for entry in parts(line).1.words() { matches[entry] = [] }
  }

  for id, name in program.names {
    if edit matches.get(name) is some(ids) { ids.push(u32(id)) }
  }

  var screens = List<Screen>(), names = Set<Str>()
  for line in lines {
    (name, entry_names) = parts(line)
    if not names.add(name) { fail line.mistake("the screen {name} is listed twice") }
    var entries = List<ItemId>()
    for entry in entry_names.words() {
      ids = matches.get(entry) else panic("every entry point was put in the table")
      if ids.is_empty() { fail line.mistake("the module has no {entry}") }
      [id] = ids else fail line.mistake("the module has more than one {entry}")
      if program.items[id].kind is not :function { fail line.mistake("{entry} isn't a function") }
      entries.push(id)
    }

    screens.push(Screen { name, entries })
  }

  screens
}

// Returns a screen's name, and the text that lists its entry points.
fn parts(line: Line) -> (Str, Str) fails Mistake {
  (name, some(entries)) = line.text.cut(':') else fail line.mistake("expected SCREEN: FUNCTION...")
  if not binary.is_name(name.trim()) {
    fail line.mistake("a screen's name is made of letters, digits, _ and .")
  }

  if entries.is_blank() { fail line.mistake("a screen needs at least one entry point") }
  (name.trim(), entries)
}
