// Random programs, and a plain model of what their screens reach. The model works on the sketch
// from which a program's text is written, so it shares nothing with the splitter.
import random
import ./bytecode { Kind }

pub data Node { kind: Kind, links: List<Size>, padding: Size, later: List<Size> = [] }
pub data Sketch { nodes: List<Node>, screens: List<List<Size>> }

// Most samples have a few screens, and some have more than fit in one or two words.
pub fn sketch(seed: Int) -> Sketch {
  var rng = random.new(seed)
  is_wide = rng.chance(0.15)
  node_count = 1 + rng.below(if is_wide { 300 } else { 40 })
  screen_count = if is_wide { 62 + rng.below(70) } else { 1 + rng.below(7) }

  var nodes = List<Node>(), functions = List<Size>()
  for id in 0..node_count {
    kind: Kind = if id == 0 or rng.chance(0.6) { :function } else { Kind.all[rng.below(4)] }
    var links = List<Size>()
    for _ in 0..if kind is :text { 0 } else { rng.below(4) } {
      // Links lead mostly one way, or nearly every screen would reach everything.
      links.push(if rng.chance(0.1) { rng.below(node_count) } else { rng.below(id + 1) })
    }

    nodes.push(Node { kind, links, padding: rng.below(if rng.chance(0.1) { 100 } else { 6 }) })
    if kind is :function { functions.push(id) }
  }

  var screens = List<List<Size>>()
  for _ in 0..screen_count { screens.push(rng.sample(functions, 1 + rng.below(2))) }

  // Most samples have later links, which are all to entry points.
  for _ in 0..if rng.chance(0.2) { 0 } else { rng.below(node_count + 1) } {
    entries = screens[rng.below(screen_count)]
    edit node = nodes[rng.below(node_count)]
    if node.kind is not :text { node.later.push(entries[rng.below(entries.size)]) }
  }

  Sketch { nodes, screens }
}

// Each function prints its own number, calls the functions that it links to, prints the texts, and
// prints and then raises the number in the first cell of each variable.
pub fn Sketch.assembly(self) -> Text {
  var text = ""
  for id, node in @nodes {
    text.add("{node.kind.name} n{id}")
    match node.kind {
      :function => {
        text.add("\npush {id}\nprint\n" + "push 1\ndrop\n".repeat(node.padding))
        for link in node.links {
          text.add(use_of(link, @nodes[link].kind, is_even(id + link)))
        }

        for link in node.later {
          text.add(
            if is_even(id + link) {
              "call_later n{link}\n"
            } else {
              "ref_later n{link}\ncall_ref\n"
            }
          )
        }
      }
      :constant | :variable => {
        text.add(" {id}" + " 0".repeat(node.padding))
        for link in node.links { text.add(" n{link}") }
        for link in node.later { text.add(" @n{link}") }
      }
      :text => text.add(" \"t{id}{"-".repeat(node.padding)}\"")
    }

    text.add("\n")
  }

  text
}

fn is_even(n: Int) -> Bool { n % 2 == 0 }

fn use_of(id: Int, kind: Kind, is_direct: Bool) -> Text {
  first_cell = "ref n{id}\npush 0\n"
  match kind {
    :function => if is_direct { "call n{id}\n" } else { "ref n{id}\ncall_ref\n" }
    :constant => "{first_cell}load\nprint\n"
    :variable => "{first_cell}{first_cell}load\ndup\nprint\npush 1\nadd\nstore\n"
    :text => "ref n{id}\nprint\n"
  }
}

pub fn Sketch.screens_file(self) -> Text {
  var text = ""
  for n, entries in @screens { text.add("s{n}: {entries.map(id => "n{id}").join(" ")}\n") }
  text
}

pub fn Sketch.reached_by(self, screen: Size) -> Set<Size> {
  var reached = Set<Size>(), todo = copy @screens[screen]
  while todo.pop() is some(id) {
    if reached.add(id) { todo.extend(@nodes[id].links) }
  }

  reached
}

// The screen that a later link to this entry point leads to.
pub fn Sketch.screen_of(self, entry: Size) -> Size {
  @screens.find_where(entries => entries.has(entry)) else panic("it's an entry point")
}
