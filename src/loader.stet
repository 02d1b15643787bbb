// Opens screens as a visitor's device would: it fetches what the loading list names and no more,
// and keeps what it has fetched.
import io
import json
import ./binary
import ./loading_list { LoadingList }
import ./machine { Machine }

pub type Loader { folder: Path, list: LoadingList, fetched: Set<Size>, machine: Machine }

pub data CannotOpen { message: Text }

CannotOpen is Shown {
  fn text(self) -> Text { @message }
}

pub fn Loader.new(folder: Path) -> Loader {
  bytes = io.read("{folder}/{loading_list.file_name}")
  list = json.decode<LoadingList>(bytes) catch e {
    fail CannotOpen { message: "{loading_list.file_name}: {e}" }
  }

  Loader { folder, list, fetched: Set(), machine: Machine.new() }
}

// `max_steps` applies to each of the screen's entry points.
pub fn Loader.open<E>(edit self, name: Str, max_steps: Size, print: fn([u8]) fails E) {
  screen = @list.screens.first_where(listed => listed.name == name)
    else fail CannotOpen { message: "there's no screen called {name}" }

  var bytes = 0
  {
    for number in screen.chunks {
      if @fetched.add(number) { bytes += @fetch(number) }
    }

    print("[{name}: fetched {bytes} bytes]")
    for entry in screen.entries { @machine.run(entry, max_steps, print) }
  } catch machine.Trap(trap) {
    fail CannotOpen { message: "{name} stopped: {trap.message}" }
  }
}

// Returns the chunk's size.
fn Loader.fetch(edit self, number: Size) -> Size {
  listed = @list.chunks.get(number)
    else fail CannotOpen { message: "the loading list has no chunk {number}" }
  file = io.read("{@folder}/{listed.file}")
  if loading_list.chunk_name(number, file) != listed.file {
    fail CannotOpen { message: "{listed.file} doesn't match the hash in its name" }
  }

  chunk = binary.decode_chunk(file) catch e { fail CannotOpen { message: "{listed.file}: {e}" } }
  @machine.load(chunk)
  file.size
}
