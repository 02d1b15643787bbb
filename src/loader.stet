// Opens screens as a visitor's device would: it fetches what the loading list names and no more,
// and keeps what it has fetched.
import io
import json
import ./binary
import ./bytecode { ItemId }
import ./later
import ./loading_list { LoadingList }
import ./machine { Machine }

pub type Loader { site: Site, machine: Machine }

type Site {
  folder: Path,
  list: LoadingList,
  screen_of: Map<ItemId, Size>,  // the screen that a later call of each entry point fetches
  fetched_chunks: Set<Size> = Set(),
  fetched_screens: Set<Size> = Set(),  // so that each later call needn't go through a whole list
}
  claim every method { @fetched_chunks.has_all(old @fetched_chunks) }

pub data CannotOpen { message: Text }

CannotOpen is Shown {
  fn text(self) -> Text { @message }
}

pub fn Loader.new(folder: Path) -> Loader {
  bytes = io.read("{folder}/{loading_list.file_name}")
  list = json.decode<LoadingList>(bytes) catch e {
    fail CannotOpen { message: "{loading_list.file_name}: {e}" }
  }

  screen_of = later.screens_by_entry(list.screens.map(screen => screen.entries))
  Loader { site: Site { folder, list, screen_of }, machine: Machine.new() }
}

// `max_steps` applies to each of the screen's entry points.
pub fn Loader.open<E>(edit self, name: Str, max_steps: Size, print: fn([u8]) fails E) {
  screen = @site.list.screens.find_where(listed => listed.name == name)
    else fail CannotOpen { message: "there's no screen called {name}" }

  {
    print(notice(name, @site.fetch_screen(edit @machine, screen)))
    for entry in copy @site.list.screens[screen].entries {
      @machine.run(
        entry,
        max_steps,
        print,
        (edit device, target) => @site.fetch_later(edit device, u32(target)),
      )
    }
  } catch machine.Trap(trap) {
    fail CannotOpen { message: "{name} stopped: {trap.message}" }
  }
}

fn notice(screen: Str, bytes: Int) -> Text { "[{screen}: fetched {bytes} bytes]" }

// Returns a notice if anything was missing.
fn Site.fetch_later(edit self, edit device: Machine, target: ItemId) -> Text? {
  screen = @screen_of.get(target)
    else fail CannotOpen { message: "the loading list has no entry point #{target}" }
  bytes = @fetch_screen(edit device, screen)
  if bytes > 0 { notice(@list.screens[screen].name, bytes) } else { none }
}

// Returns the size of the chunks that were missing.
fn Site.fetch_screen(edit self, edit device: Machine, screen: Size) -> Int {
  if @fetched_screens.has(screen) { return 0 }
  var bytes = 0
  for number in copy @list.screens[screen].chunks { bytes += @fetch_chunk(edit device, number) }
  @fetched_screens.add(screen)
  bytes
}

// Returns the chunk's size, or 0 if it had been fetched already.
fn Site.fetch_chunk(edit self, edit device: Machine, number: Size) -> Size {
  // No chunk is fetched twice, so no variable is reset.
  claim if (old @fetched_chunks).has(number) { io.read never called and Machine.load never called }
  claim @fetched_chunks.has(number)

  if not @fetched_chunks.add(number) { return 0 }
  listed = @list.chunks.get(number)
    else fail CannotOpen { message: "the loading list has no chunk {number}" }
  file = io.read("{@folder}/{listed.file}")
  if loading_list.chunk_name(number, file) != listed.file {
    fail CannotOpen { message: "{listed.file} doesn't match the hash in its name" }
  }

  chunk = binary.decode_chunk(file) catch e { fail CannotOpen { message: "{listed.file}: {e}" } }
  device.load(chunk)
  file.size
}
