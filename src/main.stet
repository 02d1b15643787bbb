// The command line.
import cli
import error
import io
import system
import ./assembler
import ./binary { Module }
import ./folder
import ./later
import ./listing
import ./loader { Loader }
import ./requests
import ./screens { Screen }
import ./split_files
import ./splitter
import ./staging

// Divides a bytecode module into a small first download and chunks that load with later screens.
data Options { command: Command }

type Command =
  | assemble(source: cli.File, Assemble)  // make a module from its text form
  | split(module: cli.File, screens: cli.File, Split)  // write the chunks and the loading list
  | run(folder: cli.File, screens: Names, Run)  // open screens in turn, from a split's folder
  | show(chunk: cli.File)  // list a chunk's instructions

type Names = List<Text> where it.size > 0

data Assemble {
  out: cli.File,  // where to write the module
}

data Split {
  out: cli.File,           // the folder to write, or to replace if an earlier split wrote it
  min_chunk: Size = 4096,  // try to merge chunks that are smaller than this
  allowance: Size = 4096,  // the unused bytes that merging may add to each screen
  // try for at most N chunks a screen, after the first download, staying within the allowance
  max_requests: requests.Target?,
  items: Bool,  // also list the items in each chunk
}

data Run {
  max_steps: Size?,  // stop an entry point after this many instructions
}

Options is cli.Cli { command as "COMMAND" }
Assemble is cli.Cli { out as "-o --out MODULE" }

Split is cli.Cli {
  out as "-o --out FOLDER",
  min_chunk as "--min-chunk BYTES",
  allowance as "--allowance BYTES",
  max_requests as "--max-requests N"
}

// An input is wrong. A file that can't be read or written is an `io.Error` instead.
data Refused { message: Text }

fn refused<T: Shown>(file: cli.File, reason: T) -> Refused {
  Refused { message: "{file.path()}: {reason}" }
}

fn assemble(source: cli.File, options: Assemble) {
  text = io.read_text(source.path())
  if io.is_same_file(source.path(), options.out.path()) {
    fail refused(source, "the module would overwrite its source")
  }

  file = assembler.assemble(text) catch e { fail refused(source, e) }
  io.save(options.out.path(), file)
}

fn split(module_file: cli.File, screens_file: cli.File, options: Split) {
  // What's saved is the splitter's output, for the allowance and the requests that were asked for.
  claim before folder.save(_, list, files) {
    last splitter.split(_, _, _, allowance, max_requests) returned made
      and allowance == options.allowance
      and max_requests == options.max_requests
      and list == made.list
      and files == made.linked.files
  }

  // It's only saved once the output has passed the check for both inputs, piped or not.
  claim before folder.save(_, _, _) {
    last check_inputs_are_outside(out, inputs) returned _
      and out == options.out
      and inputs == [module_file, screens_file]
  }

  // Nothing else is written.
  claim never uses files except [files.read, folder.save]

  bytes = io.read(module_file.path())
  program = binary.decode_module(bytes) catch e { fail refused(module_file, e) }
  wanted = read_screens(screens_file, program)
  output = splitter.split(
    program, wanted, options.min_chunk, options.allowance, options.max_requests,
  ) catch later.Stray(e) {
    fail refused(module_file, e.message(program.names))
  }

  check_inputs_are_outside(options.out, [module_file, screens_file])
  folder.save(options.out.path(), output.list, output.linked.files) catch failure {
    match failure {
      split_files.Occupied(e) => fail refused(options.out, e)
      staging.Stranded(e) => fail refused(options.out, e)
      else => fail failure
    }
  }

  io.write_stdout(listing.report(output.list, options.allowance, options.max_requests))
  if options.items {
    io.write_stdout(listing.item_names(program, output.chunks, output.linked.new_id))
  }
}

fn read_screens(file: cli.File, program: Module) -> List<Screen> {
  text = io.read_text(file.path())
  screens.parse(text, program) catch e { fail refused(file, e) }
}

// This doesn't call `io.is_within`, since `stet check` takes that for an edit of the inputs.
fn check_inputs_are_outside(out: cli.File, inputs: [cli.File]) {
  for input in inputs {
    // The input has been read, so if it has no path, it's a pipe or a deleted file, such as a
    // shell makes for `<<<`. No folder holds those.
    file = io.real_path(input.path()) catch io.Error { reason: :missing, .. } { continue }
    place = io.real_path(out.path()) catch io.Error { reason: :missing, .. } { continue }
    if file == place or file.starts_with(place.trim_suffix("/") + "/") {
      fail refused(out, "won't replace a folder that holds an input")
    }
  }
}

fn run(out: cli.File, names: [Text], options: Run) {
  max_steps = options.max_steps else Size.largest()
  {
    var visitor = Loader.new(out.path())
    for name in names {
      visitor.open(name, max_steps, line => io.write_stdout(concat([line, "\n"])))
    }
  } catch loader.CannotOpen(e) {
    fail refused(out, e)
  }
}

fn show(file: cli.File) {
  bytes = io.read(file.path())
  chunk = binary.decode_chunk(bytes) catch e { fail refused(file, e) }
  io.write_stdout(listing.disassemble(chunk))
}

fn main() -> u8 {
  options = cli.read<Options>("chunker") catch e { return cli.report(e) }
  match options.command {
    :assemble(source, rest) => assemble(source, rest)
    :split(module_file, screens_file, rest) => split(module_file, screens_file, rest)
    :run(out, names, rest) => run(out, names, rest)
    :show(file) => show(file)
  } catch failure {
    return match failure {
      Refused(e) => io.report(1, "chunker: {system.unquoted_line(e.message)}")
      error.Error(e) => io.report(2, "chunker: {e}")
      io.Error(e) => io.report(2, "chunker: {e}")
    }
  }

  0
}
