// The command line. This is the only module that prints.
import cli
import io
import system
import ./assembler

// Divides a bytecode module into a small first download and chunks that load with later screens.
data Options { command: Command }

type Command =
  | assemble(source: cli.File, Assemble)  // make a module from its text form

data Assemble {
  out: cli.File,  // where to write the module
}

Options is cli.Cli { command as "COMMAND" }
Assemble is cli.Cli { out as "-o --out MODULE" }

// An input is wrong. A file that can't be read or written is an `io.Error` instead.
data Refused { message: Text }

fn refused<T: Shown>(file: cli.File, reason: T) -> Refused {
  Refused { message: "{file.path()}: {reason}" }
}

fn assemble(source: cli.File, options: Assemble) {
  text = io.read_text(source.path())
  if io.is_same_file(source.path(), options.out.path()) {
    fail refused(source, "the module would overwrite its source")
  }

  file = assembler.assemble(text) catch e { fail refused(source, e) }
  io.save(options.out.path(), file)
}

fn main() -> u8 {
  options = cli.read<Options>("chunker") catch e { return cli.report(e) }
  match options.command {
    :assemble(source, rest) => assemble(source, rest)
  } catch failure {
    return match failure {
      Refused(e) => io.report(1, "chunker: {system.unquoted_line(e.message)}")
      io.Error(e) => io.report(2, "chunker: {e}")
    }
  }

  0
}
