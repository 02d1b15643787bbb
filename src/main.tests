// These tests run the real main on a simulated machine.
import server/scenarios { CommandResult, read_file_bytes, run_command, write_file }

const example_source: [u8] = embed "../example/streaming.asm"

// Runs a test's commands on a machine that has the example, both as text and as the module `app`.
fn with_example(scene: fn()) {
  scenarios.run(main, autostart: false, files: [("app.asm", example_source)], () => {
    expect run_command("assemble app.asm -o app") == CommandResult {}
    scene()
  })
}

fn refusal(message: Str) -> CommandResult {
  CommandResult { exit_code: 1, stderr: "chunker: {message}\n" }
}

test "assemble writes a module, or says why it can't" with scenarios {
  with_example(() => {
    expect read_file_bytes("app") is some(file) and file.starts_with("BCM1")

    write_file("bad.asm", "function f\n  call g\n")
    expect run_command("assemble bad.asm -o bad") == refusal("bad.asm: line 2: unknown name g")
    expect read_file_bytes("bad") is none
    expect run_command("assemble app.asm -o app.asm")
      == refusal("app.asm: the module would overwrite its source")
    expect run_command("assemble x -o y")
      == CommandResult { exit_code: 2, stderr: "chunker: \"x\": no such file or folder\n" }
  })
}
