// The helpers that run the real main on a simulated machine, and the tests of its refusals.
// The other tests of whole commands are in:
//
//   listing.tests       the report, `--items` and `show`
//   max_requests.tests  `--max-requests`
//   split_files.tests   which folders a split may replace
//   folder.tests        saving, through failures, kills and other programs' writes
//   loader.tests        `run`
//   shop.tests          one app, through every command
//
// A simulated machine has no /dev/stdin, so piped inputs are tested by test/piped_split.sh and
// test/input_kinds.sh.
import json
import server/scenarios { CommandResult, main_host, read_file_bytes, run_command, write_file }
import ./apps { App }
import ./loading_list { LoadingList }

// Runs a test's commands on a machine that has the app's files, `app.asm` and `screens`, and its
// module, `app`.
pub fn with_app(app: App, scene: fn()) {
  files = [("app.asm", app.source.bytes), ("screens", app.screens.bytes)]
  scenarios.run(main, autostart: false, files: files, () => {
    expect run_command("assemble app.asm -o app") == CommandResult {}
    scene()
  })
}

pub const split_example = "split app screens -o out --min-chunk 64 --allowance 40"
pub const split_unmerged = "split app screens -o out --min-chunk 0"
pub const merge_routes = "split app screens -o out --min-chunk 19 --allowance 6"

pub fn refusal(message: Str) -> CommandResult {
  CommandResult { exit_code: 1, stderr: "chunker: {message}\n" }
}

pub fn saved_list() -> LoadingList {
  json.decode<LoadingList>(read_file_bytes("out/loading.json") else panic("there's no list"))
}

// Each file's contents, by its name.
pub type Files = Map<Text, List<u8>>

// Returns the files in the output folder.
pub fn saved_files() -> Files {
  var files: Files = Map()
  main_host().edit_disk(disk => {
    for path, contents in disk.files {
      if path.strip_prefix("out/") is some(name) { files[name] = contents }
    }
  })

  files
}

test "assemble writes a module, or says why it can't" with scenarios {
  with_app(apps.streaming, () => {
    expect read_file_bytes("app") is some(file) and file.starts_with("BCM1")

    write_file("bad.asm", "function f\n  call g\n")
    expect run_command("assemble bad.asm -o bad") == refusal("bad.asm: line 2: unknown name g")
    write_file(
      "cut.asm",
      "function home\n  ref teaser\n  print\ntext teaser \"Now showing \\ud83d\"\n",
    )
    expect run_command("assemble cut.asm -o bad")
      == refusal("cut.asm: line 4: the text has half of a surrogate pair")
    expect read_file_bytes("bad") is none
    expect run_command("assemble app.asm -o app.asm")
      == refusal("app.asm: the module would overwrite its source")
    expect run_command("assemble x -o y")
      == CommandResult { exit_code: 2, stderr: "chunker: \"x\": no such file or folder\n" }
  })
}

test "split names the input that's wrong, and writes nothing" with scenarios {
  with_app(apps.streaming, () => {
    write_file("typo", "signup: sign_up")
    expect run_command("split app typo -o out")
      == refusal("typo: line 1: the module has no sign_up")
    expect run_command("split app.asm screens -o out")
      == refusal("app.asm: byte 0: this isn't the right kind of file")
    expect run_command("split app screens -o out --allowance=-1").exit_code == 2
    expect read_file_bytes("out/loading.json") is none
  })
}

test "a later link has to name an entry point, unless no screen reaches it" with scenarios {
  with_app(apps.routes, () => {
    write_file("fewer", "signup: signup\npay: checkout\ntrailer: preview\n")
    stray = refusal("app: routes has a later link to play, which isn't an entry point")
    expect run_command("split app fewer -o out") == stray and saved_files().is_empty()

    expect run_command(split_unmerged).exit_code == 0
    before = saved_files()
    expect run_command("split app fewer -o out") == stray and saved_files() == before

    write_file("more", apps.routes.screens + "offer: old_offer")
    expect run_command("split app more -o out")
      == refusal("app: old_offer has a later link to old_page, which isn't an entry point")
  })
}

test "a size or a number of steps may be as large as 2^56, and no larger" with scenarios {
  command = each(
    "split app screens -o out --allowance",
    "split app screens -o out --min-chunk",
    "run out signup --max-steps",
  )
  with_app(apps.streaming, () => {
    expect run_command(split_example).exit_code == 0
    expect run_command("{command} {1 << 56}").exit_code == 0
    expect run_command("{command} {(1 << 56) + 1}").exit_code == 2
  })
}
