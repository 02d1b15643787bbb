// Saving the output folder, through failures, kills and other programs' writes.
import file_details
import io
import sim
import server/scenarios {
  CommandResult, check_all_or_nothing, check_concurrent, main_host, read_file_bytes, remove_file,
  run_command, write_file,
}
import ./apps
import ./main { Files, refusal, saved_files, saved_list, split_example, with_app }

test "a second split replaces the first, and leaves none of its chunks" with scenarios {
  with_app(apps.streaming, () => {
    expect run_command("split app screens -o out --allowance 0").exit_code == 0
    earlier = saved_list()
    expect run_command(split_example).exit_code == 0
    later = saved_list()
    expect earlier.chunks.size > later.chunks.size
    for chunk in earlier.chunks {
      expect (read_file_bytes("out/{chunk.file}") is not none) == later.chunks.has(chunk)
    }
  })
}

test "a private folder stays private, and another user's isn't replaced" with scenarios {
  with_app(apps.streaming, () => {
    expect run_command(split_example).exit_code == 0
    main_host().run_function(() => file_details.chmod("out", 0o750))
    expect run_command(split_example).exit_code == 0
    expect main_host().run_function(() => file_details.metadata("out", false)?.mode) == 0o750

    main_host().run_function(() => file_details.chown("out", none, 5))
    expect run_command(split_example)
      == CommandResult { exit_code: 2, stderr: "chunker: \"out\": access is denied\n" }

    main_host().run_function(() => file_details.chown("out", 5, none))
    expect run_command(split_example)
      == CommandResult { exit_code: 2, stderr: "chunker: \"out\": it belongs to another user\n" }
  })
}

test "the folder's name may end in a slash, or be as long as a name can be" with scenarios {
  out: Text = each("out/", "o".repeat(238), "o".repeat(239), "o".repeat(255))
  with_app(apps.streaming, () => {
    for _ in 0..2 {
      expect run_command("split app screens -o {out}").exit_code == 0
    }

    expect run_command("run {out} signup").exit_code == 0

    write_file("{out.trim_suffix("/")}/notes", "mine")
    expect run_command("split app screens -o {out}")
      == refusal("{out}: won't replace a folder that holds notes")
  })
}

test "whatever fails, the folder has the old split or the new one" with scenarios {
  set_time_limit(120s)
  with_app(apps.streaming, () => {
    write_file("screens", "signup: signup\nplayer: player")
    expect run_command("split app screens -o out").exit_code == 0
    write_file("screens", "signup: signup\nsearch: search")
    check_all_or_nothing("split app screens -o out")
  })
}

test "two splits into one folder never mix their chunks" with scenarios {
  with_app(apps.streaming, () => {
    write_file("fewer", "signup: signup\nsearch: search")
    check_concurrent("split app screens -o out", "split app fewer -o out", busy: ["it's busy"])
  })
}

const split_small = "split app after -o out"

// Returns the files of a small split, which is left in the folder, and those of `split_small`.
fn two_splits(has_swaps: Bool) -> (Files, Files) {
  main_host().edit_disk(disk => { disk.supports_swaps = has_swaps })
  write_file("before", "search: search")
  write_file("after", "signup: signup")
  expect run_command(split_small).exit_code == 0
  newer = saved_files()
  expect run_command("split app before -o out").exit_code == 0
  (saved_files(), newer)
}

fn with_file(take files: Files, name: Str, contents: Str) -> Files {
  files[name] = copy contents.bytes
  files
}

fn has_hidden_files() -> Bool {
  main_host().edit_disk(disk => disk.files.any((path, _) => path.starts_with(".")))
}

// More than the file operations of `split_small`.
const last_pause = 240

// Has another program save `name` in the folder, just before one of the command's file operations.
// Returns the command's result, and the files that the other program found, unless it was too late.
fn save_during(command: Str, operation: Size, name: Str) -> (CommandResult, Files?) {
  sim.pause_at_file_operation(
    operation,
    1m,
    () => run_command(command),
    _ => {
      found = saved_files()
      write_file("out/{name}", "mine")
      found
    },
  )
}

// The file joins the split that it found. If that's the older one, the command is refused.
fn expect_kept(name: Str, found: Files, result: CommandResult, older: Files, newer: Files) {
  expect saved_files() == with_file(found, name, "mine")
  if found == older {
    expect result == refusal("out: won't replace a folder that holds {name.cut('/').0}")
  } else {
    expect found == newer and result.exit_code == 0
  }
}

// Where another program saves its file.
type Arrival = new_file | in_new_folder | over_the_list | over_a_chunk

test "whatever is saved in the folder, at any moment of a split, is kept" with scenarios {
  set_time_limit(300s)
  (arrival, has_swaps, operation) = (each(Arrival.all), each(true, false), each(1..=last_pause))
  with_app(apps.streaming, () => {
    (older, newer) = two_splits(has_swaps)
    name: Text = match arrival {
      :new_file => "notes"
      :in_new_folder => "drafts/notes"
      :over_the_list => loading_list.file_name
      :over_a_chunk => saved_list().chunks[0].file
    }

    (result, seen) = save_during(split_small, operation, name)
    if operation == 1 { expect seen == older }
    if operation == last_pause { expect seen is none }
    found = seen else return
    expect saved_files().get(name) == "mine".bytes and not has_hidden_files()

    // On a disk that can't swap, the folder is missing for a moment, and the save made a new one.
    if found.is_empty() and not has_swaps { return }
    expect_kept(name, found, result, older, newer)
  })
}

// The two small splits have no chunk in common, though real ones usually do.
test "a file that's saved during a larger split, which keeps an old chunk, is kept too"
    with scenarios {
  set_time_limit(120s)
  operation = each(1..=200)
  with_app(apps.streaming, () => {
    expect run_command(split_example).exit_code == 0
    newer = saved_files()
    expect run_command("split app screens -o out").exit_code == 0
    older = saved_files()
    expect newer.has(saved_list().chunks[0].file)

    // The pauses go from before the first chunk to after the folder is replaced.
    (result, seen) = save_during(split_example, operation, "notes")
    if operation == 1 { expect seen == older }
    if operation == 200 { expect seen != older }
    if seen is some(found) { expect_kept("notes", found, result, older, newer) }
  })
}

test "a folder that someone makes during the first split is kept" with scenarios {
  operation = each(1..=last_pause)
  with_app(apps.streaming, () => {
    write_file("after", "signup: signup")
    (result, seen) = save_during(split_small, operation, "notes")
    files = seen else return
    expect saved_files() == with_file(files, "notes", "mine") and not has_hidden_files()
    if files.is_empty() {
      expect result == refusal("out: won't replace a folder that holds notes")
    } else {
      expect result.exit_code == 0
    }
  })
}

// Whether some file with these contents is in the output folder, or is named by the message.
fn can_find(contents: Str, message: Str) -> Bool {
  main_host().edit_disk(disk => disk.files.any((path, bytes) => {
    bytes == contents.bytes and (path.starts_with("out/") or message.contains(path))
  }))
}

// Returns false if the folder has been removed.
fn try_to_save(opened: io.Folder) -> Bool {
  opened.save("notes", "mine") catch io.Error { reason: :missing, .. } { return false }
  true
}

// A shell that's working in the folder still has the old one after it's replaced.
test "no file is lost if a program has the old folder open, even if the split is killed"
    with scenarios {
  set_time_limit(300s)
  (is_killed, has_rival, operation) = (each(false, true), each(false, true), each(1..=last_pause))
  with_app(apps.streaming, () => {
    (older, newer) = two_splits(has_swaps: true)
    opened = main_host().run_function(() => io.Folder.open_to_edit("out"))
    (result, saved) = sim.pause_at_file_operation(
      operation,
      1m,
      () => run_command(split_small),
      caller => {
        var texts = List<Text>()
        if main_host().run_function(() => try_to_save(opened)) { texts.push("mine") }
        if has_rival and read_file_bytes("out/notes") is none {
          write_file("out/notes", "theirs")
          texts.push("theirs")
        }

        if is_killed { sim.kill(caller) }
        texts
      },
    )

    texts = saved else return
    last = if is_killed { run_command(split_small) } else { result }
    expect texts.all(text => can_find(text, last.stderr))
    if texts.size == 1 { expect read_file_bytes("out/notes") == texts[0].bytes }

    var rest = saved_files()
    rest.swap_remove("notes")
    expect rest == older or rest == newer
  })
}

test "on a disk that can't swap, a kill may leave no folder, and the next split puts it back"
    with scenarios {
  operation = each(1..=last_pause)
  with_app(apps.streaming, () => {
    (older, newer) = two_splits(has_swaps: false)
    _ = sim.pause_at_file_operation(operation, 1m, () => run_command(split_small), sim.kill)
    left = saved_files()
    expect left == older or left == newer or left.is_empty()

    // The next split is killed too, as soon as there's a folder.
    for later in 1..=last_pause {
      if not saved_files().is_empty() { break }
      _ = sim.pause_at_file_operation(later, 1m, () => run_command(split_small), sim.kill)
    }

    expect saved_files() == if left.is_empty() { older } else { left }
    expect run_command(split_small).exit_code == 0
    expect saved_files() == newer and not has_hidden_files()
  })
}

test "a file that can't go back in the folder is named until it's moved" with scenarios {
  with_app(apps.streaming, () => {
    (older, _) = two_splits(has_swaps: true)
    path = ".partial-tree-of-out/tree/loading.json"
    write_file(path, "mine")
    expect run_command(split_small)
      == refusal("out: a file that arrived during a split is beside it, at {path}. Move it away")
    expect read_file_bytes(path) == "mine".bytes and saved_files() == older

    remove_file(path)
    expect run_command(split_small).exit_code == 0 and not has_hidden_files()
  })
}

test "what an older version left when it was killed is removed" with scenarios {
  with_app(apps.streaming, () => {
    write_file(".partial-tree-of-out/.partial-tree-lock", "")
    write_file(".partial-tree-of-out/.partial-tree-9977952/0-ac08fce193e1ae01.chunk", "BC")
    expect run_command(split_example).exit_code == 0 and not has_hidden_files()
  })
}
