// Which folders a split may replace: those that hold an earlier split's files, and nothing else.
import file_details
import random
import server/scenarios {
  CommandResult, main_host, read_file_bytes, remove_file, run_command, write_file,
}
import ./apps
import ./main { Files, refusal, saved_files, saved_list, split_example, with_app }

test "a folder that holds someone else's file, or an input, isn't replaced" with scenarios {
  with_app(apps.streaming, () => {
    expect run_command(split_example).exit_code == 0
    write_file("out/loading.json", apps.streaming.screens)
    expect run_command("split app out/loading.json -o out")
      == refusal("out: won't replace a folder that holds an input")

    write_file("out/1-intro.chunk", "mine")
    expect run_command(split_example)
      == refusal("out: won't replace a folder that holds 1-intro.chunk")
    expect read_file_bytes("out/1-intro.chunk") == "mine".bytes
  })
}

test "an input is in the folder if its path leads there, however it's spelled" with scenarios {
  with_app(apps.streaming, () => {
    write_file("inputs/more/screens", apps.streaming.screens)
    main_host().run_function(() => file_details.make_symlink("inputs", "link"))
    for screens_file in ["inputs/more/screens", "link/more/screens"] {
      for out in ["inputs", "inputs/more/", "link/more", "inputs/more/..", "app", ".", "/"] {
        expect run_command("split app {screens_file} -o {out}")
          == refusal("{out}: won't replace a folder that holds an input")
      }
    }

    // This name only begins as the input's does. The folder exists the second time.
    for _ in 0..2 {
      expect run_command("split app inputs/more/screens -o input").exit_code == 0
    }
  })
}

test "a file isn't taken for an earlier split's just because of its name" with scenarios {
  name = each("loading.json", "1-0123456789abcdef.chunk", "intro.chunk", ".htaccess")
  with_app(apps.streaming, () => {
    write_file("out/{name}", `{"layers":[]}`)
    expect run_command(split_example) == refusal("out: won't replace a folder that holds {name}")
    expect read_file_bytes("out/{name}") == `{"layers":[]}`.bytes
  })
}

test "a file that no split wrote is kept, even beside a real loading list" with scenarios {
  with_app(apps.streaming, () => {
    expect run_command(split_example).exit_code == 0
    name = each("9-0123456789abcdef.chunk", saved_list().chunks[1].file)
    write_file("out/{name}", "mine")
    expect run_command(split_example) == refusal("out: won't replace a folder that holds {name}")
    expect read_file_bytes("out/{name}") == "mine".bytes
  })
}

test "another tool's list isn't taken for ours just because it has our fields" with scenarios {
  theirs = each(`{"chunks":[],"screens":[],"layers":[1]}`, `{"chunks":[],"screens":[]}`)
  with_app(apps.streaming, () => {
    write_file("out/loading.json", theirs)
    expect run_command(split_example)
      == refusal("out: won't replace a folder that holds loading.json")
    expect read_file_bytes("out/loading.json") == theirs.bytes
  })
}

test "an output that's a file, or has a folder in it, is left alone" with scenarios {
  with_app(apps.streaming, () => {
    write_file("plain", "mine")
    expect run_command("split app screens -o plain") == CommandResult {
      exit_code: 2,
      stderr: "chunker: \"plain\": it's a file, and only a folder can be replaced\n",
    }

    expect read_file_bytes("plain") == "mine".bytes

    expect run_command(split_example).exit_code == 0
    inner = "9-0123456789abcdef.chunk"
    write_file("out/{inner}/notes", "mine")
    expect run_command(split_example) == refusal("out: won't replace a folder that holds {inner}")
    expect read_file_bytes("out/{inner}/notes") == "mine".bytes
  })
}

test "a folder from before there were later links still runs, and is replaced" with scenarios {
  with_app(apps.streaming, () => {
    expect run_command(split_example).exit_code == 0
    (files, visit) = (saved_files(), run_command("run out signup player"))
    older = files[loading_list.file_name].replace(`,"leads_to":[]`, "")
    expect visit.exit_code == 0 and not older.contains("leads_to")

    write_file("out/loading.json", older)
    expect run_command("run out signup player") == visit
    expect run_command(split_example).exit_code == 0 and saved_files() == files
  })
}

// Does one of the things that a person or another tool might do to the output folder.
fn meddle(edit rng: random.Rng, ours: Files, others: Files) {
  name = ours.keys()[rng.below(ours.size)]
  other = others.keys()[rng.below(others.size)]
  match rng.below(5) {
    0 => if read_file_bytes("out/{name}") is not none { remove_file("out/{name}") }
    1 => if other != loading_list.file_name { write_file("out/{other}", others[other]) }
    2 => write_file("out/{name}", ours[name][..rng.below(ours[name].size - 1)] + "!".bytes)
    3 => write_file("out/{rng.below(9)}{other}", "mine")
    else => {
      field = rng.choice([`"screens"`, `"file"`, `"name"`]) else panic("there are some")
      list = ours[loading_list.file_name]
      write_file("out/{loading_list.file_name}", list.replace(field, `"mine":1,` + field))
    }
  }
}

test "a folder is replaced just when all that it holds is as the last split left it" (seed: Int)
    with scenarios {
  with_app(apps.streaming, () => {
    expect run_command("split app screens -o out").exit_code == 0
    older = saved_files()
    expect run_command(split_example).exit_code == 0
    ours = saved_files()

    var rng = random.new(seed)
    for _ in 0..1 + rng.below(2) { meddle(edit rng, ours, older) }
    before = saved_files()
    exit_code = run_command("split app screens -o out").exit_code
    is_ours = before.has(loading_list.file_name)
      and before.all((name, contents) => ours.get(name) == contents)
    if is_ours {
      expect exit_code == 0 and saved_files() == older
    } else {
      expect exit_code == 1 and saved_files() == before
    }
  })
}
