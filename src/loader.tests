// The `run` command: opening screens, and then later calls.
import server/scenarios { CommandResult, remove_file, run_command, write_file }
import ./apps
import ./main { merge_routes, refusal, saved_list, split_example, split_unmerged, with_app }

test "run fetches each chunk once, and the screens share their variables" with scenarios {
  with_app(apps.streaming, () => {
    expect run_command(split_example).exit_code == 0
    expect run_command("run out signup player account") == CommandResult {
      stdout: """
        [signup: fetched 75 bytes]
        == Streamly ==
        Start your free month
        [player: fetched 279 bytes]
        == Streamly ==
        Now playing
        ****
        Decoding at 1080 lines, with the large tables that only a player needs
        [account: fetched 0 bytes]
        == Streamly ==
        Films watched
        1

        """,
    }
  })
}

test "run says why a screen can't be opened" with scenarios {
  with_app(apps.streaming, () => {
    expect run_command(split_example).exit_code == 0
    expect run_command("run out shop") == refusal("out: there's no screen called shop")
    expect run_command("run out signup --max-steps 1") == CommandResult {
      ..refusal("out: signup stopped: it ran out of steps"),
      stdout: "[signup: fetched 75 bytes]\n",
    }

    first = saved_list().chunks[0].file
    write_file("out/{first}", "changed")
    expect run_command("run out signup")
      == refusal("out: {first} doesn't match the hash in its name")

    write_file("out/loading.json", saved_list().encode().replace("[0,1,2]", "[9]"))
    expect run_command("run out browse") == refusal("out: the loading list has no chunk 9")
  })
}

test "run refuses a damaged loading list, and a damaged chunk that has the right hash"
    with scenarios {
  with_app(apps.streaming, () => {
    expect run_command(split_example).exit_code == 0
    var list = saved_list()
    name = loading_list.chunk_name(0, "BCC1")
    list.chunks[0].file = name
    write_file("out/{name}", "BCC1")
    write_file("out/loading.json", list.encode())
    expect run_command("run out signup") == refusal("out: {name}: byte 4: the file ends too soon")

    write_file("out/loading.json", "[]")
    expect run_command("run out signup") == refusal("out: loading.json: must be an object")
  })
}

test "a later call fetches what its screen is missing, and no variable is reset" with scenarios {
  with_app(apps.routes, () => {
    expect run_command(split_unmerged).exit_code == 0
    expect run_command("run out trailer signup player") == CommandResult {
      stdout: """
        [trailer: fetched 267 bytes]
        Coming soon: a comedy about leaving everything until it is needed
        Decoding at 1080 lines, with the large tables that only a player needs
        1
        [signup: fetched 0 bytes]
        Welcome
        [pay: fetched 108 bytes]
        Your first month is free, and you can cancel whenever you like
        5
        21
        [player: fetched 19 bytes]
        5
        Decoding at 1080 lines, with the large tables that only a player needs
        5
        Decoding at 1080 lines, with the large tables that only a player needs
        3
        [player: fetched 0 bytes]
        5
        Decoding at 1080 lines, with the large tables that only a player needs

        """,
    }
  })
}

test "a later call fetches its screen even if a merge has brought in its target" with scenarios {
  with_app(apps.routes, () => {
    expect run_command(merge_routes).exit_code == 0
    expect run_command("run out signup") == CommandResult {
      stdout: """
        [signup: fetched 65 bytes]
        Welcome
        [pay: fetched 114 bytes]
        Your first month is free, and you can cancel whenever you like
        5
        21
        [player: fetched 103 bytes]
        5
        Decoding at 1080 lines, with the large tables that only a player needs
        5
        Decoding at 1080 lines, with the large tables that only a player needs
        2

        """,
    }

    expect run_command("run out signup --max-steps 6") == CommandResult {
      ..refusal("out: signup stopped: it ran out of steps"),
      stdout: """
        [signup: fetched 65 bytes]
        Welcome
        [pay: fetched 114 bytes]
        Your first month is free, and you can cancel whenever you like

        """,
    }
  })
}

test "a later call fetches the first screen that lists its target, and calls only that"
    with scenarios {
  with_app(apps.routes, () => {
    write_file(
      "two.asm",
      "function a\ncall_later c\nfunction b\npush 1\nprint\nfunction c\npush 2\nprint",
    )
    write_file("screens", "home: a\nboth: b c\nsecond: c")
    expect run_command("assemble two.asm -o app").exit_code == 0
    expect run_command(split_unmerged).exit_code == 0
    expect run_command("run out second home").stdout
      == "[second: fetched 35 bytes]\n2\n[home: fetched 0 bytes]\n[both: fetched 18 bytes]\n2\n"
  })
}

test "a later call fails on a missing or damaged chunk as opening its screen does" with scenarios {
  is_missing = each(true, false)
  with_app(apps.routes, () => {
    expect run_command(split_unmerged).exit_code == 0
    file = "out/{saved_list().chunks[3].file}"
    if is_missing { remove_file(file) } else { write_file(file, "changed") }
    opened = run_command("run out pay")
    expect opened.exit_code == if is_missing { 2 } else { 1 }
    expect run_command("run out signup")
      == CommandResult { ..opened, stdout: "[signup: fetched 65 bytes]\nWelcome\n" }
  })
}

test "a later call stops if the loading list has lost its entry point" with scenarios {
  with_app(apps.routes, () => {
    expect run_command(split_unmerged).exit_code == 0
    write_file("out/loading.json", saved_list().encode().replace(`"entries":[8]`, `"entries":[]`))
    expect run_command("run out signup") == CommandResult {
      ..refusal("out: the loading list has no entry point #8"),
      stdout: "[signup: fetched 65 bytes]\nWelcome\n",
    }
  })
}
