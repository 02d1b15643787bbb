// What's printed for a developer: a split's report, its `--items`, and `show`.
import server/scenarios { CommandResult, read_file_bytes, run_command, write_file }
import ./apps
import ./main {
  merge_routes, refusal, saved_files, saved_list, split_example, split_unmerged, with_app,
}

test "split reports each screen's download" with scenarios {
  with_app(apps.streaming, () => {
    expect run_command(split_example) == CommandResult {
      stdout: """
        The first download is 75 bytes, of 747 in 6 chunks.
        No screen needs chunk 5, which is 71 bytes.

        screen   chunks  bytes  after first  unused
        signup        1     75            0       0
        browse        3    415          340      31
        search        3    397          322      29
        player        3    354          279      27
        account       2    130           55      11

        """,
    }
  })
}

fn saved_size(list: LoadingList, chunk: Size) -> Int {
  (read_file_bytes("out/{list.chunks[chunk].file}") else panic("a chunk is missing")).size
}

test "the reported sizes are those of the files on the disk" with scenarios {
  allowance = each(0, 40, 1000)
  with_app(apps.streaming, () => {
    expect run_command("split app screens -o out --allowance {allowance}").exit_code == 0
    list = saved_list()
    for number, chunk in list.chunks { expect chunk.bytes == saved_size(list, number) }
    for screen in list.screens {
      expect screen.download_bytes == screen.chunks.sum(chunk => saved_size(list, chunk))
      expect screen.unused_bytes <= allowance
    }
  })
}

test "the report and the loading list say where each screen leads" with scenarios {
  with_app(apps.routes, () => {
    expect run_command(split_unmerged) == CommandResult {
      stdout: """
        The first download is 65 bytes, of 416 in 7 chunks.
        No screen needs chunk 6, which is 22 bytes.

        screen   chunks  bytes  after first  unused
        signup        1     65            0       0
        pay           3    173          108       0
        player        4    205          140       0
        trailer       3    267          202       0

        signup leads to pay: 108 more bytes
        signup leads to player: 140 more bytes
        signup leads to trailer: 202 more bytes
        pay leads to player: 122 more bytes
        trailer leads to signup: 0 more bytes

        """,
    }

    expect saved_list().screens.map(screen => screen.leads_to) == [[1, 2, 3], [2], [], [0]]
    expect saved_files()[loading_list.file_name].contains(`"leads_to":[]`)
  })
}

test "where screens lead comes before the items, with the sizes after merging" with scenarios {
  with_app(apps.routes, () => {
    expect run_command("{merge_routes} --items") == CommandResult {
      stdout: """
        The first download is 65 bytes, of 403 in 6 chunks.
        No screen needs chunk 5, which is 22 bytes.

        screen   chunks  bytes  after first  unused
        signup        1     65            0       0
        pay           3    179          114       6
        player        3    192          127       0
        trailer       3    267          202       0

        signup leads to pay: 114 more bytes
        signup leads to player: 127 more bytes
        signup leads to trailer: 202 more bytes
        pay leads to player: 103 more bytes
        trailer leads to signup: 0 more bytes

        chunk 0
          #0 function signup, 24 bytes
          #1 function go, 7 bytes
          #2 constant routes, 8 bytes
          #3 variable views, 4 bytes
          #4 text welcome, 9 bytes

        chunk 1
          #5 function decode, 18 bytes
          #6 text notice, 72 bytes

        chunk 2
          #7 function badge, 5 bytes
          #8 function play, 6 bytes

        chunk 3
          #9 function checkout, 13 bytes
          #10 text terms, 64 bytes

        chunk 4
          #11 function preview, 19 bytes
          #12 text blurb, 67 bytes

        chunk 5
          #13 function old_offer, 4 bytes
          #14 function old_page, 5 bytes

        """,
    }
  })
}

test "the listings say what went where, and which links became imports" with scenarios {
  with_app(apps.streaming, () => {
    write_file("small.asm", "function b\ncall a\nref t\npush 4\ntext t \"hi\"\nfunction a")
    write_file("screens", "home: a\nlater: b")
    expect run_command("assemble small.asm -o small").exit_code == 0
    expect run_command("split small screens -o out --items").stdout.ends_with("""
      chunk 0
        #0 function a, 2 bytes

      chunk 1
        #1 function b, 8 bytes
        #2 text t, 4 bytes

      """)

    expect run_command("show out/{saved_list().chunks[1].file}").stdout == """
      #1 function
        0: call_import #0
        2: ref #2
        4: push 4
      #2 text
        "hi"

      """
    expect run_command("show small") == refusal("small: byte 0: this isn't the right kind of file")
  })
}

test "show gives a later link's target by its id among all the chunks" with scenarios {
  with_app(apps.routes, () => {
    expect run_command(split_unmerged).exit_code == 0
    expect run_command("show out/0-4cc07d351f916fe7.chunk") == CommandResult {
      stdout: """
        #0 function
          0: ref #4
          2: print
          3: push 20
          5: call_later #8
          7: print
          8: push 1
          10: call #1
          12: push 1
          14: call #1
          16: ref #3
          18: push 0
          20: load
          21: print
        #1 function
          0: ref #2
          2: swap
          3: load
          4: call_ref
        #2 constant
          0: ref_later #0
          2: ref_later #10
          4: ref_later #11
        #3 variable
          0: push 0
        #4 text
          "Welcome"

        """,
    }

    expect run_command("show out/{saved_list().chunks[3].file}").stdout.contains(" ref_later #10\n")
  })
}
