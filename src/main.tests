// These tests run the real main on a simulated machine.
import json
import server/scenarios {
  CommandResult, main_host, read_file_bytes, remove_file, run_command, write_file,
}
import ./apps { App }
import ./loading_list { LoadingList }

// Runs a test's commands on a machine that has the app's files, `app.asm` and `screens`, and its
// module, `app`.
pub fn with_app(app: App, scene: fn()) {
  files = [("app.asm", app.source.bytes), ("screens", app.screens.bytes)]
  scenarios.run(main, autostart: false, files: files, () => {
    expect run_command("assemble app.asm -o app") == CommandResult {}
    scene()
  })
}

pub const split_example = "split app screens -o out --min-chunk 64 --allowance 40"

pub fn refusal(message: Str) -> CommandResult {
  CommandResult { exit_code: 1, stderr: "chunker: {message}\n" }
}

pub fn saved_list() -> LoadingList {
  json.decode<LoadingList>(read_file_bytes("out/loading.json") else panic("there's no list"))
}

// Each file's contents, by its name.
pub type Files = Map<Text, List<u8>>

// Returns the files in the output folder.
pub fn saved_files() -> Files {
  var files: Files = Map()
  main_host().edit_disk(disk => {
    for path, contents in disk.files {
      if path.strip_prefix("out/") is some(name) { files[name] = contents }
    }
  })

  files
}

test "assemble writes a module, or says why it can't" with scenarios {
  with_app(apps.streaming, () => {
    expect read_file_bytes("app") is some(file) and file.starts_with("BCM1")

    write_file("bad.asm", "function f\n  call g\n")
    expect run_command("assemble bad.asm -o bad") == refusal("bad.asm: line 2: unknown name g")
    write_file(
      "cut.asm",
      "function home\n  ref teaser\n  print\ntext teaser \"Now showing \\ud83d\"\n",
    )
    expect run_command("assemble cut.asm -o bad")
      == refusal("cut.asm: line 4: the text has half of a surrogate pair")
    expect read_file_bytes("bad") is none
    expect run_command("assemble app.asm -o app.asm")
      == refusal("app.asm: the module would overwrite its source")
    expect run_command("assemble x -o y")
      == CommandResult { exit_code: 2, stderr: "chunker: \"x\": no such file or folder\n" }
  })
}

fn saved_size(list: LoadingList, chunk: Size) -> Int {
  (read_file_bytes("out/{list.chunks[chunk].file}") else panic("a chunk is missing")).size
}

test "split reports each screen's download" with scenarios {
  with_app(apps.streaming, () => {
    expect run_command(split_example) == CommandResult {
      stdout: """
        The first download is 75 bytes, of 747 in 6 chunks.
        No screen needs chunk 5, which is 71 bytes.

        screen   chunks  bytes  after first  unused
        signup        1     75            0       0
        browse        3    415          340      31
        search        3    397          322      29
        player        3    354          279      27
        account       2    130           55      11

        """,
    }
  })
}

test "the reported sizes are those of the files on the disk" with scenarios {
  allowance = each(0, 40, 1000)
  with_app(apps.streaming, () => {
    expect run_command("split app screens -o out --allowance {allowance}").exit_code == 0
    list = saved_list()
    for number, chunk in list.chunks { expect chunk.bytes == saved_size(list, number) }
    for screen in list.screens {
      expect screen.download_bytes == screen.chunks.sum(chunk => saved_size(list, chunk))
      expect screen.unused_bytes <= allowance
    }
  })
}

test "split names the input that's wrong, and writes nothing" with scenarios {
  with_app(apps.streaming, () => {
    write_file("typo", "signup: sign_up")
    expect run_command("split app typo -o out")
      == refusal("typo: line 1: the module has no sign_up")
    expect run_command("split app.asm screens -o out")
      == refusal("app.asm: byte 0: this isn't the right kind of file")
    expect run_command("split app screens -o out --allowance=-1").exit_code == 2
    expect read_file_bytes("out/loading.json") is none
  })
}

test "run fetches each chunk once, and the screens share their variables" with scenarios {
  with_app(apps.streaming, () => {
    expect run_command(split_example).exit_code == 0
    expect run_command("run out signup player account") == CommandResult {
      stdout: """
        [signup: fetched 75 bytes]
        == Streamly ==
        Start your free month
        [player: fetched 279 bytes]
        == Streamly ==
        Now playing
        ****
        Decoding at 1080 lines, with the large tables that only a player needs
        [account: fetched 0 bytes]
        == Streamly ==
        Films watched
        1

        """,
    }
  })
}

test "run says why a screen can't be opened" with scenarios {
  with_app(apps.streaming, () => {
    expect run_command(split_example).exit_code == 0
    expect run_command("run out shop") == refusal("out: there's no screen called shop")
    expect run_command("run out signup --max-steps 1") == CommandResult {
      ..refusal("out: signup stopped: it ran out of steps"),
      stdout: "[signup: fetched 75 bytes]\n",
    }

    first = saved_list().chunks[0].file
    write_file("out/{first}", "changed")
    expect run_command("run out signup")
      == refusal("out: {first} doesn't match the hash in its name")

    write_file("out/loading.json", saved_list().encode().replace("[0,1,2]", "[9]"))
    expect run_command("run out browse") == refusal("out: the loading list has no chunk 9")
  })
}

test "run refuses a damaged loading list, and a damaged chunk that has the right hash"
    with scenarios {
  with_app(apps.streaming, () => {
    expect run_command(split_example).exit_code == 0
    var list = saved_list()
    name = loading_list.chunk_name(0, "BCC1")
    list.chunks[0].file = name
    write_file("out/{name}", "BCC1")
    write_file("out/loading.json", list.encode())
    expect run_command("run out signup") == refusal("out: {name}: byte 4: the file ends too soon")

    write_file("out/loading.json", "[]")
    expect run_command("run out signup") == refusal("out: loading.json: must be an object")
  })
}

test "the listings say what went where, and which links became imports" with scenarios {
  with_app(apps.streaming, () => {
    write_file("small.asm", "function b\ncall a\nref t\npush 4\ntext t \"hi\"\nfunction a")
    write_file("screens", "home: a\nlater: b")
    expect run_command("assemble small.asm -o small").exit_code == 0
    expect run_command("split small screens -o out --items").stdout.ends_with("""
      chunk 0
        #0 function a, 2 bytes

      chunk 1
        #1 function b, 8 bytes
        #2 text t, 4 bytes

      """)

    expect run_command("show out/{saved_list().chunks[1].file}").stdout == """
      #1 function
        0: call_import #0
        2: ref #2
        4: push 4
      #2 text
        "hi"

      """
    expect run_command("show small") == refusal("small: byte 0: this isn't the right kind of file")
  })
}

const split_routes = "split app screens -o out --min-chunk 0"

test "a later link has to name an entry point, unless no screen reaches it" with scenarios {
  with_app(apps.routes, () => {
    write_file("fewer", "signup: signup\npay: checkout\ntrailer: preview\n")
    stray = refusal("app: routes has a later link to play, which isn't an entry point")
    expect run_command("split app fewer -o out") == stray and saved_files().is_empty()

    expect run_command(split_routes).exit_code == 0
    before = saved_files()
    expect run_command("split app fewer -o out") == stray and saved_files() == before

    write_file("more", apps.routes.screens + "offer: old_offer")
    expect run_command("split app more -o out")
      == refusal("app: old_offer has a later link to old_page, which isn't an entry point")
  })
}

test "show gives a later link's target by its id among all the chunks" with scenarios {
  with_app(apps.routes, () => {
    expect run_command(split_routes).exit_code == 0
    expect run_command("show out/0-4cc07d351f916fe7.chunk") == CommandResult {
      stdout: """
        #0 function
          0: ref #4
          2: print
          3: push 20
          5: call_later #8
          7: print
          8: push 1
          10: call #1
          12: push 1
          14: call #1
          16: ref #3
          18: push 0
          20: load
          21: print
        #1 function
          0: ref #2
          2: swap
          3: load
          4: call_ref
        #2 constant
          0: ref_later #0
          2: ref_later #10
          4: ref_later #11
        #3 variable
          0: push 0
        #4 text
          "Welcome"

        """,
    }

    expect run_command("show out/{saved_list().chunks[3].file}").stdout.contains(" ref_later #10\n")
  })
}

test "a later call fetches what its screen is missing, and no variable is reset" with scenarios {
  with_app(apps.routes, () => {
    expect run_command(split_routes).exit_code == 0
    expect run_command("run out trailer signup player") == CommandResult {
      stdout: """
        [trailer: fetched 267 bytes]
        Coming soon: a comedy about leaving everything until it is needed
        Decoding at 1080 lines, with the large tables that only a player needs
        1
        [signup: fetched 0 bytes]
        Welcome
        [pay: fetched 108 bytes]
        Your first month is free, and you can cancel whenever you like
        5
        21
        [player: fetched 19 bytes]
        5
        Decoding at 1080 lines, with the large tables that only a player needs
        5
        Decoding at 1080 lines, with the large tables that only a player needs
        3
        [player: fetched 0 bytes]
        5
        Decoding at 1080 lines, with the large tables that only a player needs

        """,
    }
  })
}

const merge_routes = "split app screens -o out --min-chunk 19 --allowance 6"

test "a later call fetches its screen even if a merge has brought in its target" with scenarios {
  with_app(apps.routes, () => {
    expect run_command(merge_routes).exit_code == 0
    expect run_command("run out signup") == CommandResult {
      stdout: """
        [signup: fetched 65 bytes]
        Welcome
        [pay: fetched 114 bytes]
        Your first month is free, and you can cancel whenever you like
        5
        21
        [player: fetched 103 bytes]
        5
        Decoding at 1080 lines, with the large tables that only a player needs
        5
        Decoding at 1080 lines, with the large tables that only a player needs
        2

        """,
    }

    expect run_command("run out signup --max-steps 6") == CommandResult {
      ..refusal("out: signup stopped: it ran out of steps"),
      stdout: """
        [signup: fetched 65 bytes]
        Welcome
        [pay: fetched 114 bytes]
        Your first month is free, and you can cancel whenever you like

        """,
    }
  })
}

test "a later call fetches the first screen that lists its target, and calls only that"
    with scenarios {
  with_app(apps.routes, () => {
    write_file(
      "two.asm",
      "function a\ncall_later c\nfunction b\npush 1\nprint\nfunction c\npush 2\nprint",
    )
    write_file("screens", "home: a\nboth: b c\nsecond: c")
    expect run_command("assemble two.asm -o app").exit_code == 0
    expect run_command(split_routes).exit_code == 0
    expect run_command("run out second home").stdout
      == "[second: fetched 35 bytes]\n2\n[home: fetched 0 bytes]\n[both: fetched 18 bytes]\n2\n"
  })
}

test "a later call fails on a missing or damaged chunk as opening its screen does" with scenarios {
  is_missing = each(true, false)
  with_app(apps.routes, () => {
    expect run_command(split_routes).exit_code == 0
    file = "out/{saved_list().chunks[3].file}"
    if is_missing { remove_file(file) } else { write_file(file, "changed") }
    opened = run_command("run out pay")
    expect opened.exit_code == if is_missing { 2 } else { 1 }
    expect run_command("run out signup")
      == CommandResult { ..opened, stdout: "[signup: fetched 65 bytes]\nWelcome\n" }
  })
}

test "a later call stops if the loading list has lost its entry point" with scenarios {
  with_app(apps.routes, () => {
    expect run_command(split_routes).exit_code == 0
    write_file("out/loading.json", saved_list().encode().replace(`"entries":[8]`, `"entries":[]`))
    expect run_command("run out signup") == CommandResult {
      ..refusal("out: the loading list has no entry point #8"),
      stdout: "[signup: fetched 65 bytes]\nWelcome\n",
    }
  })
}

test "the report and the loading list say where each screen leads" with scenarios {
  with_app(apps.routes, () => {
    expect run_command(split_routes) == CommandResult {
      stdout: """
        The first download is 65 bytes, of 416 in 7 chunks.
        No screen needs chunk 6, which is 22 bytes.

        screen   chunks  bytes  after first  unused
        signup        1     65            0       0
        pay           3    173          108       0
        player        4    205          140       0
        trailer       3    267          202       0

        signup leads to pay: 108 more bytes
        signup leads to player: 140 more bytes
        signup leads to trailer: 202 more bytes
        pay leads to player: 122 more bytes
        trailer leads to signup: 0 more bytes

        """,
    }

    expect saved_list().screens.map(screen => screen.leads_to) == [[1, 2, 3], [2], [], [0]]
    expect saved_files()[loading_list.file_name].contains(`"leads_to":[]`)
  })
}

test "where screens lead comes before the items, with the sizes after merging" with scenarios {
  with_app(apps.routes, () => {
    expect run_command("{merge_routes} --items") == CommandResult {
      stdout: """
        The first download is 65 bytes, of 403 in 6 chunks.
        No screen needs chunk 5, which is 22 bytes.

        screen   chunks  bytes  after first  unused
        signup        1     65            0       0
        pay           3    179          114       6
        player        3    192          127       0
        trailer       3    267          202       0

        signup leads to pay: 114 more bytes
        signup leads to player: 127 more bytes
        signup leads to trailer: 202 more bytes
        pay leads to player: 103 more bytes
        trailer leads to signup: 0 more bytes

        chunk 0
          #0 function signup, 24 bytes
          #1 function go, 7 bytes
          #2 constant routes, 8 bytes
          #3 variable views, 4 bytes
          #4 text welcome, 9 bytes

        chunk 1
          #5 function decode, 18 bytes
          #6 text notice, 72 bytes

        chunk 2
          #7 function badge, 5 bytes
          #8 function play, 6 bytes

        chunk 3
          #9 function checkout, 13 bytes
          #10 text terms, 64 bytes

        chunk 4
          #11 function preview, 19 bytes
          #12 text blurb, 67 bytes

        chunk 5
          #13 function old_offer, 4 bytes
          #14 function old_page, 5 bytes

        """,
    }
  })
}

const split_catalog = "split app screens -o out --min-chunk 0"

test "a target that no screen is over adds a line to the report, and changes no file"
    with scenarios {
  with_app(apps.catalog, () => {
    expect run_command(split_catalog).exit_code == 0
    before = saved_files()
    expect run_command("{split_catalog} --max-requests 4") == CommandResult {
      stdout: """
        The first download is 29 bytes, of 474 in 10 chunks.
        No screen needs chunk 9, which is 18 bytes.
        Most requests after the first download: 4, for browse.

        screen   chunks  bytes  after first  unused
        signup        1     29            0       0
        browse        5    277          248       0
        search        4    189          160       0
        player        5    265          236       0
        account       3     85           56       0

        signup leads to browse: 248 more bytes
        browse leads to player: 102 more bytes

        """,
    }

    expect saved_files() == before
  })
}

test "each screen in turn is brought down to the target" with scenarios {
  with_app(apps.catalog, () => {
    expect run_command("{split_catalog} --max-requests 3") == CommandResult {
      stdout: """
        The first download is 29 bytes, of 448 in 8 chunks.
        No screen needs chunk 7, which is 18 bytes.
        Most requests after the first download: 3, for player.

        screen   chunks  bytes  after first  unused
        signup        1     29            0       0
        browse        3    251          222       0
        search        3    212          183      36
        player        4    276          247      24
        account       3     85           56       0

        signup leads to browse: 222 more bytes
        browse leads to player: 102 more bytes

        """,
    }

    expect run_command("{split_catalog} --max-requests 1") == CommandResult {
      stdout: """
        The first download is 29 bytes, of 383 in 3 chunks.
        No screen needs chunk 2, which is 18 bytes.
        Most requests after the first download: 1, for browse.

        screen   chunks  bytes  after first  unused
        signup        1     29            0       0
        browse        2    365          336     127
        search        2    365          336     202
        player        2    365          336     139
        account       2    365          336     293

        signup leads to browse: 336 more bytes
        browse leads to player: 0 more bytes

        """,
    }
  })
}

test "small chunks are merged before the target is met, and the result runs" with scenarios {
  with_app(apps.catalog, () => {
    expect run_command("split app screens -o out --min-chunk 18 --max-requests 2")
      == CommandResult {
        stdout: """
          The first download is 29 bytes, of 422 in 6 chunks.
          No screen needs chunk 5, which is 18 bytes.
          Most requests after the first download: 2, for browse.

          screen   chunks  bytes  after first  unused
          signup        1     29            0       0
          browse        3    251          222       0
          search        3    212          183      36
          player        3    289          260      50
          account       2    144          115      72

          signup leads to browse: 222 more bytes
          browse leads to player: 115 more bytes

          """,
      }

    expect run_command("run out signup player account search") == CommandResult {
      stdout: """
        [signup: fetched 29 bytes]
        Welcome
        [browse: fetched 222 bytes]
        Popular this week, and new since your last visit
        The Long Download
        A poster of a patient viewer, waiting for a page that never comes
        Four stars, from 2000 viewers
        [player: fetched 115 bytes]
        Now playing at 1080 lines, with the large tables
        A poster of a patient viewer, waiting for a page that never comes
        Four stars, from 2000 viewers
        [account: fetched 0 bytes]
        Films watched
        1
        [search: fetched 38 bytes]
        Search results
        The Long Download
        A poster of a patient viewer, waiting for a page that never comes

        """,
    }
  })
}

test "the most requests are reported even when there are none" with scenarios {
  with_app(apps.catalog, () => {
    write_file("screens", "account: account\nhistory: account\n")
    expect run_command("{split_catalog} --max-requests 1") == CommandResult {
      stdout: """
        The first download is 43 bytes, of 370 in 2 chunks.
        No screen needs chunk 1, which is 327 bytes.
        Most requests after the first download: 0, for account.

        screen   chunks  bytes  after first  unused
        account       1     43            0       0
        history       1     43            0       0

        """,
    }
  })
}

test "the target gives way to the allowance, and missing it isn't an error" with scenarios {
  with_app(apps.catalog, () => {
    expect run_command(split_catalog).exit_code == 0
    before = saved_files()
    missed = run_command("{split_catalog} --allowance 0 --max-requests 1")
    expect missed.exit_code == 0 and missed.stderr == "" and saved_files() == before
    expect missed.stdout.contains("""

      Most requests after the first download: 4, for browse.
      Screens still over --max-requests: 4. To merge further, raise --allowance from 0.


      """)
  })
}

test "a target that isn't a whole number from 1 up is a wrong command line" with scenarios {
  target = each("0", "-1", "1.5", "few", "")
  with_app(apps.catalog, () => {
    wrong = run_command("split app screens -o out --max-requests {target}")
    expect wrong.exit_code == 2 and wrong.stdout == "" and wrong.stderr.contains("max-requests")
    expect saved_files().is_empty()
  })
}

test "the help has the option for requests, and says that it keeps to the allowance"
    with scenarios {
  with_app(apps.catalog, () => {
    help = run_command("split --help").stdout
    expect help.contains("--max-requests N") and help.contains("within the allowance")
  })
}

const split_help = "split app screens -o out --min-chunk 0"

test "the report says how many screens are still over the target, and what to do" with scenarios {
  with_app(apps.help_pages, () => {
    expect run_command("{split_help} --max-requests 1 --allowance 0") == CommandResult {
      stdout: """
        The first download is 52 bytes, of 1262 in 12 chunks.
        Most requests after the first download: 6, for search.
        Screens still over --max-requests: 6. To merge further, raise --allowance from 0.

        screen   chunks  bytes  after first  unused
        home          1     52            0       0
        search        7   1172         1120       0
        fees          3     93           41       0
        cancel        3    104           52       0
        devices       3    128           76       0
        offline       3    161          109       0
        kids          3    205          153       0

        """,
    }

    expect run_command("{split_help} --max-requests 2 --allowance 60") == CommandResult {
      stdout: """
        The first download is 52 bytes, of 1249 in 11 chunks.
        Most requests after the first download: 5, for search.
        Screens still over --max-requests: 1. To merge further, raise --allowance from 60.

        screen   chunks  bytes  after first  unused
        home          1     52            0       0
        search        6   1159         1107       0
        fees          3    114           62      21
        cancel        3    114           62      10
        devices       3    128           76       0
        offline       3    161          109       0
        kids          3    205          153       0

        """,
    }

    expect run_command("{split_help} --max-requests 2 --allowance 4096") == CommandResult {
      stdout: """
        The first download is 52 bytes, of 1210 in 8 chunks.
        Most requests after the first download: 2, for search.

        screen   chunks  bytes  after first  unused
        home          1     52            0       0
        search        3   1120         1068       0
        fees          3    359          307     266
        cancel        3    359          307     255
        devices       3    359          307     231
        offline       3    359          307     198
        kids          3    359          307     154

        """,
    }

    expect run_command("run out home kids search") == CommandResult {
      stdout: """
        [home: fetched 52 bytes]
        Help
        😀
        \\ud83d
        \u{fffd}
        [kids: fetched 307 bytes]
        {apps.kids_answer}
        [search: fetched 779 bytes]
        {apps.tips}
        No fees.
        Cancel at any time.
        Watch on a phone, a tablet or a television.
        Films that you've saved can be watched for thirty days without a connection.
        {apps.kids_answer}

        """,
    }
  })
}

test "the report has that line just when a screen on the loading list is over" with scenarios {
  (target, allowance) = (each(1..=7), each(0, 30, 60, 200, 4096))
  with_app(apps.help_pages, () => {
    result = run_command("{split_help} --max-requests {target} --allowance {allowance}")
    screens = saved_list().screens
    expect result.exit_code == 0 and screens.all(screen => screen.unused_bytes <= allowance)

    over = screens.count(screen => screen.chunks.count(chunk => chunk != 0) > target)
    lines = result.stdout.lines()
    expect lines[1].starts_with("Most requests")
    expect lines[2]
      == if over == 0 {
        ""
      } else {
        "Screens still over --max-requests: {over}. To merge further, raise --allowance from {allowance}."
      }
  })
}
