// `split --max-requests`, as a user sees it. requests.tests has its choice of merges.
import server/scenarios { CommandResult, run_command, write_file }
import ./apps
import ./main { saved_files, saved_list, split_unmerged, with_app }

test "a target that no screen is over adds a line to the report, and changes no file"
    with scenarios {
  with_app(apps.catalog, () => {
    expect run_command(split_unmerged).exit_code == 0
    before = saved_files()
    expect run_command("{split_unmerged} --max-requests 4") == CommandResult {
      stdout: """
        The first download is 29 bytes, of 474 in 10 chunks.
        No screen needs chunk 9, which is 18 bytes.
        Most requests after the first download: 4, for browse.

        screen   chunks  bytes  after first  unused
        signup        1     29            0       0
        browse        5    277          248       0
        search        4    189          160       0
        player        5    265          236       0
        account       3     85           56       0

        signup leads to browse: 248 more bytes
        browse leads to player: 102 more bytes

        """,
    }

    expect saved_files() == before
  })
}

test "each screen in turn is brought down to the target" with scenarios {
  with_app(apps.catalog, () => {
    expect run_command("{split_unmerged} --max-requests 3") == CommandResult {
      stdout: """
        The first download is 29 bytes, of 448 in 8 chunks.
        No screen needs chunk 7, which is 18 bytes.
        Most requests after the first download: 3, for player.

        screen   chunks  bytes  after first  unused
        signup        1     29            0       0
        browse        3    251          222       0
        search        3    212          183      36
        player        4    276          247      24
        account       3     85           56       0

        signup leads to browse: 222 more bytes
        browse leads to player: 102 more bytes

        """,
    }

    expect run_command("{split_unmerged} --max-requests 1") == CommandResult {
      stdout: """
        The first download is 29 bytes, of 383 in 3 chunks.
        No screen needs chunk 2, which is 18 bytes.
        Most requests after the first download: 1, for browse.

        screen   chunks  bytes  after first  unused
        signup        1     29            0       0
        browse        2    365          336     127
        search        2    365          336     202
        player        2    365          336     139
        account       2    365          336     293

        signup leads to browse: 336 more bytes
        browse leads to player: 0 more bytes

        """,
    }
  })
}

test "small chunks are merged before the target is met, and the result runs" with scenarios {
  with_app(apps.catalog, () => {
    expect run_command("split app screens -o out --min-chunk 18 --max-requests 2")
      == CommandResult {
        stdout: """
          The first download is 29 bytes, of 422 in 6 chunks.
          No screen needs chunk 5, which is 18 bytes.
          Most requests after the first download: 2, for browse.

          screen   chunks  bytes  after first  unused
          signup        1     29            0       0
          browse        3    251          222       0
          search        3    212          183      36
          player        3    289          260      50
          account       2    144          115      72

          signup leads to browse: 222 more bytes
          browse leads to player: 115 more bytes

          """,
      }

    expect run_command("run out signup player account search") == CommandResult {
      stdout: """
        [signup: fetched 29 bytes]
        Welcome
        [browse: fetched 222 bytes]
        Popular this week, and new since your last visit
        The Long Download
        A poster of a patient viewer, waiting for a page that never comes
        Four stars, from 2000 viewers
        [player: fetched 115 bytes]
        Now playing at 1080 lines, with the large tables
        A poster of a patient viewer, waiting for a page that never comes
        Four stars, from 2000 viewers
        [account: fetched 0 bytes]
        Films watched
        1
        [search: fetched 38 bytes]
        Search results
        The Long Download
        A poster of a patient viewer, waiting for a page that never comes

        """,
    }
  })
}

test "the most requests are reported even when there are none" with scenarios {
  with_app(apps.catalog, () => {
    write_file("screens", "account: account\nhistory: account\n")
    expect run_command("{split_unmerged} --max-requests 1") == CommandResult {
      stdout: """
        The first download is 43 bytes, of 370 in 2 chunks.
        No screen needs chunk 1, which is 327 bytes.
        Most requests after the first download: 0, for account.

        screen   chunks  bytes  after first  unused
        account       1     43            0       0
        history       1     43            0       0

        """,
    }
  })
}

test "the target gives way to the allowance, and missing it isn't an error" with scenarios {
  with_app(apps.catalog, () => {
    expect run_command(split_unmerged).exit_code == 0
    before = saved_files()
    missed = run_command("{split_unmerged} --allowance 0 --max-requests 1")
    expect missed.exit_code == 0 and missed.stderr == "" and saved_files() == before
    expect missed.stdout.contains("""

      Most requests after the first download: 4, for browse.
      Screens still over --max-requests: 4. To merge further, raise --allowance from 0.


      """)
  })
}

test "the report says how many screens are still over the target, and what to do" with scenarios {
  with_app(apps.help_pages, () => {
    expect run_command("{split_unmerged} --max-requests 1 --allowance 0") == CommandResult {
      stdout: """
        The first download is 52 bytes, of 1262 in 12 chunks.
        Most requests after the first download: 6, for search.
        Screens still over --max-requests: 6. To merge further, raise --allowance from 0.

        screen   chunks  bytes  after first  unused
        home          1     52            0       0
        search        7   1172         1120       0
        fees          3     93           41       0
        cancel        3    104           52       0
        devices       3    128           76       0
        offline       3    161          109       0
        kids          3    205          153       0

        """,
    }

    expect run_command("{split_unmerged} --max-requests 2 --allowance 60") == CommandResult {
      stdout: """
        The first download is 52 bytes, of 1249 in 11 chunks.
        Most requests after the first download: 5, for search.
        Screens still over --max-requests: 1. To merge further, raise --allowance from 60.

        screen   chunks  bytes  after first  unused
        home          1     52            0       0
        search        6   1159         1107       0
        fees          3    114           62      21
        cancel        3    114           62      10
        devices       3    128           76       0
        offline       3    161          109       0
        kids          3    205          153       0

        """,
    }

    expect run_command("{split_unmerged} --max-requests 2 --allowance 4096") == CommandResult {
      stdout: """
        The first download is 52 bytes, of 1210 in 8 chunks.
        Most requests after the first download: 2, for search.

        screen   chunks  bytes  after first  unused
        home          1     52            0       0
        search        3   1120         1068       0
        fees          3    359          307     266
        cancel        3    359          307     255
        devices       3    359          307     231
        offline       3    359          307     198
        kids          3    359          307     154

        """,
    }

    expect run_command("run out home kids search") == CommandResult {
      stdout: """
        [home: fetched 52 bytes]
        Help
        😀
        \\ud83d
        \u{fffd}
        [kids: fetched 307 bytes]
        {apps.kids_answer}
        [search: fetched 779 bytes]
        {apps.tips}
        No fees.
        Cancel at any time.
        Watch on a phone, a tablet or a television.
        Films that you've saved can be watched for thirty days without a connection.
        {apps.kids_answer}

        """,
    }
  })
}

test "the report has that line just when a screen on the loading list is over" with scenarios {
  (target, allowance) = (each(1..=7), each(0, 30, 60, 200, 4096))
  with_app(apps.help_pages, () => {
    result = run_command("{split_unmerged} --max-requests {target} --allowance {allowance}")
    screens = saved_list().screens
    expect result.exit_code == 0 and screens.all(screen => screen.unused_bytes <= allowance)

    over = screens.count(screen => screen.chunks.count(chunk => chunk != 0) > target)
    lines = result.stdout.lines()
    expect lines[1].starts_with("Most requests")
    expect lines[2]
      == if over == 0 {
        ""
      } else {
        "Screens still over --max-requests: {over}. To merge further, raise --allowance from {allowance}."
      }
  })
}

test "a target that isn't a whole number from 1 up is a wrong command line" with scenarios {
  target = each("0", "-1", "1.5", "few", "")
  with_app(apps.catalog, () => {
    wrong = run_command("split app screens -o out --max-requests {target}")
    expect wrong.exit_code == 2 and wrong.stdout == "" and wrong.stderr.contains("max-requests")
    expect saved_files().is_empty()
  })
}

test "the help has the option for requests, and says that it keeps to the allowance"
    with scenarios {
  with_app(apps.catalog, () => {
    help = run_command("split --help").stdout
    expect help.contains("--max-requests N") and help.contains("within the allowance")
  })
}
