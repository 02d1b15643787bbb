// One small shop, taken through every command.
import server/scenarios { CommandResult, main_host, run_command, write_file }
import ./apps { App }
import ./main { Files, refusal, with_app }

const shop = App {
  source: """
    function home
      ref hello
      print
    text hello "Welcome"
    function add_to_total
      ref total
      push 0
      load
      add
      ref total
      swap
      push 0
      swap
      store
    variable total 0
    function cart
      push 300
      call add_to_total
      ref total
      push 0
      load
      print
    function pay
      ref total
      push 0
      load
      dup
      jump_if_zero empty
      ref thanks
      print
      push -1
      multiply
      call add_to_total
      exit
    empty:
      ref nothing
      print
    text thanks "Thank you, your order is on its way"
    text nothing "Your cart is empty"
    function admin
      ref limits
      push 1
      load
      print
      ref limits
      push 1
      push 9
      store
    constant limits 5 20
    """,
  screens: "home: home\ncart: cart\npay: pay\nadmin: admin\n",
}

const split_shop = "split app screens -o out --allowance 13 --items"

test "the shop is split, visited and shown" with scenarios {
  with_app(shop, () => {
    expect run_command(split_shop) == CommandResult {
      stdout: """
        The first download is 27 bytes, of 201 in 4 chunks.

        screen  chunks  bytes  after first  unused
        home         1     27            0       0
        cart         2     72           45       0
        pay          3    167          140      13
        admin        2     61           34       0

        chunk 0
          #0 function home, 5 bytes
          #1 text hello, 9 bytes

        chunk 1
          #2 function add_to_total, 15 bytes
          #3 variable total, 4 bytes
          #4 function cart, 13 bytes

        chunk 2
          #5 function pay, 25 bytes
          #6 text thanks, 37 bytes
          #7 text nothing, 20 bytes

        chunk 3
          #8 function admin, 15 bytes
          #9 constant limits, 6 bytes

        """,
    }

    expect run_command("run out pay cart cart pay pay") == CommandResult {
      stdout: """
        [pay: fetched 167 bytes]
        Your cart is empty
        [cart: fetched 0 bytes]
        300
        [cart: fetched 0 bytes]
        600
        [pay: fetched 0 bytes]
        Thank you, your order is on its way
        [pay: fetched 0 bytes]
        Your cart is empty

        """,
    }

    expect run_command("show out/2-2d2d1f7d76af6120.chunk") == CommandResult {
      stdout: """
        #5 function
          0: ref_import #3
          2: push 0
          4: load
          5: dup
          6: jump_if_zero 20
          11: ref #6
          13: print
          14: push -1
          16: multiply
          17: call_import #2
          19: exit
          20: ref #7
          22: print
        #6 text
          "Thank you, your order is on its way"
        #7 text
          "Your cart is empty"

        """,
    }

    expect run_command("run out home admin cart") == CommandResult {
      ..refusal("out: admin stopped: a constant can't be changed"),
      stdout: "[home: fetched 27 bytes]\nWelcome\n[admin: fetched 34 bytes]\n20\n",
    }
  })
}

fn whole_disk() -> Files { main_host().edit_disk(disk => copy disk.files) }

test "a refused split of the shop changes no file" with scenarios {
  with_app(shop, () => {
    expect run_command(split_shop).exit_code == 0
    write_file("mine/notes.txt", "Keep this.\n")
    write_file("wrong.txt", "home: home\n# The total is data.\ncart: cart total\n")
    before = whole_disk()

    expect run_command("split app screens -o mine")
      == refusal("mine: won't replace a folder that holds notes.txt")
    expect run_command("split app wrong.txt -o out")
      == refusal("wrong.txt: line 3: total isn't a function")
    expect run_command("split app screens -o out --allowance {(1 << 56) + 1}") == CommandResult {
      exit_code: 2,
      stderr: "chunker: --allowance must be at least 0, and not too large (see --help)\n",
    }

    expect whole_disk() == before
  })
}
