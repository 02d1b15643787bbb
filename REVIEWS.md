# Reviews

## 2027-01-07, at 4d822a3
**No bug was found.**

### What was tried
- 2,000 random programs against a separate model, with 1 to 130 screens, up to 257 items, later links and shared variables. It compared the loading lists, file sizes, unused bytes, the "Most requests" line and what `run` prints. `--max-requests` merged something in 475 of them, each time as the ticket's rule does within the allowance.
- Wrong and extreme values of N, items named like keywords, text that looks like code, CRLF and byte-order marks.
- A module cut short at every byte, 1,500 with a byte overwritten, and a chunk cut short. Nothing panicked.
- Saving through a link, over an input, and over a folder with another split inside it, which were all refused. After 40 kills, and 15 rounds of four splits at once, the folder was always whole. The commands can't be piped into each other, since `-` and `<(...)` are refused.
- Large modules, with up to a million functions or 20,000 screens. The slowest took 31 seconds: a million functions that call each other at random, among 40 screens, with `--min-chunk 0 --max-requests 6 --allowance 1000000000`. With the default `--min-chunk` it took 5.

### For the owner to decide
README.md or NOTES.md allows each of these, but they could hurt a user.
1. **With the default allowance, `--max-requests` may do nothing.** This is NOTES.md's open question. In a 6 MB app with 40 screens and 5,000 texts shared at random, `--max-requests 6` changed no file, and left a screen with 434 requests. With `--allowance 1000000000` it reached 6. The report shows the miss, but neither it nor `--help` says that the allowance is why.
2. **A new split removes chunks that a visitor still needs.** Start `run` on a screen that loops for a while and then makes a later call, and meanwhile split a changed module into the same folder. The call stops with "no such file or folder" and exit code 2. A site that's served from that folder would break its open pages in the same way.
3. **A file that another program puts in the folder during a split can be lost without warning.** One written just after the last of 2,066 new chunks was gone in 37 of 40 tries, and `split` exited with 0. Rule 7 forbids such writes.

## 2027-01-07, a second look, at a7d2280
**One bug was found, in speed.** No wrong answer, lost data or panic was seen.

### Bug: `--max-requests` takes minutes when one screen shares something with each of thousands
**The input** is a site of 20,000 pages, each with a text of 100 to 8,000 bytes, and a search screen that reaches all the texts. The module is 81 MB.

```sh
awk -v n=20000 'BEGIN {
  for (i = 0; i < 8000; i++) xs = xs "x"
  print "home: home\nsearch: search" > "screens"
  print "function home\nfunction search"
  for (i = 0; i < n; i++) print "ref t" i "\nprint"
  for (i = 0; i < n; i++) {
    print "s" i ": s" i > "screens"
    print "function s" i "\nref t" i "\nprint"
    print "text t" i " \"" substr(xs, 1, 100 + i * 4871 % 7900) "\""
  }
}' > app.asm
chunker assemble app.asm -o app
chunker split app screens -o fewer --max-requests 6
```

**The right answer** takes seconds. README.md says that with 20,000 screens the option "added up to 7 seconds", and that the time grows as the square of a screen's requests, "or somewhat more". Only one screen is over N here.

**The program** took over 6 minutes, to bring that screen from 14,035 requests to 14,018. Twice the pages take about 8 times as long, which is the cube.

| n | Without the option | With it |
|-|-|-|
| 2,500 | 0.2 s | 0.8 s |
| 5,000 | 0.5 s | 6 s |
| 10,000 | 2.5 s | 51 s |
| 20,000 | 12 s | 384 s |

With sizes drawn at random from the same range, it took 361 seconds, or 119 with `--allowance 1000000000`. It was only seen with thousands of screens, so an app like the ticket's isn't likely to meet it.

### What else was tried
- 406 binary modules made without the assembler, with all four link widths, padded sizes, repeated names, and 65,535 to 65,537 items in six of them. In 77 there were over 512 groups, which is past the merge search's window. Their screens pass plain and later references to each other through variables. Sizes, unused bytes, "more bytes" and what `run` prints all matched a separate model. No chunk stayed small, and no screen over N, while a merge would fit.
- Times for 40 to 1,000 screens that share up to 10,000 texts of very uneven sizes, in three patterns and with three allowances. The slowest took 5 seconds. A folder of 33,337 chunks was replaced, and still ran.
- Output folders with a newline, quotes, bytes that aren't UTF-8 or 255 characters in the name, or under a linked parent, which all worked. A file, a pipe, a dangling link, `link/` and the working folder were refused.
- Someone else's folder or link named `.partial-tree-of-NAME`, which was kept, and a write that fails partway, which left the old split whole. `assemble` refused to write over its source through a hard or symbolic link.
- Odd numbers, cells and JSON escapes in the text form, and endless recursion. Half a surrogate pair in a text becomes U+FFFD with no warning, which isn't counted as a bug.

The first review's three points for the owner still stand.
