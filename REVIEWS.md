# Reviews

## 2027-01-07, at 4d822a3
**No bug was found.**

### What was tried
- 2,000 random programs against a separate model, with 1 to 130 screens, up to 257 items, later links and shared variables. It compared the loading lists, file sizes, unused bytes, the "Most requests" line and what `run` prints. `--max-requests` merged something in 475 of them, each time as the ticket's rule does within the allowance.
- Wrong and extreme values of N, items named like keywords, text that looks like code, CRLF and byte-order marks.
- A module cut short at every byte, 1,500 with a byte overwritten, and a chunk cut short. Nothing panicked.
- Saving through a link, over an input, and over a folder with another split inside it, which were all refused. After 40 kills, and 15 rounds of four splits at once, the folder was always whole. The commands can't be piped into each other, since `-` and `<(...)` are refused.
- Large modules, with up to a million functions or 20,000 screens. The slowest took 31 seconds: a million functions that call each other at random, among 40 screens, with `--min-chunk 0 --max-requests 6 --allowance 1000000000`. With the default `--min-chunk` it took 5.

### For the owner to decide
README.md or NOTES.md allows each of these, but they could hurt a user.
1. **With the default allowance, `--max-requests` may do nothing.** This is NOTES.md's open question. In a 6 MB app with 40 screens and 5,000 texts shared at random, `--max-requests 6` changed no file, and left a screen with 434 requests. With `--allowance 1000000000` it reached 6. The report shows the miss, but neither it nor `--help` says that the allowance is why.
2. **A new split removes chunks that a visitor still needs.** Start `run` on a screen that loops for a while and then makes a later call, and meanwhile split a changed module into the same folder. The call stops with "no such file or folder" and exit code 2. A site that's served from that folder would break its open pages in the same way.
3. **A file that another program puts in the folder during a split can be lost without warning.** One written just after the last of 2,066 new chunks was gone in 37 of 40 tries, and `split` exited with 0. Rule 7 forbids such writes.
