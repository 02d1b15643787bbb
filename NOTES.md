# Notes

## Open questions about the spec
- **Which screen is the first download?** The spec doesn't say. It's the first one in the screens file, and every other screen is taken to open after it.
- **May a small chunk be merged into the first download?** Here it never is, whatever the allowance, since the point of the tool is to keep that download small.
- **Is the allowance for each merge, or for all of them?** For all of them together, which is the stricter reading.
- **May read-only data be copied into several chunks?** The spec only forbids it for writable data. Here nothing is copied, so two references to one constant are always equal.
- **What happens to code and data that no screen reaches?** It goes in a spare chunk that no screen loads. Dropping it would leave some writable data in no chunk at all.
- **Should the loading list count toward the first download?** Here it doesn't. It covers every screen, so it's often larger than chunk 0. If a page fetches it before it starts, it should be counted, or divided by screen.
- **May other programs write to the output folder during a split?** Here they shouldn't. The folder is swapped whole, so a file that arrives after the last check, while the new files are being synced, is lost. Saving file by file would never lose one, but a crash could then leave old chunks among the new.

## Rules that must always hold
1. A screen never finds a piece missing: its loading list covers everything that it can reach.
2. Screens never disagree about a variable: writable data lives in exactly one chunk.
3. Merging never makes a screen download more unused bytes than the allowance.
4. The reported download sizes are the sizes of the files, to the byte.
5. The first download holds only what the first screen can reach.
6. The chunks do just what the module did.
7. A split, even a failed one, never leaves a mix of old and new chunks, or destroys a file that isn't the tool's (but see the last question above).

## Other rules
- A reference counts as reaching its item, even if it's never used, and so does code that a jump always skips.
- A screen's unused bytes are the records in its chunks that neither it nor the first screen can reach.
- The spare chunk is never merged, and there's none if every item is reached.
- The same module, screens and options always give the same files.
- A chunk's file name has a hash of its contents, and `run` refuses a chunk that doesn't match it.
- The output folder's parent has to exist. The folder can't be a link, or hold one of the inputs.
- An output folder that isn't empty counts as an earlier split's if its `loading.json` reads as a loading list with at least one chunk and no unknown field, and each other file is a chunk on that list that still matches its hash. Anything else, even a damaged chunk or an older split's, has to be removed by hand.
- If two splits save to one folder at once, one may be refused as busy, with exit code 2.
- A split that's killed may leave a hidden folder, `.partial-tree-of-NAME`, beside the output. The next split removes it.
- A text input that isn't UTF-8 counts as a file that can't be read, with exit code 2.
- An entry point has to be a function, and the only item of that name.
- Names are made of ASCII letters, digits, `_` and `.`. In the text form, an item's can't start with a digit.
- `run` calls a screen's entry points in order, each with an empty stack. Chunks stay loaded and variables keep their values from one screen to the next.
- The machine holds up to 1,048,576 values and as many calls, and a screen that needs more stops with an error.
