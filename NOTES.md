# Notes

## Open questions about the spec
None.

## Rules that must always hold
1. Neither a screen nor a later call ever finds a piece missing, whatever was merged and whichever screens were opened before. A screen's loading list covers everything that it can reach.
2. Screens never disagree about a variable, and none is ever reset. Writable data lives in exactly one chunk, and no chunk is fetched twice in a run.
3. All the merges together never make a screen download more unused bytes than the allowance, even to meet `--max-requests`.
4. The reported download sizes are the sizes of the files, to the byte.
5. The first download holds only what the first screen can reach, so never code that's only behind a later link.
6. The chunks do just what the module did.
7. A split, even a failed one, never leaves a mix of old and new chunks, and never deletes a file that it didn't write, apart from the limits that README.md names. That includes a file that arrives during the split.
8. `--max-requests` never gives a screen more requests than it had without it, and changes no file if no screen is over it. Whenever a screen stays over it, the report says so.
9. A text is either stored just as it was written, or refused.
10. An input that's piped in as `/dev/stdin` gives the same report and the same files, byte for byte, as it would from an ordinary file.
11. A split never replaces a folder that holds one of its inputs.

## Other rules
### Inputs
- `--allowance`, `--min-chunk` and `--max-steps` go from 0 to 2^56, and `--max-requests` up to 2^63 - 1. Any other number is a wrong command line.
- A text input that isn't UTF-8 counts as a file that can't be read, with exit code 2.
- Names are made of ASCII letters, digits, `_` and `.`. In the text form, an item's can't start with a digit.
- An entry point has to be a function, and the only item of that name.
- `assemble` accepts a later link to any item, since it doesn't know the entry points. A module with a later link to an item that doesn't exist is damaged, even if no screen reaches the link.

### Splitting
- The same module, screens and options always give the same files.
- A call or a reference counts even if it's never used, or a jump always skips it. So a later link that's never run still has to name an entry point, and still counts for where its screen leads.
- The spare chunk is never merged, and there's none if every item is reached.
- When no pair of a screen's chunks fits the allowance, `--max-requests` goes on to the next screen.

### The output folder
- The folder's parent has to exist. The folder can't be a link.
- A named pipe counts as an input that its folder holds. A shell's pipe, or a file that has been deleted, is in no folder.
- A folder that isn't empty counts as an earlier split's if its `loading.json` reads as a loading list with at least one chunk and no unknown field, and each other file is a chunk on that list that still matches its hash. Anything else, even a damaged chunk or an older split's, has to be removed by hand.
- A loading list with no `leads_to`, from before there were later links, is accepted both there and by `run`.
- If two splits save to one folder at once, one may be refused as busy, with exit code 2.
- The next split removes the hidden folder that a killed one left.
- The new folder gets the old one's permissions, less the umask. Another user's folder is refused with exit code 2, and so is one whose group has rights that would be lost.

### Running
- `run` calls a screen's entry points in order, each with an empty stack. Chunks stay loaded and variables keep their values from one screen to the next.
- `run` refuses a chunk that doesn't match the hash in its name.
- A later call that's past `--max-steps` fetches nothing. An error inside a later call is reported under the screen that was opened.
- `run` stops with exit code 1 at a later call whose target no screen on the loading list has as an entry point. No split writes such a list.
- The machine holds up to 1,048,576 values and as many calls, and a screen that needs more stops with an error.
