# Notes

## Open questions about the spec
None.

## Rules that must always hold
1. A screen never finds a piece missing: its loading list covers everything that it can reach.
2. Screens never disagree about a variable: writable data lives in exactly one chunk.
3. Merging never makes a screen download more unused bytes than the allowance, even to meet `--max-requests`.
4. The reported download sizes are the sizes of the files, to the byte.
5. The first download holds only what the first screen can reach.
6. The chunks do just what the module did.
7. A split, even a failed one, never leaves a mix of old and new chunks, and never deletes a file that it didn't write, apart from the limits that README.md names. That includes a file that arrives during the split.
8. A later call never finds a piece missing, whatever was merged and whichever screens were opened before.
9. Code that's only behind a later link is never in the first download.
10. No chunk is fetched twice in a run, so no variable is ever reset.
11. `--max-requests` never gives a screen more requests than it had without it.
12. If no screen is over `--max-requests`, the option changes no file.
13. Without `--max-requests`, every merge has a small chunk in it, and the report has no line about requests.
14. A text is either stored just as it was written, or refused.
15. Whenever a screen stays over `--max-requests`, the report says so.

## Other rules
- The first screen listed is the first download, and nothing is merged into it.
- The allowance covers all merges together, including those for `--max-requests`.
- `--max-requests` passes over a pair that would put any screen over the allowance, and takes the best that fits. When none fits, the screen stays over N, and the next one has its turn.
- A number on the command line that doesn't fit in 64 bits, with a sign, is a wrong command line.
- Nothing is copied, and unreached items go in the spare chunk.
- The loading list isn't counted in any size, since a page can name its first chunk directly.
- A reference counts as reaching its item, even if it's never used, and so does code that a jump always skips. A later link never does.
- A later link that's never run still has to name an entry point, and still counts for where its screen leads.
- `assemble` accepts a later link to any item, since it doesn't know the entry points. A module with a later link to an item that doesn't exist is damaged, even if no screen reaches the link.
- A later call that's past `--max-steps` fetches nothing. An error inside a later call is reported under the screen that was opened.
- `run` stops with exit code 1 at a later call whose target no screen on the loading list has as an entry point. No split writes such a list.
- A loading list with no `leads_to`, from before there were later links, still runs, and its folder can still be replaced.
- A screen's unused bytes are the records in its chunks that neither it nor the first screen can reach.
- The spare chunk is never merged, and there's none if every item is reached.
- The same module, screens and options always give the same files.
- A chunk's file name has a hash of its contents, and `run` refuses a chunk that doesn't match it.
- The output folder's parent has to exist. The folder can't be a link, or hold one of the inputs.
- An output folder that isn't empty counts as an earlier split's if its `loading.json` reads as a loading list with at least one chunk and no unknown field, and each other file is a chunk on that list that still matches its hash. Anything else, even a damaged chunk or an older split's, has to be removed by hand.
- If two splits save to one folder at once, one may be refused as busy, with exit code 2.
- A split that's killed may leave a hidden folder, `.partial-tree-of-NAME`, beside the output. The next split removes it, after moving anyone else's files back to the output.
- The new folder gets the old one's permissions, less the umask. Another user's folder is refused with exit code 2, and so is one whose group has rights that would be lost.
- A text input that isn't UTF-8 counts as a file that can't be read, with exit code 2.
- An entry point has to be a function, and the only item of that name.
- Names are made of ASCII letters, digits, `_` and `.`. In the text form, an item's can't start with a digit.
- `run` calls a screen's entry points in order, each with an empty stack. Chunks stay loaded and variables keep their values from one screen to the next.
- The machine holds up to 1,048,576 values and as many calls, and a screen that needs more stops with an error.
