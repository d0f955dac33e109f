# Notes

## Open questions
None.

## Rules that must always hold
1. A file is called confirmed only when every block that touches it checks out, so a hint alone
   confirms nothing.
2. Within the search limit, a missing file never prevents the confirmation of files that share no
   block with it.
3. The search never runs past the limit, so a missing file may leave a distant block over it. When
   the limit is reached, the report says so and gives the limit to try. That's higher than the one I
   gave, and no block that's over the limit needs less.
4. My loose files are never changed, and nothing is written outside the new tree.
5. The tree holds the chosen files that are confirmed, and no others, with the very bytes that were
   checked. Without `--only`, every file is chosen. The tree appears whole or not at all, and
   replaces nothing.
6. A manifest is the same whether I redirect it to a new file inside its job or outside it.
7. A hint, however wrong, never costs me a file that's confirmed without hints at that limit. Nor
   does `--only` ever cost me a chosen file that's confirmed without it.
8. If nothing is lost, and each file is pointed at just its right loose file, the limit is never
   reached. Rule 7 comes first: a hint doesn't undo a match of the wrong files by luck, so the block
   beside one may stay over the limit.
9. With a new manifest, files that differ only in a serial number get no wrong places, whatever
   their size, beyond the chance that README.md gives for ordinary files.
10. A manifest of version 1 confirms just what it always has, with the same exit code. That comes
    before rule 2, which can fail where several combinations fit its weaker checksum.

## Other rules
### The manifest
- It has no permissions, times or empty folders. A rebuilt file follows the umask.
- `manifest` refuses a tree that has a link, a pipe, a device or anything unreadable in it.
- `manifest` leaves out its output file under all of its names, even when appending to it.
- The warning about version 1 comes as soon as the manifest is read, so an error may follow it.
  Empty files don't count toward its three files, since they touch no block.

### Loose files
- One loose file may fill several places, if the job has the same bytes more than once.
- A loose file that can't be read at first is skipped. One that the search picked for any file of
  the job, and that then changes or can't be read again, stops the run even if it has another copy.
  The message names it, and no tree is made.

### What's confirmed
- An empty file touches no block, so it's always confirmed, and needs no loose file.
- A file is `missing` if no loose file has its size, or if it has blocks to itself and no loose file
  is a best fit for those. A lost file that's too small for that, among others of its size, is
  `unproven` along with the rest of its block, and ruling out all those others may reach the limit.
- A damaged file is never confirmed, but its ends can still prove its neighbors. They don't if all
  the blocks that it has to itself are damaged, if it fits another place better, or if another loose
  file fits its place better.
- A match stands, with no notice, where spare copies would have put its block over the limit. A
  backup folder mustn't make a job fail.
- Other blocks' matches may end a tie, even if a hint led to them: by ruling out all but one of the
  combinations, or by placing the rival files while the block is within the limit.
- A search whose tries are too many to count is over any limit. The report gives the largest
  64-bit number for it.

### The tree
- `--out` has to be in a folder that exists, and outside the loose folders. It can't be the current
  folder, however that's spelled. For any other, `new/.` means `new`.
- A signal removes the unfinished tree. After a kill, the next rebuild to that `--out` removes it.
  So `rebuild` refuses a manifest, a hints file or a loose folder that's in any such leftover, named
  `.partial-tree-of-…`, `.partial-tree-N` or `.partial-tree-N-N`, in upper or lower case, where N is
  digits.
- No tree can have a file whose path has a part of such a name. `manifest` refuses such a job, and
  `rebuild` refuses such a manifest before it searches or writes, whichever files are chosen.
  `check` takes it.

### Hints and `--only`
- A hint is malformed unless it's UTF-8 with just one tab, a name on each side, and two hex digits
  after each `%`.
- In the PATH of `--only`, as in a hint, a tab, a line feed or a byte that isn't UTF-8 has to be
  written as `%XX`. PATH may begin with a dash.
- A hint's LOOSE goes by its spelling, so `./loose/1` isn't the report's `loose/1`. The loose folder
  `.` is spelled `.`, though the report leaves it out. A file's name can't end in `/`, on either
  side.
- A hint that's left out doesn't hide the lines with a shallower PATH.
- A loose file that's skipped because it can't be read, or that has a size that no file has, is
  still a loose file to a hint. A link or a pipe isn't.
- A hint at one copy of a loose file is a hint at its bytes, so the report may name another copy.
- A block's hints are used only if it's still over the limit when its turn comes, cheapest block
  first.
- In a hinted search, a file tries all of its hinted candidates at once, and all of them count
  toward the tries.
- `doesn't fit` goes by the block as it stands when the search ends, as its tries do.
- A chosen file's reason may name a file that I didn't choose.
