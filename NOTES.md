# Notes

## Open questions
- **Does "a missing file never prevents" outrank the search limit?** The search works outward, so a
  missing file takes away a starting point, and a block further on can then need more tries. If that
  passes the limit, the limit wins: the report says so, and how many tries that block needs.
  This happens at the defaults: a small file and then 400 of 16 KiB are all confirmed, but with one
  lost near each end, only 32 are. The alternative is to run past the limit.
- **Is this checksum strong enough?** CRC-64/XZ hardly tells apart places that are a multiple of
  32,767 bytes from each other. Such a block can be left unproven with all its files there, and if
  a file that it has twice is lost, wrong files can fit it. A SHA-256 beside each block's CRC would
  settle both, but it needs new manifests, and SPEC.md asks for a simple checksum.
- **May a match stand if spare copies weren't searched?** Where trying the spare copies of placed
  files would pass the limit, the only match among the other files is accepted, and the limit isn't
  reported. The alternative is to call the block over the limit, and then a backup folder could
  make a job fail that succeeds without it.
- **Should a rebuild go on if a chosen file can't be read again?** It stops and makes no tree, even
  if there's another copy. On a failing disk, it might be better to carry on without that file.
- **Should unproven files go in the tree?** They're left out, so that all that's in it can be
  delivered. Where one loose file fits best, the report names it, for anyone who wants to risk it.
- **Do manifests exist already?** SPEC.md gives no format and names no checksum, so the program has
  a text format of its own, with CRC-64, and a command that writes it.

## Rules that must always hold
1. A file is called confirmed only when every block that touches it checks out.
2. A missing file never prevents the confirmation of files that share no block with it.
3. When the search limit is reached, the report says so. A limit that it tells me to try is higher
   than the one I gave, and no block that's over the limit needs less.
4. My loose files are never changed, and nothing is written outside the new tree.
5. The tree holds just the confirmed files, with the very bytes that were checked. It appears whole
   or not at all, and replaces nothing.
6. A manifest is the same whether I redirect it to a new file inside its job or outside it.

## Other rules
- One loose file may fill several places, if the job has the same bytes more than once.
- An empty file touches no block, so it's always confirmed, and needs no loose file.
- A file is `missing` if no loose file has its size, or if it has blocks to itself and no loose file
  is a best fit for those. A lost file that's too small for that, among others of its size, is
  `unproven` along with the rest of its block, and ruling out all those others may reach the limit.
- A damaged file is never confirmed, but its ends can still prove its neighbors. They don't if all
  the blocks that it has to itself are damaged, if it fits another place better, or if another loose
  file fits its place better.
- If different loose files fit one place with the same checksums, neither is confirmed.
- A search whose tries are too many to count is over any limit. The report gives the largest
  64-bit number for it.
- Loose folders are searched to any depth. Links below them aren't followed.
- A loose file that can't be read at first is skipped. One that was chosen, and then changes or
  can't be read again, stops the run, and no tree is made.
- A loose file is `unused` if its bytes are in no confirmed file, so spare copies aren't listed.
- `--out` has to be new or an empty folder, in a folder that exists, and outside the loose folders.
  It can't be the current folder, however that's spelled. For any other, `new/.` means `new`.
- The manifest has no permissions, times or empty folders. A rebuilt file follows the umask, but is
  private or executable if its loose file was.
- `manifest` refuses a tree that has a link, a pipe, a device or anything unreadable in it.
- `manifest` leaves out its output file under all of that file's names, even if it's appending to it.
- Blocks are numbered from 0.
- A signal removes the unfinished tree. After a kill, the next rebuild to that `--out` removes it.
  So `rebuild` refuses a manifest or a loose folder that's in any such leftover, named
  `.partial-tree-of-…`, `.partial-tree-N` or `.partial-tree-N-N`, in upper or lower case, where N is
  digits.
- No tree can have a file whose path has a part of such a name. `manifest` refuses such a job, and
  `rebuild` refuses such a manifest before it searches or writes. `check` takes it.
