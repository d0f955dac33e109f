# Reviews

## 2027-01-09, of 08fd1cb
Two bugs: one of speed, and one wrong message. I found no lost data and no panic, and no wrong file
was confirmed outside the gaps that README.md names.

### Bugs, worst first
1. **With small blocks, an intact job of large files takes minutes.**
   - Input: 4,000 files of 1,048,593 random bytes (1 MiB and a 17-byte header), with their names
     shuffled and none lost. Make the manifest with `--block-size 4096`, and run `check` on it.
   - Right answer: all confirmed, in seconds. Each file has at least 255 blocks to itself. README.md
     warns of slow growth only for files that have no such block, or that differ only at their ends,
     and its one piece of advice on block sizes is to keep them small.
   - What it did: all confirmed, after 143 s (529 s of CPU on four cores). The default block size
     took 7 s. Files of exactly 1,048,576 bytes took 5 s with `--block-size 4096`. Likewise 1,000
     files of 1,000,001 bytes took 32 s with `--block-size 512`.
2. **A symbolic link is called a pipe, a socket or a device.**
   - Input: `ln -s x job/l; reblock manifest job`. Or `ln -s ../disk2 loose/d`, and then `check`.
   - Right answer: the same refusal and the same `skipped` line, but a reason that's true of a link.
     A user whose files lie behind it needs to learn that links aren't followed.
   - What it did: both say `it's a pipe, a socket or a device that can't be used here`.

### For the owner to decide
These look deliberate, or are already named in README.md or NOTES.md, but could hurt a user.

Wrong files, with exit code 0 and no warning:
- **Files that end in their own CRC-64/XZ.** Job: `a` is `plate A` and `b` is `plate B`, each
  followed by its CRC, little-endian. Lose `b`. Both are confirmed, and the tree's `b` has `a`'s
  bytes. This takes no luck, and the report doesn't remark that one loose file filled two places.
- **Swapped hints.** Job: folders of 5, 5 and 4 random files of 32,767 bytes, with
  `--block-size 1048576`. Each folder's files are in one loose folder, and the hints swap the first
  two. In 7 of 25 such jobs all 14 were confirmed, and 12 or 13 of them had the wrong bytes.
- **Spare copies left out of the search.** With a repeated file and two decoys that I made to fit,
  `--limit 3` confirmed the decoys, and `--limit 4` found the tie. You've already accepted this.
- **`manifest . | tee job.manifest`** can list an empty `job.manifest`, which is then delivered.

Time, memory and the limit:
- **Right hints don't speed up a block that's just within the limit.** 500 plates of 200 KB, each
  with four notes of 200 bytes, and a hint that all the paths survived: 123 s by default, and 0.7 s
  with `--limit 1000`.
- **Memory grows with the square, without a warning.** 12,000 blank files of 200 KB with serial
  numbers in front took 6.7 GB, and 20,000 random files of 50 KB took 3.2 GB.
- **The limit that a block "needs" may not be enough for that block.** Job, in blocks of 4: `AAAA`,
  `BBBB`, `c`, `d`, `e`, `f`, `GGG`, `h`, `III`, `j`, with `f` lost. `--limit 7` says `Try --limit
  18, which block 2 needs`. `--limit 18` confirms no more, and says that block 2 needs 50.
- **With `--only`, a file that's lost for good can exit with 3** and advise a higher limit. This is
  the first open question in NOTES.md.

Permissions:
- **An empty `--out` folder loses its group.** A shared folder of group `staff` and mode 2770 came
  back with my own group and no setgid bit, so that team can't open the delivery. Neither README.md
  nor NOTES.md says so.
- **Files with the same bytes all take the first copy's mode,** so an executable one can lose its
  bit. An empty file is never private or executable.

### What I tried, and found right
- Over 6,000 generated jobs, against my own CRC and layout: blank, repeated, damaged, lost and stray
  files, low limits, right and wrong hints, and `--only`. I checked the tree's bytes, the rules on
  missing files and hints, and that `--only` gives the whole run's lines.
- 40 sets of odd names, through `manifest`, `rebuild`, hints and `--only`: bytes that aren't UTF-8,
  control characters, clashes of case, backslashes, `.git`, 255-byte names and 300 levels.
- Spellings of the loose folder, `--only` and `--out`; links; and a folder given twice or nested.
- During a copy: signals, `nohup`, a second rebuild, `--out` appearing, and a loose file that's
  replaced, touched or turned into a pipe.
- A manifest that's cut short, piped from `manifest` or 70 s late, and a full or closed output.
- 10,000 identical files, 4,000 that are nearly blank, and 30,000 of mixed sizes.

I didn't try unreadable files, since I ran as root, or an `--out` that's a mount point.
