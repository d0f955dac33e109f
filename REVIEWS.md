# Reviews

## 2027-01-09, of 08fd1cb
Two bugs: one of speed, and one wrong message. I found no lost data and no panic, and no wrong file
was confirmed outside the gaps that README.md names.

### Bugs, worst first
1. **With small blocks, an intact job of large files takes minutes.**
   - Input: 4,000 files of 1,048,593 random bytes (1 MiB and a 17-byte header), with their names
     shuffled and none lost. Make the manifest with `--block-size 4096`, and run `check` on it.
   - Right answer: all confirmed, in seconds. Each file has at least 255 blocks to itself. README.md
     warns of slow growth only for files that have no such block, or that differ only at their ends,
     and its one piece of advice on block sizes is to keep them small.
   - What it did: all confirmed, after 143 s (529 s of CPU on four cores). The default block size
     took 7 s. Files of exactly 1,048,576 bytes took 5 s with `--block-size 4096`. Likewise 1,000
     files of 1,000,001 bytes took 32 s with `--block-size 512`.
2. **A symbolic link is called a pipe, a socket or a device.**
   - Input: `ln -s x job/l; reblock manifest job`. Or `ln -s ../disk2 loose/d`, and then `check`.
   - Right answer: the same refusal and the same `skipped` line, but a reason that's true of a link.
     A user whose files lie behind it needs to learn that links aren't followed.
   - What it did: both say `it's a pipe, a socket or a device that can't be used here`.

### For the owner to decide
These look deliberate, or are already named in README.md or NOTES.md, but could hurt a user.

Wrong files, with exit code 0 and no warning:
- **Files that end in their own CRC-64/XZ.** Job: `a` is `plate A` and `b` is `plate B`, each
  followed by its CRC, little-endian. Lose `b`. Both are confirmed, and the tree's `b` has `a`'s
  bytes. This takes no luck, and the report doesn't remark that one loose file filled two places.
- **Swapped hints.** Job: folders of 5, 5 and 4 random files of 32,767 bytes, with
  `--block-size 1048576`. Each folder's files are in one loose folder, and the hints swap the first
  two. In 7 of 25 such jobs all 14 were confirmed, and 12 or 13 of them had the wrong bytes.
- **Spare copies left out of the search.** With a repeated file and two decoys that I made to fit,
  `--limit 3` confirmed the decoys, and `--limit 4` found the tie. You've already accepted this.
- **`manifest . | tee job.manifest`** can list an empty `job.manifest`, which is then delivered.

Time, memory and the limit:
- **Right hints don't speed up a block that's just within the limit.** 500 plates of 200 KB, each
  with four notes of 200 bytes, and a hint that all the paths survived: 123 s by default, and 0.7 s
  with `--limit 1000`.
- **Memory grows with the square, without a warning.** 12,000 blank files of 200 KB with serial
  numbers in front took 6.7 GB, and 20,000 random files of 50 KB took 3.2 GB.
- **The limit that a block "needs" may not be enough for that block.** Job, in blocks of 4: `AAAA`,
  `BBBB`, `c`, `d`, `e`, `f`, `GGG`, `h`, `III`, `j`, with `f` lost. `--limit 7` says `Try --limit
  18, which block 2 needs`. `--limit 18` confirms no more, and says that block 2 needs 50.
- **With `--only`, a file that's lost for good can exit with 3** and advise a higher limit. This is
  the first open question in NOTES.md.

Permissions:
- **An empty `--out` folder loses its group.** A shared folder of group `staff` and mode 2770 came
  back with my own group and no setgid bit, so that team can't open the delivery. Neither README.md
  nor NOTES.md says so.
- **Files with the same bytes all take the first copy's mode,** so an executable one can lose its
  bit. An empty file is never private or executable.

### What I tried, and found right
- Over 6,000 generated jobs, against my own CRC and layout: blank, repeated, damaged, lost and stray
  files, low limits, right and wrong hints, and `--only`. I checked the tree's bytes, the rules on
  missing files and hints, and that `--only` gives the whole run's lines.
- 40 sets of odd names, through `manifest`, `rebuild`, hints and `--only`: bytes that aren't UTF-8,
  control characters, clashes of case, backslashes, `.git`, 255-byte names and 300 levels.
- Spellings of the loose folder, `--only` and `--out`; links; and a folder given twice or nested.
- During a copy: signals, `nohup`, a second rebuild, `--out` appearing, and a loose file that's
  replaced, touched or turned into a pipe.
- A manifest that's cut short, piped from `manifest` or 70 s late, and a full or closed output.
- 10,000 identical files, 4,000 that are nearly blank, and 30,000 of mixed sizes.

I didn't try unreadable files, since I ran as root, or an `--out` that's a mount point.

## 2027-01-09, a second look, of 2ecc723
Two more bugs, and the first delivers wrong files with exit code 0. The code hasn't changed since
the review above, so its two bugs are still open.

### Bugs, worst first
1. **Numbered files of 2, 4, 8 or 16 KiB are confirmed in the wrong places once one is lost.**
   - Input, with every option at its default:

         mkdir job
         for i in $(seq -w 1 24); do echo "plate $i" > job/$i; done
         truncate -s 16384 job/*
         reblock manifest job > m
         cp -r job loose; rm loose/01
         reblock rebuild m loose --out out

   - Right answer: 01 to 04 aren't confirmed, the other 20 are, and the exit code is 1. README.md
     puts the chance of a wrong match at about one in a million for a block. Neither of its
     exceptions applies: no two files of a block lie a multiple of 32,767 bytes apart, and none
     holds a CRC. Blank files with serial numbers are one of its own examples.
   - What it did: `Confirmed 24 of 24 files.`, and exit code 0. The tree's 01, 02, 03 and 04 hold
     plates 03, 03, 23 and 14. Those bytes do have the block's checksum, so no claim is broken. It's
     the same if 01 is damaged instead of lost, or with the right hint `.<tab>loose`.
   - It's common. I lost each file in turn, and counted the runs that delivered wrong files:

     | Files | Bytes in each | Runs with wrong files | Of those, exit code 0 |
     |-:|-:|-:|-:|
     | 24 | 16,384 | 3 | 3 |
     | 40 | 16,384 | 21 | 3 |
     | 99 | 16,384 | 63 | 0 |
     | 12 | 8,192 | 4 | 4 |
     | 8 | 4,096 | 3 | 3 |
     | 12 | 2,048 | 6 | 6 |

     The 40 files fared the same with one random pattern in place of the blank. No run went wrong
     with files of 16,000, 16,383, 16,385 or 32,768 bytes, or with wholly random ones of 16,384.
   - **A loss then holds back distant files,** which SPEC.md rules out. The 40 files are all
     confirmed when none is lost. Lose 25, in block 6, and 05 to 08, in block 1, are unproven:
     `several combinations of loose files fit`. The exit code is 1, and no limit was reached.
   - **An intact job can confirm nothing,** for that same reason. With 8 such files of 4,096 bytes,
     `check m job` confirms 0, even with the hint `.<tab>job`. Adding `--limit 1000` confirms all 8.
2. **An intact job of 33 MB takes minutes, and time grows faster than README.md says.**
   - Input: 2,000 files of 16,384 random bytes, with their names shuffled and none lost. Run
     `manifest` and `check` with the defaults.
   - Right answer: README.md says that time grows with the square of the number of such files, so
     twice as many should take four times as long. Its table has 10,000 files of 50 KB at 5 s.
   - What it did: 250 files took 0.1 s, 500 took 0.7 s, 1,000 took 6.6 s and 2,000 took 108 s, which
     is the cube or worse. All were confirmed. Another run of 2,000 was still going after 130 s.

### For the owner to decide
- **Bug 1 may bear on the rule in NOTES.md that the checksum stays CRC-64,** and on manifests that
  you've already made for such jobs.
- **A second `--hints FILE` replaces the first, without a word.** The first isn't even read, though
  `--only` beside it may be repeated.
- **An empty `--out` folder of my own is refused if I can't write to its parent.** NOTES.md doesn't
  ask for that. For `--out ro/sub/delivery` the message is `"delivery": access is denied`, which
  names the one folder that I can write to.
- **A hints file that begins with a byte-order mark is refused,** with `line 1: PATH isn't a file or
  a folder of the manifest`, though the line looks right. CRLF, from the same editors, is allowed.
- **About 1,000 loose folders, as from `loose/*`, stop the run under a hard `ulimit -n` of 1,024.**
  1,100 gave a clear error, but 1,006 to 1,013 gave exit code 102 and `stopped: Memory: the event
  loop's file descriptor couldn't be created`. A soft limit does no harm.

### What I tried, and found right
- Files and folders that can't be read, listed or entered, as loose files, in `manifest`, and above
  the current folder. I ran the program without root's right to override permissions.
- Modes and umasks, a limit on file size during the copy, and an `--out` that's a link, dangling or
  in a loose folder.
- A sparse file of 5 GiB, a path of 10,000 bytes, and names such as `-`, `%41`, U+2028 and U+10FE80.
- A manifest and hints from pipes, and the largest `--limit` and `--block-size`.
- Real `.xz` files of one size, which have CRC-64 sums of their own but weren't confused.
- 1,000 random files of 20,000 bytes with a tenth lost, and against another job's files.

I didn't try an `--out` that's a mount point, since I may make no mount here.
