#!/usr/bin/env python3
"""Rebuilds a job of thousands of files, from a manifest that this script writes by itself.

Its CRC and its manifest owe nothing to the program, so that they're an independent check."""
import collections
import lzma
import os
import random

from harness import confirmed, expect_exit, expect_same_tree, write_files

BLOCK_SIZE = 4096
rng = random.Random(1)


def crc64(data):
    """An xz stream's only block ends with its CRC-64, just before the index and the footer."""
    stream = lzma.compress(data, check=lzma.CHECK_CRC64, preset=0)
    index_size = (int.from_bytes(stream[-8:-4], "little") + 1) * 4
    end = len(stream) - 12 - index_size
    return int.from_bytes(stream[end - 8 : end], "little")


# Plates with a common header, each with a small label, and then tiles that are all under a block.
job = {}
for number in range(1000):
    job[f"plates/{number}.pat"] = bytes(9000) + rng.randbytes(11_001)
    job[f"plates/{number}.label"] = rng.randbytes(40)
for number in range(1000):
    job[f"tiles/{number}.pat"] = rng.randbytes(1501)

stream = b"".join(job.values())
with open("manifest", "w") as manifest:
    print(f"reblock manifest 1\nblock-size {BLOCK_SIZE}", file=manifest)
    for path, contents in job.items():
        print(f"file {len(contents)} {path}", file=manifest)
    for start in range(0, len(stream), BLOCK_SIZE):
        print(f"block {crc64(stream[start : start + BLOCK_SIZE]):016x}", file=manifest)
    print("end", file=manifest)

lost = set(rng.sample(list(job), 30))
shuffled = enumerate(rng.sample(list(job), len(job)))
write_files("loose", {number: job[path] for number, path in shuffled if path not in lost})

paths_by_block, start = collections.defaultdict(set), 0
for path, contents in job.items():
    end = start + len(contents)
    for block in range(start // BLOCK_SIZE, (end - 1) // BLOCK_SIZE + 1):
        paths_by_block[block].add(path)
    start = end
held_back = set().union(*(paths for paths in paths_by_block.values() if paths & lost))

run = expect_exit(1, "rebuild", "manifest", "loose", "--out", "tree")
found = set(confirmed(run))
assert found >= set(job) - held_back, set(job) - held_back - found
assert not found & lost, found & lost
for path, contents in job.items():
    assert os.path.exists(f"tree/{path}") == (path in found), path
    if path in found:
        with open(f"tree/{path}", "rb") as file:
            assert file.read() == contents, path

# --only gives its part of that report and that tree, and makes no other folder.
tiles = [path for path in job if path.startswith("tiles/")]
safe = [path for path in tiles if path in found]
lines = {line.split("\t")[1]: line for line in run.stdout.splitlines()[: len(job)]}
for out, only, chosen, code in [("folder", ["tiles/"], tiles, 1), ("files", safe[::-1], safe, 0)]:
    options = [word for path in only for word in ["--only", path]]
    part = expect_exit(code, "rebuild", "manifest", "loose", "--out", out, *options)
    count = f"Confirmed {len(safe):,} of {len(chosen):,} files."
    expected = [lines[path] for path in chosen] + [count]
    assert part.stdout.splitlines() == expected, part.stdout[-300:]
    assert os.listdir(out) == ["tiles"], os.listdir(out)
    expect_same_tree("tree/tiles", f"{out}/tiles")
