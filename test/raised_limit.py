#!/usr/bin/env python3
"""Follows the report's advice on a block that has more combinations than the search can store."""
import random

from harness import expect_exit, expect_same_tree, make_manifest, write_files

rng = random.Random(1)

# 46 files share one block, and each has a decoy of its size. An even split would store 2^23 XORs,
# but only 2^22 fit, which leaves 2^24 to look up.
job = {str(size): rng.randbytes(size) for size in range(10, 56)}
tries = 2**22 + 2**24
write_files("job", job)
make_manifest()
for path, contents in job.items():
    names = [f"{path}{letter}" for letter in rng.sample("ab", 2)]
    write_files("loose", dict(zip(names, [contents, rng.randbytes(len(contents))])))

for options in [[], ["--limit", str(tries - 1)]]:
    run = expect_exit(3, "check", "manifest", "loose", *options)
    assert run.stdout.count(f"block 0 needs at least {tries} tries") == len(job), run.stdout
    assert run.stdout.endswith(f"Try --limit {tries}, which block 0 needs.\n"), run.stdout

run = expect_exit(0, "rebuild", "manifest", "loose", "--out", "tree", "--limit", str(tries))
assert run.stdout.endswith("Confirmed 46 of 46 files.\n"), run.stdout
expect_same_tree("job", "tree")
