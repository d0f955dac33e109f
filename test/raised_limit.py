#!/usr/bin/env python3
"""Follows the report's advice on a block that has more combinations than the search can store."""
import os
import random
import subprocess

program = os.environ["PROGRAM"]
rng = random.Random(1)

# 46 files share one block, and each has a decoy of its size. An even split would store 2^23 XORs,
# but only 2^22 fit, which leaves 2^24 to look up.
job = {str(size): rng.randbytes(size) for size in range(10, 56)}
tries = 2**22 + 2**24
os.mkdir("job")
os.mkdir("loose")
for path, contents in job.items():
    with open(f"job/{path}", "wb") as file:
        file.write(contents)
    for letter, choice in zip(rng.sample("ab", 2), [contents, rng.randbytes(len(contents))]):
        with open(f"loose/{path}{letter}", "wb") as file:
            file.write(choice)
with open("manifest", "wb") as manifest:
    subprocess.run([program, "manifest", "job"], stdout=manifest, check=True)


def reblock(*arguments):
    return subprocess.run([program, *arguments], capture_output=True, text=True)


for options in [[], ["--limit", str(tries - 1)]]:
    run = reblock("check", "manifest", "loose", *options)
    assert run.returncode == 3, run
    assert run.stdout.count(f"block 0 needs at least {tries} tries") == len(job), run.stdout
    assert run.stdout.endswith(f"Try --limit {tries}, which block 0 needs.\n"), run.stdout

run = reblock("rebuild", "manifest", "loose", "--out", "tree", "--limit", str(tries))
assert run.returncode == 0, run
assert run.stdout.endswith("Confirmed 46 of 46 files.\n"), run.stdout
subprocess.run(["diff", "-r", "job", "tree"], check=True)
