#!/usr/bin/env python3
"""Rebuilds a job of 200 plates, each with six notes of one size, that has lost only its names."""
import os
import random

from harness import confirmed, expect_exit, expect_same_tree, make_manifest, write_files

rng = random.Random(1)

job = {}
for plate in range(200):
    job[f"{plate}/a.pat"] = rng.randbytes(200_000)
    for note in range(6):
        job[f"{plate}/note {note}"] = rng.randbytes(200)

source = {path: f"loose/{number}" for number, path in enumerate(rng.sample(list(job), len(job)))}
write_files("job", job)
make_manifest()
os.mkdir("loose")
for path in job:
    os.link(f"job/{path}", source[path])


def expect_with_hints(code, hints, *arguments):
    lines = "".join(f"{path}\t{loose}\n" for path, loose in hints)
    return expect_exit(code, *arguments, "--hints", "/dev/stdin", input=lines)


plain = expect_exit(3, "check", "manifest", "loose")
assert len(confirmed(plain)) < 100, plain.stdout[-300:]
assert expect_with_hints(3, [], "check", "manifest", "loose").stdout == plain.stdout

# Each note says which plate it's for.
notes = [(int(path.split("/")[0]), source[path]) for path in job if "note" in path]
expect_with_hints(0, notes, "rebuild", "manifest", "loose", "--out", "tree")
expect_same_tree("job", "tree")

# Each note names the wrong plate.
wrong = [((plate + 7) % 200, note) for plate, note in notes]
run = expect_with_hints(3, wrong, "check", "manifest", "loose")
assert confirmed(run) == confirmed(plain), run.stdout[-300:]
assert "\tdoesn't fit\n" in run.stdout, run.stdout[-300:]

# Each file is pointed at its own loose file, by name or by the old paths.
for loose, hints in [("loose", source.items()), ("job", [(".", "job")])]:
    expect_with_hints(0, hints, "check", "manifest", loose, "--limit", "1")
