#!/usr/bin/env python3
"""Checks on random jobs that a manifest is the same wherever its output is redirected."""
import os
import random

from harness import expect_exit, write_files

rng = random.Random(1)

# With so few names, the output often has the name and the size of a file in another folder.
FOLDERS = [".", "sub", "sub/deep", "z"]
PATHS = [os.path.normpath(f"{folder}/{name}") for folder in FOLDERS for name in ["a", "m", "x y"]]


def manifest(job, output, mode="w"):
    folder, tree = rng.choice([(".", job), (job, "."), ("/", os.path.abspath(job))])
    with open(output, mode) as file:
        start = file.tell()
        expect_exit(0, "manifest", tree, "--block-size", "4", cwd=folder, stdout=file)
    with open(output) as file:
        return file.read()[start:]


for number in range(200):
    job = f"job{number}"
    for folder in FOLDERS:
        os.makedirs(f"{job}/{folder}", exist_ok=True)
    output, second_name, *paths = rng.sample(PATHS, rng.randint(2, len(PATHS)))
    sizes = {path: rng.choice([0, 0, 3, 6]) for path in paths}
    write_files(job, {path: rng.randbytes(size) for path, size in sizes.items()})

    expected = manifest(job, "m")
    listed = [line for line in expected.splitlines() if line.startswith("file ")]
    assert sorted(listed) == sorted(f"file {size} {path}" for path, size in sizes.items()), listed

    inside = f"{job}/{output}"
    assert manifest(job, inside) == expected, f"{inside}, as a new file"
    assert manifest(job, inside) == expected, f"{inside}, over an older manifest"
    assert manifest(job, inside, "a") == expected, f"{inside}, after an older manifest"

    os.symlink(inside, f"link{number}")
    assert manifest(job, f"link{number}") == expected, f"{inside}, through a link"
    os.link(inside, f"{job}/{second_name}")
    assert manifest(job, inside) == expected, f"{inside}, with a second name"
