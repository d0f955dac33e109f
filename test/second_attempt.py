#!/usr/bin/env python3
"""Checks that one rebuild's tree can be a loose folder for the next."""
import os
import pathlib
import random

from harness import expect_exit, expect_same_tree, make_manifest, write_files

rng = random.Random(1)

job = {path: rng.randbytes(70_000) for path in ["a", "sub/b", "sub/c"]} | {"z": b"small"}
write_files("job", job)
make_manifest("--block-size", "4096")
write_files("loose", {"1": job["a"], "2": job["sub/b"], "3": job["z"]})
expect_exit(1, "rebuild", "manifest", "loose", "--out", "partial")

# The missing file turns up, and the one that was confirmed is now only in the partial tree.
write_files("found", {"4": job["sub/c"]})
os.remove("loose/1")
expect_exit(0, "rebuild", "manifest", "partial", "loose", "found", "--out", "whole/")
expect_same_tree("job", "whole")

# The manifest can come from a pipe.
manifest = pathlib.Path("manifest").read_text()
expect_exit(0, "rebuild", "/dev/stdin", "whole", "--out", "piped", input=manifest)
expect_same_tree("job", "piped")
