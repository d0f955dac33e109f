#!/usr/bin/env python3
"""Checks that odd names and permissions survive the trip, on a real disk."""
import os
import pathlib
import random
import stat

from harness import expect_exit, expect_same_tree, make_manifest, write_files

rng = random.Random(1)

# Each file's path, its name among the loose files and its bytes. Two names aren't UTF-8.
files = [
    ("a b/deep/50%", os.fsdecode(b"\xff"), rng.randbytes(70_000)),
    ("line\nbreak\t\x1b", "sub/1", rng.randbytes(70_000)),
    (os.fsdecode(b"latin\xe9\\"), "2", rng.randbytes(70_000)),
    (".git/config", "3", b"small"),
    ("-x", "4", b"other"),
]
write_files("job", {path: contents for path, _, contents in files} | {"empty": b""})
make_manifest("--block-size", "4096")
write_files("loose", {name: contents for _, name, contents in files})
os.chmod("loose/3", 0o600)
os.chmod("loose/4", 0o755)

run = expect_exit(0, "rebuild", "manifest", "loose", "--out", "tree", umask=0o022)
expect_same_tree("job", "tree")
assert "Confirmed 6 of 6 files." in run.stdout and "loose/%ff" in run.stdout, run
modes = [stat.S_IMODE(os.stat(f"tree/{path}").st_mode) for path in [".git/config", "-x", "empty"]]
assert modes == [0o600, 0o755, 0o644], modes

# --only takes odd names as the report spells them, and gives a wrong one back as it was typed.
only = ["--only", "latin%e9\\", "--only", "-x", "--only", "a b/"]
run = expect_exit(0, "rebuild", "manifest", "loose", "--out", "part", *only)
assert "Confirmed 3 of 3 files." in run.stdout, run
assert sum(path.is_file() for path in pathlib.Path("part").rglob("*")) == 3

run = expect_exit(2, "rebuild", "manifest", "loose", "--only", "--out", "--out", "refused")
assert "--only --out isn't" in run.stderr and not os.path.exists("refused"), run

write_files("as_given", {name: contents for _, name, contents in files})
expect_same_tree("as_given", "loose")
