#!/usr/bin/env python3
"""Checks that --out means the same however it's spelled, and is only where it may be."""
import itertools
import os
import pathlib
import re

from harness import expect_exit, make_manifest, reblock, write_files

top = pathlib.Path.cwd()
write_files("job", {"a": b"AAAAAA"})
make_manifest()

ENDINGS = ["", "/", "/.", "/./", "/./.", "//.", "/.//", "/.//./."]
numbers = itertools.count()


def new_scene():
    """Returns a folder with one of each thing that --out could name."""
    scene = top / str(next(numbers))
    for folder in ["empty", "full"]:
        (scene / folder).mkdir(parents=True)
    for file in ["file", "full/mine"]:
        (scene / file).write_text("mine")
    for target in ["empty", "full", "new"]:
        (scene / f"link-to-{target}").symlink_to(target)
    return scene


def rebuild(folder, out):
    return reblock("rebuild", top / "manifest", top / "job", "--out", out, cwd=folder)


def paths_in(scene):
    return sorted(str(path.relative_to(scene)) for path in scene.rglob("*"))


for name, ending in itertools.product(["empty", "full"], ENDINGS):
    scene = new_scene()
    current = scene / name
    before = (current.stat().st_ino, paths_in(scene))
    for start in [current, ".", f"../{name}", f"../link-to-{name}", "/proc/self/cwd"]:
        run = rebuild(current, f"{start}{ending}")
        assert (run.code, run.stdout) == (2, "") and "current folder" in run.stderr, run
        assert (current.stat().st_ino, paths_in(scene)) == before, run


def outcome(out):
    scene = new_scene()
    run = rebuild(scene, out)
    message = re.sub('/+"', '"', run.stderr)  # It may repeat the slashes at the end of the path.
    return run.code, run.stdout, message, paths_in(scene)


made = ["new", "empty", "new.", "full/new", "full/../new"]
refused = ["full", "link-to-empty", "link-to-new", "gone/new", "../job/new"]
for name in made + refused:
    expected = outcome(name)
    assert expected[0] == (0 if name in made else 2), (name, expected)
    for ending in ENDINGS:
        assert outcome(name + ending) == expected, (name + ending, outcome(name + ending), expected)

# A file's name with a slash after it names nothing.
for ending in ENDINGS:
    code, stdout, stderr, paths = outcome("file" + ending)
    assert (code, stdout, paths) == (2, "", paths_in(new_scene())), ending
    assert stderr.endswith("it isn't a folder\n" if ending else "it already exists\n"), stderr

# A link can't lead the tree in among the loose files.
os.mkdir("job/sub")
os.symlink("job/sub", "inside")
run = rebuild(top, "inside/tree")
assert run.code == 2 and "inside the loose folder" in run.stderr, run
assert paths_in(top / "job") == ["a", "sub"]

# A job with no files still gets its tree, which is empty.
os.mkdir("nothing")
manifest = expect_exit(0, "manifest", "nothing").stdout
expect_exit(0, "rebuild", "/dev/stdin", "job", "--out", "bare", input=manifest)
assert os.listdir("bare") == []
