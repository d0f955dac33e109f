#!/usr/bin/env python3
"""Stops a rebuild while the tree is being written, and checks what's left behind."""
import os
import signal
import subprocess
import time

from harness import PROGRAM, expect_exit, make_manifest

os.mkdir("job")
with open("job/large", "wb") as file:
    file.truncate(1 << 30)
make_manifest()


def is_copying():
    return any("large" in files for folder, _, files in os.walk(".") if folder != "./job")


def interrupt_rebuild(signal_number):
    rebuild = subprocess.Popen([PROGRAM, "rebuild", "manifest", "job", "--out", "tree"])
    while not is_copying():
        assert rebuild.poll() is None, "it ended before it began to copy"
        time.sleep(0.001)

    rebuild.send_signal(signal_number)
    assert rebuild.wait() == -signal_number, rebuild.returncode


interrupt_rebuild(signal.SIGTERM)
assert sorted(os.listdir(".")) == ["job", "manifest"], os.listdir(".")

# A kill leaves the hidden folder. If it's given as a loose folder, even by a link, it has to stay.
interrupt_rebuild(signal.SIGKILL)
[leftover] = set(os.listdir(".")) - {"job", "manifest"}
os.symlink(leftover, "link")
for folder in [leftover, "link"]:
    run = expect_exit(2, "rebuild", "manifest", folder, "--out", "tree")
    assert "unfinished tree" in run.stderr, run
    assert is_copying(), "a loose file was removed"

# So does a manifest that was put there.
[unfinished] = [folder for folder, _, files in os.walk(leftover) if "large" in files]
os.rename("manifest", f"{unfinished}/manifest")
os.symlink(f"{unfinished}/manifest", "linked")
for path in [f"{unfinished}/manifest", "linked"]:
    run = expect_exit(2, "rebuild", path, "job", "--out", "tree")
    assert os.path.exists(path), "the manifest was removed"
    assert "unfinished tree" in run.stderr, run
