#!/usr/bin/env python3
"""Checks that whatever isn't a file or a folder is given a reason that's true of it."""
import os
import stat

from harness import make_manifest, reblock, write_files

LINK = "it's a symbolic link, and links aren't followed"
SPECIAL = "it's a pipe, a socket or a device that can't be used here"


def make_socket(path):
    os.mknod(path, stat.S_IFSOCK | 0o600)


def link_to(target):
    return lambda path: os.symlink(target, path)


write_files("job", {"a": b"AAAAAA"})
os.mkdir("job/deep")
make_manifest()
os.mkfifo("pipe")
make_socket("socket")

targets = ["a", "..", "gone", "odd", "/dev/null", *map(os.path.abspath, ["pipe", "socket"])]
kinds = [(link_to(target), LINK) for target in targets]
kinds += [(os.mkfifo, SPECIAL), (make_socket, SPECIAL)]
for number, (make, reason) in enumerate(kinds):
    for depth, path in enumerate(["job/odd", "job/deep/odd"]):
        make(path)
        refusal = reblock("manifest", "job")
        assert refusal == (2, "", f'reblock: "{path}": {reason}\n'), refusal

        report = f"confirmed\ta\tjob/a\nskipped\t{path}\t{reason}\nConfirmed 1 of 1 file.\n"
        for command in [["check"], ["rebuild", "--out", f"tree-{number}-{depth}"]]:
            outcome = reblock(*command, "manifest", "job")
            assert outcome == (0, report, ""), outcome
        os.remove(path)
