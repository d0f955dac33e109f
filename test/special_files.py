#!/usr/bin/env python3
"""Checks that whatever isn't a file or a folder is left alone, and is given a true reason."""
import os
import stat

from harness import expect_exit, make_manifest, reblock, write_files

LINK = "it's a symbolic link, and links aren't followed"
SPECIAL = "it's a pipe, a socket or a device that can't be used here"


def make_socket(path):
    os.mknod(path, stat.S_IFSOCK | 0o600)


def link_to(target):
    return lambda path: os.symlink(target, path)


write_files("job", {"a": b"AAAAAA"})
os.mkdir("job/deep")
make_manifest()
os.mkfifo("pipe")
make_socket("socket")

targets = ["a", "..", "gone", "odd", "/dev/null"]
targets += map(os.path.abspath, ["manifest", "pipe", "socket"])
kinds = [(link_to(target), LINK) for target in targets]
kinds += [(os.mkfifo, SPECIAL), (make_socket, SPECIAL)]
for number, (make, reason) in enumerate(kinds):
    for depth, path in enumerate(["job/odd", "job/deep/odd"]):
        make(path)
        before = os.lstat(path)
        refusal = reblock("manifest", "job")
        assert refusal == (2, "", f'reblock: "{path}": {reason}\n'), refusal

        report = f"confirmed\ta\tjob/a\nskipped\t{path}\t{reason}\nConfirmed 1 of 1 file.\n"
        for command in [["check"], ["rebuild", "--out", f"tree-{number}-{depth}"]]:
            outcome = reblock(*command, "manifest", "job")
            assert outcome == (0, report, ""), outcome
        assert os.path.samestat(os.lstat(path), before), path
        os.remove(path)

# A link isn't followed even to the right bytes, and one skipped entry doesn't hide another.
os.mkdir("loose")
os.symlink("../job", "loose/link")
os.mkfifo("loose/pipe")
run = expect_exit(1, "rebuild", "manifest", "loose", "--out", "tree")
skipped = f"skipped\tloose/link\t{LINK}\nskipped\tloose/pipe\t{SPECIAL}\n"
assert run.stdout == f"missing\ta\tno loose file fits\n{skipped}Confirmed 0 of 1 file.\n", run
assert sorted(os.listdir("loose")) == ["link", "pipe"] and os.readlink("loose/link") == "../job"
