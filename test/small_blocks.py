#!/usr/bin/env python3
"""Checks that small blocks don't make an intact job much slower than the default ones do.

Given COUNT SIZE BLOCK_SIZE, it tries just that job."""
import os
import random
import resource
import shutil
import sys

from harness import expect_exit, make_manifest, write_files

rng = random.Random(1)


def cpu_seconds_to_check(*options):
    """It goes by CPU time, which the other scripts that run beside this one hardly change."""
    make_manifest(*options)
    before = resource.getrusage(resource.RUSAGE_CHILDREN).ru_utime
    run = expect_exit(0, "check", "manifest", "loose")
    assert run.stderr == "", run.stderr
    return resource.getrusage(resource.RUSAGE_CHILDREN).ru_utime - before


def expect_quick(count, size, block_size, header=0, footer=0):
    """The files are random, but for a blank header and footer."""
    os.mkdir("loose")
    for file, name in enumerate(rng.sample(range(count), count)):
        contents = bytes(header) + rng.randbytes(size - header - footer) + bytes(footer)
        write_files("job", {file: contents})
        os.link(f"job/{file}", f"loose/{name}")

    usual, small = cpu_seconds_to_check(), cpu_seconds_to_check("--block-size", str(block_size))
    shutil.rmtree("job")
    shutil.rmtree("loose")
    print(f"{count} files of {size}: {usual:.2f} s, and {small:.2f} s in blocks of {block_size}")
    assert small < 3 * usual + 0.5, "small blocks are too slow"


if sys.argv[1:]:
    expect_quick(*map(int, sys.argv[1:]))
    sys.exit()

expect_quick(500, 200_001, 512)

# The more ways a size and a block size have of lining up, the more places there are to try.
for block_size in [256, 1024, rng.randrange(256, 1024)]:
    size = rng.randrange(200_000, 300_000) | 1
    for alike in [{}, {"header": rng.randrange(5000), "footer": rng.randrange(100_000)}]:
        expect_quick(400, size, block_size, **alike)
