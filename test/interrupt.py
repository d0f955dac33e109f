#!/usr/bin/env python3
"""Sends SIGTERM while the tree is being written, and checks that nothing is left behind."""
import os
import signal
import subprocess
import time

program = os.environ["PROGRAM"]
os.mkdir("job")
with open("job/large", "wb") as file:
    file.truncate(1 << 30)
with open("manifest", "wb") as manifest:
    subprocess.run([program, "manifest", "job"], stdout=manifest, check=True)


def is_copying():
    return any("large" in files for folder, _, files in os.walk(".") if folder != "./job")


rebuild = subprocess.Popen([program, "rebuild", "manifest", "job", "--out", "tree"])
while not is_copying():
    assert rebuild.poll() is None, "it ended before it began to copy"
    time.sleep(0.001)

rebuild.terminate()
assert rebuild.wait() == -signal.SIGTERM, rebuild.returncode
assert sorted(os.listdir(".")) == ["job", "manifest"], os.listdir(".")
