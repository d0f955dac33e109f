#!/usr/bin/env python3
"""Rebuilds a job of 200 plates, each with six notes of one size, that has lost only its names."""
import os
import random
import subprocess

program = os.environ["PROGRAM"]
rng = random.Random(1)

job = {}
for plate in range(200):
    job[f"{plate}/a.pat"] = rng.randbytes(200_000)
    for note in range(6):
        job[f"{plate}/note {note}"] = rng.randbytes(200)

source = {path: f"loose/{number}" for number, path in enumerate(rng.sample(list(job), len(job)))}
os.mkdir("loose")
for path, contents in job.items():
    os.makedirs(os.path.dirname(f"job/{path}"), exist_ok=True)
    with open(f"job/{path}", "wb") as file:
        file.write(contents)
    os.link(f"job/{path}", source[path])
with open("manifest", "wb") as manifest:
    subprocess.run([program, "manifest", "job"], stdout=manifest, check=True)


def reblock(*arguments, hints):
    lines = "".join(f"{path}\t{loose}\n" for path, loose in hints)
    command = [program, *arguments, "--hints", "/dev/stdin"]
    return subprocess.run(command, input=lines, capture_output=True, text=True)


def confirmed(run):
    return {line for line in run.stdout.splitlines() if line.startswith("confirmed")}


plain = subprocess.run([program, "check", "manifest", "loose"], capture_output=True, text=True)
assert plain.returncode == 3 and len(confirmed(plain)) < 100, plain.stdout[-300:]
assert reblock("check", "manifest", "loose", hints=[]).stdout == plain.stdout

# Each note says which plate it's for.
notes = [(int(path.split("/")[0]), source[path]) for path in job if "note" in path]
run = reblock("rebuild", "manifest", "loose", "--out", "tree", hints=notes)
assert run.returncode == 0, (run.stderr, run.stdout[-300:])
subprocess.run(["diff", "-r", "job", "tree"], check=True)

# Each note names the wrong plate.
wrong = [((plate + 7) % 200, note) for plate, note in notes]
run = reblock("check", "manifest", "loose", hints=wrong)
assert run.returncode == 3 and confirmed(run) == confirmed(plain), run.stdout[-300:]
assert "\tdoesn't fit\n" in run.stdout, run.stdout[-300:]

# Each file is pointed at its own loose file, by name or by the old paths.
for loose, hints in [("loose", source.items()), ("job", [(".", "job")])]:
    run = reblock("check", "manifest", loose, "--limit", "1", hints=hints)
    assert run.returncode == 0, (run.stderr, run.stdout[-300:])
