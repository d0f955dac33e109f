"""What the scripts share. Each runs in an empty folder, with the built program in $PROGRAM."""
import collections
import os
import subprocess

PROGRAM = os.environ["PROGRAM"]

Run = collections.namedtuple("Run", "code stdout stderr")


def reblock(*arguments, stdout=subprocess.PIPE, **options):
    """`options` are those of subprocess.run, such as cwd and input."""
    run = subprocess.run(
        [PROGRAM, *arguments], stdout=stdout, stderr=subprocess.PIPE, encoding="utf-8", **options
    )
    return Run(run.returncode, run.stdout, run.stderr)


def expect_exit(code, *arguments, **options):
    """Runs the program as `reblock` does, and checks its exit code."""
    run = reblock(*arguments, **options)
    assert run.code == code, (arguments[:9], run.code, run.stderr, (run.stdout or "")[-300:])
    return run


def write_files(folder, contents_by_path):
    for path, contents in contents_by_path.items():
        os.makedirs(os.path.dirname(f"{folder}/{path}"), exist_ok=True)
        with open(f"{folder}/{path}", "wb") as file:
            file.write(contents)


def make_manifest(*options):
    """Saves the manifest of the folder job in the file manifest."""
    with open("manifest", "wb") as manifest:
        expect_exit(0, "manifest", "job", *options, stdout=manifest)


def confirmed(run):
    """Returns the loose file of each path that the report confirms."""
    lines = [line.split("\t") for line in run.stdout.splitlines()]
    return {fields[1]: fields[2] for fields in lines if fields[0] == "confirmed"}


def expect_same_tree(first, second):
    subprocess.run(["diff", "-r", "--no-dereference", first, second], check=True)
