// What --only leaves in the report and in the tree.
import server/scenarios {
  CommandResult, check_concurrent, main_host, read_file, remove_file, run_command, write_file,
}
import ../jobs { File, Job, files }
import ./stage { delivered, refusal, reported, sample, sample_loose, stage }

with scenarios

// Its blocks are AAAA AABB CCCC DDDE RRRR R.
const plates = Job {
  block_size: 4,
  files: files("p/a=AAAAAA p/b=BB p%/c=CCCC q/d=DDD q/e=E q/z= r=RRRRR"),
}

const plates_loose = files("1=RRRRR 2=E 3=BB 4=CCCC 5=DDD 6=AAAAAA") + [File("7", "a stray file")]

test "--only reports each chosen file once, in the manifest's order" {
  stage(plates, plates_loose, () => {
    expect run_command("check m loose --only r --only q/ --only q/e") == reported(0, """
      confirmed | q/d | loose/5
      confirmed | q/e | loose/2
      confirmed | q/z | (empty)
      confirmed | r | loose/1
      Confirmed 4 of 4 files.
      """)
  })
}

test "--only exits with 0, though all the other files are lost" {
  stage(plates, plates_loose, () => {
    for number in [1, 2, 3, 5, 6] { remove_file("loose/{number}") }
    expect run_command("check m loose --only p%25/c")
      == reported(0, "confirmed | p%25/c | loose/4\nConfirmed 1 of 1 file.")
  })
}

test "--only . reports every file, but no unused one" {
  stage(plates, plates_loose, () => {
    expect run_command("check m loose --only .") == reported(0, """
      confirmed | p/a | loose/6
      confirmed | p/b | loose/3
      confirmed | p%25/c | loose/4
      confirmed | q/d | loose/5
      confirmed | q/e | loose/2
      confirmed | q/z | (empty)
      confirmed | r | loose/1
      Confirmed 7 of 7 files.
      """)
  })
}

test "--only keeps the skipped lines, and a reason that names another file" {
  stage(plates, plates_loose, () => {
    main_host().edit_disk(disk => disk.denied = ["loose/5"])
    expect run_command("check m loose --only q/e") == reported(1, """
      unproven | q/e | block 3 needs the missing q/d | closest: loose/2, with 0 of 1 block good
      skipped | loose/5 | access is denied
      Confirmed 0 of 1 file.
      """)
  })
}

test "a limit that's reached among the other files is reported, but doesn't prevent exit code 0" {
  notice = "The search limit was reached. Try --limit 4, which block 3 needs."
  stage(sample, sample_loose, () => {
    expect run_command("check m loose --limit 3 --only a.pat")
      == reported(0, "confirmed | a.pat | loose/5\nConfirmed 1 of 1 file.\n{notice}")

    remove_file("loose/5")
    expect run_command("check m loose --limit 3 --only a.pat")
      == reported(3, "missing | a.pat | no loose file fits\nConfirmed 0 of 1 file.\n{notice}")
  })
}

fn unknown_path_refusal(path: Str) -> CommandResult {
  refusal("--only {path} isn't a file or a folder of the manifest")
}

test "a wrong --only stops the run before the search, and is named as it was typed" {
  stage(plates, plates_loose, () => {
    path = each("r/", "p%", "p%25/x", "a \"b\"\\é", "-x", "--limit", "")
    expect run_command("check m {each("loose", "gone")} --only '{path}'")
      == unknown_path_refusal(path)
  })
}

test "the tree has just the chosen files, at their full paths" {
  stage(plates, plates_loose, () => {
    expect run_command("rebuild m loose --out new --only p") == reported(0, """
      confirmed | p/a | loose/6
      confirmed | p/b | loose/3
      Confirmed 2 of 2 files.
      """)

    expect delivered(plates, "new") == ["p/a", "p/b"]
  })
}

test "a chosen file that isn't confirmed stays out of the tree" {
  stage(plates, plates_loose, () => {
    remove_file("loose/5")
    expect run_command("rebuild m loose --out new --only q") == reported(1, """
      missing | q/d | no loose file fits
      unproven | q/e | block 3 needs the missing q/d | closest: loose/2, with 0 of 1 block good
      confirmed | q/z | (empty)
      Confirmed 1 of 3 files.
      """)

    expect delivered(plates, "new") == ["q/z"]
  })
}

test "a wrong --only stops a rebuild before it searches or writes" {
  stage(plates, plates_loose, () => {
    write_file(".partial-tree-of-new/left", "left")
    expect run_command("rebuild m {each("loose", "gone")} --out new --only p --only q/x")
      == unknown_path_refusal("q/x")
    expect delivered(plates, "new").is_empty()
    expect read_file(".partial-tree-of-new/left") == "left"
  })
}

test "rebuilds of two folders at once don't mix their files" {
  command = "rebuild m loose --out new --only"
  stage(plates, plates_loose, () => check_concurrent("{command} p", "{command} q", busy: ["busy"]))
}
