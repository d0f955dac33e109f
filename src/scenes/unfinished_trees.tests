// What's in the leftover of a killed rebuild, or is named like one.
import server/scenarios { CommandResult, read_file, run_command, write_file }
import ../jobs { File, Job, OddName, files }
import ./stage { rebuild_command, refusal, reported, sample, sample_loose, stage }

with scenarios

fn leftover_refusal(path: Str) -> CommandResult {
  refusal("{path} is in an unfinished tree, which a rebuild may remove, so move it first")
}

test "loose files in the leftover of a killed rebuild are refused, not removed" {
  stage(sample, sample_loose, () => {
    write_file(".partial-tree-of-tree/deep/copy", "AAAAAA")
    folder = each(".partial-tree-of-tree", ".partial-tree-of-tree/deep")
    expect run_command("rebuild m loose {folder} --out tree") == leftover_refusal(folder)
    expect read_file(".partial-tree-of-tree/deep/copy") == "AAAAAA"
  })
}

test "the numbered leftover of a tree with a long name is refused too" {
  stage(sample, sample_loose, () => {
    folder = ".partial-tree-10540540100439418959-1243549688"
    write_file("{folder}/m", read_file("m") else "")
    (inputs, path) = each(("m {folder}", folder), ("{folder}/m loose", "{folder}/m"))
    expect run_command("rebuild {inputs} --out {"a".repeat(250)}") == leftover_refusal(path)
    expect read_file("{folder}/m") == read_file("m")
  })
}

test "a hints file in the leftover of a killed rebuild is refused, not removed" {
  stage(sample, sample_loose, () => {
    path = ".partial-tree-of-new/h"
    write_file(path, ".\tloose\n")
    expect run_command("rebuild m loose --out new --hints {path}") == leftover_refusal(path)
    expect run_command("check m loose --hints {path}").exit_code == 0
  })
}

fn reserved_name_refusal(path: Str) -> CommandResult {
  refusal("{path} can't be rebuilt, since part of that path is named like an unfinished tree")
}

test "there's no manifest for a job that has an unfinished tree in it" {
  stage(Job { block_size: 4, files: files("a=AAAAAA sub/.partial-tree-of-x/b=BBB") }, [], () => {
    expect run_command("manifest job") == reserved_name_refusal("sub/.partial-tree-of-x/b")

    // Only the path below the job's folder matters.
    expect run_command("manifest job/sub/.partial-tree-of-x").exit_code == 0
  })
}

test "a manifest with an unfinished tree in it can be checked, but not rebuilt" {
  path = "sub/.partial-tree-of-x/b"
  stage(Job { block_size: 4, files: files("a=AAAAAA {path}=BBB") }, files("1=BBB 2=AAAAAA"), () => {
    expect run_command("check m loose") == reported(0, """
      confirmed | a | loose/2
      confirmed | {path} | loose/1
      Confirmed 2 of 2 files.
      """)

    // The search would stop at a folder that isn't there, so this refusal comes before it.
    expect run_command("rebuild m {each("loose", "loose gone")} --out new")
      == reserved_name_refusal(path)
    expect read_file("new/a") is none
  })
}

test "--only doesn't let a manifest with an unfinished tree in it be rebuilt" {
  path = ".partial-tree-of-x/r"
  job = Job { block_size: 4, files: files("p/a=AAAAAA p/b=BB {path}=RRRRR") }
  stage(job, files("1=RRRRR 2=BB 3=AAAAAA"), () => {
    expect run_command("rebuild m loose --out new --only {each("p", path)}")
      == reserved_name_refusal(path)
  })
}

type OddPath = List<OddName> where 1 <= it.size <= 3

test "whatever its files are called, a job is rebuilt or is refused from the start" (
  names: OddPath,
  is_empty: Bool,
) {
  path = names.map(name => name.text()).join("/")
  contents = if is_empty { "" } else { "AAA" }
  job = Job { block_size: 4, files: [File(path, contents)] }
  stage(job, [File("0", contents)], () => {
    described = run_command("manifest job --block-size 4")
    rebuilt = run_command(rebuild_command)
    if described.exit_code == 0 {
      expect described.stdout == job.manifest().text() and rebuilt.exit_code == 0
      expect read_file("tree/{path}") == contents
    } else {
      expect described.exit_code == 2 and described.stdout.is_empty() and rebuilt == described
      expect described.stderr.contains(path) and described.stderr.contains("unfinished tree")
    }

    expect run_command("check m loose").exit_code == 0
  })
}
