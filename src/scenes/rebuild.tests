// The tree that rebuild makes, and where it may go.
import server/scenarios { main_host, read_file, remove_file, run_command, write_file }
import ../jobs { Job, files }
import ./stage {
  all_confirmed, delivered, expect_unchanged, rebuild_command, refusal, reported, sample,
  sample_loose, stage,
}

with scenarios

test "rebuild makes the tree, and leaves the loose files as they were" {
  stage(sample, sample_loose, () => {
    expect run_command(rebuild_command) == reported(0, all_confirmed)
    expect delivered(sample, "tree") == sample.paths()
    expect_unchanged(sample_loose)
  })
}

test "the tree has only the confirmed files" {
  stage(sample, sample_loose, () => {
    remove_file("loose/5")
    expect run_command(rebuild_command) == run_command("check m loose")
    expect delivered(sample, "tree") == ["notes/c", "notes/d", "notes/empty", "z.pat"]
  })
}

test "one loose file fills two places, and a spare copy in another folder isn't unused" {
  job = Job { block_size: 4, files: files("a=AAA b=BBB c=AAA d=DDDDD") }
  stage(job, files("1=BBB deep/2=AAA"), () => {
    for file in files("3=BBB 4=DDDDD 5=XXX") { write_file("backup/{file.path}", file.bytes) }
    expect run_command("rebuild m loose backup --out new") == reported(0, """
      confirmed | a | loose/deep/2
      confirmed | b | loose/1
      confirmed | c | loose/deep/2
      confirmed | d | backup/4
      unused | backup/5
      Confirmed 4 of 4 files.
      """)

    expect delivered(job, "new") == job.paths()
  })
}

const two = Job { block_size: 4, files: files("a=AAA b=BB") }

test "a manifest with a path that leads out of the tree is refused" {
  stage(two, files("1=AAA 2=BB"), () => {
    write_file("m", two.manifest().text().replace("file 2 b", "file 2 p/%2e%2e/%2e%2e/b"))
    expect run_command("rebuild m loose --out new")
      == refusal("m, line 4: a path has to be relative, with no NUL and no empty, . or .. part")
    expect delivered(two, "new").is_empty() and read_file("b") is none
  })
}

test "the tree can't be at any depth in any of the loose folders" {
  stage(two, files("deep/2=BB"), () => {
    write_file("backup/1", "AAA")
    expect run_command("rebuild m backup loose --out loose/deep/new")
      == refusal("--out can't be inside the loose folder loose")
    expect delivered(two, "loose/deep/new").is_empty()
  })
}

test "rebuild replaces nothing, and doesn't write among the loose files" {
  stage(sample, sample_loose, () => {
    write_file("tree/mine", "mine")
    expect run_command(rebuild_command) == refusal("\"tree\": it already exists")
    expect read_file("tree/mine") == "mine" and delivered(sample, "tree").is_empty()
    expect run_command("rebuild m loose --out loose/tree")
      == refusal("--out can't be inside the loose folder loose")
  })
}

const three = Job { block_size: 4, files: files("a=AAAAAA b=BBB c=CCCCCC") }
const three_loose = files("1=CCCCCC 2=AAAAAA 3=BBB")

test "the current folder can't be the tree" {
  stage(three, three_loose, () => {
    expect run_command("rebuild m {each("loose", ".")} --out .")
      == refusal("--out can't be the current folder, since the tree would take its place")
    expect read_file("a") is none
  })
}

test "a rebuild by full paths doesn't need the current folder" {
  stage(sample, [], () => {
    write_file("/data/m", run_command("manifest job").stdout)
    for file in sample_loose { write_file("/data/loose/{file.path}", file.bytes) }
    main_host().edit_disk(disk => disk.denied = ["."])
    expect run_command("manifest .") == refusal("\".\": access is denied")
    expect run_command("rebuild /data/m /data/loose --out /data/tree").exit_code == 0
  })
}

test "--out new/. means --out new" {
  stage(three, three_loose, () => {
    expect run_command("rebuild m loose --out new/.") == reported(0, """
      confirmed | a | loose/2
      confirmed | b | loose/3
      confirmed | c | loose/1
      Confirmed 3 of 3 files.
      """)

    expect delivered(three, "new") == three.paths()
  })
}
