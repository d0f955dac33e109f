// The options and the help.
import server/scenarios { read_file, run_command, write_file }
import ../jobs { Job, files }
import ./stage { reported, sample, sample_loose, scrambled, stage, two_folders }

with scenarios

test "a wrong command line exits with 2" {
  command =
    each("", "manifest", "manifest job --block-size 0", "check m", "check m loose --limit 0")
  stage(sample, sample_loose, () => { expect run_command(command).exit_code == 2 })
}

test "a second --hints is refused before anything is searched or written" {
  stage(two_folders, scrambled, "p | loose/6\n", () => {
    write_file("h2", "q\tloose/2\n")
    result = run_command("rebuild m {each("loose", "gone")} --out new --hints h --hints h2")
    expect result.exit_code == 2 and result.stdout.is_empty() and result.stderr.contains("--hints")
    expect read_file("new/p/a") is none
  })
}

test "no hints file goes unread, and any other option still takes its last value" {
  command = each("check m loose", "rebuild m loose --out old --out new")
  hints = List.filled_by(each(0..=3), _ => each("--hints h", "--hints=h"))
  stage(two_folders, scrambled, "q/e | loose/9\n", () => {
    result = run_command("{command} --limit 1 {hints.join(" --limit 2 ")} --limit 128")
    if hints.size > 1 {
      expect result.exit_code == 2 and result.stderr.contains("--hints")
    } else {
      expect result.exit_code == 0
    }

    expect result.stdout.contains("hint\tline 1") == (hints.size == 1)
    expect read_file("old/p/a") is none
    expect (read_file("new/p/a") is not none)
      == (command.starts_with("rebuild") and hints.size <= 1)
  })
}

test "the last --limit counts, even if it's the lower" {
  job = Job { block_size: 4, files: files("a=AAAAAA b=BBBBBB c=c d=d e=EEEEEE") }
  stage(job, files("5=AAAAAA 4=BBBBBB 3=c 2=d 1=EEEEEE"), () => {
    expect run_command("check m loose --limit 100 --only a --limit 3") == reported(0, """
      confirmed | a | loose/5
      Confirmed 1 of 1 file.
      The search limit was reached. Try --limit 4, which block 3 needs.
      """)
  })
}

test "the help says that --only can be repeated, and no other option" {
  stage(sample, [], () => {
    result = run_command("{each("check", "rebuild")} --help")
    repeatable = result.stdout.lines().filter(line => line.contains("can be repeated"))
    expect result.exit_code == 0 and result.stdout.contains("--hints FILE")
    expect repeatable.map(line => line.words().first()) == ["--only"]
  })
}

test "the help lists the commands, and each command's options" {
  stage(sample, [], () => {
    expect run_command("--help") == reported(0, """
      usage: reblock COMMAND
      Rebuilds a delivery tree from misnamed files, by the block checksums in its manifest.
        manifest TREE              print the manifest of an intact tree
        check MANIFEST LOOSE...    report what can be confirmed
        rebuild MANIFEST LOOSE...  copy confirmed files to a tree
        -h, --help
      """)

    expect run_command("check --help") == reported(0, """
      usage: reblock check [options] MANIFEST LOOSE...
      report what can be confirmed
        --limit TRIES  the most tries for one search of a block (at least 1) (10000000 by default)
        --hints FILE   which loose file may be which, for blocks over the limit
        --only PATH    report just this file or folder of the manifest (can be repeated)
        -h, --help
      """)

    expect run_command("rebuild --help") == reported(0, """
      usage: reblock rebuild [options] MANIFEST LOOSE...
      copy confirmed files to a tree
        --out TREE     the tree to make, which has to be new or an empty folder (required)
        --limit TRIES  the most tries for one search of a block (at least 1) (10000000 by default)
        --hints FILE   which loose file may be which, for blocks over the limit
        --only PATH    report and copy just this file or folder of the manifest (can be repeated)
        -h, --help
      """)
  })
}
