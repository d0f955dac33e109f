// The options and the help.
import server/scenarios { read_file, run_command, write_file }
import ./stage { sample, sample_loose, scrambled, stage, two_folders }

with scenarios

test "a wrong command line exits with 2" {
  command =
    each("", "manifest", "manifest job --block-size 0", "check m", "check m loose --limit 0")
  stage(sample, sample_loose, () => { expect run_command(command).exit_code == 2 })
}

test "a second --hints is refused before anything is searched or written" {
  stage(two_folders, scrambled, "p | loose/6\n", () => {
    write_file("h2", "q\tloose/2\n")
    result = run_command("rebuild m {each("loose", "gone")} --out new --hints h --hints h2")
    expect result.exit_code == 2 and result.stdout.is_empty() and result.stderr.contains("--hints")
    expect read_file("new/p/a") is none
  })
}

test "no hints file goes unread, and any other option still takes its last value" {
  command = each("check m loose", "rebuild m loose --out old --out new")
  hints = List.filled_by(each(0..=3), _ => each("--hints h", "--hints=h"))
  stage(two_folders, scrambled, "q/e | loose/9\n", () => {
    result = run_command("{command} --limit 1 {hints.join(" --limit 2 ")} --limit 128")
    if hints.size > 1 {
      expect result.exit_code == 2 and result.stderr.contains("--hints")
    } else {
      expect result.exit_code == 0
    }

    expect result.stdout.contains("hint\tline 1") == (hints.size == 1)
    expect read_file("old/p/a") is none
    expect (read_file("new/p/a") is not none)
      == (command.starts_with("rebuild") and hints.size <= 1)
  })
}

test "the help says that --only can be repeated, and no other option" {
  stage(sample, [], () => {
    result = run_command("{each("check", "rebuild")} --help")
    repeatable = result.stdout.lines().filter(line => line.contains("can be repeated"))
    expect result.exit_code == 0 and result.stdout.contains("--hints FILE")
    expect repeatable.map(line => line.words().first()) == ["--only"]
  })
}
