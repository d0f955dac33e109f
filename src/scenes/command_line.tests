// The options and the help.
import server/scenarios { run_command }
import ./stage { sample, sample_loose, stage }

with scenarios

test "a wrong command line exits with 2" {
  command =
    each("", "manifest", "manifest job --block-size 0", "check m", "check m loose --limit 0")
  stage(sample, sample_loose, () => { expect run_command(command).exit_code == 2 })
}

test "the help says that --only can be repeated, and no other option" {
  stage(sample, [], () => {
    result = run_command("{each("check", "rebuild")} --help")
    repeatable = result.stdout.lines().filter(line => line.contains("can be repeated"))
    expect result.exit_code == 0 and result.stdout.contains("--hints FILE")
    expect repeatable.map(line => line.words().first()) == ["--only"]
  })
}
