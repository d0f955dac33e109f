// These tests run the real main on a simulated machine.
import crc
import server/scenarios { CommandResult, main_host, run_command, write_file }

// In blocks of 4 bytes, this job is AAAA AABB BBBB cdDD DDDD.
const job: List<(Text, Text)> = [
  ("a.pat", "AAAAAA"),
  ("b.pat", "BBBBBB"),
  ("notes/c", "c"),
  ("notes/d", "d"),
  ("notes/empty", ""),
  ("z.pat", "DDDDDD"),
]

fn with_job(scene: fn()) {
  scenarios.run(main, autostart: false, () => {
    for (path, contents) in job { write_file("job/{path}", contents) }
    scene()
  })
}

fn refusal(message: Str) -> CommandResult {
  CommandResult { exit_code: 2, stderr: "reblock: {message}\n" }
}

test "a manifest lists the files, and the blocks that run across them" with scenarios {
  var expected = """
    reblock manifest 1
    block-size 8
    file 6 a.pat
    file 6 b.pat
    file 1 notes/c
    file 1 notes/d
    file 0 notes/empty
    file 6 z.pat

    """
  for block in ["AAAAAABB", "BBBBcdDD", "DDDD"] {
    expected.add("block {crc.crc64(0, block).hex(16)}\n")
  }

  with_job(() => {
    expect run_command("manifest job --block-size 8")
      == CommandResult { stdout: expected + "end\n" }
  })
}

test "there's no manifest for a tree that can't all be read" with scenarios {
  with_job(() => {
    expect run_command("manifest gone") == refusal("\"gone\": no such file or folder")
    main_host().edit_disk(disk => disk.denied = ["job/b.pat"])
    expect run_command("manifest job") == refusal("\"job/b.pat\": access is denied")
  })
}

test "a wrong command line exits with 2" with scenarios {
  with_job(() => {
    expect run_command(each("", "manifest", "manifest job --block-size 0")).exit_code == 2
  })
}
