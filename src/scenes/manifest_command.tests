// The manifest command.
import server/scenarios { CommandResult, main_host, read_file, run_command }
import ../jobs { File, Job, Pattern, SmallBlock, files }
import ../versions { Version }
import ./stage { refusal, reported, sample, stage }

with scenarios

test "a manifest lists the files, and the blocks that run across them" {
  var expected = """
    reblock manifest 2
    block-size 8
    file 6 a.pat
    file 6 b.pat
    file 1 notes/c
    file 1 notes/d
    file 0 notes/empty
    file 6 z.pat

    """
  for block in ["AAAAAABB", "BBBBcdDD", "DDDD"] {
    expected.add("block {Version.nvme.crc(0, block).hex(16)}\n")
  }

  stage(sample, [], () => {
    expect run_command("manifest job --block-size 8")
      == CommandResult { stdout: expected + "end\n" }
  })
}

test "a new manifest has version 2, and CRC-64/NVME" {
  stage(Job { block_size: 9, files: files("a=1234 b=56789 c=CC") }, [], () => {
    expect run_command("manifest job --block-size 9").stdout == """
      reblock manifest 2
      block-size 9
      file 4 a
      file 5 b
      file 2 c
      block ae8b14860a799888
      block a1f8e86a416941dd
      end

      """
  })
}

test "the blocks have 65,536 bytes by default, and odd names are escaped" {
  spaced = [File("p/a b", "56"), File("p/tab\there", "789")]
  stage(Job { block_size: 65_536, files: files("50%=1234 empty=") + spaced }, [], () => {
    expect run_command("manifest job") == reported(0, """
      reblock manifest 2
      block-size 65536
      file 4 50%25
      file 0 empty
      file 2 p/a b
      file 3 p/tab%09here
      block ae8b14860a799888
      end
      """)
  })
}

test "it prints the manifest that the other scenes are given" (
  block_size: SmallBlock,
  patterns: List<Pattern>,
) {
  drawn = jobs.named(patterns.map(pattern => pattern.text()), file => "p/{file.zero_pad(4)}")
  job = Job { block_size, files: [File("a\nconfirmed\t%", "AAAAAA")] + drawn }
  stage(job, [], () => {
    expect run_command("manifest job --block-size {block_size}")
      == CommandResult { stdout: read_file("m") else "" }
  })
}

test "there's no manifest for a tree that can't all be read" {
  stage(sample, [], () => {
    expect run_command("manifest gone") == refusal("\"gone\": no such file or folder")
    main_host().edit_disk(disk => disk.denied = ["job/b.pat"])
    expect run_command("manifest job") == refusal("\"job/b.pat\": access is denied")
  })
}
