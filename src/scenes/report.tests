// What check reports of files that are found, lost, damaged or unreadable.
import server/scenarios { main_host, remove_file, run_command, write_file }
import ../jobs { File, Job }
import ./stage { all_confirmed, refusal, reported, sample, sample_loose, stage }

with scenarios

test "check finds each file under its wrong name" {
  stage(sample, sample_loose, () => {
    expect run_command("check m loose") == reported(0, all_confirmed)
  })
}

test "a missing file holds back only the files that share a block with it" {
  stage(sample, sample_loose, () => {
    remove_file("loose/5")
    write_file("loose/deep/stray\n", "?")
    expect run_command("check m loose") == reported(1, """
      missing | a.pat | no loose file fits
      unproven | b.pat | block 1 needs the missing a.pat | closest: loose/4, with 1 of 2 blocks good
      confirmed | notes/c | loose/3
      confirmed | notes/d | loose/2
      confirmed | notes/empty | (empty)
      confirmed | z.pat | loose/0
      unused | loose/4
      unused | loose/deep/stray%0a
      Confirmed 4 of 6 files.
      """)
  })
}

test "a damaged file isn't confirmed, until a good copy turns up in another folder" {
  stage(sample, sample_loose, () => {
    write_file("loose/0", "D?DDDD")
    expect run_command("check m loose") == reported(1, """
      confirmed | a.pat | loose/5
      confirmed | b.pat | loose/4
      unproven | notes/c | block 3 doesn't check out
      unproven | notes/d | block 3 doesn't check out
      confirmed | notes/empty | (empty)
      unproven | z.pat | block 3 doesn't check out | closest: loose/0, with 1 of 2 blocks good
      unused | loose/0
      unused | loose/2
      unused | loose/3
      Confirmed 3 of 6 files.
      """)

    write_file("backup/x", "DDDDDD")
    result = run_command("check m loose backup")
    expect result.exit_code == 0 and result.stdout.contains("confirmed\tz.pat\tbackup/x\n")
  })
}

test "no name can pass for a line of the report, in any field" {
  job = Job { block_size: 4, files: [File("a\nconfirmed\t%", "AAAAAA"), File("b", "BBBBBB")] }
  stage(job, [File("\nconfirmed", "BBBBBB")], () => {
    expect run_command("check m loose") == reported(1, """
      missing | a%0aconfirmed%09%25 | no loose file fits
      unproven | b | block 1 needs the missing a%0aconfirmed%09%25 | closest: loose/%0aconfirmed, with 1 of 2 blocks good
      unused | loose/%0aconfirmed
      Confirmed 0 of 2 files.
      """)
  })
}

test "a loose file that can't be read is listed, and the rest go on" {
  stage(sample, sample_loose, () => {
    main_host().edit_disk(disk => disk.denied = ["loose/5"])
    result = run_command("check m loose")
    expect result.exit_code == 1
    expect result.stdout.ends_with("skipped\tloose/5\taccess is denied\nConfirmed 4 of 6 files.\n")
  })
}

test "a bad manifest or folder stops the run" {
  stage(sample, sample_loose, () => {
    expect run_command("check m gone") == refusal("\"gone\": no such file or folder")
    expect run_command("check loose/0 loose")
      == refusal("loose/0, line 1: this isn't a manifest of version 1 or 2")
  })
}
