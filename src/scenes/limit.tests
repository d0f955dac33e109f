// The search limit, and the notice that ends the report when it's reached.
import server/scenarios { run_command }
import ../jobs { File, Job, files }
import ./stage { all_confirmed, reported, sample, sample_loose, stage }

with scenarios

test "the report says when the search limit is reached, and what it would take" {
  stage(sample, sample_loose, () => {
    expect run_command("check m loose --limit 3") == reported(3, """
      confirmed | a.pat | loose/5
      confirmed | b.pat | loose/4
      unproven | notes/c | over the search limit: block 3 needs at least 4 tries
      unproven | notes/d | over the search limit: block 3 needs at least 4 tries
      confirmed | notes/empty | (empty)
      unproven | z.pat | over the search limit: block 3 needs at least 4 tries | closest: loose/0, with 1 of 2 blocks good
      unused | loose/0
      unused | loose/2
      unused | loose/3
      Confirmed 3 of 6 files.
      The search limit was reached. Try --limit 4, which block 3 needs.
      """)

    expect run_command("check m loose --limit 4") == reported(0, all_confirmed)
  })
}

test "the notice gives the limit to try, even if no other line has it" {
  job = Job { block_size: 4, files: files("a=AAAAAA b=BBB c=CCCCCC") }
  stage(job, files("1=AAAAAA 2=CCCCCC"), () => {
    expect run_command("check m loose --limit 1") == reported(3, """
      unproven | a | block 1 needs the missing b | closest: loose/1, with 1 of 2 blocks good
      missing | b | no loose file fits
      unproven | c | block 2 needs the missing b
      unused | loose/1
      unused | loose/2
      Confirmed 0 of 3 files.
      The search limit was reached. Try --limit 2, which block 3 needs.
      """)

    expect run_command("check m loose --limit 2") == reported(1, """
      unproven | a | block 1 needs the missing b | closest: loose/1, with 1 of 2 blocks good
      missing | b | no loose file fits
      unproven | c | block 2 needs the missing b | closest: loose/2, with 1 of 2 blocks good
      unused | loose/1
      unused | loose/2
      Confirmed 0 of 3 files.
      """)
  })
}

test "the notice names the cheapest block, and the lowest of those that tie" {
  var expected = ""
  for (names, block, tries) in [("a b c d", 0, 32), ("e f", 1, 8), ("g h", 2, 8)] {
    detail = "over the search limit: block {block} needs at least {tries} tries"
    for name in names.words() { expected.add("unproven | {name} | {detail}\n") }
  }

  for number in 1..=8 { expected.add("unused | loose/{number}\n") }
  job = Job { block_size: 4, files: files("a=A b=B c=C d=D e=EE f=FF g=GG h=HH") }
  stage(job, files("1=HH 2=GG 3=FF 4=EE 5=D 6=C 7=B 8=A"), () => {
    expect run_command("check m loose --limit 7") == reported(
      3,
      expected + """
        Confirmed 0 of 8 files.
        The search limit was reached. Try --limit 8, which block 1 needs.
        """,
    )
  })
}

// A block of these has too many tries to count.
const letters = List.filled_by(24, number => "{Char('A' + u8(number))}")

fn lettered(contents: [Text]) -> List<File> {
  jobs.named(contents, file => "{Char('a' + u8(file))}")
}

test "the notice suggests no limit if the tries are too many to count" {
  job = Job { block_size: 32, files: lettered(letters) }
  loose = jobs.named(letters, number => number.zero_pad(2))
  detail = "over the search limit: block 0 needs at least 9223372036854775807 tries"
  var expected = ""
  for file in job.files { expected.add("unproven | {file.path} | {detail}\n") }
  for file in loose { expected.add("unused | loose/{file.path}\n") }
  stage(job, loose, () => {
    expect run_command("check m loose{each("", " --limit 9223372036854775807")}") == reported(
      3,
      expected + """
        Confirmed 0 of 24 files.
        The search limit was reached. No --limit is high enough.
        """,
    )
  })
}

test "a block that can't be counted doesn't hide one that can" {
  job = Job { block_size: 24, files: lettered(letters + ["YY", "ZZ"]) }
  stage(job, job.files, () => {
    expect run_command("check m loose --limit 3").stdout.lines().last()
      == "The search limit was reached. Try --limit 4, which block 1 needs."
  })
}
