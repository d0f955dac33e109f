// What each version's checksum can tell apart, and the warning about version 1.
import random
import server/scenarios { CommandResult, read_file, run_command, write_file }
import ../jobs { File, Job, files }
import ../layout { BlockSize }
import ../versions { Version }
import ./stage { delivered, rebuild_command, refusal, reported, stage, version_1_warning }

with scenarios

test "a manifest of version 2 is read, and a damaged file still proves its neighbors" {
  manifest = """
    reblock manifest 2
    block-size 4
    file 6 a
    file 16 b
    file 6 c
    block a434de4d43bca2fd
    block e8463c10e980f3f0
    block a58dc09fbe7407a2
    block 21ff049b08493738
    block 5dd1476765a2274e
    block 08c2a18066573a03
    block 9a23ffb375492ac6
    end
    """

  job = Job { block_size: 4, files: files("a=AAAAAA b=bcdefghijklmnopq c=CCCCCC") }
  stage(job, files("1=CCCCCC 2=bc?efghijklmnopq 3=AAAAAA"), () => {
    expect read_file("m") == manifest + "\n"
    expect run_command("check m loose") == reported(1, """
      confirmed | a | loose/3
      unproven | b | block 2 doesn't check out | closest: loose/2, with 4 of 5 blocks good
      confirmed | c | loose/1
      unused | loose/2
      Confirmed 2 of 3 files.
      """)

    write_file("m", manifest.replace("manifest 2", "manifest 3"))
    expect run_command("check m loose")
      == refusal("m, line 1: this isn't a manifest of version 1 or 2")
  })
}

test "two different files with the same checksum leave their place unproven" {
  // Any bytes that are followed by their own CRC have the same CRC as any others that are.
  version = each(Version.all)
  twins = ["a", "b"].map(start => concat([start, version.crc(0, start).le_bytes()]))
  job = Job { block_size: each(9, 100), files: [File("a", twins[0])], version }
  stage(job, [File("0", twins[0]), File("1", twins[1])], () => {
    expect run_command(rebuild_command) == reported(1, """
      unproven | a | different loose files have the same checksums
      unused | loose/0
      unused | loose/1
      Confirmed 0 of 1 file.
      """)

    expect delivered(job, "tree").is_empty()
  })
}

test "a block that two combinations fit keeps just its own files out of the tree" {
  job = Job { block_size: 70, files: files("a={"b".repeat(30)} b={"d".repeat(40)} c=CCC") }
  decoys = files("3=ccbcbccbccbbcbbccccbcbbcbbbccb 4=edeeddededdeeddeddeddeedeeddedeeddeddddd")
  stage(job, files("1={"b".repeat(30)} 2={"d".repeat(40)} 5=CCC") + decoys, () => {
    expect run_command("rebuild m loose --out new") == reported(1, """
      unproven | a | several combinations of loose files fit block 0
      unproven | b | several combinations of loose files fit block 0
      confirmed | c | loose/5
      unused | loose/1
      unused | loose/2
      unused | loose/3
      unused | loose/4
      Confirmed 1 of 3 files.
      """)

    expect delivered(job, "new") == ["c"]
  })
}

// Most of CRC-64/XZ's bits can't tell apart two places that are 32,767 bytes from each other.
test "files whose block checks out in several orders aren't delivered in any" {
  var rng = random.new(1), expected = ""
  contents = List.filled_by(10, _ => List.filled_by(32_767, _ => u8(rng.below(256))))
  for file in 0..10 {
    expected.add("unproven | {file} | several combinations of loose files fit block 0\n")
  }

  for number in 0..10 { expected.add("unused | loose/{number}\n") }
  intact = List.filled_by(10, file => File("{file}", contents[file]))
  job = Job { block_size: 1_048_576, files: intact, version: :xz }
  stage(job, List.filled_by(10, file => File("{9 - file}", contents[file])), () => {
    report = reported(1, expected + "Confirmed 0 of 10 files.")
    expect run_command(rebuild_command) == CommandResult { ..report, stderr: version_1_warning }
    expect delivered(job, "tree").is_empty()

    // A new manifest tells them apart.
    write_file("m", run_command("manifest job --block-size 1048576").stdout)
    expect run_command("check m loose").exit_code == 0
  })
}

// Returns blank files that begin with "plate 01", "plate 02" and so on.
fn numbered_plates(count: Size, size: Size, blank: Str = "\u{0}") -> List<Text> {
  List.filled_by(count, file => "plate {(file + 1).zero_pad(2)}\n" + blank.repeat(size - 9))
}

// The files are named 00, 01 and so on.
fn job_of(block_size: BlockSize, plates: [Text]) -> Job {
  Job { block_size, files: jobs.named(plates, file => file.zero_pad(2)) }
}

// Returns the files that aren't lost, named from 99 down.
fn loose_without(job: Job, lost: [Int]) -> List<File> {
  var loose = List<File>()
  for number, file in job.files {
    if not lost.has(number) { loose.push(File("{99 - number}", file.bytes)) }
  }

  loose
}

// Returns the exit code and the files that are in the tree.
fn rebuild_by_new_manifest(job: Job, options: Str = "") -> (Int, List<Text>) {
  write_file("m", run_command("manifest job {options}").stdout)
  result = run_command(rebuild_command)
  paths = delivered(job, "tree")
  expect result.stdout.ends_with("Confirmed {paths.size} of {job.files.size} files.\n")
  (result.exit_code, paths)
}

test "a lost plate isn't replaced by others, and holds back just its own block" {
  (count, lost) = each((24, 0), (40, 24))
  job = job_of(65_536, numbered_plates(count, 16_384))
  others = job.paths()[..lost / 4 * 4] + job.paths()[lost / 4 * 4 + 4..]
  stage(job, loose_without(job, [lost]), () => {
    expect rebuild_by_new_manifest(job) == (1, others)
  })
}

test "the report says that a lost plate's block doesn't check out" {
  var expected = ""
  for file in 0..12 {
    expected.add(
      if file < 8 {
        "unproven | {file.zero_pad(2)} | block 0 doesn't check out\n"
      } else {
        "confirmed | {file.zero_pad(2)} | loose/{99 - file}\n"
      }
    )
  }

  for number in 92..=98 { expected.add("unused | loose/{number}\n") }
  job = job_of(32_768, numbered_plates(12, 4096, "."))
  stage(job, loose_without(job, [0]), () => {
    expect rebuild_by_new_manifest(job, "--block-size 32768") == (1, ["08", "09", "10", "11"])
    expect (read_file("m") else "").ends_with("0cbd7e0d7872c0d4\nblock 5cb72982c8a3d201\nend\n")
    expect run_command("check m loose") == reported(1, expected + "Confirmed 4 of 12 files.")
  })
}

test "eight numbered plates in one block are all confirmed" {
  job = job_of(65_536, numbered_plates(8, 4096, each("\u{0}", ".")))
  stage(job, loose_without(job, []), () => {
    expect rebuild_by_new_manifest(job) == (0, job.paths())
  })
}

test "files that differ only in a serial number get no wrong places, whatever their size" {
  // A CRC's blind spots are likeliest at a power of two, or just below one.
  (power, count) = (1 << each(4..=15), 12)
  var rng = random.new(power)
  size = each(power, power - 1, power + rng.below(power))
  block_size = size.round_up(2) * each(3, 4, 8)
  before = " ".repeat(rng.below(size - 2))
  first_serial = rng.below(1000 - count)
  plates = List.filled_by(count, file => {
    "{before}{(first_serial + file).zero_pad(3)}" + " ".repeat(size - 3 - before.size)
  })

  lost: List<Int> = each([], [rng.below(count)])
  job = job_of(block_size, plates)
  layout = job.manifest().layout
  gaps = lost.map(file => layout.blocks_of(file))
  stage(job, loose_without(job, lost), () => {
    (exit_code, paths) = rebuild_by_new_manifest(job, "--block-size {block_size}")
    expect exit_code == lost.size
    for file, path in job.paths() {
      own = layout.blocks_of(file)
      expect paths.has(path) or gaps.any(gap => gap.start < own.end and own.start < gap.end)
    }
  })
}

test "both commands warn once of a version 1 that has three files of one size in a block" {
  manifest = """
    reblock manifest 1
    block-size 8
    file 3 a
    file 3 b
    file 3 c
    file 7 d
    block 5e27ca2d2a3a325b
    block 31cac5c439279ccb
    end
    """

  expected = reported(0, "confirmed | d | loose/1\nConfirmed 1 of 1 file.")
  job = Job { block_size: 8, files: files("a=AAA b=BBB c=CCC d=DDDDDDD"), version: :xz }
  stage(job, files("1=DDDDDDD 2=CCC 3=AAA 4=BBB"), () => {
    expect read_file("m") == manifest + "\n"
    result = run_command("check m loose --only d")
    expect result == CommandResult { ..expected, stderr: version_1_warning }
    expect run_command("{rebuild_command} --only d") == result
  })
}

test "no other manifest gets the warning" {
  (version, block_size, words) = each(
    (Version.nvme, 8, "a=AAA b=BBB c=CCC"),
    (Version.xz, 6, "a=AAA b=BBB c=CCC"),
    (Version.xz, 8, "a=AAA b=BBB c=CC"),
    (Version.xz, 8, "a=A b= c= d= e=B"),
  )

  job = Job { block_size, files: files(words), version }
  stage(job, job.files.filter(file => not file.bytes.is_empty()), () => {
    result = run_command("check m loose")
    expect result.exit_code == 0 and result.stderr.is_empty()
  })
}

test "version 1 still confirms the wrong plates that fit its checksums, but warns" {
  plates = numbered_plates(24, 16_384)
  job = Job { ..job_of(65_536, plates), version: :xz }
  stage(job, jobs.named(plates, file => "{file + 1}")[1..], () => {
    result = run_command("check m loose")
    expect result.exit_code == 0 and result.stderr == version_1_warning
    expect result.stdout.lines()[..4].map(line => line.cut_last('/').1 else "")
      == ["3", "3", "23", "14"]
  })
}
