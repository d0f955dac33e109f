// --hints, from its file to its lines in the report.
import server/scenarios { read_file, run_command, write_file }
import ../jobs { Job, files }
import ../versions { Version }
import ./stage { delivered, refusal, reported, scrambled, stage, two_folders }

with scenarios

// Returns the lines that confirm the first files, from these loose ones.
fn confirmed_from(sources: Str) -> Text {
  var lines = ""
  for file, source in sources.words().list() {
    lines.add("confirmed | {two_folders.paths()[file]} | loose/{source}\n")
  }

  lines
}

// Returns the lines that put the files of a block over the limit.
fn over_the_limit(block: Size, tries: Int) -> Text {
  detail = "over the search limit: block {block} needs at least {tries} tries"
  two_folders.paths()[4 * block..4 * block + 4]
    .map(path => "unproven | {path} | {detail}\n")
    .join("")
}

fn unused(sources: Str) -> Text {
  sources.words().map(name => "unused | loose/{name}\n").join("")
}

// The first two are swapped, and the third leads nowhere.
const wrong_hints = "p/a | loose/7\np/b | loose/6\nq/e | loose/9\np/c | loose/5\np/d | loose/8\n"

test "wrong hints do no harm within the limit, and one that leads nowhere is reported" {
  stage(two_folders, scrambled, wrong_hints, () => {
    expect run_command("check m loose --hints h --limit 128") == reported(
      0,
      confirmed_from("6 7 5 8 2 4 1 3") + """
        hint | line 3 | no loose file there
        Confirmed 8 of 8 files.
        """,
    )
  })
}

test "a bad hints file stops the run before anything is searched or written" {
  stage(two_folders, scrambled, "p/a | loose/6\n\np/z | loose/7\n", () => {
    command = each("check m loose", "rebuild m loose --out new", "rebuild m gone --out new")
    expect run_command("{command} --hints h")
      == refusal("h, line 3: PATH isn't a file or a folder of the manifest")
    expect run_command("{command} --hints lost") == refusal("\"lost\": no such file or folder")
    expect read_file("new/p/a") is none
  })
}

test "a hint is left out unless it names a loose file, or a folder with one below it" {
  (root, kept, left_out) = each(
    ("loose", "loose loose/ loose/x loose/x/y/ loose/x/y/1 loose/big", "job job/p/a . ./loose /"),
    ("loose/", "loose loose/ loose/x/y/1", "loose/x/y/1/ loose/x/1 loose/x/y/1/2 loos"),
    ("loose/.", "loose/. loose/./ loose/./x", ". loose/x"),
    ("loose/./", "loose loose/x", "loose/./"),
    ("./loose", "./loose ./loose/x/y/1", "loose"),
    ("loose/x", "loose/x loose/x/y", "loose loose/big"),
    (".", ". ./ loose m job/p/a", "/ .. gone"),
  )

  var hints = "", expected = List<Text>()
  for index, loose in "{left_out} {kept}".words().list() {
    hints.add("p | {loose}\n")
    if index < left_out.words().count() {
      expected.push("hint\tline {index + 1}\tno loose file there")
    }
  }

  stage(two_folders, files("x/y/1=A big=unwanted"), hints, () => {
    expect run_command("check m {root} --hints h").stdout
        .lines()
        .filter(line => line.starts_with("hint"))
        .map(line => Text(line))
      == expected
  })
}

test "a hint is left out if it's above the loose folder, or misspells a file" {
  job = Job { block_size: 4, files: files("p/a=A p/b=B q/c=C q/d=D") }
  hints = "p | data\np/a | ./data/loose/p/b\nq/c | data/loose/q/d/\n./ | data/loose/\n"
  stage(job, [], hints, () => {
    for file in job.files { write_file("data/loose/{file.path}", file.bytes) }
    expect run_command("check m data/loose --hints h --limit 1") == reported(0, """
      confirmed | p/a | data/loose/p/a
      confirmed | p/b | data/loose/p/b
      confirmed | q/c | data/loose/q/c
      confirmed | q/d | data/loose/q/d
      hint | line 1 | no loose file there
      hint | line 2 | no loose file there
      hint | line 3 | no loose file there
      Confirmed 4 of 4 files.
      """)
  })
}

test "names that survived, and a file's own hint, bring a job under any limit" {
  loose = files("p/a=A p/b=B p/c=C p/d=D q/e=E q/f=F lost/g=G lost/50%=H")
  stage(two_folders, loose, ". | loose\nq/g | loose/lost\nq/h | loose/lost/50%25\n", () => {
    expect run_command("rebuild m loose --out new --hints h --limit 1") == reported(
      0,
      confirmed_from("p/a p/b p/c p/d q/e q/f lost/g lost/50%25") + "Confirmed 8 of 8 files.",
    )

    expect delivered(two_folders, "new") == two_folders.paths()
  })
}

test "a hints file may begin with a byte order mark" {
  stage(two_folders, two_folders.files, "\u{feff}. | loose\r\np/a | loose/gone\r\n", () => {
    expect run_command("check m loose --hints h --limit 1") == reported(
      0,
      confirmed_from("p/a p/b p/c p/d q/e q/f q/g q/h") + """
        hint | line 2 | no loose file there
        Confirmed 8 of 8 files.
        """,
    )
  })
}

const still_in_folders = files("x/1=H x/2=F x/3=E x/4=G y/1=C y/2=A y/3=D y/4=B")

test "a folder that survived narrows its block, and the notice goes by that" {
  stage(two_folders, still_in_folders, "\r\np/ | loose/y/\r\n", () => {
    expect run_command("check m loose --hints h --limit 32")
      == reported(0, confirmed_from("y/2 y/4 y/1 y/3 x/3 x/2 x/4 x/1") + "Confirmed 8 of 8 files.")

    expect run_command("check m loose --hints h --limit 31") == reported(
      3,
      over_the_limit(0, 32)
        + over_the_limit(1, 128)
        + unused("x/1 x/2 x/3 x/4 y/1 y/2 y/3 y/4")
        + """
          Confirmed 0 of 8 files.
          The search limit was reached. Try --limit 32, which block 0 needs.
          """,
    )
  })
}

test "a file tries all that its deepest lines point at" {
  stage(two_folders, scrambled, "p | loose/5\np | loose/6\np | loose/7\np/d | loose/8\n", () => {
    expect run_command("check m loose --hints h --limit 12") == reported(
      3,
      confirmed_from("6 7 5 8") + over_the_limit(1, 32) + unused("1 2 3 4") + """
        Confirmed 4 of 8 files.
        The search limit was reached. Try --limit 32, which block 1 needs.
        """,
    )
  })
}

test "a hint doesn't choose between loose files with the same checksums" {
  blank = "0".repeat(72)
  (version, twin) = each(
    (Version.xz, "110000011010111110100000101001101001100010100110000100100111000100000000"),
    (Version.nvme, jobs.disguised(blank, 0, :nvme)),
  )

  job = Job { block_size: 128, files: files("a={blank} b=B c=C"), version }
  hints = "a | loose/1\nb | loose/4\nc | loose/3\n"
  stage(job, files("1={blank} 2={twin} 3=C 4=B"), hints, () => {
    expect run_command("check m loose --hints h --limit 1") == reported(1, """
      unproven | a | different loose files have the same checksums
      confirmed | b | loose/4
      confirmed | c | loose/3
      unused | loose/1
      unused | loose/2
      Confirmed 2 of 3 files.
      """)
  })
}

test "the report says where the hints don't fit, and gives the tries that are left" {
  stage(two_folders, scrambled, wrong_hints, () => {
    expect run_command("check m loose --hints h --limit 127") == reported(
      3,
      over_the_limit(0, 128) + over_the_limit(1, 128) + unused("1 2 3 4 5 6 7 8") + """
        hint | line 3 | no loose file there
        hint | block 0 | doesn't fit
        Confirmed 0 of 8 files.
        The search limit was reached. Try --limit 128, which block 0 needs.
        """,
    )
  })
}

test "hints that don't fit are listed by block, until the second search finds a match" {
  stage(two_folders, still_in_folders, "q | loose/x/1\np | loose/y/1\n", () => {
    expect run_command("check m loose --hints h --limit 31").stdout.ends_with(
      reported(3, """
        hint | block 0 | doesn't fit
        hint | block 1 | doesn't fit
        Confirmed 0 of 8 files.
        The search limit was reached. Try --limit 32, which block 0 needs.
        """).stdout
    )

    expect run_command("check m loose --hints h --limit 32")
      == reported(0, confirmed_from("y/2 y/4 y/1 y/3 x/3 x/2 x/4 x/1") + "Confirmed 8 of 8 files.")
  })
}

test "with --only, hints may name the other files, and their lines stay" {
  stage(two_folders, two_folders.files, ". | loose\np/a | loose/gone\n", () => {
    expect run_command("check m loose --only q --hints h --limit 1") == reported(0, """
      confirmed | q/e | loose/q/e
      confirmed | q/f | loose/q/f
      confirmed | q/g | loose/q/g
      confirmed | q/h | loose/q/h
      hint | line 2 | no loose file there
      Confirmed 4 of 4 files.
      """)
  })
}

test "--only keeps a file that needs the match of a block that it isn't in" {
  stage(
    two_folders,
    scrambled,
    "p/a | loose/6\np/b | loose/7\np/c | loose/5\np/d | loose/8\n",
    () => {
      expect run_command("check m loose --only q/e --limit 32").exit_code == 3
      expect run_command("check m loose --only q/e --limit 32 --hints h")
        == reported(0, "confirmed | q/e | loose/2\nConfirmed 1 of 1 file.")
    },
  )
}
