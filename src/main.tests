// These tests run the real main on a simulated machine.
import server/scenarios {
  CommandResult, check_concurrent, main_host, read_file, read_file_bytes, remove_file, run_command,
  write_file,
}
import ./jobs { Fate, Pattern, SmallBlock }
import ./scenes/stage { rebuild_command, refusal, reported }
import ./versions { Version }

// In blocks of 4 bytes, this job is AAAA AABB BBBB cdDD DDDD.
const job: List<(Text, Text)> = [
  ("a.pat", "AAAAAA"),
  ("b.pat", "BBBBBB"),
  ("notes/c", "c"),
  ("notes/d", "d"),
  ("notes/empty", ""),
  ("z.pat", "DDDDDD"),
]

fn with_job(scene: fn()) {
  scenarios.run(main, autostart: false, () => {
    for (path, contents) in job { write_file("job/{path}", contents) }
    scene()
  })
}

// Leaves the job's manifest in the file m, and its files in loose/, as 5 down to 0.
fn with_mishap(scene: fn()) {
  with_job(() => {
    write_file("m", run_command("manifest job --block-size 4").stdout)
    for number, (_, contents) in job { write_file("loose/{5 - number}", contents) }
    scene()
  })
}

// Leaves the manifest of a job whose files are named a, b, c and so on in the file m.
fn with_lettered_job(block_size: Int, files: Str, loose: Str, scene: fn()) {
  scenarios.run(main, autostart: false, () => {
    for number, contents in files.words().list() {
      write_file("job/{Char('a' + u8(number))}", contents)
    }

    write_file("m", run_command("manifest job --block-size {block_size}").stdout)
    for number, contents in loose.words().list() { write_file("loose/{number + 1}", contents) }
    scene()
  })
}

type SmallJob = List<(Pattern, Fate)> where it.size <= 8

test "on any job, the tree, the report and the exit code agree with the real files" (
  version: Version,
  block_size: SmallBlock,
  fates: SmallJob,
  strays: List<Pattern>,
  is_limited: Bool,
) with scenarios {
  files = fates.map(((pattern, _)) => pattern.text())
  loose = jobs.after_mishap(fates, strays)
  limit = if is_limited { 3 } else { 1000 }
  scenarios.run(main, autostart: false, () => {
    write_file("m", jobs.manifest_of(block_size, files, version).text())
    write_file("loose/stray", "longer than any file")
    for number, contents in loose { write_file("loose/{number}", contents) }
    result = run_command("{rebuild_command} --limit {limit}")
    lines = result.stdout.lines()

    var confirmed = 0, is_over_limit = false
    for file, contents in files {
      [status, path, detail, ..] = lines[file].split('\t').list() else panic("it has three fields")
      expect path == "f{file}"
      if status == "confirmed" {
        confirmed += 1
        expect read_file("tree/{path}") == contents
        expect if contents.is_empty() { detail == "(empty)" } else { read_file(detail) == contents }
      } else {
        expect read_file("tree/{path}") is none
        if detail.starts_with("over the search limit") {
          is_over_limit = true
        } else {
          expect jobs.is_near_a_loss(block_size, files, loose, file)
        }
      }
    }

    // A file with a block that's known to be wrong doesn't name the limit, even if it reached it.
    has_notice = lines.last() is some(last) and last.starts_with("The search limit was reached. ")
    expect if is_limited {
      has_notice or not is_over_limit
    } else {
      not has_notice and not is_over_limit
    }

    expect lines.has("Confirmed {confirmed} of {files.size.with_noun("file")}.")
    expect result.exit_code == if has_notice { 3 } else { Int(confirmed < files.size) }
    for number, contents in loose { expect read_file("loose/{number}") == contents }
  })
}

// Returns the number that follows these words.
fn number_after(words: Str, text: Str) -> Int? {
  (try (try text.cut_text(words).1).split_in(ascii_set(" ,")).first()).to_int()
}

test "on any job, each suggested limit is higher, no line has a lower one, and one is enough" (
  version: Version,
  block_size: SmallBlock,
  fates: SmallJob,
  strays: List<Pattern>,
) with scenarios {
  files = fates.map(((pattern, _)) => pattern.text())
  scenarios.run(main, autostart: false, () => {
    write_file("m", jobs.manifest_of(block_size, files, version).text())
    write_file("loose/stray", "longer than any file")
    for number, contents in jobs.after_mishap(fates, strays) {
      write_file("loose/{number}", contents)
    }

    var limit = 1
    loop {
      result = run_command("check m loose --limit {limit}")
      if result.exit_code is 0 | 1 { break }
      suggested = number_after("Try --limit ", result.stdout) else 0
      expect result.exit_code == 3 and suggested > limit
      for line in result.stdout.lines() {
        if number_after("needs at least ", line) is some(tries) { expect tries >= suggested }
      }

      limit = suggested
    }
  })
}

// The job has p/a to p/d in block 0, and q/e to q/h in block 1. Each file is its name in upper
// case. `loose` has a word such as x/1=H for each loose file. In `hints`, " | " stands for a tab.
fn with_hints(loose: Str, hints: Str, scene: fn()) {
  scenarios.run(main, autostart: false, () => {
    for path in hinted_paths { write_file("job/{path}", path[2..].upper_ascii()) }
    write_file("m", run_command("manifest job --block-size 4").stdout)
    for word in loose.words() {
      (name, contents) = word.cut('=')
      write_file("loose/{name}", contents else "")
    }

    write_file("h", hints.replace(" | ", "\t"))
    scene()
  })
}

const hinted_paths: List<Text> = ["p/a", "p/b", "p/c", "p/d", "q/e", "q/f", "q/g", "q/h"]
const scrambled = "1=G 2=E 3=H 4=F 5=C 6=A 7=B 8=D"

// Returns the lines that confirm the first files, from these loose ones.
fn confirmed_from(sources: Str) -> Text {
  var lines = ""
  for file, source in sources.words().list() {
    lines.add("confirmed | {hinted_paths[file]} | loose/{source}\n")
  }

  lines
}

// The first two are swapped, and the third leads nowhere.
const wrong_hints = "p/a | loose/7\np/b | loose/6\nq/e | loose/9\np/c | loose/5\np/d | loose/8\n"

test "wrong hints do no harm within the limit, and one that leads nowhere is reported"
    with scenarios {
  with_hints(scrambled, wrong_hints, () => {
    expect run_command("check m loose --hints h --limit 128") == reported(
      0,
      confirmed_from("6 7 5 8 2 4 1 3") + """
        hint | line 3 | no loose file there
        Confirmed 8 of 8 files.
        """,
    )
  })
}

test "a bad hints file stops the run before anything is searched or written" with scenarios {
  with_hints(scrambled, "p/a | loose/6\n\np/z | loose/7\n", () => {
    command = each("check m loose", "rebuild m loose --out new", "rebuild m gone --out new")
    expect run_command("{command} --hints h")
      == refusal("h, line 3: PATH isn't a file or a folder of the manifest")
    expect run_command("{command} --hints lost") == refusal("\"lost\": no such file or folder")
    expect read_file("new/p/a") is none
  })
}

test "a second --hints is refused before anything is searched or written" with scenarios {
  with_hints(scrambled, "p | loose/6\n", () => {
    write_file("h2", "q\tloose/2\n")
    result = run_command("rebuild m {each("loose", "gone")} --out new --hints h --hints h2")
    expect result.exit_code == 2 and result.stdout.is_empty() and result.stderr.contains("--hints")
    expect read_file("new/p/a") is none
  })
}

test "no hints file goes unread, and any other option still takes its last value" with scenarios {
  command = each("check m loose", "rebuild m loose --out old --out new")
  hints = List.filled_by(each(0..=3), _ => each("--hints h", "--hints=h"))
  with_hints(scrambled, "q/e | loose/9\n", () => {
    result = run_command("{command} --limit 1 {hints.join(" --limit 2 ")} --limit 128")
    if hints.size > 1 {
      expect result.exit_code == 2 and result.stderr.contains("--hints")
    } else {
      expect result.exit_code == 0
    }

    expect result.stdout.contains("hint\tline 1") == (hints.size == 1)
    expect read_file("old/p/a") is none
    expect (read_file("new/p/a") is not none)
      == (command.starts_with("rebuild") and hints.size <= 1)
  })
}

test "a hint is left out unless it names a loose file, or a folder with one below it"
    with scenarios {
  (root, kept, left_out) = each(
    ("loose", "loose loose/ loose/x loose/x/y/ loose/x/y/1 loose/big", "job job/p/a . ./loose /"),
    ("loose/", "loose loose/ loose/x/y/1", "loose/x/y/1/ loose/x/1 loose/x/y/1/2 loos"),
    ("loose/.", "loose/. loose/./ loose/./x", ". loose/x"),
    ("loose/./", "loose loose/x", "loose/./"),
    ("./loose", "./loose ./loose/x/y/1", "loose"),
    ("loose/x", "loose/x loose/x/y", "loose loose/big"),
    (".", ". ./ loose m job/p/a", "/ .. gone"),
  )

  var hints = "", expected = List<Text>()
  for index, loose in "{left_out} {kept}".words().list() {
    hints.add("p | {loose}\n")
    if index < left_out.words().count() {
      expected.push("hint\tline {index + 1}\tno loose file there")
    }
  }

  with_hints("x/y/1=A big=unwanted", hints, () => {
    expect run_command("check m {root} --hints h").stdout
        .lines()
        .filter(line => line.starts_with("hint"))
        .map(line => Text(line))
      == expected
  })
}

test "names that survived, and a file's own hint, bring a job under any limit" with scenarios {
  loose = "p/a=A p/b=B p/c=C p/d=D q/e=E q/f=F lost/g=G lost/50%=H"
  with_hints(loose, ". | loose\nq/g | loose/lost\nq/h | loose/lost/50%25\n", () => {
    expect run_command("rebuild m loose --out new --hints h --limit 1") == reported(
      0,
      confirmed_from("p/a p/b p/c p/d q/e q/f lost/g lost/50%25") + "Confirmed 8 of 8 files.",
    )

    for path in hinted_paths { expect read_file("new/{path}") == path[2..].upper_ascii() }
  })
}

test "a hints file may begin with a byte order mark" with scenarios {
  loose = "p/a=A p/b=B p/c=C p/d=D q/e=E q/f=F q/g=G q/h=H"
  with_hints(loose, "\u{feff}. | loose\r\np/a | loose/gone\r\n", () => {
    expect run_command("check m loose --hints h --limit 1") == reported(
      0,
      confirmed_from("p/a p/b p/c p/d q/e q/f q/g q/h") + """
        hint | line 2 | no loose file there
        Confirmed 8 of 8 files.
        """,
    )
  })
}

// Returns the lines that put the files of a block over the limit.
fn over_the_limit(block: Size, tries: Int) -> Text {
  detail = "over the search limit: block {block} needs at least {tries} tries"
  hinted_paths[4 * block..4 * block + 4].map(path => "unproven | {path} | {detail}\n").join("")
}

fn unused(sources: Str) -> Text {
  sources.words().map(name => "unused | loose/{name}\n").join("")
}

test "a folder that survived narrows its block, and the notice goes by that" with scenarios {
  with_hints("x/1=H x/2=F x/3=E x/4=G y/1=C y/2=A y/3=D y/4=B", "\r\np/ | loose/y/\r\n", () => {
    expect run_command("check m loose --hints h --limit 32")
      == reported(0, confirmed_from("y/2 y/4 y/1 y/3 x/3 x/2 x/4 x/1") + "Confirmed 8 of 8 files.")

    expect run_command("check m loose --hints h --limit 31") == reported(
      3,
      over_the_limit(0, 32)
        + over_the_limit(1, 128)
        + unused("x/1 x/2 x/3 x/4 y/1 y/2 y/3 y/4")
        + """
          Confirmed 0 of 8 files.
          The search limit was reached. Try --limit 32, which block 0 needs.
          """,
    )
  })
}

test "a file tries all that its deepest lines point at" with scenarios {
  with_hints(scrambled, "p | loose/5\np | loose/6\np | loose/7\np/d | loose/8\n", () => {
    expect run_command("check m loose --hints h --limit 12") == reported(
      3,
      confirmed_from("6 7 5 8") + over_the_limit(1, 32) + unused("1 2 3 4") + """
        Confirmed 4 of 8 files.
        The search limit was reached. Try --limit 32, which block 1 needs.
        """,
    )
  })
}

test "a hint doesn't choose between loose files with the same checksums" with scenarios {
  blank = "0".repeat(72)
  (version, twin) = each(
    (Version.xz, "110000011010111110100000101001101001100010100110000100100111000100000000"),
    (Version.nvme, jobs.disguised(blank, 0, :nvme)),
  )

  with_lettered_job(128, "{blank} B C", "{blank} {twin} C B", () => {
    intact = jobs.manifest_of(128, [blank, "B", "C"], version)
    write_file("m", Manifest { ..intact, paths: ["a", "b", "c"] }.text())
    write_file("h", "a\tloose/1\nb\tloose/4\nc\tloose/3\n")
    expect run_command("check m loose --hints h --limit 1") == reported(1, """
      unproven | a | different loose files have the same checksums
      confirmed | b | loose/4
      confirmed | c | loose/3
      unused | loose/1
      unused | loose/2
      Confirmed 2 of 3 files.
      """)
  })
}

test "the report says where the hints don't fit, and gives the tries that are left" with scenarios {
  with_hints(scrambled, wrong_hints, () => {
    expect run_command("check m loose --hints h --limit 127") == reported(
      3,
      over_the_limit(0, 128) + over_the_limit(1, 128) + unused("1 2 3 4 5 6 7 8") + """
        hint | line 3 | no loose file there
        hint | block 0 | doesn't fit
        Confirmed 0 of 8 files.
        The search limit was reached. Try --limit 128, which block 0 needs.
        """,
    )
  })
}

test "hints that don't fit are listed by block, until the second search finds a match"
    with scenarios {
  loose = "x/1=H x/2=F x/3=E x/4=G y/1=C y/2=A y/3=D y/4=B"
  with_hints(loose, "q | loose/x/1\np | loose/y/1\n", () => {
    expect run_command("check m loose --hints h --limit 31").stdout.ends_with(
      reported(3, """
        hint | block 0 | doesn't fit
        hint | block 1 | doesn't fit
        Confirmed 0 of 8 files.
        The search limit was reached. Try --limit 32, which block 0 needs.
        """).stdout
    )

    expect run_command("check m loose --hints h --limit 32")
      == reported(0, confirmed_from("y/2 y/4 y/1 y/3 x/3 x/2 x/4 x/1") + "Confirmed 8 of 8 files.")
  })
}

// In blocks of 4 bytes, this job is AAAA AABB CCCC DDDE RRRR R.
const plates: List<(Text, Text)> = [
  ("p/a", "AAAAAA"),
  ("p/b", "BB"),
  ("p%/c", "CCCC"),
  ("q/d", "DDD"),
  ("q/e", "E"),
  ("q/z", ""),
  ("r", "RRRRR"),
]

// Leaves the manifest in the file m, and the loose files in loose/, as 1 to 7.
fn with_plates(scene: fn()) {
  intact = jobs.manifest_of(4, plates.map(((_, contents)) => contents))
  scenarios.run(main, autostart: false, () => {
    write_file("m", Manifest { ..intact, paths: plates.map(((path, _)) => path) }.text())
    for number, contents in ["RRRRR", "E", "BB", "CCCC", "DDD", "AAAAAA", "a stray file"] {
      write_file("loose/{number + 1}", contents)
    }

    scene()
  })
}

test "--only reports each chosen file once, in the manifest's order" with scenarios {
  with_plates(() => {
    expect run_command("check m loose --only r --only q/ --only q/e") == reported(0, """
      confirmed | q/d | loose/5
      confirmed | q/e | loose/2
      confirmed | q/z | (empty)
      confirmed | r | loose/1
      Confirmed 4 of 4 files.
      """)
  })
}

test "--only exits with 0, though all the other files are lost" with scenarios {
  with_plates(() => {
    for number in [1, 2, 3, 5, 6] { remove_file("loose/{number}") }
    expect run_command("check m loose --only p%25/c")
      == reported(0, "confirmed | p%25/c | loose/4\nConfirmed 1 of 1 file.")
  })
}

test "--only . reports every file, but no unused one" with scenarios {
  with_plates(() => {
    expect run_command("check m loose --only .") == reported(0, """
      confirmed | p/a | loose/6
      confirmed | p/b | loose/3
      confirmed | p%25/c | loose/4
      confirmed | q/d | loose/5
      confirmed | q/e | loose/2
      confirmed | q/z | (empty)
      confirmed | r | loose/1
      Confirmed 7 of 7 files.
      """)
  })
}

test "--only keeps the skipped lines, and a reason that names another file" with scenarios {
  with_plates(() => {
    main_host().edit_disk(disk => disk.denied = ["loose/5"])
    expect run_command("check m loose --only q/e") == reported(1, """
      unproven | q/e | block 3 needs the missing q/d | closest: loose/2, with 0 of 1 block good
      skipped | loose/5 | access is denied
      Confirmed 0 of 1 file.
      """)
  })
}

test "with --only, hints may name the other files, and their lines stay" with scenarios {
  loose = "p/a=A p/b=B p/c=C p/d=D q/e=E q/f=F q/g=G q/h=H"
  with_hints(loose, ". | loose\np/a | loose/gone\n", () => {
    expect run_command("check m loose --only q --hints h --limit 1") == reported(0, """
      confirmed | q/e | loose/q/e
      confirmed | q/f | loose/q/f
      confirmed | q/g | loose/q/g
      confirmed | q/h | loose/q/h
      hint | line 2 | no loose file there
      Confirmed 4 of 4 files.
      """)
  })
}

test "--only keeps a file that needs the match of a block that it isn't in" with scenarios {
  with_hints(scrambled, "p/a | loose/6\np/b | loose/7\np/c | loose/5\np/d | loose/8\n", () => {
    expect run_command("check m loose --only q/e --limit 32").exit_code == 3
    expect run_command("check m loose --only q/e --limit 32 --hints h")
      == reported(0, "confirmed | q/e | loose/2\nConfirmed 1 of 1 file.")
  })
}

test "a limit that's reached among the other files is reported, but doesn't prevent exit code 0"
    with scenarios {
  notice = "The search limit was reached. Try --limit 4, which block 3 needs."
  with_mishap(() => {
    expect run_command("check m loose --limit 3 --only a.pat")
      == reported(0, "confirmed | a.pat | loose/5\nConfirmed 1 of 1 file.\n{notice}")

    remove_file("loose/5")
    expect run_command("check m loose --limit 3 --only a.pat")
      == reported(3, "missing | a.pat | no loose file fits\nConfirmed 0 of 1 file.\n{notice}")
  })
}

fn unknown_path_refusal(path: Str) -> CommandResult {
  refusal("--only {path} isn't a file or a folder of the manifest")
}

test "a wrong --only stops the run before the search, and is named as it was typed" with scenarios {
  with_plates(() => {
    path = each("r/", "p%", "p%25/x", "a \"b\"\\é", "-x", "--limit", "")
    expect run_command("check m {each("loose", "gone")} --only '{path}'")
      == unknown_path_refusal(path)
  })
}

// Returns those of the job's paths that are in the folder new, with their contents.
fn new_tree() -> List<(Text, Text)> {
  plates.filter_map(((path, _)) => (Text(path), try read_file("new/{path}")))
}

test "the tree has just the chosen files, at their full paths" with scenarios {
  with_plates(() => {
    expect run_command("rebuild m loose --out new --only p") == reported(0, """
      confirmed | p/a | loose/6
      confirmed | p/b | loose/3
      Confirmed 2 of 2 files.
      """)

    expect new_tree() == plates[..2]
  })
}

test "a chosen file that isn't confirmed stays out of the tree" with scenarios {
  with_plates(() => {
    remove_file("loose/5")
    expect run_command("rebuild m loose --out new --only q") == reported(1, """
      missing | q/d | no loose file fits
      unproven | q/e | block 3 needs the missing q/d | closest: loose/2, with 0 of 1 block good
      confirmed | q/z | (empty)
      Confirmed 1 of 3 files.
      """)

    expect new_tree() == [("q/z", "")]
  })
}

test "a wrong --only stops a rebuild before it searches or writes" with scenarios {
  with_plates(() => {
    write_file(".partial-tree-of-new/left", "left")
    expect run_command("rebuild m {each("loose", "gone")} --out new --only p --only q/x")
      == unknown_path_refusal("q/x")
    expect new_tree().is_empty() and read_file(".partial-tree-of-new/left") == "left"
  })
}

test "rebuilds of two folders at once don't mix their files" with scenarios {
  command = "rebuild m loose --out new --only"
  with_plates(() => check_concurrent("{command} p", "{command} q", busy: ["busy"]))
}

// The folders' names begin alike, and their files lie among each other's in the blocks.
const mixed_paths: List<Text> = ["p/a", "pp/a", "p/q/a", "q", "p/ab", "pp/p/a", "p/q/b", "qq"]
const mixed_folders: List<Text> = [".", "p", "p/", "pp", "p/q", "pp/p/"]

type Picks = List<u8> where 1 <= it.size <= 3

fn is_below(path: Str, folder: Str) -> Bool {
  folder == "." or path.starts_with("{folder.trim_suffix("/")}/")
}

test "on any job, --only gives the chosen files' part of the whole report and the whole tree" (
  version: Version,
  block_size: SmallBlock,
  fates: SmallJob,
  strays: List<Pattern>,
  picks: Picks,
  is_limited: Bool,
  hinted: u8,
) with scenarios {
  files = fates.map(((pattern, _)) => pattern.text())
  paths = copy mixed_paths[..files.size]
  known = paths
    + mixed_folders.filter(folder => folder == "." or paths.any(path => is_below(path, folder)))
  only = picks.map(pick => Text(known[pick % known.size]))
  intact = Manifest { ..jobs.manifest_of(block_size, files, version), paths }
  scenarios.run(main, autostart: false, () => {
    write_file("m", intact.text())
    write_file("h", "{known[hinted % known.size]}\tloose/{hinted % 5}\n")
    write_file("loose/stray", "longer than any file")
    for number, contents in jobs.after_mishap(fates, strays) {
      write_file("loose/{number}", contents)
    }

    job_and_options = "m loose --hints h --limit {if is_limited { 3 } else { 1000 }}"
    whole = run_command("rebuild {job_and_options} --out whole")
    choice = "--only {only.join(" --only ")}"
    chosen = run_command("rebuild {job_and_options} --out new {choice}")
    expect chosen == run_command("check {job_and_options} {choice}")

    var stdout = "", count = 0, confirmed = 0
    for number, line in whole.stdout.lines() {
      if paths.get(number) is some(path) {
        if only.any(named => named == path or is_below(path, named)) {
          stdout.add("{line}\n")
          count += 1
          confirmed += Int(line.starts_with("confirmed"))
          expect read_file("new/{path}") == read_file("whole/{path}")
        } else {
          expect read_file("new/{path}") is none
        }
      } else if line.starts_with("Confirmed") {
        stdout.add("Confirmed {confirmed} of {count.with_noun("file")}.\n")
      } else if not line.starts_with("unused") {
        stdout.add("{line}\n")
      }
    }

    exit_code = if confirmed == count { 0 } else { whole.exit_code }
    is_warned = version is :xz and intact.layout.has_three_alike_in_a_block()
    expect chosen == CommandResult {
      exit_code,
      stdout,
      stderr: if is_warned { stage.version_1_warning } else { "" },
    }
  })
}
