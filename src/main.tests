// These tests run the real main on a simulated machine.
import server/scenarios {
  CommandResult, check_concurrent, main_host, read_file, read_file_bytes, remove_file, run_command,
  write_file,
}
import ./jobs { Fate, Pattern, SmallBlock }
import ./scenes/stage { rebuild_command, refusal, reported }
import ./versions { Version }

// In blocks of 4 bytes, this job is AAAA AABB BBBB cdDD DDDD.
const job: List<(Text, Text)> = [
  ("a.pat", "AAAAAA"),
  ("b.pat", "BBBBBB"),
  ("notes/c", "c"),
  ("notes/d", "d"),
  ("notes/empty", ""),
  ("z.pat", "DDDDDD"),
]

fn with_job(scene: fn()) {
  scenarios.run(main, autostart: false, () => {
    for (path, contents) in job { write_file("job/{path}", contents) }
    scene()
  })
}

// Leaves the job's manifest in the file m, and its files in loose/, as 5 down to 0.
fn with_mishap(scene: fn()) {
  with_job(() => {
    write_file("m", run_command("manifest job --block-size 4").stdout)
    for number, (_, contents) in job { write_file("loose/{5 - number}", contents) }
    scene()
  })
}

type SmallJob = List<(Pattern, Fate)> where it.size <= 8

test "on any job, the tree, the report and the exit code agree with the real files" (
  version: Version,
  block_size: SmallBlock,
  fates: SmallJob,
  strays: List<Pattern>,
  is_limited: Bool,
) with scenarios {
  files = fates.map(((pattern, _)) => pattern.text())
  loose = jobs.after_mishap(fates, strays)
  limit = if is_limited { 3 } else { 1000 }
  scenarios.run(main, autostart: false, () => {
    write_file("m", jobs.manifest_of(block_size, files, version).text())
    write_file("loose/stray", "longer than any file")
    for number, contents in loose { write_file("loose/{number}", contents) }
    result = run_command("{rebuild_command} --limit {limit}")
    lines = result.stdout.lines()

    var confirmed = 0, is_over_limit = false
    for file, contents in files {
      [status, path, detail, ..] = lines[file].split('\t').list() else panic("it has three fields")
      expect path == "f{file}"
      if status == "confirmed" {
        confirmed += 1
        expect read_file("tree/{path}") == contents
        expect if contents.is_empty() { detail == "(empty)" } else { read_file(detail) == contents }
      } else {
        expect read_file("tree/{path}") is none
        if detail.starts_with("over the search limit") {
          is_over_limit = true
        } else {
          expect jobs.is_near_a_loss(block_size, files, loose, file)
        }
      }
    }

    // A file with a block that's known to be wrong doesn't name the limit, even if it reached it.
    has_notice = lines.last() is some(last) and last.starts_with("The search limit was reached. ")
    expect if is_limited {
      has_notice or not is_over_limit
    } else {
      not has_notice and not is_over_limit
    }

    expect lines.has("Confirmed {confirmed} of {files.size.with_noun("file")}.")
    expect result.exit_code == if has_notice { 3 } else { Int(confirmed < files.size) }
    for number, contents in loose { expect read_file("loose/{number}") == contents }
  })
}

// Returns the number that follows these words.
fn number_after(words: Str, text: Str) -> Int? {
  (try (try text.cut_text(words).1).split_in(ascii_set(" ,")).first()).to_int()
}

test "on any job, each suggested limit is higher, no line has a lower one, and one is enough" (
  version: Version,
  block_size: SmallBlock,
  fates: SmallJob,
  strays: List<Pattern>,
) with scenarios {
  files = fates.map(((pattern, _)) => pattern.text())
  scenarios.run(main, autostart: false, () => {
    write_file("m", jobs.manifest_of(block_size, files, version).text())
    write_file("loose/stray", "longer than any file")
    for number, contents in jobs.after_mishap(fates, strays) {
      write_file("loose/{number}", contents)
    }

    var limit = 1
    loop {
      result = run_command("check m loose --limit {limit}")
      if result.exit_code is 0 | 1 { break }
      suggested = number_after("Try --limit ", result.stdout) else 0
      expect result.exit_code == 3 and suggested > limit
      for line in result.stdout.lines() {
        if number_after("needs at least ", line) is some(tries) { expect tries >= suggested }
      }

      limit = suggested
    }
  })
}

// In blocks of 4 bytes, this job is AAAA AABB CCCC DDDE RRRR R.
const plates: List<(Text, Text)> = [
  ("p/a", "AAAAAA"),
  ("p/b", "BB"),
  ("p%/c", "CCCC"),
  ("q/d", "DDD"),
  ("q/e", "E"),
  ("q/z", ""),
  ("r", "RRRRR"),
]

// Leaves the manifest in the file m, and the loose files in loose/, as 1 to 7.
fn with_plates(scene: fn()) {
  intact = jobs.manifest_of(4, plates.map(((_, contents)) => contents))
  scenarios.run(main, autostart: false, () => {
    write_file("m", Manifest { ..intact, paths: plates.map(((path, _)) => path) }.text())
    for number, contents in ["RRRRR", "E", "BB", "CCCC", "DDD", "AAAAAA", "a stray file"] {
      write_file("loose/{number + 1}", contents)
    }

    scene()
  })
}

test "--only reports each chosen file once, in the manifest's order" with scenarios {
  with_plates(() => {
    expect run_command("check m loose --only r --only q/ --only q/e") == reported(0, """
      confirmed | q/d | loose/5
      confirmed | q/e | loose/2
      confirmed | q/z | (empty)
      confirmed | r | loose/1
      Confirmed 4 of 4 files.
      """)
  })
}

test "--only exits with 0, though all the other files are lost" with scenarios {
  with_plates(() => {
    for number in [1, 2, 3, 5, 6] { remove_file("loose/{number}") }
    expect run_command("check m loose --only p%25/c")
      == reported(0, "confirmed | p%25/c | loose/4\nConfirmed 1 of 1 file.")
  })
}

test "--only . reports every file, but no unused one" with scenarios {
  with_plates(() => {
    expect run_command("check m loose --only .") == reported(0, """
      confirmed | p/a | loose/6
      confirmed | p/b | loose/3
      confirmed | p%25/c | loose/4
      confirmed | q/d | loose/5
      confirmed | q/e | loose/2
      confirmed | q/z | (empty)
      confirmed | r | loose/1
      Confirmed 7 of 7 files.
      """)
  })
}

test "--only keeps the skipped lines, and a reason that names another file" with scenarios {
  with_plates(() => {
    main_host().edit_disk(disk => disk.denied = ["loose/5"])
    expect run_command("check m loose --only q/e") == reported(1, """
      unproven | q/e | block 3 needs the missing q/d | closest: loose/2, with 0 of 1 block good
      skipped | loose/5 | access is denied
      Confirmed 0 of 1 file.
      """)
  })
}

test "a limit that's reached among the other files is reported, but doesn't prevent exit code 0"
    with scenarios {
  notice = "The search limit was reached. Try --limit 4, which block 3 needs."
  with_mishap(() => {
    expect run_command("check m loose --limit 3 --only a.pat")
      == reported(0, "confirmed | a.pat | loose/5\nConfirmed 1 of 1 file.\n{notice}")

    remove_file("loose/5")
    expect run_command("check m loose --limit 3 --only a.pat")
      == reported(3, "missing | a.pat | no loose file fits\nConfirmed 0 of 1 file.\n{notice}")
  })
}

fn unknown_path_refusal(path: Str) -> CommandResult {
  refusal("--only {path} isn't a file or a folder of the manifest")
}

test "a wrong --only stops the run before the search, and is named as it was typed" with scenarios {
  with_plates(() => {
    path = each("r/", "p%", "p%25/x", "a \"b\"\\é", "-x", "--limit", "")
    expect run_command("check m {each("loose", "gone")} --only '{path}'")
      == unknown_path_refusal(path)
  })
}

// Returns those of the job's paths that are in the folder new, with their contents.
fn new_tree() -> List<(Text, Text)> {
  plates.filter_map(((path, _)) => (Text(path), try read_file("new/{path}")))
}

test "the tree has just the chosen files, at their full paths" with scenarios {
  with_plates(() => {
    expect run_command("rebuild m loose --out new --only p") == reported(0, """
      confirmed | p/a | loose/6
      confirmed | p/b | loose/3
      Confirmed 2 of 2 files.
      """)

    expect new_tree() == plates[..2]
  })
}

test "a chosen file that isn't confirmed stays out of the tree" with scenarios {
  with_plates(() => {
    remove_file("loose/5")
    expect run_command("rebuild m loose --out new --only q") == reported(1, """
      missing | q/d | no loose file fits
      unproven | q/e | block 3 needs the missing q/d | closest: loose/2, with 0 of 1 block good
      confirmed | q/z | (empty)
      Confirmed 1 of 3 files.
      """)

    expect new_tree() == [("q/z", "")]
  })
}

test "a wrong --only stops a rebuild before it searches or writes" with scenarios {
  with_plates(() => {
    write_file(".partial-tree-of-new/left", "left")
    expect run_command("rebuild m {each("loose", "gone")} --out new --only p --only q/x")
      == unknown_path_refusal("q/x")
    expect new_tree().is_empty() and read_file(".partial-tree-of-new/left") == "left"
  })
}

test "rebuilds of two folders at once don't mix their files" with scenarios {
  command = "rebuild m loose --out new --only"
  with_plates(() => check_concurrent("{command} p", "{command} q", busy: ["busy"]))
}

// The folders' names begin alike, and their files lie among each other's in the blocks.
const mixed_paths: List<Text> = ["p/a", "pp/a", "p/q/a", "q", "p/ab", "pp/p/a", "p/q/b", "qq"]
const mixed_folders: List<Text> = [".", "p", "p/", "pp", "p/q", "pp/p/"]

type Picks = List<u8> where 1 <= it.size <= 3

fn is_below(path: Str, folder: Str) -> Bool {
  folder == "." or path.starts_with("{folder.trim_suffix("/")}/")
}

test "on any job, --only gives the chosen files' part of the whole report and the whole tree" (
  version: Version,
  block_size: SmallBlock,
  fates: SmallJob,
  strays: List<Pattern>,
  picks: Picks,
  is_limited: Bool,
  hinted: u8,
) with scenarios {
  files = fates.map(((pattern, _)) => pattern.text())
  paths = copy mixed_paths[..files.size]
  known = paths
    + mixed_folders.filter(folder => folder == "." or paths.any(path => is_below(path, folder)))
  only = picks.map(pick => Text(known[pick % known.size]))
  intact = Manifest { ..jobs.manifest_of(block_size, files, version), paths }
  scenarios.run(main, autostart: false, () => {
    write_file("m", intact.text())
    write_file("h", "{known[hinted % known.size]}\tloose/{hinted % 5}\n")
    write_file("loose/stray", "longer than any file")
    for number, contents in jobs.after_mishap(fates, strays) {
      write_file("loose/{number}", contents)
    }

    job_and_options = "m loose --hints h --limit {if is_limited { 3 } else { 1000 }}"
    whole = run_command("rebuild {job_and_options} --out whole")
    choice = "--only {only.join(" --only ")}"
    chosen = run_command("rebuild {job_and_options} --out new {choice}")
    expect chosen == run_command("check {job_and_options} {choice}")

    var stdout = "", count = 0, confirmed = 0
    for number, line in whole.stdout.lines() {
      if paths.get(number) is some(path) {
        if only.any(named => named == path or is_below(path, named)) {
          stdout.add("{line}\n")
          count += 1
          confirmed += Int(line.starts_with("confirmed"))
          expect read_file("new/{path}") == read_file("whole/{path}")
        } else {
          expect read_file("new/{path}") is none
        }
      } else if line.starts_with("Confirmed") {
        stdout.add("Confirmed {confirmed} of {count.with_noun("file")}.\n")
      } else if not line.starts_with("unused") {
        stdout.add("{line}\n")
      }
    }

    exit_code = if confirmed == count { 0 } else { whole.exit_code }
    is_warned = version is :xz and intact.layout.has_three_alike_in_a_block()
    expect chosen == CommandResult {
      exit_code,
      stdout,
      stderr: if is_warned { stage.version_1_warning } else { "" },
    }
  })
}
