// These tests run the real main on a simulated machine.
import server/scenarios { CommandResult, read_file, run_command, write_file }
import ./jobs { Fate, Pattern, SmallBlock }
import ./scenes/stage { rebuild_command }
import ./versions { Version }

type SmallJob = List<(Pattern, Fate)> where it.size <= 8

test "on any job, the tree, the report and the exit code agree with the real files" (
  version: Version,
  block_size: SmallBlock,
  fates: SmallJob,
  strays: List<Pattern>,
  is_limited: Bool,
) with scenarios {
  files = fates.map(((pattern, _)) => pattern.text())
  loose = jobs.after_mishap(fates, strays)
  limit = if is_limited { 3 } else { 1000 }
  scenarios.run(main, autostart: false, () => {
    write_file("m", jobs.manifest_of(block_size, files, version).text())
    write_file("loose/stray", "longer than any file")
    for number, contents in loose { write_file("loose/{number}", contents) }
    result = run_command("{rebuild_command} --limit {limit}")
    lines = result.stdout.lines()

    var confirmed = 0, is_over_limit = false
    for file, contents in files {
      [status, path, detail, ..] = lines[file].split('\t').list() else panic("it has three fields")
      expect path == "f{file}"
      if status == "confirmed" {
        confirmed += 1
        expect read_file("tree/{path}") == contents
        expect if contents.is_empty() { detail == "(empty)" } else { read_file(detail) == contents }
      } else {
        expect read_file("tree/{path}") is none
        if detail.starts_with("over the search limit") {
          is_over_limit = true
        } else {
          expect jobs.is_near_a_loss(block_size, files, loose, file)
        }
      }
    }

    // A file with a block that's known to be wrong doesn't name the limit, even if it reached it.
    has_notice = lines.last() is some(last) and last.starts_with("The search limit was reached. ")
    expect if is_limited {
      has_notice or not is_over_limit
    } else {
      not has_notice and not is_over_limit
    }

    expect lines.has("Confirmed {confirmed} of {files.size.with_noun("file")}.")
    expect result.exit_code == if has_notice { 3 } else { Int(confirmed < files.size) }
    for number, contents in loose { expect read_file("loose/{number}") == contents }
  })
}

// Returns the number that follows these words.
fn number_after(words: Str, text: Str) -> Int? {
  (try (try text.cut_text(words).1).split_in(ascii_set(" ,")).first()).to_int()
}

test "on any job, each suggested limit is higher, no line has a lower one, and one is enough" (
  version: Version,
  block_size: SmallBlock,
  fates: SmallJob,
  strays: List<Pattern>,
) with scenarios {
  files = fates.map(((pattern, _)) => pattern.text())
  scenarios.run(main, autostart: false, () => {
    write_file("m", jobs.manifest_of(block_size, files, version).text())
    write_file("loose/stray", "longer than any file")
    for number, contents in jobs.after_mishap(fates, strays) {
      write_file("loose/{number}", contents)
    }

    var limit = 1
    loop {
      result = run_command("check m loose --limit {limit}")
      if result.exit_code is 0 | 1 { break }
      suggested = number_after("Try --limit ", result.stdout) else 0
      expect result.exit_code == 3 and suggested > limit
      for line in result.stdout.lines() {
        if number_after("needs at least ", line) is some(tries) { expect tries >= suggested }
      }

      limit = suggested
    }
  })
}

// The folders' names begin alike, and their files lie among each other's in the blocks.
const mixed_paths: List<Text> = ["p/a", "pp/a", "p/q/a", "q", "p/ab", "pp/p/a", "p/q/b", "qq"]
const mixed_folders: List<Text> = [".", "p", "p/", "pp", "p/q", "pp/p/"]

type Picks = List<u8> where 1 <= it.size <= 3

fn is_below(path: Str, folder: Str) -> Bool {
  folder == "." or path.starts_with("{folder.trim_suffix("/")}/")
}

test "on any job, --only gives the chosen files' part of the whole report and the whole tree" (
  version: Version,
  block_size: SmallBlock,
  fates: SmallJob,
  strays: List<Pattern>,
  picks: Picks,
  is_limited: Bool,
  hinted: u8,
) with scenarios {
  files = fates.map(((pattern, _)) => pattern.text())
  paths = copy mixed_paths[..files.size]
  known = paths
    + mixed_folders.filter(folder => folder == "." or paths.any(path => is_below(path, folder)))
  only = picks.map(pick => Text(known[pick % known.size]))
  intact = Manifest { ..jobs.manifest_of(block_size, files, version), paths }
  scenarios.run(main, autostart: false, () => {
    write_file("m", intact.text())
    write_file("h", "{known[hinted % known.size]}\tloose/{hinted % 5}\n")
    write_file("loose/stray", "longer than any file")
    for number, contents in jobs.after_mishap(fates, strays) {
      write_file("loose/{number}", contents)
    }

    job_and_options = "m loose --hints h --limit {if is_limited { 3 } else { 1000 }}"
    whole = run_command("rebuild {job_and_options} --out whole")
    choice = "--only {only.join(" --only ")}"
    chosen = run_command("rebuild {job_and_options} --out new {choice}")
    expect chosen == run_command("check {job_and_options} {choice}")

    var stdout = "", count = 0, confirmed = 0
    for number, line in whole.stdout.lines() {
      if paths.get(number) is some(path) {
        if only.any(named => named == path or is_below(path, named)) {
          stdout.add("{line}\n")
          count += 1
          confirmed += Int(line.starts_with("confirmed"))
          expect read_file("new/{path}") == read_file("whole/{path}")
        } else {
          expect read_file("new/{path}") is none
        }
      } else if line.starts_with("Confirmed") {
        stdout.add("Confirmed {confirmed} of {count.with_noun("file")}.\n")
      } else if not line.starts_with("unused") {
        stdout.add("{line}\n")
      }
    }

    exit_code = if confirmed == count { 0 } else { whole.exit_code }
    is_warned = version is :xz and intact.layout.has_three_alike_in_a_block()
    expect chosen == CommandResult {
      exit_code,
      stdout,
      stderr: if is_warned { stage.version_1_warning } else { "" },
    }
  })
}
