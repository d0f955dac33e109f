// Rules that hold for any job, whatever became of its files.
import server/scenarios { CommandResult, read_file, run_command }
import ../jobs { Fate, File, Job, Pattern, SmallBlock }
import ../versions { Version }
import ./stage { expect_unchanged, rebuild_command, stage, version_1_warning }

with scenarios

data Mishap { version: Version, block_size: SmallBlock, fates: Fates, strays: List<Pattern> }
type Fates = List<(Pattern, Fate)> where it.size <= 8

// The folders' names begin alike, and their files lie among each other's in the blocks.
const mixed_paths: List<Text> = ["p/a", "pp/a", "p/q/a", "q", "p/ab", "pp/p/a", "p/q/b", "qq"]

fn Mishap.contents(self) -> List<Text> { @fates.map(((pattern, _)) => pattern.text()) }

fn Mishap.job(self) -> Job {
  files = jobs.named(@contents(), file => mixed_paths[file])
  Job { block_size: @block_size, files, version: @version }
}

fn Mishap.loose(self) -> List<File> {
  jobs.named(jobs.after_mishap(@fates, @strays), number => "{number}")
    + [File("stray", "longer than any file")]
}

test "on any job, the tree, the report and the exit code agree with the real files" (
  mishap: Mishap,
  is_limited: Bool,
) {
  (files, loose) = (mishap.contents(), jobs.after_mishap(mishap.fates, mishap.strays))
  limit = if is_limited { 3 } else { 1000 }
  stage(mishap.job(), mishap.loose(), () => {
    result = run_command("{rebuild_command} --limit {limit}")
    lines = result.stdout.lines()

    var confirmed = 0, is_over_limit = false
    for file, contents in files {
      [status, path, detail, ..] = lines[file].split('\t').list() else panic("it has three fields")
      expect path == mixed_paths[file]
      if status == "confirmed" {
        confirmed += 1
        expect read_file("tree/{path}") == contents
        expect if contents.is_empty() { detail == "(empty)" } else { read_file(detail) == contents }
      } else {
        expect read_file("tree/{path}") is none
        if detail.starts_with("over the search limit") {
          is_over_limit = true
        } else {
          expect jobs.is_near_a_loss(mishap.block_size, files, loose, file)
        }
      }
    }

    // A file with a block that's known to be wrong doesn't name the limit, even if it reached it.
    has_notice = lines.last() is some(last) and last.starts_with("The search limit was reached. ")
    expect if is_limited {
      has_notice or not is_over_limit
    } else {
      not has_notice and not is_over_limit
    }

    expect lines.has("Confirmed {confirmed} of {files.size.with_noun("file")}.")
    expect result.exit_code == if has_notice { 3 } else { Int(confirmed < files.size) }
    expect_unchanged(mishap.loose())
  })
}

// Returns the number that follows these words.
fn number_after(words: Str, text: Str) -> Int? {
  (try (try text.cut_text(words).1).split_in(ascii_set(" ,")).first()).to_int()
}

test "on any job, each suggested limit is higher, no line has a lower one, and one is enough" (
  mishap: Mishap,
) {
  stage(mishap.job(), mishap.loose(), () => {
    var limit = 1
    loop {
      result = run_command("check m loose --limit {limit}")
      if result.exit_code is 0 | 1 { break }
      suggested = number_after("Try --limit ", result.stdout) else 0
      expect result.exit_code == 3 and suggested > limit
      for line in result.stdout.lines() {
        if number_after("needs at least ", line) is some(tries) { expect tries >= suggested }
      }

      limit = suggested
    }
  })
}

const mixed_folders: List<Text> = [".", "p", "p/", "pp", "p/q", "pp/p/"]

type Draws = List<u8> where 1 <= it.size <= 3

fn is_below(path: Str, folder: Str) -> Bool {
  folder == "." or path.starts_with("{folder.trim_suffix("/")}/")
}

test "on any job, --only gives the chosen files' part of the whole report and the whole tree" (
  mishap: Mishap,
  draws: Draws,
  is_limited: Bool,
  hinted: u8,
) {
  job = mishap.job()
  paths = job.paths()
  known = paths
    + mixed_folders.filter(folder => folder == "." or paths.any(path => is_below(path, folder)))
  only = draws.map(draw => Text(known[draw % known.size]))
  hints = "{known[hinted % known.size]} | loose/{hinted % 5}\n"
  stage(job, mishap.loose(), hints, () => {
    job_and_options = "m loose --hints h --limit {if is_limited { 3 } else { 1000 }}"
    whole = run_command("rebuild {job_and_options} --out whole")
    choice = "--only {only.join(" --only ")}"
    chosen = run_command("rebuild {job_and_options} --out new {choice}")
    expect chosen == run_command("check {job_and_options} {choice}")

    var stdout = "", count = 0, confirmed = 0
    for number, line in whole.stdout.lines() {
      if paths.get(number) is some(path) {
        if only.any(named => named == path or is_below(path, named)) {
          stdout.add("{line}\n")
          count += 1
          confirmed += Int(line.starts_with("confirmed"))
          expect read_file("new/{path}") == read_file("whole/{path}")
        } else {
          expect read_file("new/{path}") is none
        }
      } else if line.starts_with("Confirmed") {
        stdout.add("Confirmed {confirmed} of {count.with_noun("file")}.\n")
      } else if not line.starts_with("unused") {
        stdout.add("{line}\n")
      }
    }

    exit_code = if confirmed == count { 0 } else { whole.exit_code }
    is_warned = job.version is :xz and job.manifest().layout.has_three_alike_in_a_block()
    expect chosen
      == CommandResult { exit_code, stdout, stderr: if is_warned { version_1_warning } else { "" } }
  })
}
