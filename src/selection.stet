// Which of the job's files the user chose by --only. The search never sees this, since a chosen
// file may only be found by working outward from the others.
import system
import ./job_paths { JobPaths, whole_job }
import ./names

// `files` has the chosen files' numbers, and `is_given` is false if there was no --only.
pub type Selection {
  pub readonly files: List<Size>,
  pub readonly is_given: Bool,
  pub readonly files_in_job: Size,
}
  claim every file in @files { file < @files_in_job }

  // Without --only, they're all of the job's.
  claim @is_given or (@files.size == @files_in_job and every at, file in @files { file == at })

  // They keep the manifest's order, and each counts once.
  claim every at in 1..@files.size { @files[at - 1] < @files[at] }

pub data UnknownPath { spelling: Text }

pub UnknownPath is Shown {
  fn text(self) -> LogLine {
    "reblock: --only {system.unquoted_line(@spelling)} isn't a file or a folder of the manifest"
  }
}

// `only` has each PATH as it was typed, and `paths` are the manifest's.
pub fn select(only: [Text], paths: [Text]) -> Selection {
  claim if succeeds {
    result.files_in_job == paths.size and result.is_given == not only.is_empty()
  }

  claim if only.is_empty() { succeeds }

  // With --only, a file is chosen just if some PATH covers it.
  claim if succeeds and not only.is_empty() {
    every file, path in paths {
      result.files.has(file) == any spelling in only { covers(meaning_of(spelling), path) }
    }
  }

  files = List.filled_by(paths.size, file => Size(file))
  if only.is_empty() {
    return Selection { files, is_given: false, files_in_job: paths.size }
  }

  named = parse(only, paths)
  covered = files.filter(file => is_covered(paths[file], named))
  Selection { files: covered, is_given: true, files_in_job: paths.size }
}

spec fn meaning_of(spelling: Str) -> [u8] {
  (names.unescape(as_field(spelling) else "") else "").trim_suffix("/")
}

spec fn covers(named: [u8], path: [u8]) -> Bool {
  named == "." or named == path or path.starts_with(named + "/")
}

fn is_covered(path: Str, named: Set<Text>) -> Bool {
  claim result == any each in named { covers(each, path) }

  named.has(whole_job) or named.has(path) or names.folders_above(path).any(each => named.has(each))
}

// Returns the files and folders that are named, without a last slash.
fn parse(only: [Text], paths: [Text]) -> Set<Text> {
  claim if succeeds {
    (every spelling in only {
      any each in result { each == meaning_of(spelling) }
    })
      and every each in result {
        any spelling in only { each == meaning_of(spelling) }
      }
  }

  known = JobPaths.new(paths)
  var named = Set<Text>()
  for spelling in only {
    field = as_field(spelling) else fail UnknownPath { spelling }
    path = known.resolve(field) catch _ { fail UnknownPath { spelling } }
    named.add(path)
  }

  named
}

// An argument can hold any bytes, but a hint's field is UTF-8, with no tab or line feed.
fn as_field(argument: Str) -> Text? {
  if argument.has('\t') or argument.has('\n') { return none }
  system.raw_name_bytes(argument).into_text()
}
