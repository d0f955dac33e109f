// What check and rebuild have in common: the files that they read, and the search of the job.
import cli
import io
import system
import ./command_line { HintsFile, SearchOptions }
import ./hint_file { Hint }
import ./manifest { Manifest }
import ./recovery { Recovery }
import ./selection { Selection }

pub data Request {
  manifest_file: cli.File,
  loose: List<cli.File>,
  search: SearchOptions,
  only: List<cli.AnyText>,
}

pub data Inputs { job: Manifest, hints: List<Hint>, chosen: Selection }

// Reads all but the loose files, so that a mistake stops the run before the long work.
pub fn Request.read(self) -> Inputs {
  job = read_manifest(@manifest_file)
  warn_if_unreliable(job)
  hints = read_hints(@search.hints, job)
  chosen = selection.select(texts_of(@only), job.paths)
  Inputs { job, hints, chosen }
}

pub fn Request.recover(self, take job: Manifest, hints: [Hint]) -> Recovery {
  claim if succeeds { result.findings.evidence.manifest.paths == (old job).paths }

  roots = @loose.map(folder => io.Folder.open_to_read(folder.path()))
  recovery.recover(job, roots, @search.limit, hints)
}

// A mistake in the manifest or in the hints.
pub data BadLine { path: Text, line_number: Int, message: Text }

pub BadLine is Shown {
  fn text(self) -> LogLine {
    "reblock: {@path}, line {@line_number}: {system.unquoted_line(@message)}"
  }
}

fn read_manifest(manifest_file: cli.File) -> Manifest {
  manifest.parse(io.read(manifest_file.path())) catch manifest.Invalid { line_number, problem } {
    fail BadLine { path: manifest_file.text(), line_number, message: problem.message }
  }
}

const version_1_warning = "this manifest is of version 1, whose checksums can confirm wrong files "
  + "where three or more of one size share a block, as they do here. If the job is still intact, "
  + "make a new manifest."

fn warn_if_unreliable(job: Manifest) {
  if job.version is :xz and job.layout.has_three_alike_in_a_block() {
    Log.line("reblock: warning: {system.unquoted_line(version_1_warning)}")
  }
}

fn read_hints(given: HintsFile, job: Manifest) -> List<Hint> {
  file = given.first() else return []
  hint_file.parse(io.read(file.path()), job.paths) catch hint_file.Invalid {
    line_number,
    problem,
  } {
    fail BadLine { path: file.text(), line_number, message: problem.message }
  }
}

pub fn texts_of(arguments: [cli.AnyText]) -> List<Text> {
  arguments.map(argument => argument.text())
}
