// Refuses a rebuild that could replace the current folder, or harm what it's given to read.
import cli
import io
import ./request { Request }
import ./tree

pub type Hazard = out_is_current | out_among_loose(folder: Text) | in_leftover(path: Text)

pub Hazard is Shown {
  fn text(self) -> LogLine {
    match self {
      :out_is_current =>
        "reblock: --out can't be the current folder, since the tree would take its place"
      :out_among_loose(folder) => "reblock: --out can't be inside the loose folder {folder}"
      :in_leftover(path) =>
        "reblock: {path} is in an unfinished tree, which a rebuild may remove, so move it first"
    }
  }
}

pub fn rule_out(request: Request, out: Path) {
  if tree.is_current_folder(out) { fail Hazard.out_is_current }
  check_not_in_leftover(request.manifest_file)
  for file in request.search.hints { check_not_in_leftover(file) }
  for folder in request.loose {
    if io.is_within(out, folder.path()) { fail Hazard.out_among_loose(folder.text()) }
    check_not_in_leftover(folder)
  }
}

fn check_not_in_leftover(input: cli.File) {
  if tree.is_in_leftover(input.path()) { fail Hazard.in_leftover(input.text()) }
}

pub spec fn are_ruled_out(request: Request, out: Path) -> Bool {
  is_not_current(out)
    and is_in_no_leftover(request.manifest_file)
    and (every file in request.search.hints { is_in_no_leftover(file) })
    and every folder in request.loose {
      is_in_no_leftover(folder) and any io.is_within(inner, outer) returned is_within {
        inner == out and outer == folder.path() and not is_within
      }
    }
}

spec fn is_not_current(out: Path) -> Bool {
  any tree.is_current_folder(asked) returned is_current { asked == out and not is_current }
}

spec fn is_in_no_leftover(input: cli.File) -> Bool {
  any tree.is_in_leftover(asked) returned is_in { asked == input.path() and not is_in }
}
