// The text of a hints file, which README.md describes.
import ./job_paths { JobPaths }
import ./names

// `path` is as `JobPaths.resolve` returns it.
pub data Hint { line_number: Int, path: Text, loose: Text }

const byte_order_mark = "\u{feff}"

pub table Problem | message: Str {
  not_utf8        | "the line isn't UTF-8"
  bad_fields      | "expected PATH, a tab and LOOSE"
  bad_escape      | "expected two hex digits after each %"
  unknown_path    | "PATH isn't a file or a folder of the manifest"
}

pub data Invalid { line_number: Int, problem: Problem }

// `paths` are the manifest's.
pub fn parse(bytes: [u8], paths: [Text]) -> List<Hint> {
  known = JobPaths.new(paths)
  var hints = List<Hint>()
  unmarked = bytes.strip_prefix(byte_order_mark) else bytes
  for index, ended in unmarked.split('\n').list() {
    line = ended.strip_suffix("\r") else ended
    if line.is_empty() { continue }
    line_number = index + 1
    (path, loose) = parse_line(line, known) catch problem { fail Invalid { line_number, problem } }
    hints.push(Hint { line_number, path, loose })
  }

  hints
}

fn parse_line(line: [u8], known: JobPaths) -> (Text, Text) {
  text = line.utf8() else fail Problem.not_utf8
  [first, second] = text.split('\t').list() else fail Problem.bad_fields
  if first.is_empty() or second.is_empty() { fail Problem.bad_fields }
  loose = names.unescape(second) else fail Problem.bad_escape
  path = known.resolve(first) catch bad {
    fail match bad {
      :bad_escape => Problem.bad_escape
      :unknown => Problem.unknown_path
    }
  }

  (path, loose)
}
