// A PATH, by which a hint or --only names a file of the manifest, a folder or the whole job.
import ./names

pub const whole_job = "."

// `known` has all that a PATH may be once it's decoded. Only a folder may end in a slash.
pub type JobPaths { known: Set<Text> }

pub type BadPath = bad_escape | unknown

// `paths` are those of the manifest's files.
pub fn JobPaths.new(paths: [Text]) -> JobPaths {
  var known = Set<Text>()
  known.extend([whole_job, "{whole_job}/"])
  for path in paths {
    known.add(path)
    for folder in names.folders_above(path) { known.extend([folder, "{folder}/"]) }
  }

  JobPaths { known }
}

// Returns the file or folder that's named, without a last slash, or `whole_job`.
pub fn JobPaths.resolve(self, spelling: Str) -> Text {
  path = names.unescape(spelling) else fail BadPath.bad_escape
  if not @known.has(path) { fail BadPath.unknown }
  path.trim_suffix("/")
}

test "a PATH is decoded, and loses a folder's last slash" {
  known = JobPaths.new(["a", "p/50%"])
  expect known.resolve(each("p", "p/", "%70%2f")) == "p" and known.resolve("p/50%25") == "p/50%"
  expect known.resolve(each(".", "./")) == whole_job
  expect known.resolve("p/50%") fails BadPath.bad_escape
  expect known.resolve(each("", "a/", "50%25", "p//")) fails BadPath.unknown
}
