// The loose files, which are only ever read.
import cores
import file_details
import io
import sha256
import ./fingerprint { Fingerprint, Plan }
import ./folders { Found }
import ./names
import ./pool { Content, Pool }

// A file's number is its position in `files`. `skipped` has what couldn't be used, and why.
pub type Loose {
  roots: List<io.Folder>,
  pub readonly files: List<LooseFile> = [],
  pub readonly skipped: List<io.Error> = [],
}

// `root` is which of the folders it's below.
pub data LooseFile { root: Size, found: Found }

pub fn Loose.list(take roots: List<io.Folder>) -> Loose {
  var files = List<LooseFile>(), skipped = List<io.Error>()
  for root, folder in roots {
    listing = folders.list(folder)
    for found in listing.files { files.push(LooseFile { root, found }) }
    skipped.extend(listing.unusable)
  }

  Loose { roots, files, skipped }
}

// Returns the file's path, starting with its folder as the user named it.
pub fn Loose.name(self, number: Size) -> Text {
  file = @files[number]
  @roots[file.root].name_of(file.found.name)
}

// The names of the loose files and their folders, for hints to go by. `files[n]` is file n's.
// `starts_by_folder` has each folder that has a loose file below it, with a last slash, and how the
// names of those files start.
pub data LooseNames { files: List<Text> = [], starts_by_folder: Map<Text, Text> = Map() }

pub fn Loose.all_names(self) -> LooseNames {
  var all = LooseNames {}
  for number, file in @files { all.add(@name(number), file.found.name) }
  all
}

// The file's name ends with `below`, which is its path in the folder that the user gave. If that's
// . it has nothing in front.
pub fn LooseNames.add(edit self, take name: Text, below: Str) {
  start = name.strip_suffix(below) else panic("a name ends with the path below its root")
  @starts_by_folder[if start.is_empty() { "./" } else { start }] = start
  for folder in names.folders_above(below) {
    @starts_by_folder["{start}{folder}/"] = "{start}{folder}/"
  }

  @files.push(name)
}

// Returns how the names of the files in the folder start, or none if no loose file is below it.
pub fn LooseNames.start_in(self, folder: Str) -> Str? {
  @starts_by_folder.get("{folder.trim_suffix("/")}/")
}

type Scan = read(Size, Fingerprint) | failed(io.Error)

// Reads each file of a size that's in the manifest. One that can't be read is as good as missing.
pub fn Loose.survey(edit self, plan: Plan) -> Pool {
  numbers = List.filled_by(@files.size, number => Size(number))
  (pool, failures) = cores.fold(
    numbers.filter(number => plan.wants(@files[number].found.size)),
    :in_order,
    (Pool.new(), List<io.Error>()),
    number => Scan.read(number, @scan(plan, number)) catch e { Scan.failed(e) },
    (edit results, take scan) => match take scan {
      :read(number, print) => results.0.add(number, print)
      :failed(e) => results.1.push(e)
    },
  )

  @skipped.extend(failures)
  pool
}

fn Loose.scan(self, plan: Plan, number: Size) -> Fingerprint {
  file = @files[number]
  plan.scan(file.found.size, (edit scanner) => {
    folders.read(@roots[file.root], file.found, chunk => scanner.add(chunk))
  })
}

// Passes on a content's bytes. If they aren't those that the survey saw, it fails afterward.
pub fn Loose.read<E>(self, content: Content, each: fn([u8]) fails E) fails E | io.Error {
  file = @files[content.copies[0]]
  var hash = sha256.Sha256.new()
  folders.read(@roots[file.root], file.found, chunk => {
    hash.add(chunk)
    each(chunk)
  })

  if hash.digest() != content.digest { fail @roots[file.root].error(file.found.name, :changed) }
}

// Returns the permissions of the file that `read` reads.
pub fn Loose.mode(self, content: Content) -> Int {
  file = @files[content.copies[0]]
  file_details.metadata_of(@roots[file.root].open(file.found.name)).mode
}
