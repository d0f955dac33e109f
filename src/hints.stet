// Works out which loose files the user's hints point each file at. It goes by names alone, so a
// hint can't add a loose file.
import ./hint_file { Hint }
import ./job_paths { whole_job }
import ./loose { LooseNames }
import ./names
import ./pool { Pool }

// One line can cover the whole job, so what a file is pointed at is only worked out when it's
// asked. `left_out` has the numbers of the lines that lead to no loose file, in order.
pub type Hints {
  pub readonly left_out: List<Int> = [],
  targets_by_path: Map<Text, Targets> = Map(),
  content_by_name: Map<Text, Size> = Map(),
  contents_by_folder_and_size: Map<(Text, Size), List<Size>> = Map(),
}

// What the lines with one PATH name. Here a folder is the start of its files' names, such as
// loose/.
type Targets { files: Set<Text> = Set(), folders: Set<Text> = Set() }

pub fn Hints.empty() -> Hints { Hints {} }

pub fn Hints.new(lines: [Hint], loose_names: LooseNames, pool: Pool) -> Hints {
  var hints = Hints.empty()
  loose_files = Set.of(loose_names.files)
  for line in lines {
    if loose_files.has(line.loose) {
      hints.targets_by_path.get_or_insert(line.path, Targets {}).files.add(line.loose)
    } else if loose_names.start_in(line.loose) is some(folder) {
      hints.targets_by_path.get_or_insert(line.path, Targets {}).folders.add(folder)
    } else {
      hints.left_out.push(line.line_number)
    }
  }

  for number, content in pool.contents {
    for loose_number in content.copies {
      name = loose_names.files[loose_number]
      hints.content_by_name[name] = number
      hints.contents_by_folder_and_size.get_or_insert((folder_of(name), content.size), [])
        .push(number)
    }
  }

  hints
}

pub fn Hints.is_empty(self) -> Bool { @targets_by_path.is_empty() }

// Returns the contents of the loose files that the manifest's file is pointed at.
pub fn Hints.pointed_at(self, path: Str) -> Set<Size> {
  Set.of(@names_for(path).filter_map(name => copy @content_by_name.get(name)))
}

// Returns the contents of this size that are directly in the folder of a path that it's pointed at.
pub fn Hints.in_same_folder(self, path: Str, size: Size) -> Set<Size> {
  var contents = Set<Size>()
  for folder in Set.of(@names_for(path).map(name => folder_of(name))) {
    if @contents_by_folder_and_size.get((folder, size)) is some(found) { contents.extend(found) }
  }

  contents
}

// Returns the paths that the deepest lines point the file at, whether or not they exist.
fn Hints.names_for(self, path: Str) -> List<Text> {
  if @targets_by_path.get(path) is some(targets) {
    return targets.names(path[folder_of(path).size..])
  }

  for folder in names.folders_above(path) {
    if @targets_by_path.get(folder) is some(targets) {
      return targets.names(path[folder.size + 1..])
    }
  }

  (@targets_by_path.get(whole_job) else return []).names(path)
}

fn Targets.names(self, below: Str) -> List<Text> {
  @files.keys() + @folders.map(folder => "{folder}{below}")
}

// Returns the path up to and with its last slash, if it has one.
fn folder_of(path: Str) -> Text { path[..(path.find_last('/') else return "") + 1] }
