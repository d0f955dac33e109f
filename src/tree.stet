// Writes the delivery tree. This is the only code that writes a file.
import file_trees
import io
import system
import ./loose { Loose }
import ./recovery { Recovery }
import ./selection { Selection }

// The manifest fixes how much is written, so the limits meant for strangers' archives are lifted.
const options = system.TreeOptions {
  max_total_bytes: Size.largest(),
  max_entries: Size.largest(),
  max_name_bytes: Size.largest(),
  max_depth: Size.largest(),
  allow_control_chars: true,
  allow_empty_target: true,
  allow_executable: true,
  mode: 0o666,
}

// A save would put a new folder in this one's place, and leave the user's shell in the old one.
pub fn is_current_folder(out: Path) -> Bool {
  // After `sudo -u`, the current folder may be closed to us, and that mustn't stop every rebuild.
  current = io.stat(".") catch io.Error { reason: :denied, .. } { none }
  current is some(here) and io.stat(out) is some(there) and here.is_same_file(there)
}

// Whether the path is, or is below, the hidden folder that a killed save leaves. The next save of
// that tree removes it with all that's in it.
pub fn is_in_leftover(path: Path) -> Bool {
  // A pipe has no real path, and so is in no folder.
  real_path = io.real_path(path) catch io.Error { reason: :missing, .. } { return false }
  real_path.split('/').any(is_reserved)
}

// Whether a save's hidden folder could have this name. That's .partial-tree-of-NAME, or
// .partial-tree- and numbers, in either case. The library's test also covers files' drafts.
fn is_reserved(name: Str) -> Bool {
  name.lower_ascii().starts_with(".partial-tree-") and file_trees.is_unfinished(name)
}

pub data ReservedName { path: Text }

pub ReservedName is Shown {
  fn text(self) -> LogLine {
    "reblock: {@path} can't be rebuilt, since part of that path is named like an unfinished tree"
  }
}

// Fails if a save would refuse one of these paths, so that a job is refused before the long work.
pub fn check_can_hold(paths: [Text]) {
  for path in paths {
    if path.split('/').any(is_reserved) { fail ReservedName { path } }
  }
}

type Abandoned {}

// Begins a tree and abandons it, so that a bad `out` is refused before the long work and not after.
pub fn check_can_save(out: Path) {
  file_trees.save_tree_with(out, options, _ => fail Abandoned {}) catch Abandoned {} {}
}

// Copies the chosen files that are confirmed to a hidden folder, syncs them, and renames the folder
// to `out`.
pub fn save(out: Path, recovery: Recovery, chosen: Selection) {
  spec verdicts = recovery.findings.verdicts
  spec paths = recovery.findings.evidence.manifest.paths

  proved require chosen.files_in_job == paths.size

  // The tree gets the path of each chosen file that's confirmed, and no other.
  claim if succeeds {
    every file in chosen.files {
      if verdicts[file] is :confirmed { is_added(paths[file]) }
    }
  }

  claim before file_trees.TreeWriter.add_file(_, path, _, _) {
    any file in chosen.files { verdicts[file] is :confirmed and path == paths[file] }
  }

  // It only succeeds once that tree is in place.
  claim file_trees.save_tree_with.calls.size <= 1
  claim if succeeds {
    any file_trees.save_tree_with(to, _, _) returned _ { to == out }
  }

  findings = recovery.findings
  file_trees.save_tree_with(out, options, tree => {
    for file in chosen.files {
      if findings.verdicts[file] is :confirmed { add_file(edit tree, recovery, file) }
    }
  })
}

fn add_file(edit tree: file_trees.TreeWriter, recovery: Recovery, file: Size) {
  proved require recovery.findings.verdicts.get(file) is some(:confirmed)
  spec evidence = recovery.findings.evidence
  claim if succeeds { is_added(evidence.manifest.paths[file]) }

  // It's filled from the loose file that was judged in its place, and from no other.
  claim before Loose.read(_, content, _) {
    evidence.proposal.picks[file] is some(pick) and content == recovery.pool.contents[pick.content]
  }

  claim if succeeds and evidence.proposal.picks[file] is not none { Loose.read returned _ }

  path = recovery.findings.evidence.manifest.paths[file]
  if recovery.findings.confirmed_content(file) is some(number) {
    content = recovery.pool.contents[number]
    tree.add_file(
      path,
      mode: recovery.loose.mode(content),
      add => recovery.loose.read(content, add),
    )
  } else {
    tree.add_file(path, _ => {})
  }
}

spec fn is_added(path: Str) -> Bool {
  any file_trees.TreeWriter.add_file(_, name, _, _) returned _ { name == path }
}
