// Writes the delivery tree. This is the only code that writes a file.
import file_trees
import io
import system
import ./recovery { Recovery }

// The manifest fixes how much is written, so the limits meant for strangers' archives are lifted.
const options = system.TreeOptions {
  max_total_bytes: Size.largest(),
  max_entries: Size.largest(),
  max_name_bytes: Size.largest(),
  max_depth: Size.largest(),
  allow_control_chars: true,
  allow_empty_target: true,
  allow_executable: true,
  mode: 0o666,
}

// Whether the folder is, or is below, the hidden one that a killed save leaves. The next save of
// that tree removes it with all that's in it.
pub fn is_in_leftover(folder: Path) -> Bool {
  io.real_path(folder).split('/').any(name => name.starts_with(".partial-tree-of-"))
}

type Abandoned {}

// Begins a tree and abandons it, so that a bad `out` is refused before the long work and not after.
pub fn check_can_save(out: Path) {
  file_trees.save_tree_with(out, options, _ => fail Abandoned {}) catch Abandoned {} {}
}

// Copies the confirmed files to a hidden folder, syncs them, and renames the folder to `out`.
pub fn save(out: Path, recovery: Recovery) {
  findings = recovery.findings
  file_trees.save_tree_with(out, options, tree => {
    for file, verdict in findings.verdicts {
      if verdict is :confirmed { add_file(edit tree, recovery, file) }
    }
  })
}

fn add_file(edit tree: file_trees.TreeWriter, recovery: Recovery, file: Size) {
  proved require recovery.findings.verdicts.get(file) is some(:confirmed)

  path = recovery.findings.evidence.manifest.paths[file]
  if recovery.findings.confirmed_content(file) is some(number) {
    content = recovery.pool.contents[number]
    tree.add_file(
      path,
      mode: recovery.loose.mode(content),
      add => recovery.loose.read(content, add),
    )
  } else {
    tree.add_file(path, _ => {})
  }
}
