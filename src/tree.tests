import system { FakeDisk }
import unix { FakeProcess }
import ./jobs { Ending, OddName, Stem }

with Fs, Disk, FileInfo, FileControl = FakeDisk.new(), Process = FakeProcess.new()

test "a name is reserved just if a save refuses it" {
  odd = OddName { stem: each(Stem.all), ending: each(Ending.all), is_upper_case: each(false, true) }
  name = odd.text()
  file_trees.save_tree_with("tree", options, tree => tree.add_file(name, _ => {})) catch _ {}
  expect is_reserved(name) == not io.exists("tree")
}
