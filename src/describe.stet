// Makes the manifest of a tree that's intact.
import io
import ./block_sums { BlockSums }
import ./folders
import ./layout { BlockSize, Layout }
import ./manifest { Manifest }
import ./tree { check_can_hold }
import ./versions

// Fails if anything in the tree can't be read, since a manifest without it would look complete.
// `output` is where the manifest is going, which is no part of the job even if it's in the tree.
pub fn describe(tree: Path, block_size: BlockSize, output: io.Stat?) -> Manifest {
  claim if succeeds {
    any check_can_hold(checked) returned _ { checked == result.paths }
  }

  folder = io.Folder.open_to_read(tree)
  listing = folders.list(folder, left_out: output)
  if listing.unusable.first() is some(e) { fail e }

  paths = listing.files.map(found => found.name)
  check_can_hold(paths)

  sizes = listing.files.map(found => found.size)
  layout = Layout.of(block_size, sizes) else fail folder.error("", :too_large)
  var sums = BlockSums.new(versions.newest, block_size)
  for found in listing.files { folders.read(folder, found, chunk => sums.add(chunk)) }

  Manifest {
    version: versions.newest,
    layout,
    paths,
    checksums: sums.finish().sums.map(sum => sum else panic("nothing was skipped")),
  }
}
