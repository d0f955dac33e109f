// The command line: its options, its messages and its exit codes.
import cli
import io
import ./describe
import ./layout { BlockSize }

// Rebuilds a delivery tree from misnamed files, by the block checksums in its manifest.
type Command =
  | manifest(tree: cli.File, ManifestOptions)  // print the manifest of an intact tree

data ManifestOptions {
  block_size: BlockSize = 65536,  // the bytes that each checksum covers
}

Command is cli.Cli
ManifestOptions is cli.Cli { block_size as "--block-size BYTES" }

const could_not_run: u8 = 2

fn run(command: Command) -> u8 {
  match command {
    :manifest(tree, options) => {
      io.write_stdout(describe.describe(tree.path(), options.block_size).text())
      0
    }
  }
}

fn main() -> u8 {
  command = cli.read<Command>("reblock") catch e { return cli.report(e) }
  run(command) catch e { io.report(could_not_run, "reblock: {e}") }
}
