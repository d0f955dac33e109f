// The commands and their options. A comment beside one of them is its line of the help.
import cli
import ./layout { BlockSize }
import ./search { Limit }

// Rebuilds a delivery tree from misnamed files, by the block checksums in its manifest.
pub type Command =
  | manifest(tree: cli.File, ManifestOptions)  // print the manifest of an intact tree
  | check(manifest: cli.File, loose: Folders, CheckOptions)  // report what can be confirmed
  | rebuild(manifest: cli.File, loose: Folders, RebuildOptions)  // copy confirmed files to a tree

pub Command is cli.Cli

pub type Folders = List<cli.File> where it.size > 0

pub data ManifestOptions {
  block_size: BlockSize = 65536,  // the bytes that each checksum covers
}

pub ManifestOptions is cli.Cli { block_size as "--block-size BYTES" }

// This and RebuildOptions each have their own `only`, since its help differs.
pub data CheckOptions {
  search: SearchOptions,
  only: List<cli.AnyText>,  // report just this file or folder of the manifest
}

pub CheckOptions is cli.Cli { only as "--only PATH" }

pub data RebuildOptions {
  out: cli.File,  // the tree to make, which has to be new or an empty folder
  search: SearchOptions,
  only: List<cli.AnyText>,  // report and copy just this file or folder of the manifest
}

pub RebuildOptions is cli.Cli { out as "--out TREE", only as "--only PATH" }

// A save takes new/./ to mean new, but refuses new/. without the last slash.
pub fn RebuildOptions.out_path(self) -> Path {
  if @out.text().ends_with("/.") { "{@out.setting()}/" } else { @out.path() }
}

pub data SearchOptions {
  limit: Limit = 10_000_000,  // the most tries for one search of a block
  hints: HintsFile,           // which loose file may be which, for blocks over the limit
}

pub SearchOptions is cli.Cli { limit as "--limit TRIES", hints as "--hints FILE" }

// It's a list so that a second one can be refused. Any other kind of field would silently keep just
// the last.
pub type HintsFile = List<cli.File> where it.size <= 1, "it can only be given once"

// Prints the library's help, except that it calls any list repeatable, and a HintsFile isn't.
pub fn print_help(lines: [LogLine]) {
  for line in lines {
    text = line.unquoted()
    is_hints = text.trim_start().starts_with("--hints")
    Console.print(if is_hints { text.trim_suffix(" (can be repeated)") } else { text })
  }
}
