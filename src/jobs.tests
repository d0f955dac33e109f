// Builds jobs for the tests of several modules.
import crc
import ./layout { BlockSize, Layout }
import ./manifest { Manifest }

// The files are named f0, f1 and so on.
pub fn manifest_of(block_size: BlockSize, files: [Text]) -> Manifest {
  Manifest {
    layout: Layout.of(block_size, files.map(file => file.size)) else panic("it's small"),
    paths: List.filled_by(files.size, file => "f{file}"),
    checksums: files.join("").bytes.chunks(block_size).map(block => crc.crc64(0, block)),
  }
}
