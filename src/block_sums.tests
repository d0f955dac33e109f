import ./jobs { SmallBlock }

type Gap = Int where 0 <= it <= 20
type Step = add(List<u8>) | skip(Gap)

test "the checksum is CRC-64/XZ or CRC-64/NVME" {
  (version, check): (Version, u64) =
    each((Version.xz, 0x995d_c9bb_df19_39fa), (Version.nvme, 0xae8b_1486_0a79_9888))
  var sums = BlockSums.new(version, 100)
  sums.add("123456789")
  expect sums.finish().sums == [some(check)]
}

test "it agrees with summing each block of the whole stream" (
  version: Version,
  block_size: SmallBlock,
  steps: List<Step>,
) {
  var sums = BlockSums.new(version, block_size), stream = List<u8?>()
  for step in steps {
    match step {
      :add(bytes) => {
        sums.add(bytes)
        for byte in bytes { stream.push(byte) }
      }
      :skip(size) => {
        sums.skip(size)
        stream.grow_by(size, none)
      }
    }
  }

  var expected = List<u64?>()
  for block in stream.chunks(block_size) {
    known = block.filter_map(byte => byte)
    expected.push(if known.size == block.size { version.crc(0, known) } else { none })
  }

  expect sums.finish().sums == expected
}
