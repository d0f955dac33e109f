// The checksum of each block of a stream of bytes, worked out in the plain way.
import crc
import ./layout { BlockSize }

// A block's sum is none if any of its bytes were skipped.
pub type BlockSums {
  block_size: BlockSize,
  finished: List<u64?> = [],
  current: u64? = some(0),
  filled: Size = 0,  // how much of the current block has gone by
}
  claim @filled < @block_size

pub fn BlockSums.new(block_size: BlockSize) -> BlockSums { BlockSums { block_size } }

pub fn BlockSums.add(edit self, bytes: [u8]) {
  var rest = bytes
  while not rest.is_empty() {
    count = min(rest.size, @block_size - @filled)
    @current = @current.map(sum => crc.crc64(sum, rest[..count]))
    @advance(count)
    rest = rest[count..]
  }
}

// Passes over bytes that aren't known, such as those of a missing file.
pub fn BlockSums.skip(edit self, size: Size) {
  var rest = size
  while rest > 0 {
    count = min(rest, @block_size - @filled)
    @current = none
    @advance(count)
    rest -= count
  }
}

pub fn BlockSums.finish(take self) -> List<u64?> {
  if @filled > 0 { @finished.push(@current) }
  @finished
}

fn BlockSums.advance(edit self, count: Size) {
  require @filled + count <= @block_size

  @filled += count
  if @filled == @block_size {
    @finished.push(@current)
    (@current, @filled) = (some(0), 0)
  }
}
