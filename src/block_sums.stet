// The checksum of each block of a stream of bytes, worked out in the plain way.
import ./layout { BlockSize }
import ./versions { Version }

// `stream` is all that has gone by, with none for a byte that was skipped. Only claims can see it.
pub type BlockSums {
  pub readonly version: Version,
  pub readonly block_size: BlockSize,
  pub readonly stream: ProofOnly<List<u8?>> = proof_only([]),
  finished: List<u64?> = [],
  current: u64? = some(0),
  filled: Size = 0,  // how much of the current block has gone by
}
  claim @filled < @block_size
  claim @stream.size == @finished.size * @block_size + @filled
  claim every block, sum in @finished {
    is_checksum(sum, @version, block_in(@stream, @block_size, block))
  }
  claim is_checksum(@current, @version, block_in(@stream, @block_size, @finished.size))

// Only `finish` can make one, so nobody has to take its sums on trust.
pub type Summed {
  pub readonly version: Version,
  pub readonly block_size: BlockSize,
  pub readonly stream: ProofOnly<List<u8?>>,
  pub readonly sums: List<u64?>,
}
  // Each block has a sum, which comes from just that block's bytes.
  claim @sums.size == @stream.size.ceil_div(@block_size)
  claim every block, sum in @sums {
    is_checksum(sum, @version, block_in(@stream, @block_size, block))
  }

// The last block may be short.
pub spec fn block_in(stream: [u8?], block_size: Int, block: Int) -> [u8?] {
  start = (block * block_size).clamp(0, stream.size)
  stream[start..(start + block_size).clamp(start, stream.size)]
}

// Whether the sum is the CRC-64 of the bytes, or is none because one of them was skipped.
pub spec fn is_checksum(sum: u64?, version: Version, bytes: [u8?]) -> Bool {
  if bytes.has(none) { return sum is none }
  sum is some(crc)
    and if version.has_right_arithmetic() {
      crc == version.crc_of(0, bytes.map(byte => byte else 0))
    }
}

pub spec fn known(bytes: [u8]) -> [u8?] { bytes.map(byte => some(byte)) }

pub spec fn unknown(size: Int) -> [u8?] { range_list(0, size).map(_ => none) }

pub fn BlockSums.new(version: Version, block_size: BlockSize) -> BlockSums {
  claim result.version == version and result.block_size == block_size and result.stream.is_empty()

  BlockSums { version, block_size }
}

pub fn BlockSums.add(edit self, bytes: [u8]) {
  claim @stream == old @stream + known(bytes)
  claim @version == old @version and @block_size == old @block_size

  var rest = bytes
  while not rest.is_empty() {
    invariant @stream + known(rest) == old @stream + known(bytes)

    count = min(rest.size, @block_size - @filled)
    sum = @current.map(earlier => @version.crc(earlier, rest[..count]))
    @advance(count, sum, proof_only(known(rest[..count])))
    rest = rest[count..]
  }
}

// Passes over bytes that aren't known, such as those of a missing file.
pub fn BlockSums.skip(edit self, size: Size) {
  claim @stream == old @stream + unknown(size)
  claim @version == old @version and @block_size == old @block_size

  var rest = size
  while rest > 0 {
    // What has gone by and what's left make up the whole gap.
    invariant @stream + unknown(rest) == old @stream + unknown(size)

    count = min(rest, @block_size - @filled)
    @advance(count, none, proof_only(unknown(count)))
    rest -= count
  }
}

pub fn BlockSums.finish(take self) -> Summed {
  claim result.stream == old @stream
  claim result.version == old @version and result.block_size == old @block_size

  var sums = take @finished
  if @filled > 0 { sums.push(@current) }
  Summed { version: @version, block_size: @block_size, stream: @stream, sums }
}

// Moves on by `count` bytes of the current block, which bring its checksum to `sum`.
fn BlockSums.advance(edit self, count: Size, sum: u64?, bytes: ProofOnly<List<u8?>>) {
  require @filled + count <= @block_size
  proved require bytes.size == count
  proved require is_checksum(sum, @version, block_in(@stream, @block_size, @finished.size) + bytes)
  claim @stream == old @stream + bytes
  claim @version == old @version and @block_size == old @block_size

  @stream = proof_only(@stream + bytes)
  (@current, @filled) = (sum, @filled + count)
  if @filled == @block_size {
    @finished.push(@current)
    (@current, @filled) = (some(0), 0)
  }
}
