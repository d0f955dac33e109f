// Where each file and each block lies, when a job's files are laid end to end. Files and blocks are
// both numbered from 0.

pub type BlockSize = Size where it >= 1

// File n runs from `bounds[n]` up to `bounds[n + 1]`.
pub type Layout { pub readonly block_size: BlockSize, pub readonly bounds: List<Size> }
  claim @bounds.size >= 1 and @bounds[0] == 0
  claim @bounds.is_sorted()

// The numbers from `start` up to `end`, which isn't included.
pub data Span { start: Size, end: Size }

pub fn Span.size(self) -> Int { @end - @start }

// Returns none if the sizes add up to more than a Size.
pub fn Layout.of(block_size: BlockSize, sizes: [Size]) -> Layout? {
  claim (result is not none) == (sizes.sum() <= Size.largest())
  claim if result is some(layout) {
    layout.block_size == block_size
      and layout.file_count() == sizes.size
      and every file, size in sizes { layout.bounds[file + 1] == layout.bounds[file] + size }
  }

  var bounds: List<Size> = [0], total: Size = 0
  for size in sizes {
    total = try Size.of(total + size)
    bounds.push(total)
  }

  Layout { block_size, bounds }
}

pub fn Layout.file_count(self) -> Size { @bounds.size - 1 }

pub fn Layout.total_size(self) -> Size { @bounds[@bounds.size - 1] }

pub fn Layout.block_count(self) -> Size { @total_size().ceil_div(@block_size) }

pub fn Layout.file_bytes(self, file: Size) -> Span {
  require file < @file_count()

  Span { start: @bounds[file], end: @bounds[file + 1] }
}

// The last block may be short.
pub fn Layout.block_bytes(self, block: Size) -> Span {
  require block < @block_count()

  start = block * @block_size
  Span { start, end: min(start + @block_size, @total_size()) }
}

// Whether some byte is in both the block and the file. No block touches an empty file.
pub spec fn Layout.touches(self, block: Int, file: Int) -> Bool {
  0 <= file < @bounds.size - 1
    and max(block * @block_size, @bounds[file]) < min((block + 1) * @block_size, @bounds[file + 1])
}

pub fn Layout.blocks_of(self, file: Size) -> Span {
  require file < @file_count()
  claim every block: Int {
    (result.start <= block < result.end) == @touches(block, file)
  }

  claim result.start <= result.end <= @block_count()

  bytes = @file_bytes(file)
  if bytes.size() == 0 { return Span { start: 0, end: 0 } }
  Span { start: bytes.start / @block_size, end: bytes.end.ceil_div(@block_size) }
}

pub spec fn Layout.files_touching(self, block: Int) -> [Int] {
  claim every file in result { @touches(block, file) }
  claim every at, file in result {
    every earlier in 0..at { result[earlier] < file }
  }

  range_list(0, @file_count()).filter(file => @touches(block, file))
}

// Returns the files that the block touches, in order.
pub fn Layout.files_in(self, block: Size) -> List<Size> {
  require block < @block_count()
  claim result.map(file => Int(file)) == @files_touching(block)

  bytes = @block_bytes(block)
  var files = List<Size>(), file = @bounds.partition_point(bound => bound <= bytes.start) - 1
  while @bounds[file] < bytes.end {
    invariant files.map(each => Int(each))
      == range_list(0, file).filter(each => @touches(block, each))

    if @file_bytes(file).size() > 0 { files.push(file) }
    file += 1
  }

  proof range_list_join(0, file, @file_count())
  prove every later in file..@file_count() { not @touches(block, later) }
  prove range_list(file, @file_count()).filter(each => @touches(block, each)).is_empty()
  files
}

// Returns the part of the file that's in the block, counted from the start of the file.
pub fn Layout.piece(self, file: Size, block: Size) -> Span {
  whole = @file_bytes(file)
  bytes = @block_bytes(block)
  Span {
    start: max(whole.start, bytes.start) - whole.start,
    end: min(whole.end, bytes.end) - whole.start,
  }
}

// Whether the block is of full size and holds nothing but this file, so that it can be checked
// without knowing any other.
pub fn Layout.is_inner(self, file: Size, block: Size) -> Bool {
  @piece(file, block).size() == @block_size
}

// Whether the block isn't an inner block of any file.
pub spec fn Layout.is_shared(self, block: Int) -> Bool {
  every file in 0..@file_count() {
    block * @block_size < @bounds[file] or @bounds[file + 1] < (block + 1) * @block_size
  }
}

// Returns the file's pieces in its first and last blocks, which may be the same one.
pub fn Layout.head_and_tail(self, file: Size) -> (Span, Span) {
  require file < @file_count() and @file_bytes(file).size() > 0

  blocks = @blocks_of(file)
  (@piece(file, blocks.start), @piece(file, blocks.end - 1))
}

pub fn Layout.inner_block_count(self, file: Size) -> Size {
  bytes = @file_bytes(file)
  max(bytes.end / @block_size - bytes.start.ceil_div(@block_size), 0)
}

pub fn Layout.has_inner_block(self, file: Size) -> Bool { @inner_block_count(file) > 0 }

pub fn Layout.has_empty_file(self) -> Bool {
  any file in 0..@file_count() { @file_bytes(file).size() == 0 }
}

// Whether any block touches three or more files of one size.
pub fn Layout.has_three_alike_in_a_block(self) -> Bool {
  var blocks_by_size = Map<Int, List<Span>>()
  for file in 0..@file_count() {
    blocks = @blocks_of(file)
    edit earlier = blocks_by_size.get_or_insert(@file_bytes(file).size(), [])

    // If this file shares a block with the last but one of its size, so does the one between them.
    if earlier.size >= 2 and blocks.start < earlier[earlier.size - 2].end { return true }
    earlier.push(blocks)
  }

  false
}
