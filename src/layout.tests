import ./jobs { SmallBlock }

type Small = Int where 0 <= it <= 9

test "blocks run across the ends of files" {
  layout = Layout.of(4, [6, 0, 1, 3]) else panic("it's small")
  expect layout.block_count() == 3
  expect layout.blocks_of(0) == Span { start: 0, end: 2 }
  expect layout.blocks_of(1).size() == 0
  expect layout.files_in(1) == [0, 2, 3]
  expect layout.block_bytes(2) == Span { start: 8, end: 10 }
  expect layout.piece(3, 2) == Span { start: 1, end: 3 }
}

test "a job too large to count is refused" {
  expect Layout.of(1, [Size.largest()]) is not none
  expect Layout.of(1, [Size.largest(), 1]) is none
}

test "it agrees with a list of each byte's file" (block_size: SmallBlock, sizes: List<Small>) {
  layout = Layout.of(block_size, sizes.map(size => Size(size))) else panic("it's small")
  var owners = List<Size>()
  for file, size in sizes { owners.grow_by(size, file) }

  blocks = owners.chunks(block_size).list()
  expect layout.block_count() == blocks.size
  for block, bytes in blocks {
    var files = copy bytes
    files.dedup()
    expect layout.files_in(block) == files
    for file in 0..sizes.size {
      span = layout.blocks_of(file)
      expect (span.start <= block < span.end) == files.has(file)
    }

    for file in files {
      expect layout.piece(file, block).size() == bytes.count(owner => owner == file)
    }
  }

  for file in 0..sizes.size {
    expect layout.inner_block_count(file)
      == blocks.count(bytes => bytes.count(owner => owner == file) == block_size)
  }
}

type TinySize = Int where 0 <= it <= 3

test "three files of one size are found in a block just if its bytes have three such owners" (
  sizes: List<TinySize>,
) {
  block_size = each(1..=9)
  var owners = List<Size>()
  for file, size in sizes { owners.grow_by(size, file) }
  has_three = owners.chunks(block_size).any(block => {
    files = Set.of(block).keys()
    files.any(file => files.count(other => sizes[other] == sizes[file]) >= 3)
  })

  layout = Layout.of(block_size, sizes.map(size => Size(size))) else panic("it's small")
  expect layout.has_three_alike_in_a_block() == has_three
}
