// A CRC is linear: crc(a + b) == Shift.by(version, b.size).apply(crc(a)) ^ crc(b). So the checksum
// of any run of pieces follows from those of the pieces, and no candidate has to be read twice to
// be tried.
import ./versions { Version }

// The polynomial 1.
const one: u64 = 1 << 63

// `products[n][digit]` is the result for a checksum whose hex digit n is the only one that isn't 0.
// The table makes each use many times cheaper than a call of `combine`.
pub type Shift { products: [[u64; 16]; 16] }

pub fn Shift.by(version: Version, size: Size) -> Shift {
  var products = [[u64(0); 16]; 16], product = version.combine(one, 0, size)
  for place in reverse 0..16 {
    for bit in [8, 4, 2, 1] {
      for digit in 0..16 {
        if digit & bit != 0 { products[place][digit] ^= product }
      }

      product = (product >> 1) ^ ((product & 1) * version.polynomial)
    }
  }

  Shift { products }
}

pub fn Shift.apply(self, sum: u64) -> u64 {
  var shifted: u64 = 0
  for place in 0..16 { shifted ^= @products[place][Int((sum >> (4 * place)) & 15)] }
  shifted
}

test "it gives the checksum of two pieces joined" (
  version: Version,
  first: List<u8>,
  second: List<u8>,
) {
  shifted = Shift.by(version, second.size).apply(version.crc(0, first))
  expect shifted ^ version.crc(0, second) == version.crc(0, first + second)
}

test "it agrees with the library at any size" (version: Version, sum: u64, size: Size) {
  expect Shift.by(version, size).apply(sum) == version.combine(sum, 0, size)
}
