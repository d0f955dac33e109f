import random

test "each version has its catalog's check value" {
  expect Version.xz.crc(0, "123456789") == 0x995d_c9bb_df19_39fa
  expect Version.nvme.crc(0, "123456789") == 0xae8b_1486_0a79_9888
}

fn bit_by_bit(version: Version, earlier: u64, bytes: [u8]) -> u64 {
  var register = ~earlier
  for byte in bytes {
    register ^= u64(byte)
    for _ in 0..8 {
      register = (register >> 1) ^ ((register & 1) * version.polynomial)
    }
  }

  ~register
}

// The library has other code for long runs than for short ones.
test "a CRC is what its definition gives, at any length" {
  (version, size) = (each(Version.all), each(each(0..=600), 4095, 4096, 70_001))
  var rng = random.new(size)
  bytes = List.filled_by(size, _ => u8(rng.below(256)))
  earlier = bit_by_bit(version, 0, "{size}")
  expect version.crc(earlier, bytes) == bit_by_bit(version, earlier, bytes)
}

test "a CRC can be taken in pieces" (version: Version, first: List<u8>, second: List<u8>) {
  whole = bit_by_bit(version, 0, first + second)
  expect version.crc(version.crc(0, first), second) == whole
  expect version.combine(version.crc(0, first), version.crc(0, second), second.size) == whole
}
