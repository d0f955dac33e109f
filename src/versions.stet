// The versions of the manifest, which differ only in the CRC of their blocks.
import crc

// A polynomial has its lowest power in the highest bit.
pub table Version | number: Int | polynomial: u64 {
  xz              | 1           | 0xc96c_5795_d787_0f42
  nvme            | 2           | 0x9a6c_9329_ac4b_c9b5
}

// CRC-64/XZ's polynomial has small factors, so files of some sizes can trade places unnoticed.
// CRC-64/NVME's is primitive.
pub const newest = Version.nvme

const xz_tables = crc.Crc64.of(Version.xz.polynomial)
const nvme_tables = crc.Crc64.of(Version.nvme.polynomial)

// Carries on from `earlier`, which is the CRC of the bytes before these, or 0 at the start.
pub fn Version.crc(self, earlier: u64, bytes: [u8]) -> u64 {
  claim if @has_right_arithmetic() { result == @crc_of(earlier, bytes) }

  @library_crc(earlier, bytes)
}

// This is apart from `crc` because `has_right_arithmetic` has to call it, and the claim on `crc`
// can't be proved from a spec function that calls `crc` itself.
fn Version.library_crc(self, earlier: u64, bytes: [u8]) -> u64 {
  match self {
    :xz => crc.crc64(earlier, bytes)
    :nvme => ~nvme_tables.update_raw(~earlier, bytes)
  }
}

// Returns the CRC of two runs of bytes joined, from that of each.
pub fn Version.combine(self, first: u64, second: u64, second_size: Size) -> u64 {
  match self {
    :xz => xz_tables.combine(first, second, second_size)
    :nvme => nvme_tables.combine(first, second, second_size)
  }
}

// Whether the library works out this CRC as it's defined. The library only proves that of xz's, so
// for NVMe's it's tested, and the claims about checksums suppose it.
pub spec fn Version.has_right_arithmetic(self) -> Bool {
  claim if self is :xz { result }

  every earlier: u64 {
    every bytes: List<u8> {
      if @library_crc(earlier, bytes) returns sum { sum == @crc_of(earlier, bytes) }
    }
  }
}

pub spec fn Version.crc_of(self, earlier: u64, bytes: [u8]) -> u64 {
  match self {
    :xz => crc.crc64_of(earlier, bytes)
    :nvme => ~nvme_register(~earlier, bytes)
  }
}

spec fn nvme_register(start: u64, bytes: [u8]) -> u64 {
  last = bytes.last() else return start
  nvme_shifted(nvme_register(start, bytes[..bytes.size - 1]) ^ u64(last), 8)
}

spec fn nvme_shifted(register: u64, bits: Int) -> u64 {
  if bits <= 0 { return register }
  nvme_shifted((register >> 1) ^ ((register & 1) *% Version.nvme.polynomial), bits - 1)
}
