// A link knows its block by a CRC-32C, which can't tell apart two values of one size that are
// *sealed*: that end with their own CRC-32C. So a leaf or a large value also gets a *stamp*, which
// is another kind of checksum, in bytes that no version of this package reads. Its only job is to
// change the block's CRC-32C, and so that of every block above it.

import crc

// How many spare bytes make a stamp as good as a link's checksum.
pub const size = 4

pub fn of(contents: [u8]) -> u64 { crc.crc64(0, contents) }

// Whatever is sealed has this CRC-32C.
const residue: u32 = 0x4867_4bc7

pub fn is_sealed(bytes: [u8]) -> Bool { crc.crc32c(0, bytes) == residue }
