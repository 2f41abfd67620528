// The disk that a store lives on, seen as one file of equal blocks.

pub module

pub const block_size = 4096

pub type Block = [u8; block_size]

// A provider has to keep two promises.
// - Once `sync` is done, all that `read` would return survives a power cut. That includes writes
//   from before an earlier sync that failed.
// - A write that fails, or loses power before a sync, leaves each byte of its block either as it
//   was or as it was written, and leaves the other blocks alone. If it made the file longer, that
//   growth may be taken back. If its block was lost, it may still be.
pub port Device {
  // The file's size, in blocks.
  size() readonly within forever -> blocks(u32) | failed

  // `lost` says that the block's bytes are gone for good, as with a bad sector, and that it can't
  // be read until it's written again. The store takes that for damage, and may write over it. If
  // another try could succeed, say `failed`.
  read(at: u32, edit into: Block) within forever -> done | past_the_end | lost | failed

  // A write past the end makes the file longer, and any gap reads as zeros.
  write(at: u32, block: Block) keeps within forever -> done | full | failed

  sync() keeps within forever -> done | failed
}
