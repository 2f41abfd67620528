// The last part of a reversal. Even when the tree has no new-style page, free blocks can: those
// that were replaced, and those that a killed change wrote, which no count knows of. So this looks
// at every block of the file, and erases them. No new-style page is written while reversing, so a
// block that has been checked stays clean.

import ../device { Device, block_size }
import ../format/page
import ./blocks
import ./header { Header, Stage, first_page }
import ./problem { Problem }

// Checks up to `allowance` more blocks, and returns the stage to save. It does nothing unless the
// file is reversing and its tree has only old-style pages.
pub fn advance(saved: Header, allowance: Size) -> Stage fails Problem {
  // While any new-style page is counted, nothing is erased and the mark stays.
  claim before blocks.write(_, _) { saved.new_pages() == 0 }
  claim if succeeds and saved.new_pages() > 0 { result == saved.stage }

  // It erases nothing but a new-style page that it has read.
  claim before Device.write(at, written) {
    at >= 2 and written == [0; block_size] and is_found_new_style(at)
  }

  claim if succeeds and saved.stage is not :reversing(_) { result == saved.stage }

  // No block is skipped, and the mark goes only at the end of the file.
  claim if succeeds and saved.stage is :reversing(first) {
    match result {
      :reversing(next) => every at in first..next { is_left_clean(at) }
      :old_only => last Device.size returned :blocks(size)
        and every at in first..size { is_left_clean(at) }
      :upgrading => false
    }
  }

  // It keeps to its allowance, and uses all of it unless it reaches the end.
  claim clean.calls.size <= allowance
  claim Device.read.calls.size <= allowance, Device.write.calls.size <= allowance
  claim if succeeds and saved.new_pages() == 0 and saved.stage is :reversing(first) {
    if result is :reversing(next) { next == first + allowance }
  }

  :reversing(start) = saved.stage else return saved.stage
  if saved.new_pages() > 0 { return saved.stage }
  if start < first_page { fail :damaged(start) }
  file_size = blocks.count()
  end = u32(min(start + allowance, file_size))
  for at in start..end { clean(at) }
  if end == file_size { :old_only } else { :reversing(end) }
}

spec fn is_found_new_style(wanted: u32) -> Bool {
  any Device.read(at, block) returned :done { at == wanted and block[0] == 'N' }
}

// The device has shown that this block isn't a new-style page, or has taken a write that erases it.
spec fn is_left_clean(wanted: Int) -> Bool {
  (any Device.read(at, block) returned :done { at == wanted and block[0] != 'N' })
    or any Device.write(at, block) returned :done { at == wanted and block[0] != 'N' }
}

fn clean(at: u32) fails Problem {
  claim if succeeds { is_left_clean(at) }

  if page.is_new_style(blocks.read_unchecked(at)) { blocks.write(at, [0; block_size]) }
}
