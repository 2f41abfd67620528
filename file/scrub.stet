// The last part of a reversal. Even when the tree has no new-style page, free blocks can: those
// that were replaced, and those that a killed change wrote, which no count knows of. So this looks
// at every block that the file had when the reversal began, and erases them. No new-style page is
// written while reversing, so a block that has been scrubbed stays so, as does one that's added.

import ../device { Device, block_size }
import ../format/page
import ./blocks
import ./header { Header, Stage, Unscrubbed, first_page }
import ./problem { Problem }

// Scrubs up to `allowance` more blocks, and returns the stage to save. It does nothing unless the
// file is reversing and its tree has only old-style pages.
pub fn advance(saved: Header, allowance: Size) -> Stage fails Problem {
  // While any new-style page is counted, nothing is erased and the mark stays.
  claim before blocks.write(_, _) { saved.new_pages() == 0 }
  claim if succeeds and saved.new_pages() > 0 { result == saved.stage }

  // It erases nothing but a new-style page that it has read, or a block that the device has lost.
  claim before Device.write(at, written) {
    at >= 2
      and written == [0; block_size]
      and (is_found_new_style(at) or Device.read(at) returned :lost)
  }

  claim if succeeds and saved.stage is not :reversing(_) { result == saved.stage }

  // No block is skipped, and the mark goes only at the saved end or the end of the file.
  claim if succeeds and saved.stage is :reversing(before) {
    match result {
      :reversing(next) => every at in before.first..next.first { is_left_scrubbed(at) }
      :old_only => last Device.size returned :blocks(size)
        and every at in before.first..min(before.end else size, size) { is_left_scrubbed(at) }
      :upgrading => false
    }
  }

  // It keeps to its allowance, and uses all of it unless it reaches the end.
  claim erase_if_new_style.calls.size <= allowance
  claim Device.read.calls.size <= allowance, Device.write.calls.size <= allowance
  claim if succeeds and saved.new_pages() == 0 and saved.stage is :reversing(before) {
    if result is :reversing(next) { next.first == before.first + allowance }
  }

  // Once it has an end, the file's growth doesn't move it, and the scrub never goes on past it.
  claim if succeeds and saved.new_pages() == 0 and saved.stage is :reversing(before) {
    if result is :reversing(next) {
      last Device.size returned :blocks(size)
        and next.end is some(next_end)
        and next.first < next_end
        and next_end == min(before.end else size, size)
    }
  }

  :reversing(unscrubbed) = saved.stage else return saved.stage
  if saved.new_pages() > 0 { return saved.stage }
  if unscrubbed.first < first_page { fail :damaged(unscrubbed.first) }

  // A reversal that has no end gets one now. A file that was cut short has less to scrub.
  file_size = blocks.count()
  end = min(unscrubbed.end else file_size, file_size)
  reached = u32(min(unscrubbed.first + allowance, end))
  for at in unscrubbed.first..reached { erase_if_new_style(at) }
  if reached == end { :old_only } else { :reversing(Unscrubbed { first: reached, end }) }
}

spec fn is_found_new_style(wanted: u32) -> Bool {
  any Device.read(at, block) returned :done { at == wanted and block[0] == 'N' }
}

// The device has shown that this block isn't a new-style page, or has taken a write that erases it.
spec fn is_left_scrubbed(wanted: Int) -> Bool {
  (any Device.read(at, block) returned :done { at == wanted and block[0] != 'N' })
    or any Device.write(at, block) returned :done { at == wanted and block[0] != 'N' }
}

fn erase_if_new_style(at: u32) fails Problem {
  claim if succeeds { is_left_scrubbed(at) }

  // A lost block may have been a new-style page. If it's in use, it's as damaged after as before.
  if blocks.read_raw(at) is some(block) and not page.is_new_style(block) { return }
  blocks.write(at, [0; block_size])
}
