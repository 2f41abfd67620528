// The last part of a reversal. Even when the tree has no new-style page, free blocks can: those
// that were replaced, and those that a killed change wrote, which no count knows of. So this looks
// at every block of the file, and erases them. No new-style page is written while reversing, so a
// block that has been checked stays clean.

import ../device { block_size }
import ../format/page
import ./blocks
import ./header { Header, Stage }
import ./problem { Problem }

// Checks up to `allowance` more blocks, and returns the stage to save. It does nothing unless the
// file is reversing and its tree has only old-style pages.
pub fn advance(saved: Header, allowance: Size) -> Stage fails Problem {
  // While any new-style page is counted, nothing is erased and the mark stays.
  claim before blocks.write(_, _) { saved.new_pages() == 0 }
  claim if succeeds and saved.new_pages() > 0 { result == saved.stage }

  // No block is skipped, and the mark goes only at the end of the file.
  claim if succeeds and saved.stage is :reversing(first) {
    match result {
      :reversing(next) => every at in first..next { clean(at) returned _ }
      :old_only => last blocks.count returned size
        and every at in first..size { clean(at) returned _ }
      :upgrading => false
    }
  }

  :reversing(start) = saved.stage else return saved.stage
  if saved.new_pages() > 0 { return saved.stage }
  file_size = blocks.count()
  end = u32(min(start + allowance, file_size))
  for at in start..end { clean(at) }
  if end == file_size { :old_only } else { :reversing(end) }
}

fn clean(at: u32) fails Problem {
  if page.is_new_style(blocks.read_unchecked(at)) { blocks.write(at, [0; block_size]) }
}
