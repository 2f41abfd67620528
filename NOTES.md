# Notes

## Open questions
- **Does a discarded page count as one that "remains"?** Taken as yes. The mark stays until no block
  of the file holds a new-style page, even a free block or one that a killed write left behind. The
  price is that a reverse sweep reads the whole file once.
- **Who runs the reverse sweep?** The older release can't read the pages, so it has to be a release
  that has the new reader, told by the app that the rollout was withdrawn.
- **What is a record?** Taken as a key and a value, both bytes, kept in key order.
- **What is "being killed"?** Taken to include a power cut, which may lose or tear any write that
  wasn't synced, in any order.

## Rules that must always hold
1. My file is marked as needing the new reader before any new-style page becomes durable.
2. That mark is cleared only when no new-style page remains.
3. My records are identical through any mixture of upgrading, reversing and being killed. An edit
   that returned is kept, and one that was cut short happened wholly or not at all.
4. A release opens my file exactly when it can read it, and doesn't touch a file that it can't.
5. My app never freezes for a conversion. Opening takes the same work for any size of file, and a
   sweep stays within its allowance.
6. Damage is reported, and never handed to me as a record.

## Other rules
- An allowance is counted in pages. An app that has a time budget makes small sweeps until it runs out.
- A new file is in the old format, whichever release makes it.
- An upgrade may begin again during or after a reversal. A finished upgrade can still be reversed.
- An edit that leaves a page under a quarter full merges it with the next, which converts that too.
- The file never shrinks, but its free blocks are used again. Every edit, even a removal, needs a few
  free blocks, and fails with `:disk_full` if it can't get them.
- A sweep that meets a damaged page fails there each time, so that file keeps its mark.
- If one copy of the header is damaged, opening mends it from the other, and so does any call that
  may write. If the first copy is damaged between a power cut and the next launch, the last edit
  before the cut may be lost.
- A file that's neither empty nor a store is refused, and left as it is.
