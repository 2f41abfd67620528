# Notes

## Open questions
None.

## Rules that must always hold
1. My file is marked as needing the new reader before any new-style page becomes durable, and the mark
   is cleared only when no such page remains. A discarded page counts, even in a free block or one
   that a killed write left behind.
2. My records are identical through any mixture of upgrading, reversing and being killed. An edit
   that returned is kept, and one that was cut short happened wholly or not at all. Being killed
   includes a power cut, which may lose or tear any write that wasn't synced, in any order.
3. A release opens my file exactly when it can read it, and doesn't touch a file that it can't. A file
   without the mark is in the format that the older release reads.
4. My app never freezes for a conversion. Opening takes the same work for any size of file, and a
   sweep or a check stays within its allowance.
5. A reversal that I keep sweeping ends. If it begins with N new-style pages in B blocks, and my
   allowance A is 1 or more, it's done within (N + B) / A + 2 successful sweeps, whatever I edit.
   Only a new upgrade restarts that count.
6. If I've only read since my file was marked, one sweep ends its reversal, and the older release then
   reads every one of my records. Marking that file and withdrawing the mark take the same work for any
   size of file. That leaves out files that an earlier version of the package marked.
7. Failed calls, power cuts and a damaged header never leave me a file that opens without its records,
   if I use one Store at a time. Once an edit, a discard, a sweep, `begin_upgrade` or `begin_reverse`
   has succeeded, a power cut and then damage to either one copy of the header changes no record, flag
   or count.
8. Damage is reported, and never handed to me as a record. One lost block costs me no more than damage
   to that block would, and an ordinary failed read never costs a record.
9. A pass of `check` finds all damage to records that was there from its start to its end, and gives no
   false finding, whatever I edit, sweep or discard meanwhile.
10. Nothing is discarded unless I ask, and then only records whose keys the finding told me of.
    Checking, discarding, and replacing or removing a damaged value never cost me another record that
    a fresh launch could read, or bring back an old one, then or later, even if I'm killed.
11. Once I've discarded the damage, a reversal ends with no new-style page in any block, and the older
    release opens my file.
12. A value that ends with its own checksum never makes a Store give me what wasn't saved, or overwrite
    a change that it hasn't seen. README.md gives the limits.

## Other rules

### Edits and sweeps
- A record is a key and a value, both bytes, kept in key order.
- A new file is in the old format, whichever release makes it.
- An allowance counts the pages read. Reversing one page of 512-byte keys with a shared prefix can
  write about 60.
- An edit merges a page with the next one in its branch, which converts that too, if what's left would
  fill under a quarter of an old-style page. That counts each key in full, so a nearly empty new-style
  page whose keys share a long prefix may stay. Neighbors that one edit changes are measured together.
- A discard, a sweep, `begin_upgrade` or `begin_reverse` with nothing to save still syncs once. An
  empty batch isn't an edit, and doesn't touch the disk.

### The rollout
- The newer release runs the reversal, and can reverse an upgrade that has finished.
- An empty batch, a key that's too long, a sweep with nothing to convert and a discard with nothing to
  give up leave an upgrade unused. So does a discard that has no room for even old-style pages.
- An upgrade that begins again during a reversal is unused only if the one being reversed was.
- `sweep(0)` doesn't end an unused upgrade's reversal, unless the file was only a header when that began.
- A reversal that an earlier version of the package began has no saved size. Its B is the file's size
  at the first sweep that finds no page left to convert.
- A reversal knows a discarded new-style page by its first byte. So it also erases a block in use
  that damage has given that byte. Reading it reports damage, before and after. It doesn't go back
  for a block that gets that byte after it was scrubbed, which does the older release no harm.

### The header
- If one copy of the header is damaged, opening mends it from the other, and so does any call that
  may write. That damage isn't a finding.
- A file with no good copy of the header is left as it is, and a check fails on it as `open` would. If
  either copy is lost, that's with `:damaged`. A file that's neither empty nor a store fails with
  `:not_a_store`.
- A Store notes a failure to mend the header, or to save it at the end of an edit, a discard, a sweep
  or `begin_reverse`. Its next call that may write then syncs once more. It doesn't note a failure to
  save the mark in `begin_upgrade`, or to save that an upgrade is used.
- Once a later release has saved a flag that this one doesn't know, an open Store's calls that may
  write fail with `:needs_newer_release`. Any check by a Store that's out of date, in that way or
  another, fails with `:must_reopen`, even if there's nothing to find.

### Checks and discards
- A damaged new-style page keeps the older release out until it's discarded.
- A damaged page's range grows when the keys next to it are removed or discarded. An earlier finding
  of that page still discards it, since it holds the same records, and a pass may give it again.
- An old finding also discards new damage that a pass would report in the same words: the same range,
  the same key, or the free list.
- If a page that leads to a finding has since been damaged, its discard gives up nothing, and doesn't
  fail. The next pass gives that page's range.
- A discard merges no pages. Like a removal, it may fail with `:disk_full`. If the list of free blocks
  is damaged, another finding's discard grows the file, and leaves that damage for its own finding.
- Discarding the list of free blocks keeps the part before the damage.
- A pass skips the rest of a value that's replaced while it's there. So it does with the list of free
  blocks, if an edit adds a block to that list or takes one off. The next pass looks at them.
- A pass also checks the records that are put ahead of it, so it ends only if it outpaces them.
- `check(0)` still reads the pages that lead to where the pass is. If one is damaged, it gives that
  finding, and may end the pass.
