# Reviews

## 2027-01-08, at 1584775

### What I tried
- 1,200 random histories of 150 steps against a Map, from a program that imports the package. They
  mixed batches, sweeps and turns of the rollout with kills, failed and torn writes, power cuts, a
  full disk, damage and files cut short. Keys were empty, 512 bytes, or prefixes of each other, and
  values were at each size limit. No record was wrong, each finding had just the lost keys, no
  unmarked file had a new-style page, and each final reversal kept to its bound.
- A batch of 3 million unsorted puts with repeated keys, and a 1 GB value. One sweep withdrew that
  file's unused upgrade. Loading it, checking it and a whole rollout by `sweep(1)` took 5 seconds.
- Two Stores on one file, values that hold their own checksum, an allowance of 0, and the gaps below.

### Bugs
"The messages" are msg/00000000 to msg/00001999, with 100-byte values, saved in one batch.

**1. A Store that's out of date can read a value that was never saved, or overwrite a newer one.**
It takes values that end with their own CRC-32C. Below, `sealed(text)` is the text and then
`crc.crc32c(0, text)` as four little-endian bytes. Each case starts with an empty, sound disk, and no
calls overlap.
- Store A puts balance = `sealed("100")`. Store B is opened, and puts `sealed("120")`. After
  `fail_once_after(4)`, B's put of `sealed("999")` fails with `:disk_failed`. A gets balance.
  - Right: `sealed("100")` or `:must_reopen`. README.md says that such a Store's reads "give the
    older records while they can, and then fail with `:must_reopen`".
  - Seen: `sealed("999")`, which was never saved. B and a fresh launch both give `sealed("120")`.
- A puts `sealed("100")` and `sealed("110")`. B is opened, and puts `sealed("120")` and
  `sealed("130")`. A puts `sealed("111")`.
  - Right: `:must_reopen`, as with plain values. README.md says "If another Store has saved since
    this one did, this one's edits fail with `:must_reopen`".
  - Seen: the put succeeds, and replaces B's value with no warning.

README.md's limit on such values, which the owner accepted, is only about a device that breaks its
promise.

**2. `check(0)` can give a finding.** This is minor, since the finding is true. Save the messages,
damage byte 99 of the top page, and call `check(0)`.
- Right: no finding. NOTES.md says "`check(0)` gives no finding".
- Seen: a `:range` of every key, and `:done`. It's the same for a file of one 40,000-byte value, if
  its page is damaged after a `check(2)`.

### For the owner to decide
1. **Damage to one header after a failed save can cost every record, in a file that still opens.**
   README.md warns only of an undone call or a file that won't open. Save the first 100 messages, and
   put new values under msg/00000005 three times, each of which fails: after `fail_once_after(9)`;
   after `damage(0, 3000)` and `fail_once_after(6)`; and after `kill_after(2)`. Then cut the power.
   For 25 of the seeds 0 to 399, such as 41, the file opens, a scan fails with `:damaged`, and a check
   says that every key is lost. It takes five faults. Is that within the accepted limit?
2. **An app that turns the rollout twice at each launch may never finish reversing.** It calls
   `begin_upgrade` at launch, and `begin_reverse` once it hears of the withdrawal. With the messages,
   one edit during the upgrade, and five calls of `sweep(8)` a launch, the older release was still
   locked out after 200 launches, with no new-style page counted. Rule 8 allows this, but both calls
   say that they're "safe to call at every launch". Should the app be told to remember a withdrawal?
3. **One damaged byte in the top page loses every record.** After its discard, none of the 2,000
   messages was left, though all 59 of their pages were intact. README.md gives this limit, and its
   `recover` makes that discard without asking.
4. **A reversal can need far more room than the file has.** 20,000 empty records whose 512-byte keys
   share 506 bytes took 84 blocks in the new format, and 3,364 once reversed. Nothing tells an app how
   much room it will need.

The owner has accepted these limits before, and they still apply:
- On a full disk, removing a 5 MB value fails with `:disk_full`, and so does a reversal's `sweep(1)`,
  which keeps the older release out.
- A put that's killed while it writes the second header, and then damage to the first, leaves a file
  that won't open.
- A device that brings back an old page of sealed values gives the old value, and a check finds nothing.

## 2027-01-08, again, at 5d096bf

The code is the same as in the review above, so its bugs are still open. This one looked elsewhere.

### What I tried
- 6,000 random histories of 120 steps with two Stores on one disk, through failed and torn writes,
  kills, power cuts and damaged headers. Three quarters mixed this version of the package with earlier
  ones (605acde, 4b3cef9, eee99ab). No record was wrong, no block leaked, and the mark was never late
  or cleared early. I damaged no header straight after a save by eee99ab, whose fault there is known.
- 600 histories in trees up to four pages deep, with damage, edits, sweeps and old findings in the
  middle of passes. A separate reader of the raw blocks saw no missed damage, no false finding, and
  no key dropped outside its finding.
- A Device on a real file, whose process was killed 300 times in 87,000 batches. None that had
  returned was lost.
- Eight workloads of 1.2 million edits and 60 rollouts each, such as queues in either direction. The
  file grew only when the records did.
- A file replaced or cut short while open, a store kept as a value in itself, a scan that edits another
  Store or fails, extreme seeds and allowances, and README.md's examples in a new program.

### Bugs
"The messages" are as above.

**1. `open` overwrites the start of a file that isn't a store, if a store begins at its second block.**
It's rare, but it loses data. Make a ustar archive of a 3,000-byte notes.txt and then the messages'
file, which puts that at byte 4,096. Pad it to whole blocks, give it to a Device, and call
`open(:older)`.
- Right: `:not_a_store`, and no write, as happens with a 2,000-byte notes.txt. NOTES.md says "A file
  that's neither empty nor a store is refused, and left as it is".
- Seen: `status` reports 59 old pages, and `open` succeeds and overwrites block 0. notes.txt is gone,
  and the archive can't be listed. `get` then fails with `:damaged`, and a check says that every key is
  lost, though the store inside is intact.

NOTES.md also has `open` mend one damaged copy of the header, and the two rules meet here.

**2. A nearly empty new-style page isn't merged if its keys are long.** This is minor, since it only
costs room. Begin an upgrade, and save 3,000 empty values in one batch, each under 506 p's and then a
number from 000000 to 002999. In a second batch, remove those from 000002 to 000297.
- Right: the first page is merged with the second. NOTES.md says "An edit that leaves a page under a
  quarter full merges it with the next one in its branch".
- Seen: it stays, with two records in 536 bytes. Leaving two records in each page, a batch at a time,
  leaves all 11 pages, for 22 records that fit in one.

### For the owner to decide
1. **One block that can never be read has no way out.** A real disk often reports a bad sector as a
   failed read, and device.stet allows that. The store always takes it for a passing fault, as the
   ticket on damage asked. With the messages, and a Device that fails each read of one block until
   that block is written:
   - If it's either copy of the header, `open` fails with `:disk_failed`. So no record can be read,
     though the other copy and every page are intact.
   - If it's a free block, the older release can stay locked out. Begin an upgrade, put 40,000 bytes
     under photo, remove it, begin a reversal, and make block 65 unreadable. The ninth `sweep(8)` and
     the next 100 all failed, with no new-style page counted, and a pass found nothing.
   - If it's a page, each `check` fails there, so there's no finding to discard.

   A Device could return zeros for such a block, so that it counts as damage. Should device.stet say so?
2. **A put that fails with `:disk_full` keeps all the room that it took.** With the messages in 62
   blocks and a capacity of 1,000, a failed put of 5 MB leaves a file of 1,000 blocks. The store can use
   them again, but the file never shrinks, so the phone stays full for every other app.
3. **A scan can't stop before it has read the next value.** Scan the messages from msg/, and stop at the
   first key without that prefix. If that's a 50 MB photo, the scan reads its 12,000 blocks too. If the
   photo is damaged, the scan fails with `:damaged` after all 2,000 messages, and the app can't tell
   from that whether it has them all.
4. **A file that's cut to nothing opens as a new, empty store,** with no warning. One that's cut to a
   block or more reports damage. An app that must tell a first launch from a lost file has to keep its
   own record. Should README.md say so?

## What became of these
The owner had five of them fixed: the records lost after failed saves, sealed values, blocks that can't
be read, the archive, and the advice on launches. The rest are accepted as they are, and NOTES.md now
describes `check(0)` and merging as they work.
