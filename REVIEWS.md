# Reviews

## 2027-01-08, at 1584775

### What I tried
- 1,200 random histories of 150 steps against a Map, from a program that imports the package. They
  mixed batches, sweeps and turns of the rollout with kills, failed and torn writes, power cuts, a
  full disk, damage and files cut short. Keys were empty, 512 bytes, or prefixes of each other, and
  values were at each size limit. No record was wrong, each finding had just the lost keys, no
  unmarked file had a new-style page, and each final reversal kept to its bound.
- A batch of 3 million unsorted puts with repeated keys, and a 1 GB value. One sweep withdrew that
  file's unused upgrade. Loading it, checking it and a whole rollout by `sweep(1)` took 5 seconds.
- Two Stores on one file, values that hold their own checksum, an allowance of 0, and the gaps below.

### Bugs
"The messages" are msg/00000000 to msg/00001999, with 100-byte values, saved in one batch.

**1. A Store that's out of date can read a value that was never saved, or overwrite a newer one.**
It takes values that end with their own CRC-32C. Below, `sealed(text)` is the text and then
`crc.crc32c(0, text)` as four little-endian bytes. Each case starts with an empty, sound disk, and no
calls overlap.
- Store A puts balance = `sealed("100")`. Store B is opened, and puts `sealed("120")`. After
  `fail_once_after(4)`, B's put of `sealed("999")` fails with `:disk_failed`. A gets balance.
  - Right: `sealed("100")` or `:must_reopen`. README.md says that such a Store's reads "give the
    older records while they can, and then fail with `:must_reopen`".
  - Seen: `sealed("999")`, which was never saved. B and a fresh launch both give `sealed("120")`.
- A puts `sealed("100")` and `sealed("110")`. B is opened, and puts `sealed("120")` and
  `sealed("130")`. A puts `sealed("111")`.
  - Right: `:must_reopen`, as with plain values. README.md says "If another Store has saved since
    this one did, this one's edits fail with `:must_reopen`".
  - Seen: the put succeeds, and replaces B's value with no warning.

README.md's limit on such values, which the owner accepted, is only about a device that breaks its
promise.

**2. `check(0)` can give a finding.** This is minor, since the finding is true. Save the messages,
damage byte 99 of the top page, and call `check(0)`.
- Right: no finding. NOTES.md says "`check(0)` gives no finding".
- Seen: a `:range` of every key, and `:done`. It's the same for a file of one 40,000-byte value, if
  its page is damaged after a `check(2)`.

### For the owner to decide
1. **Damage to one header after a failed save can cost every record, in a file that still opens.**
   README.md warns only of an undone call or a file that won't open. Save the first 100 messages, and
   put new values under msg/00000005 three times, each of which fails: after `fail_once_after(9)`;
   after `damage(0, 3000)` and `fail_once_after(6)`; and after `kill_after(2)`. Then cut the power.
   For 25 of the seeds 0 to 399, such as 41, the file opens, a scan fails with `:damaged`, and a check
   says that every key is lost. It takes five faults. Is that within the accepted limit?
2. **An app that turns the rollout twice at each launch may never finish reversing.** It calls
   `begin_upgrade` at launch, and `begin_reverse` once it hears of the withdrawal. With the messages,
   one edit during the upgrade, and five calls of `sweep(8)` a launch, the older release was still
   locked out after 200 launches, with no new-style page counted. Rule 8 allows this, but both calls
   say that they're "safe to call at every launch". Should the app be told to remember a withdrawal?
3. **One damaged byte in the top page loses every record.** After its discard, none of the 2,000
   messages was left, though all 59 of their pages were intact. README.md gives this limit, and its
   `recover` makes that discard without asking.
4. **A reversal can need far more room than the file has.** 20,000 empty records whose 512-byte keys
   share 506 bytes took 84 blocks in the new format, and 3,364 once reversed. Nothing tells an app how
   much room it will need.

The owner has accepted these limits before, and they still apply:
- On a full disk, removing a 5 MB value fails with `:disk_full`, and so does a reversal's `sweep(1)`,
  which keeps the older release out.
- A put that's killed while it writes the second header, and then damage to the first, leaves a file
  that won't open.
- A device that brings back an old page of sealed values gives the old value, and a check finds nothing.
