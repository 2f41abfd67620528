// What a Store holds, and the rules that every one of its calls is proved to keep.

part of apiece

// An open file. Every call needs the same Device that it was opened on.
pub unique type Store {
  release: Release,
  saved: Header,
  cache: BranchCache = BranchCache(),

  // If so, the disk may have a later header than `saved`, or a power cut may bring one back.
  // `Purpose` says which failures set it.
  last_save_failed: Bool = false,

  // Where the next `check` begins.
  place: Place = pass.beginning,
}
  claim @release is :newer or not @saved.is_marked()

  // Only begin_upgrade lets new-style pages be written.
  claim every pub method except [begin_upgrade] {
    if @saved.stage is :upgrading { old @saved.stage is :upgrading }
  }

  // Nothing else marks the file, so the older release is never locked out by accident.
  claim every pub method except [begin_upgrade] {
    if @saved.is_marked() { old @saved.is_marked() }
  }

  // Only a sweep clears the mark.
  claim every pub method except [sweep] {
    if old @saved.is_marked() { @saved.is_marked() }
  }

  // A new-style page reaches the device only in a call that began while upgrading.
  claim every pub method {
    before Device.write(_, block) {
      if block[0] == 'N' { old @saved.stage is :upgrading }
    }
  }

  // And only once both copies of the header say that the upgrade is used.
  claim every pub method {
    before Device.write(_, block) {
      if block[0] == 'N' { was_used_in_both_copies(old @saved) }
    }
  }

  // A header without the mark reaches it only once the scrub has finished.
  claim every pub method {
    before Device.write(at, block) {
      if at <= 1 and old @saved.is_marked() and not header.has_mark(block) {
        was_scrubbed(old @saved, :old_only)
      }
    }
  }

  // The scrub covers the whole file as the upgrade left it, unless that was unused. Only the scrub
  // itself moves it on, and only another upgrade starts it again.
  claim every pub method {
    before Header.save(next, is_unused) {
      (next.is_marked() and is_still_unused(old @saved))
        or if is_unused {
          next.stage is :upgrading and (old @saved).rules_out_new_pages()
        } else {
          next.stage == old @saved.stage
            or next.stage is :upgrading
            or (old @saved.stage is :upgrading and is_all_unscrubbed(next.stage))
            or was_scrubbed(old @saved, next.stage)
        }
    }
  }

  // A Store goes by a new header only once it's durable.
  claim every pub method {
    if @saved != old @saved {
      (any Header.save(next, is_unused) returned _ { next == @saved and not is_unused })
        or any Header.settle(next) returned _ { next == @saved }
    }
  }

  // After a call succeeds, either copy of the header is enough. An empty batch never reaches the
  // disk, so `change` claims this for the other batches.
  claim every pub method except [get, check, apply] {
    if succeeds { is_durable_in_both_copies(@saved) }
  }

  // A Store writes nothing until it has found its own header on the disk.
  claim every pub method {
    before Device.write(_, _) { was_found_on_disk(old @saved) }
  }

  // And it writes nothing else until both copies hold that header.
  claim every pub method {
    before Device.write(at, block) { is_backed_up(old @saved, at, block) }
  }

  // After a failed save, reading both copies isn't enough. They're synced before any page is
  // written, so that no power cut can bring back a header whose pages have been used again.
  claim every pub method {
    before Device.write(at, _) {
      at <= 1 or not old @last_save_failed or was_settled(old @saved)
    }
  }

// A write that this stage allows, or of a header that neither adds the mark nor clears it.
spec fn keeps_mark(stage: Stage, at: u32, block: Block) -> Bool {
  stage.allows(at, block)
    or (block[0] != 'N' and header.has_mark(block) == (stage is not :old_only))
}

spec fn was_found_on_disk(saved: Header) -> Bool {
  (any Header.is_in_both(sought) returned true { sought == saved })
    or any header.load() returned found { found.header == saved }
}

spec fn was_found_unused(saved: Header) -> Bool {
  (any Header.is_in_both(sought, is_unused) returned true { sought == saved and is_unused })
    or any header.load() returned found { found.header == saved and found.is_unused }
}

// The backup is written only once the primary is durable, so a header that's in both is durable.
spec fn was_in_both_copies(saved: Header) -> Bool {
  (any Header.is_in_both(sought) returned true { sought == saved }) or was_settled(saved)
}

spec fn was_settled(saved: Header) -> Bool {
  any Header.settle(settled) returned _ { settled == saved }
}

// Finding both copies is enough only if they count a new-style page. Otherwise they're synced too.
spec fn was_used_in_both_copies(saved: Header) -> Bool {
  (saved.new_pages() > 0
      and any Header.is_in_both(sought, is_unused) returned true {
        sought == saved and not is_unused
      })
    or any Header.settle(settled, is_unused) returned _ { settled == saved and not is_unused }
}

// Both copies were found or written with this header, and a sync has followed all of that.
spec fn is_durable_in_both_copies(saved: Header) -> Bool {
  (was_in_both_copies(saved)
      or any Header.save(next, is_unused) returned _ { next == saved and not is_unused })
    and (after Device.read(_, _) returned _ { Device.sync returned :done })
    and (after Device.write(_, _) returned _ { Device.sync returned :done })
}

// A launch could go back to this header if the write were cut short, or the write only mends it.
spec fn is_backed_up(saved: Header, at: u32, block: Block) -> Bool {
  was_in_both_copies(saved) or is_mended_by(saved, at, block)
}

spec fn is_mended_by(saved: Header, at: u32, block: Block) -> Bool {
  opaque
  saved.is_written_by(at, block, is_unused: false)
    or (saved.may_be_unused() and saved.is_written_by(at, block, is_unused: true))
}

// Only the Store's claims use the next three. In a part, `stet check` overlooks that and calls them
// unused, unless they're `internal`.

internal spec fn is_all_unscrubbed(stage: Stage) -> Bool {
  last Device.size returned :blocks(size)
    and stage is :reversing(unscrubbed)
    and unscrubbed.first == 2
    and unscrubbed.end == size
}

internal spec fn was_scrubbed(saved: Header, stage: Stage) -> Bool {
  any scrub.advance(given, _) returned reached { given == saved and reached == stage }
}

// This call found the upgrade unused on the disk, and has written no new-style page.
internal spec fn is_still_unused(saved: Header) -> Bool {
  was_found_unused(saved) and every Device.write(_, block) returned _ { block[0] != 'N' }
}
