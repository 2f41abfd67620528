// Keeps a Store's header the same as the one on the disk. The disk has another if a save failed
// partway but took effect, or if a second Store has written. A call that went by ours could then
// overwrite live pages, miss a change of the mark, or take a block that's been used again for
// damage.

part of apiece

// Loads the header, and fails unless it's this Store's. Its callers differ in when they look, and
// in what they report if a later release has saved a flag that this one doesn't know:
//
//   prepare_to_write   unless both copies plainly hold ours   :needs_newer_release
//   prepare_to_read    after a failed save                    :needs_newer_release
//   prepare_to_check   always                                 :must_reopen
//   explain            after a read has met damage            :must_reopen
fn Store.load_own_header(self) -> Loaded fails Problem {
  found = header.load()
  if found.header != @saved { fail :must_reopen }
  found
}

// Most lookups read just one block, since they don't begin with the header.
fn Store.prepare_to_read(self) fails Problem {
  if @last_save_failed { _ = @load_own_header() }
}

fn Store.prepare_to_check(self) fails Problem {
  _ = @load_own_header() catch :needs_newer_release { fail :must_reopen }
}

// What a read that failed should report. Its damage is real only if no other Store has saved.
fn Store.explain(self, cause: Problem) -> Problem {
  if cause is not :damaged(_) { return cause }
  _ = @load_own_header() catch failure {
    return match failure {
      :disk_failed => :disk_failed
      :must_reopen | :needs_newer_release => :must_reopen
      else => cause  // The header is damaged too.
    }
  }

  cause
}

// Each call that may write begins by finding its header, and mending that if it needs it.
fn Store.prepare_to_write(edit self) fails Problem {
  claim @saved == old @saved and @release == old @release and @place == old @place
  claim before Device.write(at, block) { at <= 1 and keeps_mark(old @saved.stage, at, block) }
  claim before Device.write(_, _) { was_found_on_disk(old @saved) }
  claim before Device.write(at, block) { is_backed_up(old @saved, at, block) }
  claim if succeeds { was_found_on_disk(@saved) and was_in_both_copies(@saved) }
  claim if succeeds and old @last_save_failed { was_settled(@saved) }
  claim if succeeds { blocks.no_read_failed() }
  claim if succeeds and @saved.new_pages() > 0 { was_used_in_both_copies(@saved) }

  @mend_header(@find_header())
}

// How the disk holds a Store's header.
type Sighting { is_unused: Bool, is_durable_in_both: Bool }

fn Store.find_header(self) -> Sighting fails Problem {
  claim if succeeds { result.is_unused == was_found_unused(@saved) }

  // What a read shows is known to be durable only if no save has failed.
  if not @last_save_failed {
    is_unused = @saved.may_be_unused() and @saved.is_in_both(is_unused: true)
    if is_unused or @saved.is_in_both() { return Sighting { is_unused, is_durable_in_both: true } }
  }

  Sighting { is_unused: @load_own_header().is_unused, is_durable_in_both: false }
}

// One copy may be damaged, or hold part of a failed save, even if only beneath a write that isn't
// synced. Unless it's mended now, a torn write could leave no good copy, or supply the rest of the
// failed one after its blocks have been used again.
fn Store.mend_header(edit self, found: Sighting) fails Problem {
  proved require if found.is_unused { @saved.stage is :upgrading }

  if not found.is_durable_in_both { @write_header(:mend, @saved, found.is_unused) }
}

// A change that's killed leaves pages that nothing counts, so before it writes any, neither copy of
// the header may call the upgrade unused. If a call that failed saw to that, it still needs a sync.
fn Store.begin_change(edit self, avoids_damage: Bool = false) -> Draft fails Problem {
  if @saved.may_be_unused() { @write_header(:first_use, @saved) }
  Draft(@saved, avoids_damage)
}

fn Store.commit(edit self, take draft: Draft, root: Node?) fails Problem {
  proved require draft.stage == @saved.stage
  claim before Device.write(at, block) { keeps_mark(old @saved.stage, at, block) }

  @cache = BranchCache()
  next = Header { ..@saved, root: root?.child, height: root?.height else 0, free: draft.finish() }
  @write_header(:save, next)
}

// Even a stage that hasn't changed needs a sync, since a call that failed may have left a copy of
// the header readable but not durable.
fn Store.save_stage(edit self, stage: Stage) fails Problem {
  proved require @release is :newer or stage is :old_only

  if stage == @saved.stage {
    blocks.sync()
  } else {
    @write_header(:save, Header { ..@saved, stage })
  }
}

// Why a Store writes the header. `mark` is for begin_upgrade, and `save` for every other new
// header.
//
// A failure `is_noted` if it might leave a header that leads to other pages than ours, which a
// power cut could bring back. A failed save might, and a failed mend might not have erased one.
// `mark` and `first_use` come after a mend, and their headers have just our pages.
//
// A caller takes :disk_full to mean that nothing changed. So if the header `is_new` to the Store,
// and may have taken effect, a full disk is reported as :disk_failed.
table Purpose | is_noted: Bool | is_new: Bool {
  save        | true           | true
  mark        | false          | true
  mend        | true           | false
  first_use   | false          | false
}

// Makes a header durable in both copies, and then goes by it. This is a Store's only way to do so.
fn Store.write_header(edit self, purpose: Purpose, take next: Header, is_unused: Bool = false)
    fails Problem {
  proved require @release is :newer or not next.is_marked()
  proved require if is_unused { next.stage is :upgrading }

  if purpose.is_noted { @last_save_failed = true }
  {
    // Saves are frequent, so they don't first read the copies to see whether they hold it already.
    if purpose is :save { next.save(is_unused) } else { next.settle(is_unused) }
  } catch :disk_full {
    fail if purpose.is_new { Problem.disk_failed } else { :disk_full }
  }

  @last_save_failed = false
  @saved = next
}
