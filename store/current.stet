// Keeps a Store's header the same as the one on the disk.

part of apiece

// A change that's killed leaves pages that nothing counts, so before it writes any, neither copy of
// the header may call the upgrade unused. If a call that failed saw to that, it still needs a sync.
fn Store.use_upgrade(self) fails Problem {
  if @saved.may_be_unused() { @saved.settle() }
}

// The disk has another header if a save failed partway but took effect, or if a second Store has
// written. A write that went by ours could then overwrite live pages, or miss a change of the mark.
// This returns whether the disk calls the upgrade unused.
fn Store.mend_header(edit self) -> Bool fails Problem {
  claim @saved == old @saved and @release == old @release and @place == old @place
  claim before Device.write(at, block) { at <= 1 and keeps_mark(old @saved.stage, at, block) }
  claim before Device.write(_, _) { was_found_on_disk(old @saved) }
  claim before Device.write(at, block) { is_backed_up(old @saved, at, block) }
  claim if succeeds { was_found_on_disk(@saved) and was_in_both_copies(@saved) }
  claim if succeeds and old @last_save_failed { was_settled(@saved) }
  claim if succeeds { blocks.no_read_failed() }
  claim if succeeds { result == was_found_unused(@saved) }
  claim if succeeds and @saved.new_pages() > 0 { was_used_in_both_copies(@saved) }

  // What a read shows is known to be durable only if no save has failed.
  if not @last_save_failed {
    if @saved.may_be_unused() and @saved.is_in_both(is_unused: true) { return true }
    if @saved.is_in_both() { return false }
  }

  found = header.load()
  if found.header != @saved { fail :must_reopen }

  // One copy may be damaged, or hold part of a failed save, even if only beneath a write that isn't
  // synced. Unless it's mended now, a torn write could leave no good copy, or supply the rest of
  // the failed one after its blocks have been used again.
  @last_save_failed = true
  found.header.settle(found.is_unused)
  @last_save_failed = false
  found.is_unused
}

// A read only begins with the header after a failed save, so that most lookups read just one block.
fn Store.prepare_to_read(self) fails Problem {
  if @last_save_failed and header.load().header != @saved { fail :must_reopen }
}

// What a read that failed should report. Once another Store has saved, our blocks may have been
// used again, which looks just like damage.
fn Store.explain(self, cause: Problem) -> Problem {
  if cause is not :damaged(_) { return cause }
  found = header.load() catch failure {
    return match failure {
      :disk_failed => :disk_failed
      :needs_newer_release => :must_reopen  // A later release has saved.
      else => cause                         // The header is damaged too.
    }
  }

  if found.header == @saved { cause } else { :must_reopen }
}

fn Store.commit(edit self, take draft: Draft, root: Node?) fails Problem {
  proved require draft.stage == @saved.stage
  claim before Device.write(at, block) { keeps_mark(old @saved.stage, at, block) }

  @cache = BranchCache()
  @save(Header { ..@saved, root: root?.child, height: root?.height else 0, free: draft.finish() })
}

// Even a stage that hasn't changed needs a sync, since a call that failed may have left a copy of
// the header readable but not durable.
fn Store.save_stage(edit self, stage: Stage) fails Problem {
  proved require @release is :newer or stage is :old_only

  if stage == @saved.stage { blocks.sync() } else { @save(Header { ..@saved, stage }) }
}

fn Store.save(edit self, take next: Header) fails Problem {
  proved require @release is :newer or not next.is_marked()

  @last_save_failed = true
  next.save() catch cause { fail problem.when_saving(cause) }
  @last_save_failed = false
  @saved = next
}
