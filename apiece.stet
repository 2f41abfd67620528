// A record store that moves to a new page format a page at a time, and can reverse course.
// This file has the public calls. The Store type is in store/rules.stet, with the rules that they
// all keep, and store/current.stet has how they read and write the header.

pub module

part store/batch, store/current, store/rules

import ./damage/discard
import ./damage/finding
import ./damage/pass { Place }
import ./device { Block, Device }
import ./file/blocks
import ./file/draft { Draft }
import ./file/header { Header, Loaded, Stage, Unscrubbed }
import ./file/problem
import ./file/scrub
import ./format/rows
import ./tree/convert
import ./tree/lookup { BranchCache }
import ./tree/node { Node }
import ./tree/update { Change }

// Each of these three has its own rules about the mark, and there's no other way to the disk.
claim never uses Device.write except [Header.save, Draft.write_at, scrub.advance]

pub type Problem = problem.Problem

// Some damage that `check` found. Its `loss` says what that has cost.
pub type Finding = finding.Finding
pub type Loss = finding.Loss
pub type KeyRange = finding.KeyRange

pub const max_key_size = rows.max_key_size

// Which release of the app is running. The older has only the old reader, and the newer has both.
pub type Release = older | newer

// Opens the device's file, or makes one in the old format if it's empty. It converts nothing.
pub fn open(release: Release) -> Store fails Problem uses Device {
  claim before Device.write(_, _) {
    last header.load_at_launch returned found
      and (release is :newer or not found.header.is_marked())
  }

  // A Store starts from a header that's durable in both copies.
  claim if succeeds {
    any Header.settle(settled) returned _ { settled == result.saved }
  }

  // It saves only the header that it found, so an unused upgrade stays unused.
  claim before Header.save(next, is_unused) {
    last header.load_at_launch returned found
      and next == found.header
      and is_unused == found.is_unused
  }

  claim if succeeds {
    last header.load_at_launch returned found and found.header == result.saved
  }

  // A header that was understood turns away only the older release, and only if it has the mark.
  claim if last header.load_at_launch returned found {
    (fails :needs_newer_release) == (release is :older and found.header.stage is not :old_only)
  }

  found = header.load_at_launch()
  if not release.may_open(status_of(found.header)) { fail :needs_newer_release }
  found.header.settle(found.is_unused)
  Store { release, saved: found.header }
}

// The durable flags and counts. The counts are of the pages that hold records now.
pub data Status { needs_new_reader: Bool, is_reversing: Bool, old_pages: Size, new_pages: Size }

pub fn Release.may_open(self, file: Status) -> Bool { self is :newer or not file.needs_new_reader }

// Reads a file's status, whether or not it's open. It writes nothing, and any release may call it.
pub fn status() -> Status fails Problem uses Device {
  // The older release is never let into a file that counts a new-style page.
  claim if succeeds and Release.older.may_open(result) { result.new_pages == 0 }

  // It reports the flags and counts that it read, and a power cut can't take those back.
  claim if succeeds {
    last header.load_at_launch returned Loaded { header: found, .. }
      and result.needs_new_reader == (found.stage is not :old_only)
      and result.is_reversing == (found.stage is :reversing(_))
      and result.old_pages == (found.root?.old_pages else 0)
      and result.new_pages == (found.root?.new_pages else 0)
  }

  claim if succeeds {
    after Device.read(_, _) returned _ { Device.sync returned :done }
  }

  claim never uses Device.write

  found = header.load_at_launch()
  blocks.sync()
  status_of(found.header)
}

fn status_of(saved: Header) -> Status {
  Status {
    needs_new_reader: saved.is_marked(),
    is_reversing: saved.stage is :reversing(_),
    old_pages: saved.old_pages(),
    new_pages: saved.new_pages(),
  }
}

// Marks the file as needing the new reader. From then on, even after a relaunch, each page that's
// edited or swept gets the new layout. It also cancels a reversal, or marks a reversed file again.
// So call it at each launch only until the rollout is withdrawn, which the app has to remember.
pub fn Store.begin_upgrade(edit self) fails Problem uses Device {
  // The stage changes only once the mark has been saved and synced.
  claim if @saved.stage != old @saved.stage {
    any Header.settle(settled) returned _ { settled.is_marked() }
  }

  claim if succeeds { @saved == Header { ..old @saved, stage: :upgrading } }

  // The upgrade is unused if the file had no new-style page, and calling this again keeps it so.
  claim before Header.save(next, is_unused) {
    if (old @saved).rules_out_new_pages() or was_found_unused(old @saved) {
      next.rules_out_new_pages(is_unused)
    }
  }

  // It touches no page, so the file's size makes no difference.
  claim before Device.read(at, _) { at <= 1 }
  claim before Device.write(at, _) { at <= 1 }

  if @release is :older { fail :needs_newer_release }
  @prepare_to_write()
  if @saved.stage is :upgrading { return @save_stage(:upgrading) }
  @write_header(
    :mark,
    Header { ..@saved, stage: :upgrading },
    is_unused: @saved.rules_out_new_pages(),
  )
}

// Turns back. From then on, even after a relaunch, each page that's edited or swept gets the old
// layout, and the last sweep clears the mark. If the app has only read since the file was marked,
// that's the first sweep. Once the rollout is withdrawn, call it at each launch in place of
// `begin_upgrade`. Calling it again doesn't set the reversal back.
pub fn Store.begin_reverse(edit self) fails Problem uses Device {
  claim if succeeds { @saved.stage is not :upgrading }
  claim @saved == Header { ..old @saved, stage: @saved.stage }

  // An unused upgrade leaves nothing to convert or scrub, and calling this again keeps it so.
  claim if succeeds and (was_found_unused(old @saved) or (old @saved).rules_out_new_pages()) {
    @saved.rules_out_new_pages()
  }

  // It touches no page, so the file's size makes no difference.
  claim before Device.read(at, _) { at <= 1 }
  claim before Device.write(at, _) { at <= 1 }

  found = @find_header()
  @mend_header(found)
  if @saved.stage is not :upgrading { return @save_stage(@saved.stage) }

  // This asks the device, since a killed change can leave pages past the blocks that we know of.
  end = header.FileSize.of(blocks.count()) else fail :damaged(0)
  first: u32 = if @saved.rules_out_new_pages(found.is_unused) { end } else { header.first_page }
  @save_stage(:reversing(Unscrubbed { first, end }))
}

pub type Progress = more | done

// Does a little of the upgrade or the reversal, for an app that's idle, and saves it. It converts
// at most `allowance` pages. Once a reversal has converted them all, it scrubs that many blocks
// instead, which erases the new-style pages that were left behind in them.
pub fn Store.sweep(edit self, allowance: Size) -> Progress fails Problem uses Device {
  // When a reversal says that it's done, the older release can open the file.
  claim if succeeds and old @saved.stage is :reversing(_) {
    (result is :done) == not @saved.is_marked()
  }

  claim if old @saved.is_marked() and not @saved.is_marked() { @saved.new_pages() == 0 }

  // With nothing to convert or scrub, one sweep clears the mark, and touches no page.
  claim before Device.read(at, _) { at <= 1 or not (old @saved).rules_out_new_pages() }
  claim before Device.write(at, _) { at <= 1 or not (old @saved).rules_out_new_pages() }
  claim if succeeds and allowance > 0 and (old @saved).rules_out_new_pages() {
    result is :done and @saved == Header { ..old @saved, stage: :old_only }
  }

  // It either converts pages or scrubs blocks, and no more of them than its allowance.
  claim if succeeds {
    convert.leaves_read() + scrub.erase_if_new_style.calls.size <= allowance
  }

  // When an upgrade says that it's done, no old-style page is counted.
  claim if succeeds and old @saved.stage is :upgrading {
    (result is :done) == (@saved.old_pages() == 0)
  }

  @prepare_to_write()
  if allowance > 0 and @unconverted_root() is some(root) {
    var draft = @begin_change()
    converted = convert.some_leaves(edit draft, root, allowance)
    @commit(draft, converted)
  } else if allowance == 0 and @saved.skips_scrub() {
    // A scrub that has no blocks left would end the reversal even with no allowance. It's held back
    // so that `sweep(0)` gives the same answer whether or not the upgrade was used.
    @save_stage(@saved.stage)
  } else {
    @save_stage(scrub.advance(@saved, allowance))
  }

  if @saved.stage is :reversing(_) or @unconverted_root() is not none { :more } else { :done }
}

fn Store.unconverted_root(self) -> Node? {
  root = try node.root_of(@saved)
  if convert.is_needed(root, @saved.stage.leaf_kind()) { root } else { none }
}

pub fn Store.get(edit self, key: [u8]) -> List<u8>? fails Problem uses Device {
  @prepare_to_read()
  lookup.get(edit @cache, try node.root_of(@saved), key) catch cause { fail @explain(cause) }
}

// Calls `visit` with each key from `start` on, in order, and its value, for as long as it returns
// true.
pub fn Store.scan<E>(self, start: [u8], visit: fn([u8], [u8]) -> Bool fails E) fails Problem | E
    uses Device {
  @prepare_to_read()
  root = node.root_of(@saved) else return
  _ = lookup.scan(root, start, visit) catch Problem(cause) { fail @explain(cause) }
}

pub fn Store.put(edit self, key: [u8], value: [u8]) fails Problem uses Device {
  @change([Change { key, value }])
}

pub fn Store.remove(edit self, key: [u8]) fails Problem uses Device {
  @change([Change { key, value: none }])
}

// Makes all of a batch's edits, or none of them.
pub fn Store.apply(edit self, batch: Batch) fails Problem uses Device { @change(batch.sorted()) }

fn Store.change(edit self, changes: [Change]) fails Problem {
  claim before Device.write(at, block) { keeps_mark(old @saved.stage, at, block) }
  claim before Device.write(_, _) { was_found_on_disk(old @saved) }
  claim before Device.write(at, block) { is_backed_up(old @saved, at, block) }
  claim before Device.write(at, _) {
    at <= 1 or not old @last_save_failed or was_settled(old @saved)
  }

  claim if succeeds and not changes.is_empty() { is_durable_in_both_copies(@saved) }
  claim before Device.write(_, block) {
    if block[0] == 'N' { was_used_in_both_copies(old @saved) }
  }

  // No edit sets a reversal's scrub back.
  claim @saved.stage == old @saved.stage

  // The tree that's saved is the one that these changes made from the last.
  claim if succeeds and not changes.is_empty() {
    any update.apply(_, before, applied) returned after {
      before == node.root_of(old @saved) and applied == changes and after == node.root_of(@saved)
    }
  }

  if changes.any(change => change.key.size > max_key_size) { fail :key_too_long }
  if changes.is_empty() { return }
  @prepare_to_write()
  var draft = @begin_change()
  root = update.apply(edit draft, node.root_of(@saved), changes)
  @commit(draft, root)
}

pub data Report { findings: List<Finding>, progress: Progress }

// Looks through a little more of the file for damage, and writes nothing. It reads at most
// `allowance` blocks, apart from the header and the pages that lead to where it is. The call after
// `:done` begins a new pass.
pub fn Store.check(edit self, allowance: Size) -> Report fails Problem uses Device {
  claim never uses Device.write
  claim @saved == old @saved

  // The header has two copies, and one page at each level leads to where the pass is.
  claim if succeeds { Device.read.calls.size <= allowance + 2 + @saved.height + 1 }

  // Neither a failed read nor another Store's save is taken for damage, or makes the pass skip any.
  claim if succeeds { blocks.no_read_failed() and was_found_on_disk(@saved) }
  claim if fails { @place == old @place }

  @prepare_to_check()
  walk = pass.advance(@saved, @place, allowance)
  progress: Progress = if walk.place is :finished { :done } else { :more }
  @place = if progress is :done { pass.beginning } else { walk.place }
  Report { findings: walk.findings, progress }
}

// Gives up what a finding names, if that's still damaged, and returns whether it gave up anything.
// It's one atomic edit. The finding may be old, or from an earlier Store on this file.
pub fn Store.discard(edit self, found: Finding) -> Bool fails Problem uses Device {
  claim if succeeds and not result { @saved == old @saved }
  claim if succeeds and result { discard.was_found_again(found) }
  claim if succeeds { blocks.no_read_failed() }

  // The free list costs no record, and no discard sets an upgrade or a reversal back.
  claim if found.loss is :free_list { node.root_of(@saved) == node.root_of(old @saved) }
  claim @saved.stage == old @saved.stage

  @prepare_to_write()

  // A discard that gives up nothing mustn't use the upgrade.
  if @saved.may_be_unused() and not discard.would_give_up(@saved, found) {
    @save_stage(@saved.stage)
    return false
  }

  var draft = @begin_change(avoids_damage: true), root = node.root_of(@saved)
  gave_up = discard.apply(edit draft, edit root, found)
  if gave_up { @commit(draft, root) } else { @save_stage(@saved.stage) }
  gave_up
}
