// Repairs what the evidence supports, and leaves the rest as it is.
import io
import ./auditing
import ./container { Caption }
import ./drafts
import ./editing
import ./evidence { Observation }
import ./findings { quote }
import ./listing
import ./master
import ./names { Name }
import ./obstacles { Obstacle }
import ./rebuilding
import ./record { Record }
import ./records
import ./replacing { NoGoodCopy, Target }
import ./report { Outcome }
import ./spares { Copies }
import ./stamps { Stamp }
import ./turns

// A master as it was found under the lock. `sources` has its file, unless that's missing.
type Examined { was: Stamp?, sources: List<io.File>, seen: Observation }

// `listed` also counts the masters that couldn't be checked.
type Totals { listed: Int = 0, checked: Int = 0, sound: Int = 0, repaired: Int = 0 }

pub fn repair(collection: io.Folder, spare_folders: [io.Folder], chosen: [Name]) -> Outcome {
  // It doesn't pass without looking at a master.
  claim if succeeds and result == :fine { auditing.mismatches called }

  var totals = Totals {}
  outcome = listing.for_each_master(collection, chosen, name => {
    check_and_repair(collection, spare_folders, name, is_named: not chosen.is_empty(), edit totals)
  })

  repaired = totals.repaired.with_commas()
  turns.print("{report.totals(totals.checked, totals.sound)}, {repaired} repaired")
  if totals.listed > 0 { outcome } else { report.no_masters() }
}

fn check_and_repair(
  collection: io.Folder,
  spare_folders: [io.Folder],
  name: Name,
  is_named: Bool,
  edit totals: Totals,
) -> Outcome {
  totals.listed += 1
  drafts.remove_abandoned(collection, name)

  // Most masters are sound, and this first look doesn't keep edits waiting.
  is_sound = auditing.mismatches(collection, name).is_empty() catch e {
    // With neither a file nor a record it may have been retired, so it has to be asked for.
    if not (e.reason is :missing and is_named and spares.may_have(spare_folders, name)) { fail e }
    false
  }

  totals.checked += 1
  if is_sound {
    records.sync_with_master(collection, name)
    totals.sound += 1
    return :fine
  }

  copies = spares.find(spare_folders, name)
  is_repaired = repair_master(collection, name, is_named, copies) catch Obstacle(obstacle) {
    report.line(name, "not repaired: {obstacle.message()}")
    return :needs_attention
  }

  if is_repaired { totals.repaired += 1 } else { totals.sound += 1 }
  :fine
}

spec fn has_just_seen(seen: Observation, expected: Record) -> Bool {
  last master.observe(_, picture) returned latest and picture == expected.picture and latest == seen
}

spec fn is_own(expected: Record, name: Name) -> Bool {
  records.load(name: name) returned :valid(expected)
    or rebuild_record returned expected
    or mend returned expected
}

// Returns false if there was nothing to do, as when another repair got there first.
fn repair_master(collection: io.Folder, name: Name, is_named: Bool, take copies: Copies) -> Bool {
  // Each decision rests on the latest look at the file, by the checksums of the record in hand.
  claim before mend(_, _, expected, found, _) { has_just_seen(found.seen, expected) }
  claim before complete_edit(_, _, expected, found) { has_just_seen(found.seen, expected) }

  // That record is the master's own, or one that this repair has just saved for it.
  claim before mend(_, _, expected, _, _) { is_own(expected, name) }
  claim before complete_edit(_, _, expected, _) { is_own(expected, name) }
  claim records.load.calls.size <= 1

  // A valid record is never rebuilt, so no spare's caption takes the place of its own.
  claim before rebuild_record(_, _, _) {
    any records.load(_, asked) returned stored { asked == name and stored is not :valid(_) }
  }

  // It never starts an edit. A record that it saves with an intention is the one that it loaded.
  claim before records.save(_, _, next) {
    next.intended is none or records.load(name: name) returned :valid(next)
  }

  // No other code of a repair carries out an edit.
  claim never uses editing.carry_out except [complete_edit]

  _lock = turns.lock(collection)
  (expected, is_rebuilt) = load_or_rebuild(collection, name, is_named, copies)
  found = examine(collection, name, expected)
  report.lines(name, findings.describe(expected, found.seen))

  verdict = evidence.judge(expected, found.seen)
  if verdict.is_sound() and not is_rebuilt { return false }

  // An edit that was only interrupted is completed without a look at the spares.
  needs_mending = verdict.is_damaged or verdict.outside_caption is not none
  in_spares = if needs_mending or is_rebuilt {
    copies.captions(expected.picture.header, may_skip: true)
  } else {
    []
  }

  settled = if needs_mending {
    mend_and_complete(collection, name, expected, found, copies)
  } else {
    complete_edit(collection, name, expected, found)
    expected
  }

  report_final_caption(name, settled, in_spares)
  true
}

// Returns the master's record, and whether it had to be made again.
fn load_or_rebuild(
  collection: io.Folder,
  name: Name,
  is_named: Bool,
  copies: Copies,
) -> (Record, Bool) {
  finding = match take records.load(collection, name) {
    :valid(saved) => return (saved, false)
    // It has been retired since it was listed.
    :absent if not is_named and not collection.exists(name) => fail collection.error(name, :missing)
    :absent => findings.no_record
    :decayed => findings.decayed_record
  }

  report.line(name, finding)
  (rebuild_record(collection, name, copies), true)
}

fn rebuild_record(collection: io.Folder, name: Name, copies: Copies) -> Record {
  claim before records.save(_, _, next) { rebuilding.rebuild returned next }
  claim if succeeds { records.save(name: name, next: result) returned _ }

  file = master.open_if_present(collection, name)
  rebuilt = rebuilding.rebuild(file, copies)
  records.save(collection, name, rebuilt, permissions_from: copies.folders)
  report.line(name, "repaired: made a new record with the caption {quote(rebuilt.caption)}")
  rebuilt
}

fn examine(collection: io.Folder, name: Name, expected: Record) -> Examined {
  was = stamps.of_master(collection, name)
  file = master.open_if_present(collection, name)
  seen = master.observe(file, expected.picture)
  Examined { was, sources: if take file is some(present) { [present] } else { [] }, seen }
}

// `settled` is the record that the repair ended with, before it completed any edit in that.
fn report_final_caption(name: Name, settled: Record, in_spares: [Caption]) {
  if settled.intended is some(intended) {
    report.line(name, "repaired: completed the edit to {quote(intended)}")
  }

  kept = settled.intended else settled.caption
  if evidence.highest_revision(in_spares) is some(highest) and highest.revision > kept.revision {
    report.line(name, "kept its own caption, though a spare has {quote(highest)}")
  }
}

// An edit that outlasts the mending is completed only after a new look at the file. Returns the
// record that `mend` saved.
fn mend_and_complete(
  collection: io.Folder,
  name: Name,
  expected: Record,
  take found: Examined,
  take copies: Copies,
) -> Record {
  mended = mend(collection, name, expected, found, copies)
  if mended.intended is not none {
    complete_edit(collection, name, mended, examine(collection, name, mended))
  }

  mended
}

// Whether this is the file's caption or the record's, and the other isn't newer. An intention
// doesn't count, and the file's own caption only gives way to a higher revision.
spec fn is_newest(caption: Caption, expected: Record, seen: Observation) -> Bool {
  (caption == seen.caption or caption == expected.caption)
    and caption.revision >= expected.caption.revision
    and if seen.caption is some(own) { caption == own or caption.revision > own.revision }
}

// Deals with damage and with an outside caption. Returns the master's new record.
fn mend(
  collection: io.Folder,
  name: Name,
  expected: Record,
  take found: Examined,
  take copies: Copies,
) -> Record {
  // The file gets the collection's newest caption, under the record that goes with it.
  claim before replacing.replace_master(_, _, next, caption) {
    next.picture == expected.picture
      and is_newest(caption, expected, (old found).seen)
      and next == evidence.mended_record(expected, (old found).seen, caption)
  }

  // The record alone is saved only if the file is sound, and has the newest caption already.
  claim before records.save(_, _, next) {
    seen = (old found).seen
    replacing.write_master returned _
      or (seen.faults.is_empty()
        and seen.caption is some(own)
        and is_newest(own, expected, seen)
        and next == evidence.mended_record(expected, seen, own))
  }

  // If it stops before the file is replaced, it hasn't turned that file into an outside change.
  claim before records.save(_, _, next) {
    evidence.judge(next, (old found).seen).outside_caption is none
      or evidence.judge(expected, (old found).seen).outside_caption is not none
  }

  claim records.save.calls.size <= 1
  claim if succeeds { records.save(name: name, next: result) returned _ }

  // A file that may be another picture is left alone, and so is its record.
  claim if not evidence.may_overwrite(expected.picture, (old found).seen) {
    fails and records.save never called and replacing.replace_master never called
  }

  Examined { was, sources: own_file, seen } = take found
  match evidence.recognize(expected.picture, seen) {
    :other_picture => fail Obstacle.other_picture
    :unrecognized => fail Obstacle.unrecognized
    :nothing | :recorded_picture => {}
  }

  kept = evidence.newest_caption(seen.caption, expected.caption)
  next = evidence.mended_record(expected, seen, kept)
  if seen.faults.is_empty() and seen.caption == kept {
    records.save(collection, name, next)
    report.line(name, "repaired: accepted the caption {quote(kept)}")
  } else {
    var sources = own_file
    sources.append(take copies.files)
    target = Target { top: collection, name, was, permissions_from: copies.folders }
    replacing.replace_master(target, sources, next, kept) catch NoGoodCopy(lost) {
      fail Obstacle.no_good_copy(lost.block)
    }

    report.line(name, "repaired: restored with the caption {quote(kept)}")
  }

  if expected.intended is some(intended) and next.intended is none {
    report.line(name, "dropped the interrupted edit to {quote(intended)}")
  }

  next
}

fn complete_edit(collection: io.Folder, name: Name, expected: Record, found: Examined) {
  claim before editing.carry_out(_, _, _, _, caption) {
    evidence.holds_exactly(found.seen, expected.caption) and expected.intended == caption
  }

  claim before records.save(_, _, _) {
    evidence.holds_exactly(found.seen, expected.caption)
      or evidence.holds_exactly(found.seen, expected.intended)
  }

  // Success means that the edit is done, and that the file has its caption.
  claim if succeeds and expected.intended is some(intended) {
    records.save(name: name, next: Record {
      picture: expected.picture,
      caption: intended,
    }) returned _
      and (evidence.holds_exactly(found.seen, intended)
        or any replacing.replace_master(target, _, _, caption) returned _ {
          target.name == name and caption == intended
        })
  }

  intended = expected.intended else return
  match evidence.judge(expected, found.seen).interrupted_edit {
    some(:before) => {
      target = Target { top: collection, name, was: found.was }
      current = expected.caption
      editing.carry_out(target, found.sources, expected, current, intended) catch NoGoodCopy(lost) {
        fail Obstacle.no_good_copy(lost.block)
      }
    }
    some(:after) =>
      records.save(collection, name, Record { picture: expected.picture, caption: intended })
    // It matched a moment ago, when it was mended.
    some(:neither) | none => fail collection.error(name, :changed)
  }
}
