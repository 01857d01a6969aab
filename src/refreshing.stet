// Brings a spare up to date with the masters that are sound in the collection.
import io
import ./auditing
import ./comparing
import ./drafts
import ./evidence { Observation }
import ./findings { quote }
import ./listing
import ./master
import ./names { Name }
import ./record { Record }
import ./records
import ./replacing { NoGoodCopy }
import ./report { Outcome }
import ./spares

type Totals { checked: Int = 0, up_to_date: Int = 0, copied: Int = 0 }

pub fn refresh(
  spare: io.Folder,
  collection: io.Folder,
  chosen: [Name],
  is_new: Bool,
  overrule: Bool,
) -> Outcome {
  // Either disk may not be mounted.
  if not listing.has_masters(collection) { return report.no_masters() }
  if not is_new and not listing.has_masters(spare) {
    Log.line("recaption: the spare has no masters, so give --new to start it")
    return :failed
  }

  var worst = Outcome.fine, totals = Totals {}
  var masters = listing.masters_to_handle(collection, chosen, edit worst)
  masters.append(listing.masters_to_handle(spare, chosen, edit worst))
  masters.sort()
  masters.dedup()
  for name in masters {
    outcome = refresh_master(spare, collection, name, overrule, edit totals) catch e {
      report.failure(e)
    }

    worst = worst.or_worse(outcome)
  }

  checked = totals.checked.with_noun("master", "masters")
  up_to_date = totals.up_to_date.with_commas()
  Console.print("{checked} checked, {up_to_date} up to date, {totals.copied.with_commas()} copied")
  worst
}

fn refresh_master(
  spare: io.Folder,
  collection: io.Folder,
  name: Name,
  overrule: Bool,
  edit totals: Totals,
) -> Outcome {
  drafts.remove_abandoned(spare, name)

  // The picture is read before the spare is locked, so that commands there get their turns.
  was = replacing.stamp(collection, name)
  (first_stored, first_file) = auditing.open_together(collection, name)
  first_mismatches = auditing.compare(first_stored, first_file)

  // What's copied is the master as it is once the spare is locked, or a refresh that had to wait
  // could undo a later one.
  (_spare_lock, collection_lock) = lock_both(spare, collection)
  (stored, file) = (records.load(collection, name), master.open_if_present(collection, name))
  _ = take collection_lock
  is_unchanged = stored == first_stored and replacing.stamp(collection, name) == was
  mismatches = if is_unchanged { first_mismatches } else { auditing.compare(stored, file) }

  if stored is :absent and file is none {
    if not spares.has(spare, name) { fail collection.error(name, :missing) }
    totals.checked += 1
    return leave(name, "only in the spare")
  }

  if mismatches.is_empty() and stored is :valid(original) and take file is some(source) {
    return update(spare, name, original, source, overrule, edit totals)
  }

  totals.checked += 1
  leave_unsound(name, mismatches)
}

// Returns the spare's lock, and a shared one on the collection. It never waits long for one while
// it has the other, since a refresh in the opposite direction may be doing the same. The wait is
// random so that two of those don't keep giving way together.
fn lock_both(spare: io.Folder, collection: io.Folder) -> (io.Lock, io.Lock) {
  loop {
    spare_lock = spare.lock()
    wait = 1ms * Random.below(20)
    collection_lock = collection.lock(wait, shared: true) catch io.Error { reason: :busy, .. } {
      _ = take spare_lock
      _waited_for = collection.lock(shared: true)
      continue
    }

    return (spare_lock, collection_lock)
  }
}

// `source` has been found to be just as `original` says. The caller holds the spare's lock.
fn update(
  spare: io.Folder,
  name: Name,
  original: Record,
  take source: io.File,
  overrule: Bool,
  edit totals: Totals,
) -> Outcome {
  was = replacing.stamp(spare, name)
  stored = records.load(spare, name)
  picture = stored.record()?.picture else original.picture
  seen = master.observe(master.open_if_present(spare, name), picture)
  totals.checked += 1

  match comparing.decide(original, stored, seen, overrule) {
    :other_picture => leave(name, "not copied: the spare has a different picture")
    :other_caption(caption) => leave(name, "not copied: the spare has the caption {quote(caption)}")
    :up_to_date => {
      // An earlier run may have been stopped between a rename and its sync.
      spare.sync(names.parent(name))
      spare.sync(names.parent(names.record(name)))
      totals.up_to_date += 1
      :fine
    }
    :replace(need, dropped) => {
      interim = comparing.interim_record(stored, seen.caption, original.caption)
      replacing.copy_master(spare, name, was, source, original, interim) catch NoGoodCopy(lost) {
        // It has decayed since it was checked.
        now = Observation { faults: [:blocks([lost.block])], caption: original.caption }
        return leave_unsound(name, findings.describe(original, now))
      }

      report.line(name, "copied: {need.message}")
      if dropped is some(caption) {
        report.line(name, "dropped the spare's caption {quote(caption)}")
      }

      totals.copied += 1
      :fine
    }
  }
}

fn leave_unsound(name: Name, mismatches: [Text]) -> Outcome {
  report.lines(name, mismatches)
  leave(name, "not copied: it isn't sound")
}

fn leave(name: Name, reason: Str) -> Outcome {
  report.line(name, reason)
  :needs_attention
}
