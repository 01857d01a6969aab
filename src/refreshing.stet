// Brings a spare up to date with the masters that are sound in the collection.
import io
import ./auditing
import ./comparing
import ./drafts
import ./evidence { Observation }
import ./findings { quote }
import ./listing
import ./master
import ./names { Name }
import ./record { Record }
import ./records
import ./replacing { NoGoodCopy, Target }
import ./report { Outcome }
import ./spares
import ./stamps
import ./turns { Turn }

type Totals { checked: Int = 0, up_to_date: Int = 0, copied: Int = 0 }

pub fn refresh(
  spare: io.Folder,
  collection: io.Folder,
  chosen: [Name],
  is_new: Bool,
  overrule: Bool,
) -> Outcome {
  // All that it writes, it writes in the spare.
  claim before replacing.copy_master(target, _, _, _) { target.top.name == spare.name }
  claim before drafts.remove_abandoned(folder, _) { folder.name == spare.name }
  claim never uses files except [
    files.read,
    io.Folder.lock,
    io.Folder.sync,
    drafts.remove_abandoned,
    replacing.copy_master,
  ]

  // It passes only if it listed both folders, and all that either has passed.
  claim if succeeds and result == :fine {
    any masters_in_either(_, _, asked, _) returned listed {
      asked == chosen and refresh_each(masters: listed) returned :fine
    }
  }

  // Either disk may not be mounted.
  if not listing.has_masters(collection) { return report.no_masters() }
  if not is_new and not listing.has_masters(spare) {
    Log.line("recaption: the spare has no masters, so give --new to start it")
    return :failed
  }

  var worst = Outcome.fine
  masters = masters_in_either(spare, collection, chosen, edit worst)
  worst.or_worse(refresh_each(spare, collection, masters, overrule))
}

fn masters_in_either(
  spare: io.Folder,
  collection: io.Folder,
  chosen: [Name],
  edit worst: Outcome,
) -> List<Name> {
  claim if succeeds {
    has_all_of(result, collection.name, chosen) and has_all_of(result, spare.name, chosen)
  }

  var masters = listing.masters_to_handle(collection, chosen, edit worst)
  masters.append(listing.masters_to_handle(spare, chosen, edit worst))
  masters.sort()
  masters.dedup()
  masters
}

spec fn has_all_of(masters: [Name], folder_name: Str, chosen: [Name]) -> Bool {
  any listing.masters_to_handle(folder, asked, _) returned listed {
    folder.name == folder_name and asked == chosen and every name in listed { masters.has(name) }
  }
}

fn refresh_each(
  spare: io.Folder,
  collection: io.Folder,
  masters: [Name],
  overrule: Bool,
) -> Outcome {
  claim every name in masters { refresh_master(name: name) called }
  claim if result == :fine { have_all_passed() }

  var worst = Outcome.fine, totals = Totals {}
  for name in masters {
    outcome = refresh_master(spare, collection, name, overrule, edit totals) catch e {
      worst = worst.or_worse(report.failure(e))
      continue
    }

    worst = worst.or_worse(outcome)
  }

  checked = totals.checked.with_noun("master", "masters")
  up_to_date = totals.up_to_date.with_commas()
  turns.print("{checked} checked, {up_to_date} up to date, {totals.copied.with_commas()} copied")
  worst
}

spec fn have_all_passed() -> Bool {
  refresh_master never failed
    and every refresh_master(_, _, _, _, _) returned outcome { outcome == :fine }
}

fn refresh_master(
  spare: io.Folder,
  collection: io.Folder,
  name: Name,
  overrule: Bool,
  edit totals: Totals,
) -> Outcome {
  // Only a master that was seen to be sound gets as far as the spare's copy, or passes.
  claim if succeeds and result == :fine { update(name: name) returned :fine }
  claim before update(original: original) {
    original.intended is none
      and any records.load(folder, asked) returned stored {
        folder.name == collection.name and asked == name and stored == :valid(original)
      }
      and any master.observe(_, picture) returned seen {
        picture == original.picture and evidence.holds_exactly(seen, original.caption)
      }
  }

  drafts.remove_abandoned(spare, name)

  // The picture is read before the spare is locked, so that commands there get their turns.
  was = stamps.of_master(collection, name)
  (first_stored, first_file) = auditing.open_together(collection, name)
  first_mismatches = auditing.compare(first_stored, first_file)

  // What's copied is the master as it is once the spare is locked, or a refresh that had to wait
  // could undo a later one.
  (_spare_lock, collection_lock) = lock_both(spare, collection)
  (stored, file) = (records.load(collection, name), master.open_if_present(collection, name))
  _ = take collection_lock
  is_unchanged = stored == first_stored and stamps.of_master(collection, name) == was
  mismatches = if is_unchanged { first_mismatches } else { auditing.compare(stored, file) }

  if stored is :absent and file is none {
    if not spares.has(spare, name) { fail collection.error(name, :missing) }
    totals.checked += 1
    return leave(name, "only in the spare")
  }

  if mismatches.is_empty() and stored is :valid(original) and take file is some(source) {
    return update(spare, collection, name, original, source, overrule, edit totals)
  }

  totals.checked += 1
  leave_unsound(name, mismatches)
}

// Returns the spare's lock, and a shared one on the collection. It never waits long for one while
// it has the other, since a refresh in the opposite direction may be doing the same. The wait is
// random so that two of those don't keep giving way together.
fn lock_both(spare: io.Folder, collection: io.Folder) -> (Turn, Turn) {
  loop {
    spare_lock = turns.lock(spare)
    wait = 1ms * Random.below(20)
    collection_lock = turns.lock(
      collection,
      wait,
      shared: true,
    ) catch io.Error { reason: :busy, .. } {
      _ = take spare_lock
      _waited_for = turns.lock(collection, shared: true)
      continue
    }

    return (spare_lock, collection_lock)
  }
}

// `source` has been found to be just as `original` says. The caller holds the spare's lock.
fn update(
  spare: io.Folder,
  collection: io.Folder,
  name: Name,
  original: Record,
  take source: io.File,
  overrule: Bool,
  edit totals: Totals,
) -> Outcome {
  // The spare's copy is replaced only as `decide` and `interim_record` say, from what's there now.
  claim before replacing.copy_master(target, _, next, interim) {
    target.name == name and next == original and any records.load(folder, asked) returned stored {
      folder.name == spare.name and asked == name and any master.observe(_, picture) returned seen {
        picture == comparing.recorded_picture(original, stored)
          and comparing.decide(original, stored, seen, overrule) is :replace(_, _)
          and interim == comparing.interim_record(stored, seen.caption, original.caption)
      }
    }
  }

  // It passes only if the spare's copy was just written, or was seen to be sound and the same.
  claim if succeeds and result == :fine {
    replacing.copy_master returned _ or any records.load(folder, asked) returned stored {
      folder.name == spare.name and asked == name and any master.observe(_, picture) returned seen {
        picture == stored.record()?.picture and comparing.is_same(original, stored, seen)
      }
    }
  }

  was = stamps.of_master(spare, name)
  stored = records.load(spare, name)
  picture = comparing.recorded_picture(original, stored)
  seen = master.observe(master.open_if_present(spare, name), picture)
  totals.checked += 1

  match comparing.decide(original, stored, seen, overrule) {
    :other_picture => leave(name, "not copied: the spare has a different picture")
    :unrecognized =>
      leave(name, "not copied: the spare's may be another picture, so move it away first")
    :other_caption(caption) => leave(name, "not copied: the spare has the caption {quote(caption)}")
    :up_to_date => {
      records.sync_with_master(spare, name)
      totals.up_to_date += 1
      :fine
    }
    :replace(need, dropped) => {
      interim = comparing.interim_record(stored, seen.caption, original.caption)
      target = Target { top: spare, name, was, permissions_from: [collection] }
      replacing.copy_master(target, source, original, interim) catch NoGoodCopy(lost) {
        // It has decayed since it was checked.
        now = Observation { faults: [:blocks([lost.block])], caption: original.caption }
        return leave_unsound(name, findings.describe(original, now))
      }

      report.line(name, "copied: {need.message}")
      if dropped is some(caption) {
        report.line(name, "dropped the spare's caption {quote(caption)}")
      }

      totals.copied += 1
      :fine
    }
  }
}

fn leave_unsound(name: Name, mismatches: [Text]) -> Outcome {
  report.lines(name, mismatches)
  leave(name, "not copied: it isn't sound")
}

fn leave(name: Name, reason: Str) -> Outcome {
  report.line(name, reason)
  :needs_attention
}
