// Finds the masters in a collection, and goes through them.
import io
import ./names { Name }
import ./report { Outcome }

// Calls `handle` for each of the chosen masters, or for all if none is chosen. A failure is
// reported, and doesn't stop the rest. Returns the worst outcome.
pub fn for_each_master(
  collection: io.Folder,
  chosen: [Name],
  handle: fn(Name) -> Outcome fails io.Error,
) -> Outcome {
  var worst = Outcome.fine
  for name in masters_to_handle(collection, chosen, edit worst) {
    worst = worst.or_worse(handle(name) catch e { report.failure(e) })
  }

  worst
}

// Returns the chosen masters, or all if none is chosen, once each and in order. A folder that can't
// be listed is reported, and counts toward `worst`.
pub fn masters_to_handle(collection: io.Folder, chosen: [Name], edit worst: Outcome) -> List<Name> {
  claim if succeeds {
    every name in chosen { result.has(name) }
  }

  var masters = copy chosen
  if chosen.is_empty() {
    masters = all_masters(collection, failure => worst = worst.or_worse(report.failure(failure)))
  }

  masters.sort()
  masters.dedup()
  masters
}

// Whether there's any master or record. A folder that can't be listed is reported only if there's
// none, since that may be why.
pub fn has_masters(collection: io.Folder) -> Bool {
  var failures = List<io.Error>()
  if not all_masters(collection, failure => failures.push(failure)).is_empty() { return true }
  for failure in failures { _ = report.failure(failure) }
  false
}

fn all_masters(collection: io.Folder, on_failure: fn(io.Error)) -> List<Name> {
  // A master that has vanished is known only by its record.
  var masters = masters_below(collection, "", on_failure)
  if collection.exists(names.records_folder) {
    masters.append(masters_below(collection, names.records_folder, on_failure))
  }

  masters
}

fn masters_below(collection: io.Folder, folder: Str, on_failure: fn(io.Error)) -> List<Name> {
  entries = collection.walk(
    folder,
    enter: below => names.may_hold_masters(below),
    on_failure: (_, failure) => on_failure(failure),
  )

  entries.filter(entry => entry.stat.kind != :folder).filter_map(entry => Name.of(entry.name))
}
