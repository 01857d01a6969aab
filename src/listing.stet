// Finds the masters in a collection, and goes through them.
import io
import ./names { Name }
import ./report { Outcome }

// Calls `handle` for each of the chosen masters, or for all if none is chosen. A failure is
// reported, and doesn't stop the rest. Returns the worst outcome.
pub fn for_each_master(
  collection: io.Folder,
  chosen: [Name],
  handle: fn(Name) -> Outcome fails io.Error,
) -> Outcome {
  var worst = Outcome.fine
  for name in masters_to_handle(collection, chosen, edit worst) {
    worst = worst.or_worse(handle(name) catch e { report.failure(e) })
  }

  worst
}

// Returns the chosen masters, or all if none is chosen, once each and in order. A folder that can't
// be listed is reported, and counts toward `worst`.
pub fn masters_to_handle(collection: io.Folder, chosen: [Name], edit worst: Outcome) -> List<Name> {
  claim if succeeds {
    every name in chosen { result.has(name) }
  }

  var masters = copy chosen
  if chosen.is_empty() {
    // A master that has vanished is known only by its record.
    masters = masters_below(collection, "", edit worst)
    if collection.exists(names.records_folder) {
      masters.append(masters_below(collection, names.records_folder, edit worst))
    }
  }

  masters.sort()
  masters.dedup()
  masters
}

fn masters_below(collection: io.Folder, folder: Str, edit worst: Outcome) -> List<Name> {
  entries = collection.walk(
    folder,
    enter: below => names.may_hold_masters(below),
    on_failure: (_, failure) => worst = worst.or_worse(report.failure(failure)),
  )

  entries.filter(entry => entry.stat.kind != :folder).filter_map(entry => Name.of(entry.name))
}
