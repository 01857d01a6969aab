// Compares masters with their records. It changes nothing.
import io
import ./findings
import ./listing
import ./master
import ./names { Name }
import ./records { Stored }
import ./report { Outcome }
import ./turns

pub fn audit(collection: io.Folder, chosen: [Name]) -> Outcome {
  claim never uses files except [files.read, io.Folder.lock]

  // Every master that was listed is checked, and each of its mismatches is printed.
  claim if succeeds {
    any listing.masters_to_handle(_, asked, _) returned masters {
      asked == chosen and every name in masters { mismatches(name: name) called }
    }
  }

  claim if succeeds { has_printed_all() }

  // It passes only if it checked a master, all of them could be read, and none has a mismatch.
  claim if succeeds and result == :fine { mismatches returned _ and is_all_sound() }

  var worst = Outcome.fine, checked = 0, sound = 0
  masters = listing.masters_to_handle(collection, chosen, edit worst)
  for at, name in masters {
    invariant every done in 0..at { mismatches(name: masters[done]) called }

    lines = mismatches(collection, name) catch e {
      worst = worst.or_worse(report.failure(e))
      continue
    }

    report.lines(name, lines)
    checked += 1
    if lines.is_empty() { sound += 1 } else { worst = worst.or_worse(:needs_attention) }
  }

  turns.print(report.totals(checked, sound))
  if masters.is_empty() { report.no_masters() } else { worst }
}

spec fn has_printed_all() -> Bool {
  after mismatches(_, name) returned lines { report.lines(name, lines) called }
}

spec fn is_all_sound() -> Bool {
  mismatches never failed and every mismatches(_, _) returned lines { lines.is_empty() }
}

// Returns a line for each mismatch, so none if the master is sound.
pub fn mismatches(collection: io.Folder, name: Name) -> List<Text> {
  claim if succeeds {
    any records.load(_, asked) returned stored {
      asked == name and match stored {
        :valid(expected) => any master.observe(_, picture) returned seen {
          picture == expected.picture and result == findings.describe(expected, seen)
        }
        :decayed => findings.has_class(result, "damage: ")
        :absent => findings.has_class(result, "unrecorded: ")
      }
    }
  }

  (stored, file) = open_together(collection, name)
  if stored is :absent and file is none { fail collection.error(name, :missing) }
  compare(stored, file)
}

pub fn compare(stored: Stored, file: read io.File?) -> List<Text> {
  match stored {
    :valid(expected) => findings.describe(expected, master.observe(file, expected.picture))
    :decayed => [findings.decayed_record]
    :absent => [findings.no_record]
  }
}

// The lock keeps a running edit from looking like an interrupted one. It isn't held while the
// picture is read, since an edit replaces the file and leaves the open one as it was.
pub fn open_together(collection: io.Folder, name: Name) -> (Stored, io.File?) {
  _lock = turns.lock(collection, shared: true)
  (records.load(collection, name), master.open_if_present(collection, name))
}
