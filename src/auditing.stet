// Compares masters with their records. It changes nothing.
import io
import ./findings
import ./listing
import ./master
import ./names { Name }
import ./records { Stored }
import ./report { Outcome }

pub fn audit(collection: io.Folder, chosen: [Name]) -> Outcome {
  claim never uses files except [files.read, io.Folder.lock]

  var checked = 0, sound = 0
  outcome = listing.for_each_master(collection, chosen, name => {
    lines = mismatches(collection, name)
    for line in lines { report.line(name, line) }
    checked += 1
    if not lines.is_empty() { return :needs_attention }
    sound += 1
    :fine
  })

  Console.print(report.totals(checked, sound))
  outcome
}

// Returns a line for each mismatch, so none if the master is sound.
pub fn mismatches(collection: io.Folder, name: Name) -> List<Text> {
  (stored, file) = open_together(collection, name)
  match stored {
    :valid(expected) => findings.describe(expected, master.observe(file, expected.picture))
    :decayed => [findings.decayed_record]
    :absent if file is none => fail collection.error(name, :missing)
    :absent => [findings.no_record]
  }
}

// The lock keeps a running edit from looking like an interrupted one. It isn't held while the
// picture is read, since an edit replaces the file and leaves the open one as it was.
fn open_together(collection: io.Folder, name: Name) -> (Stored, io.File?) {
  _lock = collection.lock(shared: true)
  (records.load(collection, name), master.open_if_present(collection, name))
}
