// Loads and saves the records of a collection.
import io
import ./names { Name }
import ./record { DecodeError, Record }

pub type Stored = valid(Record) | absent | decayed

pub fn load(collection: io.Folder, name: Name) -> Stored {
  path = names.record(name)
  saved = collection.read(path) catch io.Error { reason: :missing, .. } { return :absent }
  decoded = record.decode(saved) catch failure {
    match failure {
      :decayed => return :decayed
      :unknown_format => fail collection.error(path, :unsupported)
    }
  }

  :valid(decoded)
}

// The master is synced first. Whoever last wrote or renamed it may not have done that, and a power
// cut mustn't take it back to a state that the new record doesn't explain.
pub fn save(collection: io.Folder, name: Name, next: Record) {
  collection.sync(name)
  collection.sync(names.parent(name))

  path = names.record(name)
  collection.make_folders(names.parent(path))
  collection.save(path, next.encode())
}
