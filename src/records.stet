// Loads and saves the records of a collection.
import io
import ./names { Name }
import ./record { DecodeError, Record }

pub type Stored = valid(Record) | absent | decayed

pub fn load(collection: io.Folder, name: Name) -> Stored {
  path = names.record(name)
  saved = collection.read(path) catch io.Error { reason: :missing, .. } { return :absent }
  decoded = record.decode(saved) catch failure {
    match failure {
      :decayed => return :decayed
      :unknown_format => fail collection.error(path, :unsupported)
    }
  }

  :valid(decoded)
}

pub fn save(collection: io.Folder, name: Name, next: Record) {
  path = names.record(name)
  collection.make_folders(names.parent(path))
  collection.save(path, next.encode())
}

// Saves a record that was taken from what the master holds now. Whoever wrote the master may not
// have synced it, and a power cut mustn't leave the record ahead of the file.
pub fn save_as_found(collection: io.Folder, name: Name, next: Record) {
  collection.sync(name)
  collection.sync(names.parent(name))
  save(collection, name, next)
}
