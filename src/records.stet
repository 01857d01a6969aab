// Loads, saves and removes the records of a collection.
import io
import ./names { Name }
import ./record { DecodeError, Record }

pub type Stored = valid(Record) | absent | decayed

pub fn Stored.record(self) -> Record? {
  if self is :valid(saved) { saved } else { none }
}

pub fn load(collection: io.Folder, name: Name) -> Stored {
  path = names.record(name)
  saved = collection.read(path) catch io.Error { reason: :missing, .. } { return :absent }
  decoded = record.decode(saved) catch failure {
    match failure {
      :decayed => return :decayed
      :unknown_format => fail collection.error(path, :unsupported)
    }
  }

  :valid(decoded)
}

// The master and its folders are synced first. Whoever last wrote or renamed them may not have done
// that, and a power cut mustn't take it back to a state that the new record doesn't explain.
pub fn save(collection: io.Folder, name: Name, next: Record) {
  claim before io.Folder.save(_, path, bytes, _, durable) {
    path == names.record(name)
      and bytes == next.encode()
      and durable
      and io.Folder.sync(path: name) returned _
      and every folder in names.folders_above(name) { io.Folder.sync(path: folder) returned _ }
  }

  claim if succeeds { io.Folder.save returned _ }
  claim never uses files except [io.Folder.sync, io.Folder.make_folders, io.Folder.save]

  collection.sync(name)
  for folder in names.folders_above(name) { collection.sync(folder) }

  path = names.record(name)
  collection.make_folders(names.parent(path))
  collection.save(path, next.encode())
}

// The record stays gone after a power cut, even if it was an earlier run that removed it.
pub fn remove(collection: io.Folder, name: Name) {
  claim before io.Folder.remove(_, path, _) { path == names.record(name) }
  claim never uses files except [files.read, io.Folder.remove, io.Folder.sync]

  path = names.record(name)
  if collection.exists(path) { collection.remove(path, durable: false) }
  collection.sync(names.parent(path))
}
