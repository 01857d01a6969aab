// A master is never written in place. Its next version is a draft, which is renamed once it's
// whole.
import io
import ./names { Name }

// Calls `fill_and_rename` with an empty draft that has the master's permissions, and removes the
// draft if that fails. The caller holds the collection's lock.
pub fn with_draft<E>(
  collection: io.Folder,
  name: Name,
  mode_if_new: Int? = none,
  fill_and_rename: fn(io.File) fails E | io.Error,
) {
  folder = names.parent(name)
  if not folder.is_empty() { collection.make_folders(folder) }

  _lock = lock_subfolder(collection, folder)
  draft_name = names.draft(name)
  if collection.exists(draft_name) { collection.remove(draft_name) }
  draft = collection.create_new(draft_name, replacing: name, mode: mode_if_new)
  fill_and_rename(draft) catch failure {
    // The first failure is the one to report, and the next writer removes a draft that stays.
    collection.remove(draft_name) catch _ {}
    fail failure
  }
}

// Removes a draft that a crash has left beside this master. It may be as large as a scan.
pub fn remove_abandoned(collection: io.Folder, name: Name) {
  claim never uses files except [files.read, io.Folder.lock, io.Folder.remove]
  claim before io.Folder.remove(_, path, _) { path == names.draft(name) }

  if not collection.exists(names.draft(name)) { return }
  _lock = collection.lock()
  _subfolder_lock = lock_subfolder(collection, names.parent(name))
  collection.remove(names.draft(name))
}

// A draft belongs to whoever has locked the folder that it's in, since another command may have
// been given that folder, or one above it, as its collection. The caller holds the collection's
// lock, so an outer folder is always locked before an inner one.
fn lock_subfolder(collection: io.Folder, folder: Str) -> io.Lock? {
  if folder.is_empty() { none } else { collection.subfolder(folder).lock() }
}
