// A master or a record is never written in place. Its next version is a draft, which is renamed
// once it's whole and has its permissions.
import file_details
import io
import ./access { Access }
import ./names { Name }
import ./permissions
import ./turns { Turn }

// Calls `fill_and_rename` with an empty draft that has the master's permissions, and removes the
// draft if that fails. A master or a folder that has vanished goes by the `spares`. The caller
// holds the collection's lock.
pub fn with_draft<E>(
  collection: io.Folder,
  name: Name,
  spares: [read io.Folder] = [],
  fill_and_rename: fn(io.File) fails E | io.Error,
) {
  for above in reverse names.folders_above(name) {
    if above.is_empty() or collection.exists(above) { continue }
    wanted = permissions.for_folder(collection, above, spares) else break
    make_folder(collection, above, wanted)
  }

  // A folder that stands for none gets the default mode.
  folder = names.parent(name)
  if not folder.is_empty() { collection.make_folders(folder) }

  _lock = lock_subfolder(collection, folder)
  with_free_name(collection, name, draft_name => {
    fill_and_rename(create_draft(collection, name, draft_name, spares))
  })
}

fn create_draft(
  collection: io.Folder,
  name: Name,
  draft_name: Str,
  spares: [read io.Folder],
) -> io.File {
  if collection.exists(name) { return collection.create_new(draft_name, replacing: name) }
  some(wanted) = permissions.for_master(collection, name, spares) else {
    if not spares.is_empty() { fail collection.error(name, :changed) }
    return collection.create_new(draft_name, replacing: none)
  }

  trial = collection.create_new(draft_name, replacing: none, mode: wanted.mode() & 0o777)
  if wanted.gives_all(:reading) { return trial }

  // That one shows what the umask leaves, but people of the wrong group could have opened it.
  made = file_details.metadata_of(trial)
  collection.remove(draft_name, durable: false)
  draft = collection.create_new(draft_name, replacing: none, mode: permissions.private_file)
  permissions.give(draft, Access { ..wanted.masked(made.mode), owner: made.user })
  draft
}

// Replaces a record, durably. The caller holds the collection's lock.
pub fn save_record(collection: io.Folder, path: Str, bytes: [u8], wanted: Access?) {
  // The bytes go only into a new, private draft, and only once that has its permissions.
  claim before io.File.add(file, added) {
    added == bytes
      and (any io.Folder.create_new(path: made_at, replacing: model, mode: mode) returned made {
        made.name == file.name and made_at == names.draft(path) and model is none and mode == 0o600
      })
      and if wanted is some(known) { permissions.give(wanted: known) returned _ }
  }

  claim before io.Folder.rename(_, from, to, durable) {
    from == names.draft(path) and to == path and durable and io.File.add returned _
  }

  claim io.File.add.calls.size <= 1
  claim if succeeds { io.Folder.rename returned _ }
  claim before io.Folder.remove(_, removed) { removed.ends_with(names.draft_name) }
  claim never uses files except [
    files.read,
    io.Folder.remove,
    io.Folder.create_new,
    permissions.give,
    io.File.add,
    io.Folder.rename,
  ]

  with_free_name(collection, path, draft_name => {
    draft = collection.create_new(draft_name, replacing: none, mode: permissions.private_file)
    if wanted is some(known) { permissions.give(draft, known) }
    draft.add(bytes)
    collection.rename(draft_name, path)
  })
}

// Makes a folder that has these permissions from the moment that it appears, unless it's there by
// now. The caller holds the collection's lock.
pub fn make_folder(collection: io.Folder, path: Str, wanted: Access) {
  claim before io.Folder.make_folders(_, made, mode) { made == names.draft(path) and mode == 0o700 }
  claim before io.Folder.rename_new(_, from, to) {
    from == names.draft(path) and to == path and permissions.give(wanted: wanted) returned _
  }

  claim before io.Folder.remove(_, removed) { removed.ends_with(names.draft_name) }
  claim never uses files except [
    files.read,
    io.Folder.lock,
    io.Folder.remove,
    io.Folder.make_folders,
    permissions.give,
    io.Folder.sync,
    io.Folder.rename_new,
  ]

  _lock = lock_subfolder(collection, names.parent(path))
  if collection.exists(path) { return }
  with_free_name(collection, path, draft_name => {
    collection.make_folders(draft_name, mode: permissions.private_folder, durable: false)
    draft = collection.subfolder(draft_name)
    permissions.give(io.File.of(draft.into_handle(), collection.name_of(draft_name)), wanted)
    collection.sync(draft_name)
    collection.rename_new(draft_name, path, durable: false)
  })

  // A run that was stopped may not have synced the folders that it made.
  for folder in names.folders_above(path) { collection.sync(folder) }
}

// Calls `make` with the name for a draft of `path`, and removes the draft if that fails.
fn with_free_name<E>(collection: io.Folder, path: Str, make: fn(Str) fails E | io.Error) {
  draft_name = names.draft(path)
  if collection.exists(draft_name) { collection.remove(draft_name) }
  make(draft_name) catch failure {
    // The first failure is the one to report, and the next writer removes a draft that stays.
    collection.remove(draft_name) catch _ {}
    fail failure
  }
}

// Removes a draft that a crash has left beside this master. It may be as large as a scan.
pub fn remove_abandoned(collection: io.Folder, name: Name) {
  claim never uses files except [files.read, io.Folder.lock, io.Folder.remove]
  claim before io.Folder.remove(_, path, _) { path == names.draft(name) }

  if not collection.exists(names.draft(name)) { return }
  _lock = turns.lock(collection)
  _subfolder_lock = lock_subfolder(collection, names.parent(name))
  collection.remove(names.draft(name))
}

// A draft belongs to whoever has locked the folder that it's in, since another command may have
// been given that folder, or one above it, as its collection. The caller holds the collection's
// lock, so an outer folder is always locked before an inner one.
fn lock_subfolder(collection: io.Folder, folder: Str) -> Turn? {
  if folder.is_empty() { none } else { turns.lock(collection.subfolder(folder)) }
}
