// A master or a record is never written in place. Its next version is a draft, which is renamed
// once it's whole and has its permissions.
//
// `top` is the top folder that's written: the collection, or in a refresh the spare. What's missing
// there gets the permissions of its copies in `permissions_from`, which has a repair's spares or a
// refresh's collection.
import file_details
import io
import ./access { Access }
import ./names { Name }
import ./permissions
import ./privacy
import ./turns { Turn }

// What's new starts with these modes, so that nobody can open it before it has its permissions.
const private_file = 0o600
const private_folder = 0o700

// Whether this is the draft of the master, or of a folder that's made on the way to it.
pub spec fn is_for_master(path: Str, name: Name) -> Bool {
  path == names.draft(name)
    or any folder in names.folders_above(name) { path == names.draft(folder) }
}

// Whether this is the draft of the master's record, or of a folder that's made on the way to that.
pub spec fn is_for_record(path: Str, name: Name) -> Bool {
  path == names.draft(names.record(name))
    or any folder in names.folders_above(name) { path == names.draft(names.in_records(folder)) }
}

// Calls `fill_and_rename` with an empty draft that has the master's permissions, and removes the
// draft if that fails. The caller holds the lock on `top`.
pub fn with_draft<E>(
  top: io.Folder,
  name: Name,
  permissions_from: [read io.Folder] = [],
  fill_and_rename: fn(io.File) fails E | io.Error,
) {
  for above in reverse names.folders_above(name) {
    if above.is_empty() or top.exists(above) { continue }
    wanted = privacy.for_folder(top, above, permissions_from) else break
    make_folder(top, above, wanted)
  }

  // A folder that stands for none gets the default mode.
  folder = names.parent(name)
  if not folder.is_empty() { top.make_folders(folder) }

  _lock = lock_subfolder(top, folder)
  with_free_name(top, name, draft_name => {
    fill_and_rename(create_draft(top, name, draft_name, permissions_from))
  })
}

fn create_draft(
  top: io.Folder,
  name: Name,
  draft_name: Str,
  permissions_from: [read io.Folder],
) -> io.File {
  if top.exists(name) { return top.create_new(draft_name, replacing: name) }
  some(wanted) = privacy.for_master(top, name, permissions_from) else {
    if not permissions_from.is_empty() { fail top.error(name, :changed) }
    return top.create_new(draft_name, replacing: none)
  }

  create_less_umask(top, draft_name, wanted)
}

// Creates a file that has the `wanted` permissions, less those that the umask takes.
fn create_less_umask(top: io.Folder, draft_name: Str, wanted: Access) -> io.File {
  // The way to learn what the umask leaves is to make a file and look at its mode. If everyone may
  // read the master anyway, that file will do.
  trial = top.create_new(draft_name, replacing: none, mode: wanted.mode() & 0o777)
  if wanted.gives_all(:reading) { return trial }

  // Otherwise it can't be used. It has our group and not the wanted one, so the wrong people may
  // have opened it already, and could read all that's written later, whatever its mode is by then.
  // So it's made again, private at first, and is shared only once it has its group.
  made = file_details.metadata_of(trial)
  top.remove(draft_name, durable: false)
  draft = top.create_new(draft_name, replacing: none, mode: private_file)
  permissions.give(draft, Access { ..wanted.masked(made.mode), owner: made.user })
  draft
}

// Replaces a record, durably. The caller holds the lock on `top`.
pub fn save_record(top: io.Folder, path: Str, bytes: [u8], wanted: Access?) {
  // The bytes go only into a new, private draft, and only once that has its permissions.
  claim before io.File.add(file, added) {
    added == bytes
      and (any io.Folder.create_new(path: made_at, replacing: model, mode: mode) returned made {
        made.name == file.name and made_at == names.draft(path) and model is none and mode == 0o600
      })
      and if wanted is some(known) { permissions.give(wanted: known) returned _ }
  }

  claim before io.Folder.rename(_, from, to, durable) {
    from == names.draft(path) and to == path and durable and io.File.add returned _
  }

  claim io.File.add.calls.size <= 1
  claim if succeeds { io.Folder.rename returned _ }
  claim before io.Folder.remove(_, removed) { removed == names.draft(path) }
  claim never uses files except [
    files.read,
    io.Folder.remove,
    io.Folder.create_new,
    permissions.give,
    io.File.add,
    io.Folder.rename,
  ]

  with_free_name(top, path, draft_name => {
    draft = top.create_new(draft_name, replacing: none, mode: private_file)
    if wanted is some(known) { permissions.give(draft, known) }
    draft.add(bytes)
    top.rename(draft_name, path)
  })
}

// Makes a folder that has these permissions from the moment that it appears, unless it's there by
// now. The caller holds the lock on `top`.
pub fn make_folder(top: io.Folder, path: Str, wanted: Access) {
  claim before io.Folder.make_folders(_, made, mode) { made == names.draft(path) and mode == 0o700 }
  claim before io.Folder.rename_new(_, from, to) {
    from == names.draft(path) and to == path and permissions.give(wanted: wanted) returned _
  }

  claim before io.Folder.remove(_, removed) { removed == names.draft(path) }
  claim never uses files except [
    files.read,
    io.Folder.lock,
    io.Folder.remove,
    io.Folder.make_folders,
    permissions.give,
    io.Folder.sync,
    io.Folder.rename_new,
  ]

  _lock = lock_subfolder(top, names.parent(path))
  if top.exists(path) { return }
  with_free_name(top, path, draft_name => {
    top.make_folders(draft_name, mode: private_folder, durable: false)
    draft = top.subfolder(draft_name)
    permissions.give(io.File.of(draft.into_handle(), top.name_of(draft_name)), wanted)
    top.sync(draft_name)
    top.rename_new(draft_name, path, durable: false)
  })

  // A run that was stopped may not have synced the folders that it made.
  for folder in names.folders_above(path) { top.sync(folder) }
}

// Calls `make` with the name for a draft of `path`, and removes the draft if that fails.
fn with_free_name<E>(top: io.Folder, path: Str, make: fn(Str) fails E | io.Error) {
  draft_name = names.draft(path)
  if top.exists(draft_name) { top.remove(draft_name) }
  make(draft_name) catch failure {
    // The first failure is the one to report, and the next writer removes a draft that stays.
    top.remove(draft_name) catch _ {}
    fail failure
  }
}

// Removes a draft that a crash has left beside this master. It may be as large as a scan.
pub fn remove_abandoned(top: io.Folder, name: Name) {
  claim never uses files except [files.read, io.Folder.lock, io.Folder.remove]
  claim before io.Folder.remove(_, path, _) { path == names.draft(name) }

  if not top.exists(names.draft(name)) { return }
  _lock = turns.lock(top)
  _subfolder_lock = lock_subfolder(top, names.parent(name))
  top.remove(names.draft(name))
}

// A draft belongs to whoever has locked the folder that it's in, since another command may have
// been given that folder, or one above it, as its collection. The caller holds the lock on
// `top`, so an outer folder is always locked before an inner one.
fn lock_subfolder(top: io.Folder, folder: Str) -> Turn? {
  if folder.is_empty() { none } else { turns.lock(top.subfolder(folder)) }
}
