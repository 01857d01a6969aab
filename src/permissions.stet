// Decides who may use the records and folders that are written, and sets that on the disk.
import file_details
import io
import system { FsError, OpenFile }
import unix { FileControl, FileInfo }
import ./access { Access }
import ./names { Name }

const acl_attribute = "system.posix_acl_access"

// What's new starts with these modes, so that nobody can open it before it has its permissions.
pub const private_file = 0o600
pub const private_folder = 0o700

const set_group_id = 0o2000

pub fn of_file(file: io.File) -> Access {
  of_handle(file.handle) catch FsError(reason) { fail file.error(reason) }
}

pub fn find_file(top: io.Folder, path: Str) -> Access? {
  file = top.open(path) catch io.Error { reason: :missing, .. } { return none }
  of_file(file)
}

pub fn find_folder(top: io.Folder, path: Str) -> Access? {
  (if path.is_empty() {
    of_handle(top.handle)
  } else {
    of_handle(top.subfolder(path).handle)
  }) catch failure {
    match failure {
      io.Error { reason: :missing, .. } => none
      io.Error(error) => fail error
      FsError(reason) => fail top.error(path, reason)
    }
  }
}

fn of_handle(handle: OpenFile) -> Access {
  found = file_details.metadata_of(handle)
  access.decode(found.user, found.group, found.mode, read_acl(handle)) else fail FsError.unsupported
}

fn read_acl(handle: OpenFile) -> List<u8> {
  match FileInfo.get_attribute(handle, acl_attribute) {
    :ok(acl) => acl
    :failed(:missing | :unsupported) => []
    :failed(reason) => fail reason
  }
}

// Returns the permissions for a record whose master has these. Records' folders are made like the
// masters', but may be older than a chmod, and then the record itself has to keep people out.
pub fn for_record(collection: io.Folder, name: Name, master: Access) -> Access {
  var wanted = master
  for folder in names.folders_above(name) {
    // The records are inside the collection's own folder.
    if folder.is_empty() { continue }
    some(guard) = find_folder(collection, folder) else continue
    if guard.gives_all(:entering) { continue }
    if find_folder(collection, names.in_records(folder)) is some(own)
        and own.is_within(guard, :entering) {
      continue
    }

    wanted = wanted.limited_by(guard.gate(:entering))
  }

  Access { ..wanted.masked(0o666), owner_mode: private_file }
}

// Gives a new, private file or folder these permissions. Where the user or the disk can't set a
// part of them, it lets in fewer people and not more.
pub fn give(made: io.File, wanted: Access) {
  claim never uses files except [files.read, file_details.set_metadata, FileControl.set_attribute]

  before = file_details.metadata_of(made)
  if before.group != wanted.group {
    if_possible(() => file_details.set_metadata(made, group: wanted.group))
  }

  group = file_details.metadata_of(made).group
  var given = if group == wanted.group { wanted } else { wanted.with_group(group) }

  // An ACL that came from the folder would take effect with the new mode.
  inherited = read_acl(made.handle) catch reason { fail made.error(reason) }
  if given.needs_acl() or not inherited.is_empty() {
    match FileControl.set_attribute(made.handle, acl_attribute, given.acl()) {
      :done => {}
      :failed(:unsupported) => given = given.without_acl()
      :failed(reason) => fail made.error(reason)
    }
  }

  // A folder's owner has to be able to fill it.
  extra = if before.kind == :folder { private_folder | (before.mode & set_group_id) } else { 0 }
  if_possible(() => file_details.set_metadata(made, mode: given.mode() | extra))
  if before.user != wanted.owner {
    if_possible(() => file_details.set_metadata(made, user: wanted.owner))
  }
}

// Only root may give a file away, and some disks have no modes or owners at all.
fn if_possible(change: fn() fails io.Error) {
  change() catch io.Error { reason: :denied | :unsupported | :invalid, .. } {}
}
