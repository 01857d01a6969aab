// Reads and sets permissions on the disk. privacy.stet decides which ones to set.
import file_details
import io
import system { FsError, OpenFile }
import unix { FileControl, FileInfo }
import ./access { Access }

const acl_attribute = "system.posix_acl_access"

const owner_may_do_all = 0o700
const set_group_id = 0o2000

pub fn of_file(file: io.File) -> Access {
  of_handle(file.handle) catch FsError(reason) { fail file.error(reason) }
}

// This and `find_folder` return none for what's missing.
pub fn find_file(top: io.Folder, path: Str) -> Access? {
  file = top.open(path) catch io.Error { reason: :missing, .. } { return none }
  of_file(file)
}

pub fn find_folder(top: io.Folder, path: Str) -> Access? {
  if path.is_empty() { return of_folder(top) }
  folder = top.subfolder(path) catch failure {
    if failure.reason is :missing { return none }
    if failure.reason is not :denied { fail failure }

    // A spare's folder may let us in, but not let us open it to read its ACL.
    found = try file_details.metadata_in(top, path)
    return access.decode_with_unknown_acl(found.user, found.group, found.mode)
  }

  of_folder(folder)
}

fn of_folder(folder: io.Folder) -> Access {
  of_handle(folder.handle) catch FsError(reason) { fail folder.error("", reason) }
}

fn of_handle(handle: OpenFile) -> Access {
  found = file_details.metadata_of(handle)
  access.decode(found.user, found.group, found.mode, read_acl(handle)) else fail FsError.unsupported
}

fn read_acl(handle: OpenFile) -> List<u8> {
  match FileInfo.get_attribute(handle, acl_attribute) {
    :ok(acl) => acl
    :failed(:missing | :unsupported) => []
    :failed(reason) => fail reason
  }
}

// Gives a new, private file or folder these permissions. Where the user or the disk can't set a
// part of them, it lets in fewer people and not more.
pub fn give(made: io.File, wanted: Access) {
  claim never uses files except [files.read, file_details.set_metadata, FileControl.set_attribute]

  before = file_details.metadata_of(made)
  if before.group != wanted.group {
    if_possible(() => file_details.set_metadata(made, group: wanted.group))
  }

  group = file_details.metadata_of(made).group
  var given = if group == wanted.group { wanted } else { wanted.with_group(group) }

  // An ACL that came from the folder would take effect with the new mode.
  inherited = read_acl(made.handle) catch reason { fail made.error(reason) }
  if given.needs_acl() or not inherited.is_empty() {
    match FileControl.set_attribute(made.handle, acl_attribute, given.acl()) {
      :done => {}
      :failed(:unsupported) => given = given.without_acl()
      :failed(reason) => fail made.error(reason)
    }
  }

  // A folder's owner has to be able to fill it.
  extra = if before.kind == :folder { owner_may_do_all | (before.mode & set_group_id) } else { 0 }
  if_possible(() => file_details.set_metadata(made, mode: given.mode() | extra))
  if before.user != wanted.owner {
    if_possible(() => file_details.set_metadata(made, user: wanted.owner))
  }
}

// Only root may give a file away, and some disks have no modes or owners at all.
fn if_possible(change: fn() fails io.Error) {
  change() catch io.Error { reason: :denied | :unsupported | :invalid, .. } {}
}
