// Decides who may use the records and folders that are written, and sets that on the disk.
import file_details
import io
import system { FsError, OpenFile }
import unix { FileControl, FileInfo }
import ./access { Access, Person, Right, allows }
import ./names { Name }

const acl_attribute = "system.posix_acl_access"

// What's new starts with these modes, so that nobody can open it before it has its permissions.
pub const private_file = 0o600
pub const private_folder = 0o700

const set_group_id = 0o2000

pub fn of_file(file: io.File) -> Access {
  of_handle(file.handle) catch FsError(reason) { fail file.error(reason) }
}

fn find_file(top: io.Folder, path: Str) -> Access? {
  file = top.open(path) catch io.Error { reason: :missing, .. } { return none }
  of_file(file)
}

fn find_folder(top: io.Folder, path: Str) -> Access? {
  if path.is_empty() { return of_folder(top) }
  folder = top.subfolder(path) catch failure {
    if failure.reason is :missing { return none }
    if failure.reason is not :denied { fail failure }

    // A spare's folder may let us in, but not read its ACL. Its group's bits may then be a mask.
    found = try file_details.metadata_in(top, path)
    return access.decode(found.user, found.group, found.mode & (~0o70 | (found.mode << 3)), [])
  }

  of_folder(folder)
}

fn of_folder(folder: io.Folder) -> Access {
  of_handle(folder.handle) catch FsError(reason) { fail folder.error("", reason) }
}

fn of_handle(handle: OpenFile) -> Access {
  found = file_details.metadata_of(handle)
  access.decode(found.user, found.group, found.mode, read_acl(handle)) else fail FsError.unsupported
}

fn read_acl(handle: OpenFile) -> List<u8> {
  match FileInfo.get_attribute(handle, acl_attribute) {
    :ok(acl) => acl
    :failed(:missing | :unsupported) => []
    :failed(reason) => fail reason
  }
}

// Returns a folder's permissions, or if it has vanished, what all that stand for it have in common.
pub fn for_folder(top: io.Folder, folder: Str, permissions_from: [read io.Folder]) -> Access? {
  if find_folder(top, folder) is some(own) { return own }
  found = stand_ins(top, folder, permissions_from, find_folder)
  var wanted = try found.first()
  for other in found[1..] { wanted = wanted.limited_by(other) }
  wanted
}

// Returns a master's permissions. One that has vanished gets its first copy's, less anyone who
// can't get at one of the others, since its caption may come from any of them.
pub fn for_master(top: io.Folder, name: Name, permissions_from: [read io.Folder]) -> Access? {
  if find_file(top, name) is some(own) { return own }
  found = stand_ins(top, name, permissions_from, find_file)
  var wanted = try found.first()
  for other in found[1..] { wanted = wanted.limited_by(other.gate(:reading)) }
  for folder in subfolders_above(name) {
    for source in permissions_from {
      wanted =
        keep_out(wanted, find_folder(source, folder), for_folder(top, folder, permissions_from))
    }
  }

  wanted
}

// Returns the permissions for a record whose master has these.
pub fn for_record(
  top: io.Folder,
  name: Name,
  master: Access,
  permissions_from: [read io.Folder],
) -> Access {
  var wanted = master
  for folder in subfolders_above(name) {
    own = find_folder(top, names.in_records(folder))
    wanted = keep_out(wanted, for_folder(top, folder, permissions_from), own)
  }

  Access { ..wanted.masked(0o666), owner_mode: private_file }
}

// Returns the permissions of what's left of a master or a folder. That's its copies in
// `permissions_from`, the records of those that have no copy, and its own records.
fn stand_ins(
  top: io.Folder,
  path: Str,
  permissions_from: [read io.Folder],
  find: fn(io.Folder, Str) -> Access? fails io.Error,
) -> List<Access> {
  var copies = List<Access>(), recorded = List<Access>()
  for source in permissions_from {
    if find(source, path) is some(found) {
      copies.push(found)
    } else if find(source, names.in_records(path)) is some(found) {
      recorded.push(found)
    }
  }

  if find(top, names.in_records(path)) is some(found) { recorded.push(found) }
  copies + recorded
}

// The top folders are the user's own choice, and the records are inside theirs.
fn subfolders_above(name: Name) -> List<Text> {
  names.folders_above(name).filter(folder => not folder.is_empty())
}

// A file's folder is made like the `original` that it stands for, but may be older than a chmod.
// The file itself then has to keep out those whom the original does.
fn keep_out(file: Access, original: Access?, folder: Access?) -> Access {
  claim every person: Person, right: Right {
    if allows(result.grants, person, right) { allows(file.grants, person, right) }
  }

  claim every person: Person {
    if original is some(guard)
        and allows(result.grants, person, :reading)
        and (if folder is some(own) { allows(own.grants, person, :entering) } else { true }) {
      allows(guard.grants, person, :entering)
    }
  }

  some(guard) = original else return file
  if folder is some(own) and own.is_within(guard, :entering) { return file }
  file.limited_by(guard.gate(:entering))
}

// Gives a new, private file or folder these permissions. Where the user or the disk can't set a
// part of them, it lets in fewer people and not more.
pub fn give(made: io.File, wanted: Access) {
  claim never uses files except [files.read, file_details.set_metadata, FileControl.set_attribute]

  before = file_details.metadata_of(made)
  if before.group != wanted.group {
    if_possible(() => file_details.set_metadata(made, group: wanted.group))
  }

  group = file_details.metadata_of(made).group
  var given = if group == wanted.group { wanted } else { wanted.with_group(group) }

  // An ACL that came from the folder would take effect with the new mode.
  inherited = read_acl(made.handle) catch reason { fail made.error(reason) }
  if given.needs_acl() or not inherited.is_empty() {
    match FileControl.set_attribute(made.handle, acl_attribute, given.acl()) {
      :done => {}
      :failed(:unsupported) => given = given.without_acl()
      :failed(reason) => fail made.error(reason)
    }
  }

  // A folder's owner has to be able to fill it.
  extra = if before.kind == :folder { private_folder | (before.mode & set_group_id) } else { 0 }
  if_possible(() => file_details.set_metadata(made, mode: given.mode() | extra))
  if before.user != wanted.owner {
    if_possible(() => file_details.set_metadata(made, user: wanted.owner))
  }
}

// Only root may give a file away, and some disks have no modes or owners at all.
fn if_possible(change: fn() fails io.Error) {
  change() catch io.Error { reason: :denied | :unsupported | :invalid, .. } {}
}
