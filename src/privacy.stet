// Decides who may use the masters, records and folders that are written, so that nothing private
// becomes readable. `top` and `permissions_from` are as in drafts.stet. It changes nothing.
import io
import ./access { Access, Person, Right, allows }
import ./names { Name }
import ./permissions { find_file, find_folder }

const owner_may_read_and_write = 0o600

type Kind = master | folder

// Returns a folder's own permissions, or those to make it with if it's missing.
pub fn for_folder(top: io.Folder, folder: Str, permissions_from: [read io.Folder]) -> Access? {
  find_folder(top, folder) else for_missing(:folder, top, folder, permissions_from)
}

// Returns a master's own permissions, or those to make it with if it's missing. Its caption may
// come from any of its copies, so it then also keeps out whoever can't enter their folders.
pub fn for_master(top: io.Folder, name: Name, permissions_from: [read io.Folder]) -> Access? {
  if find_file(top, name) is some(own) { return own }
  var wanted = try for_missing(:master, top, name, permissions_from)
  for folder in subfolders_above(name) {
    for source in permissions_from {
      original = find_folder(source, folder)
      wanted = keep_out(wanted, original, for_folder(top, folder, permissions_from))
    }
  }

  wanted
}

// Returns the permissions for a record whose master has these.
pub fn for_record(
  top: io.Folder,
  name: Name,
  master: Access,
  permissions_from: [read io.Folder],
) -> Access {
  var wanted = master
  for folder in subfolders_above(name) {
    own = find_folder(top, names.in_records(folder))
    wanted = keep_out(wanted, for_folder(top, folder, permissions_from), own)
  }

  Access { ..wanted.masked(0o666), owner_mode: owner_may_read_and_write }
}

// Returns the first stand-in's permissions, narrowed by the others. A folder gets the rights that
// they have in common. A master keeps its rights for whoever can read them all.
fn for_missing(
  kind: Kind,
  top: io.Folder,
  path: Str,
  permissions_from: [read io.Folder],
) -> Access? {
  found = stand_ins(kind, top, path, permissions_from)
  var wanted = try found.first()
  for other in found[1..] {
    wanted = wanted.limited_by(match kind {
      :folder => other
      :master => other.gate(:reading)
    })
  }

  wanted
}

// Returns the permissions of what's left of a master or a folder. That's its copies in
// `permissions_from`, the records of those that have no copy, and its own records.
fn stand_ins(
  kind: Kind,
  top: io.Folder,
  path: Str,
  permissions_from: [read io.Folder],
) -> List<Access> {
  var copies = List<Access>(), recorded = List<Access>()
  for source in permissions_from {
    if kind.find(source, path) is some(found) {
      copies.push(found)
    } else if kind.find(source, names.in_records(path)) is some(found) {
      recorded.push(found)
    }
  }

  if kind.find(top, names.in_records(path)) is some(found) { recorded.push(found) }
  copies + recorded
}

fn Kind.find(self, top: io.Folder, path: Str) -> Access? {
  match self {
    :master => find_file(top, path)
    :folder => find_folder(top, path)
  }
}

// The top folders are the user's own choice, and the records are inside theirs.
fn subfolders_above(name: Name) -> List<Text> {
  names.folders_above(name).filter(folder => not folder.is_empty())
}

// A file's folder is made like the `original` that it stands for, but may be older than a chmod.
// The file itself then has to keep out those whom the original does.
fn keep_out(file: Access, original: Access?, folder: Access?) -> Access {
  claim every person: Person, right: Right {
    if allows(result.grants, person, right) { allows(file.grants, person, right) }
  }

  claim every person: Person {
    if original is some(guard)
        and allows(result.grants, person, :reading)
        and (if folder is some(own) { allows(own.grants, person, :entering) } else { true }) {
      allows(guard.grants, person, :entering)
    }
  }

  some(guard) = original else return file
  if folder is some(own) and own.is_within(guard, :entering) { return file }
  file.limited_by(guard.gate(:entering))
}
