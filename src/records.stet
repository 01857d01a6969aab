// Loads, saves and removes the records of a collection or a spare, whose top folder is `top`.
import io
import ./drafts
import ./names { Name }
import ./permissions
import ./privacy
import ./record { DecodeError, Record }

pub type Stored = valid(Record) | absent | decayed

pub fn Stored.record(self) -> Record? {
  if self is :valid(saved) { saved } else { none }
}

pub fn load(top: io.Folder, name: Name) -> Stored {
  path = names.record(name)
  saved = top.read(path) catch io.Error { reason: :missing, .. } { return :absent }
  decoded = record.decode(saved) catch failure {
    match failure {
      :decayed => return :decayed
      :unknown_format => fail top.error(path, :unsupported)
    }
  }

  :valid(decoded)
}

// The master and its folders are synced first. Whoever last wrote or renamed them may not have done
// that, and a power cut mustn't take it back to a state that the new record doesn't explain.
//
// The record gets the permissions of the master, or of the `draft` that's about to become it. If
// there's neither, it goes by the master's copies in `permissions_from`.
pub fn save(
  top: io.Folder,
  name: Name,
  next: Record,
  draft: read io.File? = none,
  permissions_from: [read io.Folder] = [],
) {
  claim before drafts.save_record(_, path, bytes, _) {
    path == names.record(name)
      and bytes == next.encode()
      and io.Folder.sync(path: name) returned _
      and every folder in names.folders_above(name) { io.Folder.sync(path: folder) returned _ }
  }

  claim if succeeds { drafts.save_record returned _ }
  claim never uses files except [
    files.read,
    io.Folder.sync,
    io.Folder.make_folders,
    drafts.make_folder,
    drafts.save_record,
  ]

  top.sync(name)
  for folder in names.folders_above(name) { top.sync(folder) }

  make_folders(top, name, permissions_from)
  master = if draft is some(file) {
    permissions.of_file(file)
  } else {
    privacy.for_master(top, name, permissions_from)
  }

  wanted = if master is some(found) {
    privacy.for_record(top, name, found, permissions_from)
  } else {
    none
  }

  drafts.save_record(top, names.record(name), next.encode(), wanted)
}

// Each folder of records is made like the folder of masters that it stands for.
fn make_folders(top: io.Folder, name: Name, permissions_from: [read io.Folder]) {
  for folder in reverse names.folders_above(name) {
    path = names.in_records(folder)
    if not top.exists(path) and privacy.for_folder(top, folder, permissions_from) is some(wanted) {
      drafts.make_folder(top, path, wanted)
    }
  }

  // This syncs the last one's name, even if it was made by a run that was then stopped.
  top.make_folders(names.parent(names.record(name)))
}

// A run that was stopped between a rename and its sync has left a change that a power cut could
// take back. So a command that finds its work already done calls one of these before it succeeds.
pub fn sync(top: io.Folder, name: Name) { top.sync(names.parent(names.record(name))) }

pub fn sync_with_master(top: io.Folder, name: Name) {
  top.sync(names.parent(name))
  sync(top, name)
}

// The record stays gone after a power cut, even if it was an earlier run that removed it.
pub fn remove(top: io.Folder, name: Name) {
  claim before io.Folder.remove(_, path, _) { path == names.record(name) }
  claim never uses files except [files.read, io.Folder.remove, io.Folder.sync]

  path = names.record(name)
  if top.exists(path) { top.remove(path, durable: false) }
  sync(top, name)
}
