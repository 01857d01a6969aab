// Makes a new master from a picture and its first caption.
import file_details
import io
import sha256 { Sha256 }
import system
import tasks
import unix { FileInfo }
import ./container { Caption, Header }
import ./drafts
import ./names { Name }
import ./permissions
import ./stamps { Stamp }
import ./turns

pub fn pack(collection: io.Folder, name: Name, picture: io.File, text: [u8]) {
  // It writes only a draft, which takes a name that's free. So it never changes a master or a
  // record.
  claim never uses files except [
    files.read,
    io.Folder.lock,
    io.Folder.make_folders,
    io.Folder.create_new,
    drafts.make_folder,
    permissions.give,
    io.Folder.remove,
    io.File.write_at,
    io.File.sync,
    io.Folder.sync,
    io.Folder.rename_new,
  ]
  claim before io.Folder.remove(_, path, _) { drafts.is_for_master(path, name) }
  claim before io.Folder.create_new(path: path) { path == names.draft(name) }
  claim before io.Folder.rename_new(from: from, to: to) {
    from == names.draft(to) and (to == name or names.folders_above(name).has(to))
  }

  _lock = turns.lock(collection)
  if collection.exists(name) { fail collection.error(name, :exists) }

  // A record without its master stands for a scan that has vanished, and may yet be restored.
  if collection.exists(names.record(name)) { fail collection.error(names.record(name), :exists) }

  was = settled_stamp(picture)
  check_at_rest(picture, was)
  drafts.with_draft(collection, name, draft => {
    var hash = Sha256.new()
    picture.read_with(chunk => {
      draft.write_at(container.header_size + hash.size(), chunk)
      hash.add(chunk)
    })

    // The digest is of whatever was read, so no later check could tell that it's torn.
    check_at_rest(picture, was)

    header = Header { picture_size: hash.size(), picture_digest: hash.digest() }
    caption = Caption { revision: 1, text }
    draft.write_at(0, header.encode())
    draft.write_at(header.caption_offset(), header.encode_caption(caption))
    draft.sync()

    // Whoever made these folders may not have synced them.
    for folder in names.folders_above(name) { collection.sync(folder) }

    collection.rename_new(names.draft(name), name)
  })
}

// Returns a stamp that any later write will change, or none for a pipe or a device, which is
// expected to have a writer.
fn settled_stamp(picture: io.File) -> Stamp? {
  found = file_details.metadata_of(picture)
  if found.kind != :file { return none }

  // A write in the same tick of the disk's clock as the last one would leave the times as they are.
  tick = if found.changed.subsecond_nanos == 0 { 2s } else { 20ms }
  age = Clock.now() - found.changed.moment()
  if age < tick { _ = tasks.sleep(min(tick - age, tick)) }
  Stamp(found)
}

fn check_at_rest(picture: io.File, was: Stamp?) {
  if was is none { return }
  if is_open_for_writing(picture) == true { fail picture.error(:busy) }
  if Stamp(file_details.metadata_of(picture)) != was { fail picture.error(:changed) }
}

// Returns none if there's no telling. The system only answers for a name that isn't a link.
fn is_open_for_writing(picture: io.File) -> Bool? {
  // The limits let the program read a descriptor that it's given, but not open the file behind it.
  if ["/dev/stdin", "/dev/fd/", "/proc/"].any(prefix => picture.name.starts_with(prefix)) {
    return none
  }

  real_path = match FileInfo.real_path_of(picture.handle) {
    :ok(text) => system.any_path(text)
    :failed(:missing | :unsupported) => return none
    :failed(reason) => fail picture.error(reason)
  }

  io.is_open_for_writing(real_path) catch io.Error { reason: :denied, .. } { none }
}
