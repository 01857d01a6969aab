// Makes a new master from a picture and its first caption.
import io
import sha256 { Sha256 }
import ./container { Caption, Header }
import ./drafts
import ./names { Name }

pub fn pack(collection: io.Folder, name: Name, picture: io.File, text: [u8]) {
  // It writes only a draft, which takes a name that's free. So it never changes a master or a
  // record.
  claim never uses files except [
    files.read,
    io.Folder.lock,
    io.Folder.make_folders,
    io.Folder.create_new,
    io.Folder.remove,
    io.File.write_at,
    io.File.sync,
    io.Folder.sync,
    io.Folder.rename_new,
  ]
  claim before io.Folder.remove(_, path, _) { path == names.draft(name) }
  claim before io.Folder.create_new(path: path) { path == names.draft(name) }
  claim before io.Folder.rename_new(from: from, to: to) { from == names.draft(name) and to == name }

  _lock = collection.lock()
  if collection.exists(name) { fail collection.error(name, :exists) }

  // A record without its master stands for a scan that has vanished, and may yet be restored.
  if collection.exists(names.record(name)) { fail collection.error(names.record(name), :exists) }

  drafts.with_draft(collection, name, draft => {
    var hash = Sha256.new()
    picture.read_with(chunk => {
      draft.write_at(container.header_size + hash.size(), chunk)
      hash.add(chunk)
    })

    header = Header { picture_size: hash.size(), picture_digest: hash.digest() }
    caption = Caption { revision: 1, text }
    draft.write_at(0, header.encode())
    draft.write_at(header.caption_offset(), header.encode_caption(caption))
    draft.sync()

    // Whoever made these folders may not have synced them.
    for folder in names.folders_above(name) { collection.sync(folder) }

    collection.rename_new(names.draft(name), name)
  })
}
