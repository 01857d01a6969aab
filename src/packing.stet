// Makes a new master from a picture and its first caption.
import io
import sha256 { Sha256 }
import ./container { Caption, Header }
import ./drafts
import ./names { Name }

pub fn pack(collection: io.Folder, name: Name, picture: io.File, text: [u8]) {
  _lock = collection.lock()
  if collection.exists(name) { fail collection.error(name, :exists) }

  // A record without its master stands for a scan that has vanished, and may yet be restored.
  if collection.exists(names.record(name)) { fail collection.error(names.record(name), :exists) }

  drafts.with_draft(collection, name, draft => {
    var hash = Sha256.new()
    picture.read_with(chunk => {
      draft.write_at(container.header_size + hash.size(), chunk)
      hash.add(chunk)
    })

    header = Header { picture_size: hash.size(), picture_digest: hash.digest() }
    caption = Caption { revision: 1, text }
    draft.write_at(0, header.encode())
    draft.write_at(header.caption_offset(), header.encode_caption(caption))
    draft.sync()
    collection.rename_new(names.draft(name), name)
  })
}
