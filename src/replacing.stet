// The one way in which an existing master changes, in a collection or in a spare.
import io
import sha256
import ./container { Caption }
import ./drafts
import ./master
import ./names { Name }
import ./permissions
import ./record { Checksums, Record }
import ./records { Stored }
import ./stamps { Stamp }

// None of the sources has this block as it was recorded.
pub data NoGoodCopy { block: Size }

// The master that's to be replaced. The caller holds the lock on `top`.
pub data Target {
  top: read io.Folder,
  name: Name,
  was: Stamp?,  // from before the caller looked at it, or none if it was missing
  permissions_from: [read io.Folder] = [],  // a missing master takes after its copies in these
}

spec fn is_own_draft(path: Str, name: Name) -> Bool {
  drafts.is_for_master(path, name) or drafts.is_for_record(path, name)
}

// Replaces the master with one that has the recorded picture and `caption`. Each block comes from
// the first of `sources` that has it intact. `announced` becomes the record before the master
// changes, so a crash at any point leaves a file that the record explains.
pub fn replace_master(target: Target, sources: [io.File], announced: Record, caption: Caption) {
  claim before put_in_place(_, replaced) {
    replaced == target.name
      and write_master(picture: announced.picture, caption: caption) returned _
      and records.save(name: target.name, next: announced) returned _
  }

  claim before records.save(_, _, next) { next == announced and write_master returned _ }
  claim swap_in.calls.size <= 1 and if succeeds { swap_in returned _ }

  // It changes nothing but its own drafts, the record and, by that rename, the master.
  claim before io.Folder.remove(_, path, _) { is_own_draft(path, target.name) }
  claim never uses files except [swap_in, records.save]

  swap_in(target, sources, announced.picture, caption, draft => {
    records.save(target.top, target.name, announced, draft)
  })
}

// Gives a spare the master that `original` describes, and then that record. Each block comes from
// `source`, if it's intact there. `interim` is the spare's record while its file changes.
pub fn copy_master(target: Target, take source: io.File, original: Record, interim: Stored) {
  // The file is replaced only once the interim record is in place.
  claim before put_in_place(folder, replaced) {
    folder.name == target.top.name
      and replaced == target.name
      and write_master(picture: original.picture, caption: original.caption) returned _
      and match interim {
        :valid(saved) => records.save(name: target.name, next: saved) returned _
        :absent => records.remove(name: target.name) returned _
        :decayed => true
      }
  }

  // The record is touched only once every block has been found, and is the collection's at the end.
  claim before records.remove(_, _) { interim is :absent and write_master returned _ }
  claim before records.save(_, _, next) {
    write_master returned _
      and if put_in_place returned _ { next == original } else { interim == :valid(next) }
  }

  claim swap_in.calls.size <= 1
  claim if succeeds {
    put_in_place returned _ and after put_in_place returned _ {
      records.save(name: target.name, next: original) returned _
    }
  }

  // It changes nothing but its own drafts, the record and, by that rename, the master.
  claim before io.Folder.remove(_, path, _) {
    is_own_draft(path, target.name) or path == names.record(target.name)
  }

  claim never uses files except [swap_in, records.save, records.remove, io.Folder.sync]

  Target { top: spare, name, .. } = target
  swap_in(target, [take source], original.picture, original.caption, draft => {
    // This is done even if it changes nothing, since a run that was stopped may not have synced it.
    match interim {
      :valid(saved) => records.save(spare, name, saved, draft)
      :absent => records.remove(spare, name)
      :decayed => records.sync(spare, name)
    }
  })

  records.save(spare, name, original)
}

// Writes and syncs a draft, calls `prepare_record`, and then renames the draft over the master.
// These claims are about the master's file, and each caller has those about the record.
fn swap_in(
  target: Target,
  sources: [io.File],
  picture: Checksums,
  caption: Caption,
  prepare_record: fn(io.File) fails io.Error,
) {
  // The master's own draft is written once, and is synced before it's put in place.
  claim before write_master(draft, _, _, _) {
    any io.Folder.create_new(path: path) returned made {
      path == names.draft(target.name) and made.name == draft.name
    }
  } except [prepare_record]

  claim write_master.calls.size <= 1
  claim before io.File.sync(_) { write_master returned _ }
  claim before put_in_place(_, _) { io.File.sync returned _ }
  claim if succeeds {
    put_in_place returned _ and after put_in_place returned _ {
      io.Folder.sync(path: names.parent(target.name)) returned _
    }
  }

  // Only `write_master` adds to the draft, and only `put_in_place` touches the master.
  claim io.File.write_at never called
  claim never uses files except [
    files.read,
    io.Folder.lock,
    io.Folder.make_folders,
    io.Folder.remove,
    io.Folder.create_new,
    drafts.make_folder,
    permissions.give,
    write_master,
    io.File.sync,
    prepare_record,
    put_in_place,
    io.Folder.sync,
  ]

  Target { top, name, was, permissions_from } = target
  drafts.with_draft(top, name, permissions_from, draft => {
    write_master(draft, sources, picture, caption)
    draft.sync()

    // The first check leaves no intention behind if it fails. The second covers the time that
    // saving the record takes.
    stamps.check_untouched(top, name, was)
    prepare_record(draft)
    stamps.check_untouched(top, name, was)
    put_in_place(top, name)
  })

  // A durable rename would put a sync between the last check and the rename.
  top.sync(names.parent(name))
}

fn put_in_place(top: io.Folder, name: Name) {
  claim before io.Folder.rename(folder, from, to) {
    folder.name == top.name and from == names.draft(name) and to == name
  }

  claim if succeeds { io.Folder.rename returned _ }
  claim never uses files except [io.Folder.rename]

  top.rename(names.draft(name), name, durable: false)
}

fn write_master(draft: io.File, sources: [io.File], picture: Checksums, caption: Caption) {
  // It writes the header, then each block as it was recorded, then the caption, and nothing else.
  claim never uses files except [files.read, io.File.add]
  claim if succeeds {
    io.File.add.calls.size == picture.blocks.size + 2 and io.File.add never failed
  }

  claim before io.File.add(_, bytes) {
    if io.File.add.calls.size == 0 {
      bytes == picture.header.encode()
    } else if io.File.add.calls.size <= picture.blocks.size {
      sha256.sha256(bytes) == picture.blocks[io.File.add.calls.size - 1]
    } else {
      bytes == picture.header.encode_caption(caption)
    }
  }

  draft.add(picture.header.encode())
  for index in 0..picture.blocks.size { draft.add(good_block(sources, picture, index)) }

  draft.add(picture.header.encode_caption(caption))
}

fn good_block(sources: [io.File], picture: Checksums, index: Size) -> List<u8> {
  for source in sources {
    if master.read_block(source, picture, index) is some(block) { return block }
  }

  fail NoGoodCopy { block: index }
}
