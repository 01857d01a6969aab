// Gives a master its first record, or checksums for another block size.
import io
import ./master
import ./names { Name }
import ./record { BlockSize, Record }
import ./records
import ./report { Outcome }
import ./turns

// Without a block size, a master that has a record is left alone, whatever state either is in.
pub fn enroll(collection: io.Folder, name: Name, block_size: BlockSize?) -> Outcome {
  // All that it writes is this master's record, in one step. So it never changes a master.
  claim never uses files except [files.read, io.Folder.lock, io.Folder.sync, records.save]
  claim records.save.calls.size <= 1
  claim before records.save(_, saved_name, _) { saved_name == name }

  // A record that's there is replaced only to change its block size, and only if that's asked for.
  claim before records.save(_, _, next) {
    io.Folder.exists(path: names.record(name)) returned false
      or (next.picture.block_size == block_size and records.load(name: name) returned _)
  }

  _lock = turns.lock(collection)
  if collection.exists(names.record(name)) {
    records.sync(collection, name)
    wanted = block_size else return :fine
    return change_block_size(collection, name, wanted)
  }

  first = first_record(collection.open(name), block_size else record.default_block_size)
    else return report.refusal(name, :damaged)
  records.save(collection, name, first)
  report.line(name, "enrolled")
  :fine
}

fn first_record(file: io.File, block_size: BlockSize) -> Record? {
  claim if succeeds and result is some(first) { record.is_genuine(first.picture) }

  header = try master.read_header(file)
  caption = try master.read_caption(file, header)
  if file.size() != header.file_size(caption) { return none }
  Record { picture: try master.take_checksums(file, header, block_size), caption }
}

// The picture's header and the captions come from the record and not from the file, so an audit
// finds the same mismatches afterward. The caller holds the collection's lock.
fn change_block_size(collection: io.Folder, name: Name, block_size: BlockSize) -> Outcome {
  // A record of another size gets the new size's checksums, of the same picture, undamaged.
  claim before records.save(_, _, next) {
    next.picture.block_size == block_size
      and record.is_genuine(next.picture)
      and any records.load(_, asked) returned stored {
        asked == name
          and stored is :valid(saved)
          and saved.picture.block_size != block_size
          and next.picture.header == saved.picture.header
      }
  }

  // No caption is lost or accepted, and no interrupted edit is dropped or started.
  claim before records.save(_, _, next) {
    any records.load(_, _) returned stored {
      stored is :valid(saved) and next.caption == saved.caption and next.intended == saved.intended
    }
  }

  // It passes only if the record has that size now.
  claim if succeeds and result == :fine {
    records.save returned _ or any records.load(_, asked) returned stored {
      asked == name and stored is :valid(saved) and saved.picture.block_size == block_size
    }
  }

  :valid(saved) = records.load(collection, name) else return report.refusal(name, :damaged)
  if saved.picture.block_size == block_size { return :fine }

  // A file that another program is writing can look damaged.
  file = collection.open(name)
  taken = file.fail_if_changed(() => master.take_checksums(file, saved.picture.header, block_size))
  picture = taken else return report.refusal(name, :damaged)

  records.save(collection, name, Record { ..saved, picture })
  report.line(name, "block size changed from {saved.picture.block_size} to {block_size}")
  :fine
}
