// Gives a master its first record, or checksums for another block size.
import io
import ./master
import ./names { Name }
import ./record { BlockSize, Record }
import ./records
import ./report { Outcome }

// Without a block size, a master that has a record is left alone, whatever state either is in.
pub fn enroll(collection: io.Folder, name: Name, block_size: BlockSize?) -> Outcome {
  _lock = collection.lock()
  if collection.exists(names.record(name)) {
    // An earlier run may have been stopped between the record's rename and its sync.
    collection.sync(names.parent(names.record(name)))
    wanted = block_size else return :fine
    return change_block_size(collection, name, wanted)
  }

  first = first_record(collection.open(name), block_size else record.default_block_size)
    else return report.refusal(name, :damaged)
  records.save(collection, name, first)
  report.line(name, "enrolled")
  :fine
}

fn first_record(file: io.File, block_size: BlockSize) -> Record? {
  claim if succeeds and result is some(first) { record.is_genuine(first.picture) }

  header = try master.read_header(file)
  caption = try master.read_caption(file, header)
  if file.size() != header.file_size(caption) { return none }
  Record { picture: try master.take_checksums(file, header, block_size), caption }
}

// The picture's header and the captions come from the record and not from the file, so an audit
// finds the same mismatches afterward. The caller holds the collection's lock.
fn change_block_size(collection: io.Folder, name: Name, block_size: BlockSize) -> Outcome {
  :valid(saved) = records.load(collection, name) else return report.refusal(name, :damaged)
  if saved.picture.block_size == block_size { return :fine }

  // A file that another program is writing can look damaged.
  file = collection.open(name)
  taken = file.fail_if_changed(() => master.take_checksums(file, saved.picture.header, block_size))
  picture = taken else return report.refusal(name, :damaged)

  records.save(collection, name, Record { ..saved, picture })
  report.line(name, "block size changed from {saved.picture.block_size} to {block_size}")
  :fine
}
