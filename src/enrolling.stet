// Gives a master its first record.
import io
import ./master
import ./names { Name }
import ./record { BlockSize, Record }
import ./records
import ./report { Outcome }

// A master that has a record is left alone, whatever state either is in.
pub fn enroll(collection: io.Folder, name: Name, block_size: BlockSize) -> Outcome {
  _lock = collection.lock()
  if collection.exists(names.record(name)) {
    // An earlier run may have been stopped between the record's rename and its sync.
    collection.sync(names.parent(names.record(name)))
    return :fine
  }

  first = first_record(collection.open(name), block_size) else return report.refusal(name, :damaged)
  records.save(collection, name, first)
  report.line(name, "enrolled")
  :fine
}

fn first_record(file: io.File, block_size: BlockSize) -> Record? {
  claim if succeeds and result is some(first) { record.is_genuine(first.picture) }

  header = try master.read_header(file)
  caption = try master.read_caption(file, header)
  if file.size() != header.file_size(caption) { return none }
  Record { picture: try master.take_checksums(file, header, block_size), caption }
}
