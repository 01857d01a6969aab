// Reads the parts of an open master file.
import io
import sha256 { Sha256 }
import ./container { Caption, Digest, Header }
import ./record { BlockSize, Checksums }

pub fn read_header(file: io.File) -> Header? {
  container.decode_header(try file.read_exact(0, container.header_size))
}

// Returns the file's caption, if it has a valid one for the picture that `header` describes.
pub fn read_caption(file: io.File, header: Header) -> Caption? {
  at = header.caption_offset()
  room = file.size() - at
  if room < container.caption_prefix_size { return none }
  size = try container.encoded_caption_size(try file.read_exact(at, container.caption_prefix_size))

  // A damaged size mustn't decide how much memory is used.
  if size > room { return none }
  header.decode_caption(try file.read_exact(at, size))
}

// The only source of new checksums. Returns none unless the very bytes that they were taken from
// match the header's digest, so damaged pixels get none.
pub fn take_checksums(file: io.File, header: Header, block_size: BlockSize) -> Checksums? {
  var whole = Sha256.new(), blocks = List<Digest>()
  for start in 0..header.picture_size by block_size {
    size = min(block_size, header.picture_size - start)
    block = try file.read_exact(container.header_size + start, size)
    whole.add(block)
    blocks.push(sha256.sha256(block))
  }

  if whole.digest() != header.picture_digest { return none }
  Checksums { header, block_size, blocks }
}
