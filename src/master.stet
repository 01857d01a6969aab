// Reads the parts of an open master file.
import io
import ./container { Caption, Header }

pub fn read_header(file: io.File) -> Header? {
  container.decode_header(try file.read_exact(0, container.header_size))
}

// Returns the file's caption, if it has a valid one for the picture that `header` describes.
pub fn read_caption(file: io.File, header: Header) -> Caption? {
  at = header.caption_offset()
  room = file.size() - at
  if room < container.caption_prefix_size { return none }
  size = try container.encoded_caption_size(try file.read_exact(at, container.caption_prefix_size))

  // A damaged size mustn't decide how much memory is used.
  if size > room { return none }
  header.decode_caption(try file.read_exact(at, size))
}
