// The format of a master file: a header, the picture, and then the caption. README.md has the
// layout. The caption comes last so that every version of a master has its picture at one offset.
import sha256

pub type Digest = [u8; 32]

pub const digest_size = 32
pub const header_size = 48

// A caption begins with its revision and the size of its text.
pub const caption_prefix_size = 16

const magic = "MASTER1\n"

// Identifies a picture. It's the same in every version of a master.
pub data Header { picture_size: Size, picture_digest: Digest }

// The text is kept as bytes, so that another program's caption survives whatever its encoding.
pub data Caption { revision: u64, text: List<u8> }

pub fn Header.encode(self) -> List<u8> {
  var bytes = copy magic.bytes
  bytes.put_be64(u64(@picture_size))
  bytes.extend(@picture_digest)
  bytes
}

pub fn decode_header(bytes: [u8]) -> Header? {
  claim if result is some(header) { header.encode() == bytes }
  claim every header: Header {
    if header.encode() == bytes { result == header }
  }

  if bytes.size != header_size or not bytes.starts_with(magic) { return none }
  var picture_digest: Digest = [0; 32]
  for at in 0..digest_size { picture_digest[at] = bytes[header_size - digest_size + at] }
  Header { picture_size: try Size.of(try bytes.be64(magic.size)), picture_digest }
}

pub fn Header.caption_offset(self) -> Int { header_size + @picture_size }

pub fn Header.file_size(self, caption: Caption) -> Int {
  @caption_offset() + caption_prefix_size + caption.text.size + digest_size
}

// The checksum covers the header too, so a caption is valid only beside its own picture.
fn Header.caption_checksum(self, covered: [u8]) -> Digest { sha256.sha256(@encode() + covered) }

pub fn Header.encode_caption(self, caption: Caption) -> List<u8> {
  var bytes = List<u8>()
  bytes.put_be64(caption.revision)
  bytes.put_be64(u64(caption.text.size))
  bytes.extend(caption.text)
  checksum = @caption_checksum(bytes)
  bytes.extend(checksum)
  bytes
}

// Returns the size of the whole encoded caption that begins with these bytes.
pub fn encoded_caption_size(prefix: [u8]) -> Int? {
  text_size = try Size.of(try prefix.be64(8))
  caption_prefix_size + text_size + digest_size
}

// Returns none unless the bytes are exactly one valid caption for this picture.
pub fn Header.decode_caption(self, bytes: [u8]) -> Caption? {
  claim if result is some(caption) { @encode_caption(caption) == bytes }
  claim every caption: Caption {
    if @encode_caption(caption) == bytes { result == caption }
  }

  if encoded_caption_size(bytes) != bytes.size { return none }
  text_end = bytes.size - digest_size
  if bytes[text_end..] != @caption_checksum(bytes[..text_end])[..] { return none }
  Caption { revision: try bytes.be64(0), text: bytes[caption_prefix_size..text_end] }
}
