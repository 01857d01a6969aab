// What a master should hold. A record is kept apart from its master, and has a checksum of its own.
import bytes { Bytes }
import sha256
import ./container { Caption, Digest, Header }

// A block is held in memory while it's checked.
pub type BlockSize = Int where 1 <= it <= 1 << 26

pub const default_block_size: BlockSize = 1 << 20

// A checksum for each block of a picture. The last block may be short.
pub data Checksums { header: Header, block_size: BlockSize, blocks: List<Digest> }
  where blocks.size == header.picture_size.ceil_div(block_size)

pub spec fn block_of(pixels: [u8], block_size: BlockSize, index: Int) -> [u8] {
  start = (index * block_size).clamp(0, pixels.size)
  pixels[start..min(start + block_size, pixels.size)]
}

// A picture may be larger than any list that code can hold.
pub spec data Pixels { bytes: List<u8> }

// Whether these pixels have both the header's digest and each of the blocks' checksums.
pub spec fn describes(picture: Checksums, pixels: Pixels) -> Bool {
  pixels.bytes.size == picture.header.picture_size
    and sha256.sha256_of(pixels.bytes) == picture.header.picture_digest
    and every index, checksum in picture.blocks {
      sha256.sha256_of(block_of(pixels.bytes, picture.block_size, index)) == checksum
    }
}

// Whether the checksums are those of the undamaged picture, which is the one with the digest.
pub spec fn is_genuine(picture: Checksums) -> Bool {
  any pixels: Pixels { describes(picture, pixels) }
}

// `intended` is the caption of an edit that hasn't finished. The file's state before that edit is
// `picture` with `caption`, and its state afterward is `picture` with `intended`. They share a file
// so that one rename changes both.
pub data Record { picture: Checksums, caption: Caption, intended: Caption? = none }
  where if intended is some(next) { next.revision > caption.revision }

pub Record is Bytes { is_saved = true }

pub type DecodeError = decayed | unknown_format

pub fn Record.encode(self) -> List<u8> {
  body = bytes.encode(self)
  concat([sha256.sha256(body), body])
}

pub fn decode(saved: [u8]) -> Record {
  if saved.size < container.digest_size { fail DecodeError.decayed }
  body = saved[container.digest_size..]
  if not saved.starts_with(sha256.sha256(body)) { fail DecodeError.decayed }
  bytes.try_decode<Record>(body) else fail DecodeError.unknown_format
}
