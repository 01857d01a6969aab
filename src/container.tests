import codec

test "a header reads back" (header: Header) { expect decode_header(header.encode()) == header }

test "a caption reads back" (header: Header, caption: Caption) {
  expect header.decode_caption(header.encode_caption(caption)) == caption
}

test "the bytes are laid out as README.md says" {
  header = Header { picture_size: 3, picture_digest: sha256.sha256("abc") }
  expect codec.hex(header.encode())
    == "4d4153544552310a0000000000000003"
      + "ba7816bf8f01cfea414140de5dae2223b00361a396177a9cb410ff61f20015ad"

  covered = codec.from_hex("000000000000000700000000000000026869") else panic("not hex")
  checksum = sha256.sha256(header.encode() + covered)
  expect header.encode_caption(Caption { revision: 7, text: "hi".bytes }) == covered + checksum[..]
}

test "a caption with a flipped bit, or a lost end, isn't valid" (
  header: Header,
  caption: Caption,
  position: u16,
  bit: u8,
) {
  var bytes = header.encode_caption(caption)
  at = Int(position) % bytes.size
  expect header.decode_caption(bytes[..at]) is none
  bytes[at] ^= u8(1) << (bit % 8)
  expect header.decode_caption(bytes) is none
}

test "a caption isn't valid beside another picture" (own: Header, other: Header, caption: Caption) {
  expect (other.decode_caption(own.encode_caption(caption)) is none) == (own != other)
}

test "any bytes can be decoded without a panic" (header: Header, bytes: List<u8>) {
  _ = decode_header(bytes)
  expect header.decode_caption(bytes) is none
}
