fn sample(caption: Caption, intended_text: List<u8>?) -> Record {
  header = Header { picture_size: 5, picture_digest: sha256.sha256("abcde") }
  blocks: List<Digest> = [sha256.sha256("abcd"), sha256.sha256("e")]
  revision = caption.revision.checked_add(1)
  Record {
    picture: Checksums { header, block_size: 4, blocks },
    caption,
    intended: if (revision, intended_text) is (some(next), some(text)) {
      Caption { revision: next, text }
    } else {
      none
    },
  }
}

test "a record reads back" (caption: Caption, intended_text: List<u8>?) {
  record = sample(caption, intended_text)
  expect decode(record.encode()) == record
}

test "decay anywhere in a record is noticed" {
  var saved = sample(Caption { revision: 1, text: "old".bytes }, "new".bytes).encode()
  at = each(0..saved.size)
  expect decode(saved[..at]) fails :decayed
  saved[at] ^= 1
  expect decode(saved) fails :decayed
}

test "a record in a format that isn't known isn't taken for a decayed one" {
  expect decode(concat([sha256.sha256("later"), "later"])) fails :unknown_format
}
