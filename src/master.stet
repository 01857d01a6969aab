// Reads the parts of an open master file.
import io
import sha256 { Sha256 }
import ./container { Caption, Digest, Header }
import ./evidence { Fault, Observation }
import ./names { Name }
import ./record { BlockSize, Checksums }

pub fn open_if_present(collection: io.Folder, name: Name) -> io.File? {
  collection.open(name) catch io.Error { reason: :missing, .. } { none }
}

// A decayed sector often gives an I/O error in place of wrong bytes. This returns none for that,
// as it does past the end of the file. It isn't for a caption, which may be the only copy.
fn read_unless_lost(file: io.File, at: Int, size: Int) -> List<u8>? {
  file.read_exact(at, size) catch io.Error { reason: :other, .. } { none }
}

pub spec fn has_at(contents: [u8], at: Int, part: [u8]) -> Bool {
  0 <= at <= contents.size - part.size and contents[at..at + part.size] == part
}

pub fn read_header(file: io.File) -> Header? {
  claim every contents: List<u8> {
    if succeeds and io.holds(file.name, contents) and result is some(header) {
      has_at(contents, 0, header.encode())
    }
  }

  claim every contents: List<u8>, header: Header {
    if succeeds and io.holds(file.name, contents) and has_at(contents, 0, header.encode()) {
      result == header or io.File.read_exact failed _
    }
  }

  container.decode_header(try read_unless_lost(file, 0, container.header_size))
}

// Returns the file's caption, if it has a valid one for the picture that `header` describes.
pub fn read_caption(file: io.File, header: Header) -> Caption? {
  claim every contents: List<u8> {
    if succeeds and io.holds(file.name, contents) and result is some(caption) {
      has_at(contents, header.caption_offset(), header.encode_caption(caption))
    }
  }

  claim every contents: List<u8>, caption: Caption {
    if succeeds
        and io.holds(file.name, contents)
        and has_at(contents, header.caption_offset(), header.encode_caption(caption)) {
      result == caption
    }
  }

  at = header.caption_offset()
  room = file.size() - at
  if room < container.caption_prefix_size { return none }
  size = try container.encoded_caption_size(try file.read_exact(at, container.caption_prefix_size))

  // A damaged size mustn't decide how much memory is used.
  if size > room { return none }
  header.decode_caption(try file.read_exact(at, size))
}

// Whether a file with these contents has this block of the picture as it was recorded.
pub spec fn has_intact_block(contents: [u8], picture: Checksums, index: Int) -> Bool {
  start = container.header_size + index * picture.block_size
  end = min(start + picture.block_size, container.header_size + picture.header.picture_size)
  0 <= index < picture.blocks.size
    and start <= end <= contents.size
    and sha256.sha256_of(contents[start..end]) == picture.blocks[index]
}

// Returns a block of the picture, but only if it matches its checksum.
pub fn read_block(file: io.File, picture: Checksums, index: Size) -> List<u8>? {
  claim if succeeds and result is some(block) {
    index < picture.blocks.size and sha256.sha256(block) == picture.blocks[index]
  }

  claim every contents: List<u8> {
    if succeeds and io.holds(file.name, contents) {
      if result is none {
        not has_intact_block(contents, picture, index) or io.File.read_exact failed _
      } else {
        has_intact_block(contents, picture, index)
      }
    }
  }

  start = index * picture.block_size
  size = min(picture.block_size, picture.header.picture_size - start)
  block = try read_unless_lost(file, container.header_size + start, size)
  if sha256.sha256(block) == picture.blocks[index] { block } else { none }
}

spec fn has_intact_picture(contents: [u8], header: Header) -> Bool {
  end = container.header_size + header.picture_size
  end <= contents.size
    and sha256.sha256_of(contents[container.header_size..end]) == header.picture_digest
}

// Whether the file begins with this header, and either its picture or the encoded `caption` bears
// that out. Decay can't produce a header like that.
spec fn is_master_of(contents: [u8], header: Header, leading: [u8], caption: [u8]) -> Bool {
  has_at(contents, 0, leading)
    and (has_intact_picture(contents, header) or has_at(contents, header.caption_offset(), caption))
}

// Reads the whole master. Fails with `changed` if another program writes to it meanwhile, since
// what's half written would look like damage.
pub fn observe(file: read io.File?, picture: Checksums) -> Observation {
  claim never uses files except [files.read]

  claim if succeeds and file is none { result.faults.has(:missing) and result.caption is none }

  // It sees a caption and no fault just if the file is, byte for byte, the recorded header and
  // blocks followed by that caption. The exception is a failed read, which can count as a fault.
  claim every contents: List<u8>, caption: Caption {
    if succeeds and file is some(present) and io.holds(present.name, contents) {
      is_exact = has_frame(
        contents,
        picture.header,
        picture.header.encode(),
        picture.header.encode_caption(caption),
      ) and every index in 0..picture.blocks.size { has_intact_block(contents, picture, index) }
      if evidence.holds_exactly(result, caption) {
        is_exact
      } else {
        not is_exact or io.File.read_exact failed _
      }
    }
  }

  // Damage elsewhere doesn't hide a valid caption, which may be the newest.
  claim every contents: List<u8>, caption: Caption {
    if succeeds and file is some(present) and io.holds(present.name, contents) {
      header = picture.header
      is_there = has_at(contents, header.caption_offset(), header.encode_caption(caption))
      (result.caption == caption) == is_there or result.faults.has(:other_picture)
    }
  }

  // The file is taken for another picture just if it's a master of one, unless a read fails.
  claim every contents: List<u8> {
    if succeeds and file is some(present) and io.holds(present.name, contents) {
      is_other = any own: Header, caption: Caption {
        own != picture.header
          and is_master_of(contents, own, own.encode(), own.encode_caption(caption))
      }

      if result.faults.has(:other_picture) {
        is_other
      } else {
        not is_other or io.File.read_exact failed _
      }
    }
  }

  // Even if reads fail, only a file that has one of these signs may be overwritten.
  claim every contents: List<u8> {
    if succeeds
        and file is some(present)
        and io.holds(present.name, contents)
        and evidence.may_overwrite(picture, result) {
      header = picture.header
      contents.size < 48
        or has_at(contents, 0, header.encode())
        or (result.caption is some(caption)
          and has_at(contents, header.caption_offset(), header.encode_caption(caption)))
        or 2 * count_intact(contents, picture, picture.blocks.size) > picture.blocks.size
    }
  }

  some(present) = file else return Observation { faults: [:missing], caption: none }
  present.fail_if_changed(() => {
    var seen = observe_around_picture(present, picture.header)
    if seen.faults.has(:other_picture) { return seen }

    damaged = damaged_blocks(present, picture)
    if not damaged.is_empty() { seen.faults.push(:blocks(damaged)) }
    seen
  })
}

fn damaged_blocks(file: io.File, picture: Checksums) -> List<Size> {
  claim every contents: List<u8> {
    if succeeds and io.holds(file.name, contents) {
      lists_damage(result, contents, picture, picture.blocks.size)
    }
  }

  claim every contents: List<u8> {
    if succeeds and io.holds(file.name, contents) {
      is_intact = every index in 0..picture.blocks.size {
        has_intact_block(contents, picture, index)
      }

      if result.is_empty() { is_intact } else { not is_intact or io.File.read_exact failed _ }
    }
  }

  var damaged = List<Size>()
  for index in 0..picture.blocks.size {
    invariant every contents: List<u8> {
      if io.holds(file.name, contents) { lists_damage(damaged, contents, picture, index) }
    }

    if read_block(file, picture, index) is none { damaged.push(index) }
  }

  damaged
}

// How many of the first `count` blocks are intact.
spec fn count_intact(contents: [u8], picture: Checksums, count: Int) -> Int {
  range_list(0, count).count(index => has_intact_block(contents, picture, index))
}

// Whether the list has each damaged block among the first `count`, and no other unless a read
// failed.
spec fn lists_damage(listed: [Size], contents: [u8], picture: Checksums, count: Int) -> Bool {
  (every index in 0..count {
    has_intact_block(contents, picture, index) or any found in listed { found == index }
  })
    and listed.size + count_intact(contents, picture, count) >= count
    and every index in listed {
      index < count
        and (not has_intact_block(contents, picture, index) or io.File.read_exact failed _)
    }
}

// Whether the file has just these bytes before and after its picture.
spec fn has_frame(contents: [u8], header: Header, leading: [u8], trailing: [u8]) -> Bool {
  at = container.header_size + header.picture_size
  contents.size == at + trailing.size
    and has_at(contents, 0, leading)
    and has_at(contents, at, trailing)
}

// Looks at everything but the recorded picture. The parts are found by the recorded header, so the
// caption is found even if the file's own header has decayed.
pub fn observe_around_picture(file: io.File, recorded: Header) -> Observation {
  claim every contents: List<u8>, caption: Caption {
    if succeeds and io.holds(file.name, contents) {
      is_exact = has_frame(contents, recorded, recorded.encode(), recorded.encode_caption(caption))
      if evidence.holds_exactly(result, caption) {
        is_exact
      } else {
        not is_exact or io.File.read_exact failed _
      }
    }
  }

  header = read_header(file)
  if header is some(own) and own != recorded and is_header_confirmed(file, own) {
    return Observation { faults: [:other_picture], caption: none }
  }

  caption = read_caption(file, recorded)
  var faults = List<Fault>()
  if header != recorded {
    faults.push(if file.size() < container.header_size { :too_short } else { :header })
  }

  if caption is some(valid) and file.size() > recorded.file_size(valid) {
    faults.push(:extra_bytes)
  }

  Observation { faults, caption }
}

// Returns the picture that the file is certainly of. That takes two parts which agree: its own
// header, and its caption or its pixels. It needs no record, unlike `evidence.recognize`.
pub fn identify(file: io.File) -> Header? {
  claim every contents: List<u8>, header: Header, caption: Caption {
    if succeeds
        and io.holds(file.name, contents)
        and is_master_of(contents, header, header.encode(), header.encode_caption(caption)) {
      result == header or io.File.read_exact failed _
    }
  }

  header = try read_header(file)
  if is_header_confirmed(file, header) { header } else { none }
}

// The second half of `identify`, for a caller that has read the file's own header already. Returns
// whether the caption or the pixels show that it hasn't decayed, and may read the whole picture.
fn is_header_confirmed(file: io.File, header: Header) -> Bool {
  claim every contents: List<u8> {
    if succeeds and io.holds(file.name, contents) and has_at(contents, 0, header.encode()) {
      is_master = any caption: Caption {
        is_master_of(contents, header, header.encode(), header.encode_caption(caption))
      }

      if result { is_master } else { not is_master or io.File.read_exact failed _ }
    }
  }

  read_caption(file, header) is not none
    or take_checksums(file, header, record.default_block_size) is not none
}

// Whether the file may be a damaged copy of a picture that's known from elsewhere. That asks less
// than `identify`: one part is enough, the header or the caption, and no pixels are read. A missing
// file may have held any picture.
pub fn may_hold(file: read io.File?, header: Header) -> Bool {
  some(present) = file else return true
  read_header(present) == header or read_caption(present, header) is not none
}

// The only source of new checksums. Returns none unless the very bytes that they were taken from
// match the header's digest, so damaged pixels get none.
pub fn take_checksums(file: io.File, header: Header, block_size: BlockSize) -> Checksums? {
  claim never uses files except [files.read]

  // This holds whatever each read returns, so even if the file changes or decays meanwhile.
  claim if succeeds and result is some(picture) {
    picture.header == header and picture.block_size == block_size and record.is_genuine(picture)
  }

  claim every contents: List<u8> {
    if succeeds and io.holds(file.name, contents) and contents.size >= container.header_size {
      if result is none {
        not has_intact_picture(contents, header) or io.File.read_exact failed _
      } else {
        has_intact_picture(contents, header)
      }
    }
  }

  var whole = Sha256.new(), blocks = List<Digest>()
  spec var pixels = List<u8>()
  for index in 0..header.picture_size.ceil_div(block_size) {
    invariant blocks.size == index and pixels.size == min(index * block_size, header.picture_size)
    invariant whole.has_input(pixels)
    invariant every contents: List<u8> {
      if io.holds(file.name, contents) and contents.size >= container.header_size {
        has_at(contents, container.header_size, pixels)
      }
    }

    invariant every done in 0..index {
      blocks[done] == sha256.sha256_of(record.block_of(pixels, block_size, done))
    }

    start = index * block_size
    size = min(block_size, header.picture_size - start)
    block = try read_unless_lost(file, container.header_size + start, size)
    whole.add(block)
    spec pixels = pixels + block
    blocks.push(sha256.sha256(block))
  }

  if whole.digest() != header.picture_digest { return none }
  Checksums { header, block_size, blocks }
}
