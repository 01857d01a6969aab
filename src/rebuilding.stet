// Makes a record again after it has decayed or been lost.
import io
import ./container { Caption, Header }
import ./evidence
import ./master
import ./obstacles { Obstacle }
import ./record { Checksums, Record }
import ./spares { Copies }

spec fn can_trust(picture: Checksums, copies: Copies) -> Bool {
  record.is_genuine(picture) or any saved in copies.records { saved.picture == picture }
}

// `file` is the master, unless that's missing too. Fails if the copies are of different pictures,
// if nothing vouches for a picture, or if no valid caption is left for it.
pub fn rebuild(file: read io.File?, copies: Copies) -> Record {
  claim if succeeds { can_trust(result.picture, copies) }

  // Whatever the order of the spares, none has a record of another picture. If it takes a spare's
  // checksums, none has smaller blocks.
  claim if succeeds {
    every saved in copies.records {
      saved.picture.header == result.picture.header
        and (result.picture.block_size <= saved.picture.block_size
          or master.take_checksums returned some(result.picture))
    }
  }

  // It looked at the master's file and at every spare's, and found no other picture.
  claim if succeeds {
    master.identify.calls.size == copies.files.size + (if file is none { 0 } else { 1 })
      and (file is none or any master.identify(source) returned _ { source.name == file?.name })
      and every master.identify(_) returned found {
        found is none or found == result.picture.header
      }
  }

  // The new record has no intention that a repair could complete.
  claim if succeeds { result.intended is none }

  // Its caption is the file's, or else the newest in the spares, all of which could be read.
  claim if succeeds {
    (any master.read_caption(source, header) returned found {
      source.name == file?.name and header == result.picture.header and found == result.caption
    })
      or any Copies.captions(_, header, may_skip) returned in_spares {
        header == result.picture.header
          and not may_skip
          and in_spares.has(result.caption)
          and every other in in_spares { result.caption.revision >= other.revision }
      }
  }

  claim never uses files except [files.read]

  // The file's own caption is the record's, so no spare's replaces it, and it won't be taken for an
  // outside change.
  claim every contents: List<u8>, own: Caption {
    if succeeds and file is some(present) and io.holds(present.name, contents) {
      header = result.picture.header
      if master.has_at(contents, header.caption_offset(), header.encode_caption(own)) {
        result.caption == own
      }
    }
  }

  some(picture) = find_checksums(file, copies) else {
    check_one_picture(none, file, copies, may_skip: true)
    fail Obstacle.no_evidence
  }

  own_caption = if file is some(present) {
    master.read_caption(present, picture.header)
  } else {
    none
  }

  check_one_picture(picture.header, file, copies, may_skip: own_caption is not none)
  if own_caption is some(caption) { return Record { picture, caption } }

  // The collection has no caption left, and the newest may be in any spare.
  in_spares = copies.captions(picture.header, may_skip: false)
  newest = evidence.highest_revision(in_spares) else fail Obstacle.no_evidence
  Record { picture, caption: newest }
}

// `chosen` counts too, since its file may be readable one moment and not the next.
fn check_one_picture(chosen: Header?, file: read io.File?, copies: Copies, may_skip: Bool) {
  var pictures = copies.pictures(may_skip)
  if file is some(present) and master.identify(present) is some(own) { pictures.push(own) }
  first = chosen else pictures.first() else return
  if pictures.any(other => other != first) { fail Obstacle.different_pictures }
}

// With no record, only the master can say which picture it held. A spare that merely has the same
// name mustn't overwrite it, so its checksums count only if the file may hold that picture.
fn find_checksums(file: read io.File?, copies: Copies) -> Checksums? {
  claim if succeeds and result is some(picture) { can_trust(picture, copies) }

  if file is some(present) and checksums_if_intact(present, file) is some(own) { return own }

  // Smaller blocks let a repair mend more.
  if copies.records.min_by(saved => saved.picture.block_size) is some(finest)
      and master.may_hold(file, finest.picture.header) {
    return finest.picture
  }

  for spare in copies.files {
    if checksums_if_intact(spare, file) is some(picture) { return picture }
  }

  none
}

fn checksums_if_intact(source: io.File, file: read io.File?) -> Checksums? {
  claim if succeeds and result is some(picture) { record.is_genuine(picture) }

  header = try master.read_header(source)
  if not master.may_hold(file, header) { return none }
  master.take_checksums(source, header, record.default_block_size)
}
