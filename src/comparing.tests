import sha256
import ./container { Header }
import ./findings
import ./record { Checksums }

fn caption(revision: u64, text: Str) -> Caption { Caption { revision, text: text.bytes } }

fn record_of(own: Caption, pixels: Str = "pixels", block_size: record.BlockSize = 4) -> Record {
  header = Header { picture_size: pixels.size, picture_digest: sha256.sha256(pixels) }
  blocks = pixels.bytes.chunks(block_size).map(block => sha256.sha256(block))
  Record { picture: Checksums { header, block_size, blocks }, caption: own }
}

fn file_with(own: Caption?) -> Observation { Observation { faults: [], caption: own } }

fn no_file() -> Observation { Observation { faults: [:missing], caption: none } }

fn delft() -> Caption { caption(2, "Delft") }

// The collection has "Delft" at revision 2.
fn decision(stored: Stored, seen: Observation, overrule: Bool = false) -> Decision {
  decide(record_of(delft()), stored, seen, overrule)
}

test "another picture is kept, even by --overrule" {
  overrule = each(false, true)
  other_file = Observation { faults: [:other_picture], caption: none }
  expect decision(each(:absent, :decayed, :valid(record_of(delft()))), other_file, overrule)
    == :other_picture
  expect decision(:valid(record_of(caption(9, "Gouda"), "other")), no_file(), overrule)
    == :other_picture
}

test "a different caption that isn't older is kept, unless it's overruled" {
  older = caption(1, "Untitled")
  rival = each(caption(2, "Gouda"), caption(3, "Delft"), caption(3, "Gouda"))
  (stored, in_file): (Stored, Caption) = each(
    (:absent, rival),
    (:valid(record_of(rival)), rival),
    (:valid(record_of(older)), rival),
    (:valid(record_of(rival)), older),
    (:valid(record_of(rival)), delft()),
    (:valid(record_of(caption(2, "Leiden"))), rival),
    (:valid(record_of(rival)), if rival.revision == 3 { caption(2, "Leiden") } else { older }),
  )

  expect decision(stored, file_with(in_file)) == :other_caption(rival)
  expect decision(stored, file_with(in_file), overrule: true) == :replace(:out_of_date, rival)
}

test "a sound copy with the same caption is up to date, whatever its block size" {
  stored: Stored = :valid(record_of(delft(), block_size: each(1, 4, 100)))
  expect decision(stored, file_with(delft()), each(false, true)) == :up_to_date
}

test "an intention isn't a caption, but the copy that has one is out of date" {
  stored: Stored = :valid(Record { ..record_of(delft()), intended: caption(9, "Gouda") })
  expect decision(stored, file_with(delft())) == :replace(:out_of_date, none)
}

test "a copy is new, damaged or out of date as an audit there would have it" {
  older = caption(1, "Untitled")
  expect decision(:absent, no_file()) == :replace(:new, none)
  expect decision(each(:decayed, :valid(record_of(older))), each(no_file(), file_with(none)))
    == :replace(:damaged, none)
  expect decision(:decayed, file_with(delft())) == :replace(:damaged, none)
  expect decision(:absent, file_with(each(none, older, delft()))) == :replace(:out_of_date, none)
  expect decision(:valid(record_of(older)), file_with(each(older, delft())))
    == :replace(:out_of_date, none)
}

// Returns the audit's lines about damage and outside changes.
fn blame(stored: Stored, seen: Observation) -> List<Text> {
  match stored {
    :valid(saved) => findings.describe(saved, seen).filter(line => not line.starts_with("interr"))
    :decayed => [findings.decayed_record]
    :absent => []
  }
}

fn each_caption() -> Caption { caption(each(1, 2, 3), each("Delft", "Gouda")) }

test "the interim record blames neither the old file nor the new one for anything new" {
  saved = record_of(each_caption())
  pending = Record { ..saved, intended: caption(saved.caption.revision + 1, "Delft") }
  stored: Stored = each(:absent, :decayed, :valid(saved), :valid(pending))
  seen = each(no_file(), file_with(none), file_with(each_caption()))
  before = blame(stored, seen)

  interim = interim_record(stored, seen.caption, delft())
  expect (blame(interim, seen) + blame(interim, file_with(delft()))).all(line => before.has(line))
  if interim is :absent and stored is not :absent {
    expect decision(stored, seen) is :other_caption(_) and seen.caption is not none
  }
}
