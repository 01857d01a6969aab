// Decides what a difference between a master and its record means. It uses no ports.
import ./container { Caption }
import ./record { Checksums, Record }

// What can be wrong with a master, apart from its caption.
pub type Fault =
  | missing
  | other_picture       // a well-formed master, but not of the recorded picture
  | header              // it isn't the recorded one
  | too_short           // in place of `header`, if the file has fewer than a header's 48 bytes
  | blocks(List<Size>)  // these fail their checksums or can't be read, in order
  | extra_bytes         // the file goes on after its caption

// What was found in a master. `caption` is none unless it's valid for the recorded picture.
pub data Observation { faults: List<Fault>, caption: Caption? }

// Which of an interrupted edit's two states the file matches.
pub type Stage = before | after | neither

// A master can have several mismatches at once, and each is named for itself.
pub data Verdict { is_damaged: Bool, outside_caption: Caption?, interrupted_edit: Stage? }

pub fn Verdict.is_sound(self) -> Bool {
  not @is_damaged and @outside_caption is none and @interrupted_edit is none
}

pub spec fn holds_exactly(seen: Observation, caption: Caption?) -> Bool {
  seen.faults.is_empty() and caption is not none and seen.caption == caption
}

pub fn judge(expected: Record, seen: Observation) -> Verdict {
  claim result.is_sound() == (expected.intended is none and holds_exactly(seen, expected.caption))
  claim (result.interrupted_edit == :before)
    == (expected.intended is not none and holds_exactly(seen, expected.caption))
  claim (result.interrupted_edit == :after) == holds_exactly(seen, expected.intended)

  // Neither state that an interruption can leave is blamed on decay or on another program.
  claim if holds_exactly(seen, expected.caption) or holds_exactly(seen, expected.intended) {
    not result.is_damaged and result.outside_caption is none
  }

  // An unfinished edit never hides damage.
  claim result.is_damaged == (seen.faults.size > 0 or seen.caption is none)

  // A valid caption that the record doesn't know is an outside change, and nothing else is.
  claim if seen.caption == expected.caption or seen.caption == expected.intended {
    result.outside_caption is none
  } else {
    result.outside_caption == seen.caption
  }

  claim (result.interrupted_edit is none) == (expected.intended is none)

  is_damaged = not seen.faults.is_empty() or seen.caption is none
  is_ours = seen.caption == expected.caption or seen.caption == expected.intended
  stage: Stage = if is_damaged or not is_ours {
    :neither
  } else if seen.caption == expected.caption {
    :before
  } else {
    :after
  }

  Verdict {
    is_damaged,
    outside_caption: if is_ours { none } else { seen.caption },
    interrupted_edit: if expected.intended is none { none } else { stage },
  }
}

// Which picture a file holds, as far as its faults show.
pub type Holds =
  | nothing           // it's missing, or has under 48 bytes, which is too few even for a header
  | recorded_picture  // it shows itself to be a copy of that, however damaged
  | other_picture     // it's a master of another
  | unrecognized      // there's no telling, so it may be the only copy of a new scan

pub spec fn may_overwrite(picture: Checksums, seen: Observation) -> Bool {
  recognize(picture, seen) is :nothing | :recorded_picture
}

pub fn recognize(picture: Checksums, seen: Observation) -> Holds {
  claim (result is :other_picture) == seen.faults.has(:other_picture)

  if seen.faults.has(:other_picture) { return :other_picture }
  if seen.faults.has(:missing) or seen.faults.has(:too_short) { return :nothing }

  has_header = not seen.faults.has(:header)
  has_caption = seen.caption is not none
  damaged = seen.faults.sum(fault => if fault is :blocks(indexes) { indexes.size } else { 0 })
  has_most_blocks = 2 * damaged < picture.blocks.size
  if has_header or has_caption or has_most_blocks { :recorded_picture } else { :unrecognized }
}

// Returns the newer of the collection's valid captions. At a tie the file's wins, so that a program
// that doesn't raise the revision still keeps its change.
pub fn newest_caption(in_file: Caption?, recorded: Caption) -> Caption {
  claim result == in_file or result == recorded
  claim result.revision >= recorded.revision
  claim if in_file is some(caption) { result.revision > caption.revision or result == caption }

  if in_file is some(caption) and caption.revision >= recorded.revision {
    caption
  } else {
    recorded
  }
}

// Returns the first of the spares' captions that has their highest revision.
pub fn highest_revision(in_spares: [Caption]) -> Caption? {
  claim (result is none) == in_spares.is_empty()
  claim if result is some(highest) {
    in_spares.has(highest) and every other in in_spares { highest.revision >= other.revision }
  }

  in_spares.max_by(caption => caption.revision)
}

// Returns the record for a master that's being mended, and will then have the caption `kept`. An
// interrupted edit stays open only if the file shows how far it got.
pub fn mended_record(expected: Record, seen: Observation, kept: Caption) -> Record {
  claim result.picture == expected.picture

  // It makes no intention, and keeps one just if the file has, and keeps, the caption from before
  // or after it.
  claim (result.intended is not none)
    == (expected.intended is not none
      and seen.caption == kept
      and (seen.caption == expected.caption or seen.caption == expected.intended))
  claim if result.intended is none { result.caption == kept } else { result == expected }

  // The mended file isn't blamed on another program.
  claim judge(result, Observation { faults: [], caption: kept }).outside_caption is none

  if seen.caption == kept and (kept == expected.caption or kept == expected.intended) {
    expected
  } else {
    Record { picture: expected.picture, caption: kept }
  }
}
