// Decides what a refresh does with a spare's copy of a master that's sound in the collection. It
// uses no ports.
import ./container { Caption }
import ./evidence { Observation }
import ./record { Checksums, Record }
import ./records { Stored }

// Why a master is copied.
pub table Need | message: Str {
  new          | "it's new"
  damaged      | "the spare's was damaged"
  out_of_date  | "the spare's was out of date"
}

pub type Decision =
  | other_picture
  | unrecognized
  | other_caption(Caption)
  | up_to_date
  | replace(Need, dropped: Caption?)

spec fn has_other_picture(original: Record, stored: Stored, seen: Observation) -> Bool {
  seen.faults.has(:other_picture)
    or (stored is :valid(own) and own.picture.header != original.picture.header)
}

// Whether the spare's file or record has this caption, and only --overrule may replace it.
spec fn is_guarded(caption: Caption, original: Record, stored: Stored, seen: Observation) -> Bool {
  (seen.caption == caption or (stored is :valid(own) and own.caption == caption))
    and caption != original.caption
    and caption.revision >= original.caption.revision
}

// Whether the spare's copy would pass an audit, with the collection's picture and caption.
pub spec fn is_same(original: Record, stored: Stored, seen: Observation) -> Bool {
  stored is :valid(own)
    and own.picture.header == original.picture.header
    and own.caption == original.caption
    and own.intended is none
    and evidence.holds_exactly(seen, original.caption)
}

// Returns the checksums that the spare's file is judged by.
pub fn recorded_picture(original: Record, stored: Stored) -> Checksums {
  if stored is :valid(own) { own.picture } else { original.picture }
}

// `original` is the collection's record, and `stored` is the spare's. `seen` is the spare's file,
// as judged by `recorded_picture`.
pub fn decide(original: Record, stored: Stored, seen: Observation, overrule: Bool) -> Decision {
  claim (result is :other_picture) == has_other_picture(original, stored, seen)
  claim (result is :up_to_date) == is_same(original, stored, seen)
  claim (result is :other_picture | :unrecognized)
    == (has_other_picture(original, stored, seen)
      or not evidence.may_overwrite(recorded_picture(original, stored), seen))
  claim if result is :other_caption(kept) {
    not overrule and is_guarded(kept, original, stored, seen)
  }

  // A caption that may be newer is replaced only by --overrule, which names the highest.
  claim every caption: Caption {
    if result is :replace(_, dropped) and is_guarded(caption, original, stored, seen) {
      overrule
        and dropped is some(named)
        and is_guarded(named, original, stored, seen)
        and named.revision >= caption.revision
    }
  }

  saved = stored.record()
  if saved is some(own) and own.picture.header != original.picture.header { return :other_picture }
  match evidence.recognize(recorded_picture(original, stored), seen) {
    :other_picture => return :other_picture
    :unrecognized => return :unrecognized
    :nothing | :recorded_picture => {}
  }

  rival = rival_caption(original.caption, seen.caption, saved?.caption)
  if rival is some(caption) and not overrule { return :other_caption(caption) }

  match stored {
    :valid(own) => {
      verdict = evidence.judge(own, seen)
      if verdict.is_sound() and own.caption == original.caption { return :up_to_date }
      :replace(if verdict.is_damaged { :damaged } else { :out_of_date }, rival)
    }
    :decayed => :replace(:damaged, rival)
    :absent => :replace(if seen.faults.has(:missing) { :new } else { :out_of_date }, rival)
  }
}

// Returns the spare's newest caption, the file's at a tie, of those that differ from `original`
// and may have been written after it.
fn rival_caption(original: Caption, in_file: Caption?, recorded: Caption?) -> Caption? {
  of_file = if_rival(in_file, original)
  some(of_record) = if_rival(recorded, original) else return of_file
  evidence.newest_caption(of_file, of_record)
}

fn if_rival(found: Caption?, original: Caption) -> Caption? {
  caption = try found
  if caption != original and caption.revision >= original.revision { caption } else { none }
}

// Returns what the spare's record has to be while its file, whose caption is `in_file`, is replaced
// by one with `caption`. An audit then finds no new damage or outside change in either file.
pub fn interim_record(stored: Stored, in_file: Caption?, caption: Caption) -> Stored {
  // It has the checksums that the spare had, so damage is seen just as it was.
  claim if result is :valid(next) { stored is :valid(saved) and next.picture == saved.picture }
  claim if result is :decayed { stored is :decayed }

  // Either file is an outside change only if the old one was, and with the same caption.
  claim every seen: Observation {
    if (stored, result) is (:valid(saved), :valid(next))
        and (seen.caption == in_file or seen.caption == caption)
        and evidence.judge(next, seen).outside_caption is some(blamed) {
      blamed == in_file and evidence.judge(saved, seen).outside_caption == blamed
    }
  }

  // The spare never has neither a file nor a record, which would look like an unmounted disk.
  claim if result is :absent { stored is :absent or in_file is not none }

  // Without a valid record nothing is blamed on the file, so the new record comes last.
  :valid(saved) = stored else return stored
  if caption == saved.caption or caption == saved.intended or caption == in_file { return stored }

  // The spare keeps its own checksums, so that its damage is named by the same blocks.
  picture = saved.picture
  own = in_file else return :valid(Record { picture, caption })
  known = if own == saved.intended { own } else { saved.caption }

  // An edit only ever raises the revision, so no record explains a caption being overruled.
  if caption.revision <= known.revision { return :absent }
  :valid(Record { picture, caption: known, intended: caption })
}
