// Changes a master's caption.
import io
import ./container { Caption }
import ./evidence
import ./master
import ./names { Name }
import ./record { Record }
import ./records
import ./replacing { NoGoodCopy, Target }
import ./report { Refusal }
import ./stamps { Stamp }
import ./turns

// An interrupted edit doesn't stand in the way, if the file is in one of its two states. The new
// edit starts from that state.
pub fn edit_caption(collection: io.Folder, name: Name, text: [u8]) {
  _lock = turns.lock(collection)
  was = stamps.of_master(collection, name)
  check_and_edit(collection, name, was, text) catch Refusal(reason) {
    // A file that another program is writing can look damaged.
    stamps.check_untouched(collection, name, was)
    fail reason
  }
}

fn check_and_edit(collection: io.Folder, name: Name, was: Stamp?, text: [u8]) {
  // An edit never saves any checksums but those that it loaded.
  claim before records.save(_, _, next) {
    any records.load(_, _) returned stored {
      stored is :valid(saved) and next.picture == saved.picture
    }
  }

  claim before replacing.replace_master(_, _, announced, caption) {
    announced.intended == caption and caption.text == text
  }

  // An edit starts only from a state that the record knows. Without a copy to check the picture,
  // it saves a record only for a file that it has seen to be sound.
  claim before carry_out(_, _, expected, current, _) {
    records.load(name: name) returned :valid(expected)
      and (current == expected.caption or current == expected.intended)
      and any master.observe_around_picture(_, header) returned seen {
        header == expected.picture.header and evidence.holds_exactly(seen, current)
      }
  }

  claim before records.save(_, _, next) {
    replacing.write_master returned _
      or (any master.observe(_, picture) returned seen {
        picture == next.picture and evidence.holds_exactly(seen, next.caption)
      }
        and any records.load(_, _) returned stored {
          stored is :valid(saved)
            and (next.caption == saved.caption or next.caption == saved.intended)
        })
  }

  // Success means that the record has the new text, and no intention.
  claim if succeeds {
    any records.save(_, saved_name, next) returned _ {
      saved_name == name and next.caption.text == text and next.intended is none
    }
  }

  sources = [collection.open(name)]
  expected = match records.load(collection, name) {
    :valid(saved) => saved
    :absent => fail Refusal.unrecorded
    :decayed => fail Refusal.damaged
  }

  // The picture is checked as it's copied, so that it's read only once.
  picture = expected.picture
  seen = master.observe_around_picture(sources[0], picture.header)
  verdict = evidence.judge(expected, seen)
  current = seen.caption else fail Refusal.damaged
  if verdict.is_damaged { fail Refusal.damaged }
  if verdict.outside_caption is not none { fail Refusal.changed_outside }

  if current.text == text {
    // There's nothing to copy, but success still means that the picture is sound.
    if master.observe(sources[0], picture) != seen { fail Refusal.damaged }
    return records.save(collection, name, Record { picture, caption: current })
  }

  // An edit that's being replaced mustn't seem newer than this one.
  raised = current.revision.checked_add(1) else fail Refusal.last_revision
  intended = Caption { revision: max(raised, expected.intended?.revision else raised), text }
  target = Target { top: collection, name, was }
  carry_out(target, sources, expected, current, intended) catch NoGoodCopy(_) {
    fail Refusal.damaged
  }
}

// Takes a master from the caption `current` to `intended`. The picture's checksums are carried
// over from `expected`, and are never taken again.
pub fn carry_out(
  target: Target,
  sources: [io.File],
  expected: Record,
  current: Caption,
  intended: Caption,
) {
  require intended.revision > current.revision

  // The file is replaced under a record of both states, and only then is the edit marked as done.
  claim before replacing.replace_master(_, _, announced, caption) {
    announced.picture == expected.picture
      and announced.caption == current
      and announced.intended == intended
      and caption == intended
  }

  claim before records.save(_, _, next) {
    next.picture == expected.picture
      and (next.intended == intended or replacing.replace_master returned _)
  }

  announced = Record { picture: expected.picture, caption: current, intended }
  replacing.replace_master(target, sources, announced, intended)
  records.save(target.top, target.name, Record { picture: expected.picture, caption: intended })
}
