// Puts a master's mismatches into words. Each line begins with its class.
import json
import ./container { Caption }
import ./evidence { Fault, Observation, Stage }
import ./record { Record }

pub const no_record = "unrecorded: it has no record"
pub const decayed_record = "damage: its record fails its own checksum"

pub spec fn has_class(lines: [Text], class: Str) -> Bool {
  any line in lines { line.starts_with(class) }
}

pub fn describe(expected: Record, seen: Observation) -> List<Text> {
  // The lines name just the classes that the verdict has, and there are none for a sound master.
  claim has_class(result, "damage: ") == evidence.judge(expected, seen).is_damaged
  claim has_class(result, "outside caption change: ")
    == (evidence.judge(expected, seen).outside_caption is not none)
  claim has_class(result, "interrupted edit: ") == (expected.intended is not none)
  claim result.is_empty() == evidence.judge(expected, seen).is_sound()

  verdict = evidence.judge(expected, seen)
  var lines = seen.faults.map(fault => "damage: {describe_fault(fault)}")
  if seen.caption is none and not seen.faults.any(fault => fault is :missing | :other_picture) {
    lines.push("damage: the caption fails its checksum")
  }

  if verdict.outside_caption is some(caption) {
    lines.push("outside caption change: from {quote(expected.caption)} to {quote(caption)}")
  }

  if (expected.intended, verdict.interrupted_edit) is (some(intended), some(stage)) {
    lines.push("interrupted edit: to {quote(intended)}, and {describe_stage(stage)}")
  }

  lines
}

pub fn quote(caption: Caption) -> Text {
  "{json.quote(caption.text.utf8_lossy())} (revision {caption.revision})"
}

fn describe_fault(fault: Fault) -> Text {
  match fault {
    :missing => "the file is missing"
    :other_picture => "the file holds a different picture"
    :header | :too_short => "the header has changed"
    :blocks([only]) => "picture block {only}"
    :blocks(indexes) => "picture blocks {as_ranges(indexes)}"
    :extra_bytes => "there are bytes after the caption"
  }
}

table describe_stage(stage: Stage) -> Str {
  :before  => "the file is as it was before"
  :after   => "the file already has it"
  :neither => "the file matches neither its before nor its after state"
}

fn as_ranges(indexes: [Size]) -> Text {
  var ranges = List<Text>(), start = 0
  for at, index in indexes {
    if indexes.get(at + 1) is some(next) and next == index + 1 { continue }
    ranges.push(if start == at { "{index}" } else { "{indexes[start]}-{index}" })
    start = at + 1
  }

  ranges.join(", ")
}

expect as_ranges([0, 2, 3, 4, 7, 8, 10]) == "0, 2-4, 7-8, 10"
