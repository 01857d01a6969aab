import server/scenarios { check_concurrent, power_loss, read_file_bytes, remove_file, write_file }
import ./museum {
  block, complained, contents, decay, files, is_sound, is_sound_with, leave_intention, master_bytes,
  picture, printed, put_master, recaption, with_empty_collection, with_master,
}
import ./stopping { pause_at }

const damaged = "a.scan: it's damaged, so run repair first"

test "an edit changes the caption, and neither the picture nor its checksums" with scenarios {
  with_master(() => {
    checksums = record.decode(contents("c/.recaption/a.scan")).picture
    text = each("", "Gouda", "Gezicht op Delft,\nolieverf op doek, ± 1660")
    for _ in 0..2 {
      expect recaption("edit a.scan '{text}'") == printed(0, [])
      expect contents("c/a.scan") == master_bytes(picture, 3, text)
      expect record.decode(contents("c/.recaption/a.scan")).picture == checksums
      expect is_sound()
    }
  })
}

test "an edit of a master with any damaged byte changes nothing" with scenarios {
  with_master(() => {
    decay("c/a.scan", each(0..contents("c/a.scan").size))
    before = files()
    expect recaption("edit a.scan Gouda") == complained(1, damaged)
    expect recaption("edit a.scan Delft") == complained(1, damaged)
    expect files() == before
    expect read_file_bytes("c/.recaption-draft") is none
  })
}

test "an edit needs a record that it can trust, and a caption that the record knows"
    with scenarios {
  with_master(() => {
    put_master(3, "Leiden")
    expect recaption("edit a.scan Gouda")
      == complained(1, "a.scan: another program changed its caption, so run repair first")

    decay("c/.recaption/a.scan", 40)
    expect recaption("edit a.scan Gouda") == complained(1, damaged)
    remove_file("c/.recaption/a.scan")
    expect recaption("edit a.scan Gouda")
      == complained(1, "a.scan: it has no record, so run enroll first")

    expect contents("c/a.scan") == master_bytes(picture, 3, "Leiden")
  })
}

test "repeating an interrupted edit doesn't complete it on a damaged picture" with scenarios {
  with_master(() => {
    leave_intention(3, "Gouda")
    if each(false, true) { put_master(3, "Gouda") }
    decay("c/a.scan", block(3))
    expect recaption("edit a.scan Gouda") == complained(1, damaged)
    expect record.decode(contents("c/.recaption/a.scan")).intended is not none
  })
}

test "the highest revision doesn't wrap around" with scenarios {
  with_empty_collection(() => {
    put_master(u64.max_value(), "Delft")
    expect recaption("enroll").exit_code == 0
    expect recaption("edit a.scan Gouda")
      == complained(1, "a.scan: its caption's revision can't go any higher")
  })
}

test "whatever stops an edit, the audit sees at most an interrupted edit" with scenarios {
  with_master(() => {
    first = simulate(() => recaption("edit a.scan Gouda"))
    if each(false, true) { power_loss() }

    is_new = contents("c/a.scan") == master_bytes(picture, 3, "Gouda")
    expect is_new or contents("c/a.scan") == master_bytes(picture, 2, "Delft")
    stage = if is_new { "already has it" } else { "is as it was before" }
    interrupted = `a.scan: interrupted edit: to "Gouda" (revision 3), and the file ` + stage
    audit = recaption("audit")
    expect audit == printed(0, ["1 master checked, 1 sound"])
      or audit == printed(1, [interrupted, "1 master checked, 0 sound"])
    if first.exit_code == 0 { expect is_new and audit.exit_code == 0 }

    expect recaption("edit a.scan Gouda") == printed(0, [])
    power_loss()
    expect is_sound_with(3, "Gouda")
  })
}

test "edits, audits and repairs at the same time act as if they took turns" with scenarios {
  with_master(() => {
    (first, second) = each(
      ("c edit a.scan Gouda", "c edit a.scan Leiden"),
      ("c edit a.scan Gouda", "c audit"),
      ("c audit", "c edit a.scan Gouda"),
      ("c edit a.scan Gouda", "c repair"),
      ("c repair", "c edit a.scan Gouda"),
    )

    check_concurrent(first, second)
  })
}

// Returns whether a caption that another program writes before this file operation of an edit is
// still there afterward, or none if the edit has fewer operations.
fn survives_edit(operation: Int) -> Bool? {
  put_master(2, "Delft")
  remove_file("c/.recaption/a.scan")
  expect recaption("enroll --block-size 4").exit_code == 0
  (result, outside) = pause_at(operation, "c edit a.scan Gouda", _ => put_master(7, "Leiden"))
  expect not result.stderr.contains("damage") and not recaption("audit").stdout.contains("damage")
  outside.map(_ => contents("c/a.scan") == master_bytes(picture, 7, "Leiden"))
}

test "another program's caption is lost only in the instant of the rename" with scenarios {
  with_master(() => {
    var operation = 1, lost = List<Int>()
    while survives_edit(operation) is some(survives) {
      if not survives { lost.push(operation) }
      operation += 1
    }

    // Linux has no conditional rename, so that one operation can't be covered.
    expect lost.size == 1
  })
}
