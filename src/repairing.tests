import server/scenarios { power_loss, read_file_bytes, remove_file, write_file }
import ./museum {
  block, contents, decay, is_sound, leave_intention, master_bytes, picture, printed, put_master,
  recaption, with_master,
}

// Runs a repair, and returns what it says that it did, without the audit's lines.
fn repairs(options: Str = "") -> List<Text> {
  result = recaption("repair {options}")
  expect result.stderr == ""
  expect result.exit_code == if result.stdout.contains("not repaired") { 1 } else { 0 }
  result.stdout.lines()
    .filter_map(line => line.strip_prefix("a.scan: "))
    .filter(line => ["repaired", "not repaired", "dropped"].any(word => line.starts_with(word)))
    .map(line => "{line}")
}

fn is_sound_with(revision: u64, caption: Str) -> Bool {
  contents("c/a.scan") == master_bytes(picture, revision, caption) and is_sound()
}

fn files() -> (List<u8>?, List<u8>?) {
  (read_file_bytes("c/a.scan"), read_file_bytes("c/.recaption/a.scan"))
}

test "a sound master is left alone, and an abandoned draft is removed" with scenarios {
  with_master(() => {
    before = files()
    write_file("c/.recaption-draft", "half a scan")
    expect recaption("repair") == printed(0, ["1 master checked, 1 sound, 0 repaired"])
    expect files() == before and read_file_bytes("c/.recaption-draft") is none
  })
}

test "an interrupted edit is completed from its before or its after state" with scenarios {
  with_master(() => {
    leave_intention(3, "Gouda")
    if each(false, true) { put_master(3, "Gouda") }
    expect repairs() == [`repaired: completed the edit to "Gouda" (revision 3)`]
    expect is_sound_with(3, "Gouda")
  })
}

test "an interrupted edit isn't completed on a damaged picture" with scenarios {
  with_master(() => {
    leave_intention(3, "Gouda")
    if each(false, true) { put_master(3, "Gouda") }
    decay("c/a.scan", block(1))
    before = files()
    expect repairs() == ["not repaired: there's no good copy of picture block 1"]
    expect files() == before
  })
}

test "an interrupted edit is dropped if the file's caption is neither of its own" with scenarios {
  with_master(() => {
    dropped = `dropped the interrupted edit to "Gouda" (revision 3)`
    leave_intention(3, "Gouda")
    decay("c/a.scan", -1)
    expect repairs() == [`repaired: restored with the caption "Delft" (revision 2)`, dropped]
    expect is_sound_with(2, "Delft")

    leave_intention(3, "Gouda")
    put_master(3, "Leiden")
    expect repairs() == [`repaired: accepted the caption "Leiden" (revision 3)`, dropped]
    expect is_sound_with(3, "Leiden")
  })
}

test "an outside caption is accepted, even if its writer didn't raise the revision" with scenarios {
  with_master(() => {
    revision: u64 = each(2, 3, u64.max_value())
    write_file("c/a.scan", master_bytes(picture, revision, concat(["Caf", [0xe9]])))
    before = contents("c/a.scan")
    expect repairs() == ["repaired: accepted the caption \"Caf\u{fffd}\" (revision {revision})"]
    expect contents("c/a.scan") == before and is_sound()
  })
}

test "an old copy that was put back gets the newer caption again" with scenarios {
  with_master(() => {
    put_master(1, "Untitled")
    expect recaption("repair") == printed(0, [
      `a.scan: outside caption change: from "Delft" (revision 2) to "Untitled" (revision 1)`,
      `a.scan: repaired: restored with the caption "Delft" (revision 2)`,
      "1 master checked, 0 sound, 1 repaired",
    ])

    expect is_sound_with(2, "Delft")
  })
}

test "damage outside the picture is repaired from the record" with scenarios {
  with_master(() => {
    size = contents("c/a.scan").size
    at = each(0, 15, 47, 62, 77, 78, size - 1, size)
    if at < size {
      decay("c/a.scan", at)
    } else {
      write_file("c/a.scan", contents("c/a.scan") + [0])
    }

    expect repairs() == [`repaired: restored with the caption "Delft" (revision 2)`]
    expect is_sound_with(2, "Delft")
  })
}

test "a master of a different picture isn't overwritten" with scenarios {
  with_master(() => {
    write_file("c/a.scan", master_bytes("a new scan", 9, "Gouda"))
    before = files()
    expect repairs()
      == ["not repaired: it may be the only copy of that picture, so move it away first"]
    expect files() == before
  })
}

test "whatever stops an edit and its repair, the next repair leaves a sound master" with scenarios {
  with_master(() => {
    simulate(() => {
      _ = recaption("edit a.scan Gouda")
      _ = recaption("repair")
    })

    result = recaption("repair")
    expect result.exit_code == 0
    expect not result.stdout.contains("damage") and not result.stdout.contains("outside")
    expect is_sound_with(2, "Delft") or is_sound_with(3, "Gouda")
  })
}
