import file_details
import server/scenarios {
  check_concurrent, main_host, power_loss, read_file_bytes, remove_file, run_command, write_file,
}
import ./museum {
  back_up, block, complained, contents, decay, files, is_sound, is_sound_with, leave_intention,
  make_folder, master_bytes, picture, printed, put_master, recaption, unrecognized_rescans,
  with_empty_collection, with_master,
}
import ./stopping { pause_anywhere }

// Runs a repair, and returns what it says that it did, without the audit's lines.
fn repairs(options: Str = "") -> List<Text> {
  result = recaption("repair {options}")
  expect result.stderr == ""
  expect result.exit_code == if result.stdout.contains("not repaired") { 1 } else { 0 }
  result.stdout.lines()
    .filter_map(line => line.strip_prefix("a.scan: "))
    .filter(line => ["repaired", "not repaired", "dropped"].any(word => line.starts_with(word)))
    .map(line => "{line}")
}

test "a sound master is left alone, and an abandoned draft is removed" with scenarios {
  with_master(() => {
    before = files()
    write_file("c/.recaption-draft", "half a scan")
    expect recaption("repair") == printed(0, ["1 master checked, 1 sound, 0 repaired"])
    expect files() == before and read_file_bytes("c/.recaption-draft") is none
  })
}

test "an interrupted edit is completed from its before or its after state" with scenarios {
  with_master(() => {
    leave_intention(3, "Gouda")
    if each(false, true) { put_master(3, "Gouda") }
    expect repairs() == [`repaired: completed the edit to "Gouda" (revision 3)`]
    expect is_sound_with(3, "Gouda")
  })
}

test "an interrupted edit isn't completed on a damaged picture" with scenarios {
  with_master(() => {
    leave_intention(3, "Gouda")
    if each(false, true) { put_master(3, "Gouda") }
    decay("c/a.scan", block(1))
    before = files()
    expect repairs() == ["not repaired: there's no good copy of picture block 1"]
    expect files() == before
  })
}

test "an interrupted edit is dropped if the file's caption is neither of its own" with scenarios {
  with_master(() => {
    dropped = `dropped the interrupted edit to "Gouda" (revision 3)`
    leave_intention(3, "Gouda")
    decay("c/a.scan", -1)
    expect repairs() == [`repaired: restored with the caption "Delft" (revision 2)`, dropped]
    expect is_sound_with(2, "Delft")

    leave_intention(3, "Gouda")
    put_master(3, "Leiden")
    expect repairs() == [`repaired: accepted the caption "Leiden" (revision 3)`, dropped]
    expect is_sound_with(3, "Leiden")
  })
}

test "an outside caption is accepted, even if its writer didn't raise the revision" with scenarios {
  with_master(() => {
    revision: u64 = each(2, 3, u64.max_value())
    write_file("c/a.scan", master_bytes(picture, revision, concat(["Caf", [0xe9]])))
    before = contents("c/a.scan")
    expect repairs() == ["repaired: accepted the caption \"Caf\u{fffd}\" (revision {revision})"]
    expect contents("c/a.scan") == before and is_sound()
  })
}

test "an old copy that was put back gets the newer caption again" with scenarios {
  with_master(() => {
    put_master(1, "Untitled")
    expect recaption("repair") == printed(0, [
      `a.scan: outside caption change: from "Delft" (revision 2) to "Untitled" (revision 1)`,
      `a.scan: repaired: restored with the caption "Delft" (revision 2)`,
      "1 master checked, 0 sound, 1 repaired",
    ])

    expect is_sound_with(2, "Delft")
  })
}

test "damage outside the picture is repaired from the record" with scenarios {
  with_master(() => {
    size = contents("c/a.scan").size
    at = each(0, 15, 47, 62, 77, 78, size - 1, size)
    if at < size {
      decay("c/a.scan", at)
    } else {
      write_file("c/a.scan", contents("c/a.scan") + [0])
    }

    expect repairs() == [`repaired: restored with the caption "Delft" (revision 2)`]
    expect is_sound_with(2, "Delft")
  })
}

test "a master of a different picture isn't overwritten" with scenarios {
  with_master(() => {
    write_file("c/a.scan", master_bytes("a new scan", 9, "Gouda"))
    before = files()
    expect repairs()
      == ["not repaired: it may be the only copy of that picture, so move it away first"]
    expect files() == before
  })
}

test "a different picture isn't overwritten from a spare because its caption has decayed"
    with scenarios {
  with_master(() => {
    back_up("s")
    write_file("c/a.scan", master_bytes("a new scan", 9, "Gouda"))
    decay("c/a.scan", -1)
    before = files()
    expect repairs("--spare s")
      == ["not repaired: it may be the only copy of that picture, so move it away first"]
    expect files() == before
  })
}

test "whatever stops an edit and its repair, the next repair leaves a sound master" with scenarios {
  with_master(() => {
    simulate(() => {
      _ = recaption("edit a.scan Gouda")
      _ = recaption("repair")
    })

    result = recaption("repair")
    expect result.exit_code == 0
    expect not result.stdout.contains("damage") and not result.stdout.contains("outside")
    expect is_sound_with(2, "Delft") or is_sound_with(3, "Gouda")
  })
}

// Puts a copy of a.scan in this folder, with the caption that it had long ago.
fn old_spare(folder: Str) {
  write_file("{folder}/a.scan", master_bytes(picture, 1, "Untitled"))
}

test "any damaged byte is repaired from an older spare, which keeps its old caption"
    with scenarios {
  with_master(() => {
    old_spare("s")
    decay("c/a.scan", each(0..contents("c/a.scan").size))
    expect repairs("--spare s") == [`repaired: restored with the caption "Delft" (revision 2)`]
    expect is_sound_with(2, "Delft")
    expect contents("s/a.scan") == master_bytes(picture, 1, "Untitled")
  })
}

test "blocks are gathered from copies that are each damaged" with scenarios {
  with_master(() => {
    old_spare("s")
    old_spare("t")
    for index in [0, 1] { decay("c/a.scan", block(index)) }
    for index in [1, 2] { decay("s/a.scan", block(index)) }
    for offset in [0, block(0), block(2), -1] { decay("t/a.scan", offset) }

    before = files()
    expect repairs("--spare s") == ["not repaired: there's no good copy of picture block 1"]
    expect files() == before and read_file_bytes("c/.recaption-draft") is none
    expect repairs("--spare s --spare t").size == 1 and is_sound_with(2, "Delft")
  })
}

test "the collection's newest valid caption is kept, wherever it is" with scenarios {
  with_master(() => {
    old_spare("s")
    put_master(3, "Leiden")
    decay("c/a.scan", block(0))
    expect repairs("--spare s").size == 1 and is_sound_with(3, "Leiden")

    write_file("t/a.scan", master_bytes(picture, 4, "Gouda"))
    decay("c/a.scan", -1)
    expect repairs("--spare s --spare t").size == 1 and is_sound_with(3, "Leiden")
  })
}

test "the latest edit outlasts a repair from an older spare that had more edits" with scenarios {
  with_empty_collection(() => {
    for command in ["pack a.scan picture One", "enroll --block-size 4"] {
      expect recaption(command).exit_code == 0
    }

    back_up("old")
    for caption in ["Two", "Three"] { expect recaption("edit a.scan {caption}").exit_code == 0 }
    back_up("s")

    // The collection is restored from the old copy, or its picture is packed again.
    if each(false, true) {
      for name in ["a.scan", ".recaption/a.scan"] { write_file("c/{name}", contents("old/{name}")) }
    } else {
      for name in ["a.scan", ".recaption/a.scan"] { remove_file("c/{name}") }
      for command in ["pack a.scan picture Again", "enroll --block-size 4"] {
        expect recaption(command).exit_code == 0
      }
    }

    expect recaption("edit a.scan Latest").exit_code == 0
    decay("c/a.scan", block(1))
    expect repairs("--spare s") == [`repaired: restored with the caption "Latest" (revision 2)`]
    expect is_sound_with(2, "Latest")
  })
}

test "a master keeps its record's caption, and the spare's higher revision is printed"
    with scenarios {
  with_empty_collection(() => {
    write_file("p.raw", "pixels of Delft")
    make_folder("spare")
    for command in [
      "spare pack d.scan p.raw Untitled",
      "spare enroll",
      "spare edit d.scan Leiden",
      "c pack d.scan p.raw 'Gezicht op Delft'",
      "c enroll",
    ] {
      expect run_command(command).exit_code == 0
    }

    write_file("c/d.scan", "decay")
    expect recaption("repair --spare spare") == printed(0, [
      "d.scan: damage: the header has changed",
      "d.scan: damage: picture block 0",
      "d.scan: damage: the caption fails its checksum",
      `d.scan: repaired: restored with the caption "Gezicht op Delft" (revision 1)`,
      `d.scan: kept its own caption, though a spare has "Leiden" (revision 2)`,
      "1 master checked, 0 sound, 1 repaired",
    ])

    expect contents("c/d.scan") == master_bytes("pixels of Delft", 1, "Gezicht op Delft")
    expect is_sound()
  })
}

// Runs a repair that succeeds, and returns the last thing that it says of the master.
fn last_line(options: Str) -> Text {
  result = recaption("repair {options}")
  expect result.exit_code == 0 and result.stdout.count("kept its own") <= 1
  [.., line, _totals] = result.stdout.lines() else panic("no lines")
  line.trim_prefix("a.scan: ")
}

test "of the spares' highest revisions, the first that's in a file is printed" with scenarios {
  with_master(() => {
    for (folder, revision) in [("r", u64(5)), ("s", 4), ("t", 5), ("u", 5)] {
      write_file("{folder}/a.scan", master_bytes(picture, revision, folder))
    }

    // Only the record of r has its caption, and v is of another picture.
    expect run_command("r enroll").exit_code == 0
    decay("r/a.scan", -1)
    write_file("v/a.scan", master_bytes("another scan", 9, "v"))
    if each(false, true) { decay("c/a.scan", block(0)) } else { put_master(3, "Leiden") }
    has_record = each(true, false)
    if not has_record { remove_file("c/.recaption/a.scan") }
    expect last_line(
      "{if has_record { "--spare v" } else { "" }} --spare r --spare s --spare t --spare u"
    ) == `kept its own caption, though a spare has "t" (revision 5)`
  })
}

test "a spare's revision is compared with the one that an interrupted edit ends with"
    with scenarios {
  with_master(() => {
    completed = `repaired: completed the edit to "Gouda" (revision 3)`
    kept = `kept its own caption, though a spare has "Leiden" (revision 4)`
    revision: u64 = each(3, 4)
    write_file("s/a.scan", master_bytes(picture, revision, "Leiden"))
    leave_intention(3, "Gouda")

    // With no damage, the spare isn't looked at.
    is_damaged = each(false, true)
    if is_damaged { decay("c/a.scan", block(1)) }
    expect last_line("--spare s") == if is_damaged and revision == 4 { kept } else { completed }
    expect is_sound_with(3, "Gouda")
  })
}

test "a spare's caption isn't used if it's damaged, another picture's, or only as new"
    with scenarios {
  with_master(() => {
    back_up("r")
    write_file("s/a.scan", master_bytes(picture, 9, "Gouda"))
    decay("s/a.scan", -1)
    write_file("t/a.scan", master_bytes("AAAABBBBCCCCXX", 9, "Leiden"))
    expect run_command("t enroll").exit_code == 0
    write_file("u/a.scan", master_bytes(picture, 2, "Haarlem"))
    remove_file("c/a.scan")
    expect repairs("--spare t --spare s --spare u").size == 1 and is_sound_with(2, "Delft")

    // That holds too if the collection has no caption left.
    for path in ["c/a.scan", "c/.recaption/a.scan"] { decay(path, -1) }
    expect repairs("--spare t --spare s --spare r --spare u")
      == ["not repaired: its copies are of different pictures, so leave out the wrong ones"]
    expect repairs("--spare s --spare r --spare u").size == 2
    expect is_sound_with(2, "Delft")
  })
}

test "an edit that only a spare's record intends is never completed" with scenarios {
  with_master(() => {
    back_up("s")
    leave_intention(3, "Gouda", "s")
    decay("c/a.scan", each(block(1), -1))
    if each(false, true) { remove_file("c/.recaption/a.scan") }
    expect repairs("--spare s").last() == `repaired: restored with the caption "Delft" (revision 2)`
    expect is_sound_with(2, "Delft")
  })
}

test "a lost caption is replaced by the newest, even if only a spare's record has it"
    with scenarios {
  with_master(() => {
    back_up("s")
    expect run_command("s edit a.scan Gouda").exit_code == 0
    if each(false, true) { leave_intention(4, "Leiden", "s") }
    decay("s/a.scan", -1)
    old_spare("t")
    for path in ["c/a.scan", "c/.recaption/a.scan"] { decay(path, -1) }
    expect repairs("--spare t --spare s") == [
      `repaired: made a new record with the caption "Gouda" (revision 3)`,
      `repaired: restored with the caption "Gouda" (revision 3)`,
    ]

    expect is_sound_with(3, "Gouda")
  })
}

test "an interrupted edit is completed once its picture is whole again" with scenarios {
  with_master(() => {
    write_file("s/a.scan", master_bytes(picture, each(1, 3, 9), "Leiden"))
    leave_intention(3, "Gouda")
    if each(false, true) { put_master(3, "Gouda") }
    decay("c/a.scan", block(1))
    expect repairs("--spare s").last() == `repaired: completed the edit to "Gouda" (revision 3)`
    expect is_sound_with(3, "Gouda")
  })
}

test "a spare's file that can't be read is skipped, but its folder has to exist" with scenarios {
  with_master(() => {
    old_spare("s")
    old_spare("t")
    main_host().edit_disk(disk => disk.denied = ["s/a.scan"])
    decay("c/a.scan", block(1))
    expect recaption("repair --spare u").exit_code == 2

    result = recaption("repair --spare s --spare t")
    expect result.exit_code == 0 and result.stderr.starts_with("recaption: skipping a spare")
    expect is_sound_with(2, "Delft")
  })
}

test "a spare that overlaps the collection is refused, and doesn't change" with scenarios {
  with_master(() => {
    old_spare("c/backup")
    expect recaption("enroll").exit_code == 0
    main_host().run_function(() => file_details.make_symlink("c/backup", "link"))
    for path in ["c/a.scan", "c/backup/a.scan"] { decay(path, -1) }
    before = (files(), contents("c/backup/a.scan"))
    expect recaption("repair --spare {each("c/backup", "link", "c", "c/", ".")}")
      == complained(2, "a spare has to be apart from the collection, so that it never changes")
    expect (files(), contents("c/backup/a.scan")) == before

    // A name that only begins like the collection's is a different folder.
    old_spare("c2")
    expect recaption("repair --spare c2").exit_code == 0
  })
}

test "whatever stops a repair from a spare, the newest caption isn't lost" with scenarios {
  with_master(() => {
    old_spare("s")
    put_master(3, "Leiden")
    decay("c/a.scan", block(2))
    first = simulate(() => recaption("repair --spare s"))
    if first.exit_code != 0 { expect recaption("repair --spare s").exit_code == 0 }
    power_loss()
    expect is_sound_with(3, "Leiden")
  })
}

test "whatever stops a repair, a spare's higher revision leaves no outside change and no edit"
    with scenarios {
  with_master(() => {
    write_file("s/a.scan", master_bytes(picture, 4, "Gouda"))
    if each(false, true) { remove_file("c/.recaption/a.scan") } else { decay("c/a.scan", block(1)) }
    first = simulate(() => recaption("repair --spare s"))
    output = first.stdout + recaption("audit").stdout
    expect not output.contains("outside") and not output.contains("interrupted")
    expect recaption("repair --spare s").exit_code == 0 and is_sound_with(2, "Delft")
  })
}

test "an edit to a spare's caption that's already in the record is completed" with scenarios {
  with_master(() => {
    write_file("s/a.scan", master_bytes(picture, 9, "Gouda"))
    leave_intention(9, "Gouda")
    if each(false, true) { decay("c/a.scan", block(1)) }
    expect last_line("--spare s") == `repaired: completed the edit to "Gouda" (revision 9)`
    expect is_sound_with(9, "Gouda")
  })
}

test "an edit is at least as new as the one that it replaces, which a spare doesn't bring back"
    with scenarios {
  with_master(() => {
    write_file("s/a.scan", master_bytes(picture, 9, "Gouda"))
    leave_intention(9, "Gouda")
    expect recaption("edit a.scan Leiden").exit_code == 0
    decay("c/a.scan", block(1))
    expect repairs("--spare s").size == 1 and is_sound_with(9, "Leiden")
  })
}

test "a repair takes turns with other commands on the same master" with scenarios {
  set_time_limit(120s)
  with_master(() => {
    old_spare("s")
    leave_intention(3, "Gouda")
    if each(false, true) { decay("c/a.scan", block(1)) }
    repair = "c repair --spare s"
    other = each(repair, "c edit a.scan Leiden", "c audit")
    if each(false, true) {
      check_concurrent(repair, other)
    } else {
      check_concurrent(other, repair)
    }
  })
}

test "of two repairs at the same time, only the one that did the work counts it" with scenarios {
  with_master(() => {
    if each(false, true) { decay("c/a.scan", -1) } else { remove_file("c/.recaption/a.scan") }
    (first, second) = pause_anywhere("c repair", _ => recaption("repair"), max_pause: 1s)
    other = second else return
    totals = [first, other].filter_map(result => result.stdout.lines().last()).sorted()
    expect totals
      == ["1 master checked, 0 sound, 1 repaired", "1 master checked, 1 sound, 0 repaired"]
  })
}

test "a rescan that's bare, cut short or has a decayed header isn't overwritten" with scenarios {
  with_master(() => {
    back_up("s")
    write_file("c/a.scan", each(unrecognized_rescans()))
    before = files()
    expect recaption("repair {each("--spare s", "")}") == printed(1, [
      "a.scan: damage: the header has changed",
      "a.scan: damage: picture blocks 0-3",
      "a.scan: damage: the caption fails its checksum",
      "a.scan: not repaired: it may be another picture, so move it away first",
      "1 master checked, 0 sound, 0 repaired",
    ])

    expect files() == before
  })
}
