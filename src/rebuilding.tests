import server/scenarios {
  CommandResult, main_host, read_file_bytes, remove_file, run_command, write_file,
}
import ./museum {
  back_up, block, complained, contents, decay, files, is_sound, is_sound_with, make_folder,
  master_bytes, picture, printed, recaption, with_empty_collection, with_master,
}
import ./stopping { pause_anywhere }

const different =
  "a.scan: not repaired: its copies are of different pictures, so leave out the wrong ones"

fn lose_record() {
  if each(false, true) {
    decay("c/.recaption/a.scan", 50)
  } else {
    remove_file("c/.recaption/a.scan")
  }
}

test "an intact master gets its record back" with scenarios {
  with_master(() => {
    decay("c/.recaption/a.scan", 50)
    expect recaption("repair") == printed(0, [
      "a.scan: damage: its record fails its own checksum",
      `a.scan: repaired: made a new record with the caption "Delft" (revision 2)`,
      "1 master checked, 0 sound, 1 repaired",
    ])

    expect is_sound_with(2, "Delft")
  })
}

test "a master without a record keeps its caption, whatever a spare has" with scenarios {
  with_master(() => {
    remove_file("c/.recaption/a.scan")
    write_file("s/a.scan", master_bytes(picture, 4, "Gouda"))
    expect recaption("repair --spare s") == printed(0, [
      "a.scan: unrecorded: it has no record",
      `a.scan: repaired: made a new record with the caption "Delft" (revision 2)`,
      `a.scan: kept its own caption, though a spare has "Gouda" (revision 4)`,
      "1 master checked, 0 sound, 1 repaired",
    ])

    expect is_sound_with(2, "Delft")
  })
}

test "losing the record doesn't give damaged pixels a fresh checksum" with scenarios {
  with_master(() => {
    lose_record()
    at = each(0, 20, block(0), block(3))
    decay("c/a.scan", at)
    before = files()

    // One spare is damaged too, and the other is of a different picture.
    write_file("s/a.scan", master_bytes(picture, 1, "Untitled"))
    decay("s/a.scan", block(1))
    write_file("t/a.scan", master_bytes("another scan", 5, "Gouda"))
    expect run_command("t enroll").exit_code == 0
    for (spares, are_different) in [("s", false), ("t", at >= block(0)), ("s --spare t", true)] {
      result = recaption("repair --spare {spares}")
      reason: Str = if are_different { different } else { "not repaired: there's no intact" }
      expect result.exit_code == 1 and result.stdout.contains(reason)
      expect files() == before
    }

    write_file("u/a.scan", master_bytes(picture, 1, "Untitled"))
    expect recaption("repair --spare s --spare u").exit_code == 0 and is_sound_with(2, "Delft")
  })
}

test "a spare's record serves when no copy of the picture is whole" with scenarios {
  with_master(() => {
    back_up("s")
    lose_record()
    for offset in [block(0), -1] { decay("c/a.scan", offset) }
    for offset in [block(1), -1] { decay("s/a.scan", offset) }
    expect recaption("repair --spare s").exit_code == 0 and is_sound_with(2, "Delft")
  })
}

// Leaves a.scan with no caption and no record. The spare s has an old caption, and t has the
// newest.
fn lose_caption() {
  write_file("s/a.scan", master_bytes(picture, 1, "Untitled"))
  write_file("t/a.scan", contents("c/a.scan"))
  lose_record()
  decay("c/a.scan", -1)
}

test "an old caption isn't restored because the spare with the newest couldn't be read"
    with scenarios {
  with_master(() => {
    lose_caption()
    main_host().edit_disk(disk => disk.denied = ["t/a.scan"])
    expect recaption("repair --spare s --spare t").exit_code == 2
    main_host().edit_disk(disk => disk.denied = [])
    expect recaption("repair --spare s --spare t").exit_code == 0 and is_sound_with(2, "Delft")
  })
}

test "whatever fails while a lost caption is looked for, the newest is restored in the end"
    with scenarios {
  with_master(() => {
    lose_caption()
    if each(false, true) {
      // Only the spare's record has the newest caption.
      expect run_command("t enroll").exit_code == 0
      decay("t/a.scan", -1)
    }

    _ = simulate(() => recaption("repair --spare s --spare t"))
    expect recaption("repair --spare s --spare t").exit_code == 0 and is_sound_with(2, "Delft")
  })
}

test "a master that's named comes back from a spare, though its record is gone too" with scenarios {
  with_empty_collection(() => {
    write_file("p.raw", "pixels of Delft")
    write_file("c/readme.txt", "An empty disk.\n")
    make_folder("spare")
    for command in ["pack d.scan p.raw Untitled", "enroll", "edit d.scan Leiden"] {
      expect run_command("spare {command}").exit_code == 0
    }

    expect recaption("repair --spare spare d.scan") == printed(0, [
      "d.scan: unrecorded: it has no record",
      `d.scan: repaired: made a new record with the caption "Leiden" (revision 2)`,
      "d.scan: damage: the file is missing",
      `d.scan: repaired: restored with the caption "Leiden" (revision 2)`,
      "1 master checked, 0 sound, 1 repaired",
    ])

    expect contents("c/d.scan") == contents("spare/d.scan") and is_sound()
  })
}

test "a named master that's gone is repaired just as if its record had decayed" with scenarios {
  with_master(() => {
    back_up("s")
    make_folder("t")
    remove_file("c/a.scan")

    // The spare has at least one of the two, in any state.
    both = ["s/a.scan", "s/.recaption/a.scan"]
    lost = each(none, both[0], both[1])
    for path in both {
      if path == lost { remove_file(path) } else if each(false, true) { decay(path, -1) }
    }

    if each(false, true) {
      main_host().edit_disk(disk => disk.denied = both.map(path => "{path}"))
    }

    write_file("c/.recaption/a.scan", "rotten")
    decayed = recaption("repair --spare t --spare s a.scan")
    (wanted_file, saved) = files()
    wanted_record = if saved == "rotten".bytes { none } else { saved }
    for path in ["c/a.scan", "c/.recaption/a.scan"] {
      if read_file_bytes(path) is not none { remove_file(path) }
    }

    (_, some(rest)) = decayed.stdout.cut('\n') else panic("no lines")
    expect recaption("repair --spare t --spare s a.scan")
      == CommandResult { ..decayed, stdout: "a.scan: unrecorded: it has no record\n{rest}" }
    expect files() == (wanted_file, wanted_record)
  })
}

test "a name that no spare has fails, and nothing is written" with scenarios {
  with_empty_collection(() => {
    write_file("s/a.scan", master_bytes(picture, 1, "Delft"))
    if each(false, true) { make_folder("s/maps/a.scan") }
    expect recaption("repair {each("", "--spare s")} maps/a.scan") == CommandResult {
      ..complained(2, `"c/maps/a.scan": no such file or folder`),
      stdout: "0 masters checked, 0 sound, 0 repaired\n",
    }

    main_host().run_function(() => expect io.list_names("c").is_empty())
  })
}

test "a master that's retired during a repair doesn't come back" with scenarios {
  with_master(() => {
    back_up("s")
    decay(each("c/a.scan", "c/.recaption/a.scan"), -1)
    (_, retired) = pause_anywhere(
      "c repair --spare s",
      _ => main_host().run_function(() => retire() catch e { panic("{e}") }),
      max_pause: 1s,
    )

    if retired is not none { expect files() == (none, none) }
  })
}

// Deletes a.scan and its record, taking its turn as a command would.
fn retire() {
  _lock = io.lock("c/")
  io.remove("c/a.scan")
  io.remove("c/.recaption/a.scan")
}

test "an older spare doesn't bring back a retired scan, and a rescan isn't overwritten"
    with scenarios {
  with_empty_collection(() => {
    write_file("p.raw", "pixels of the first scan")
    write_file("q.raw", "pixels of the rescan")
    for folder in ["old", "new"] { make_folder(folder) }
    for command in ["old pack a.scan p.raw Retired", "old enroll", "new pack a.scan q.raw Rescan"] {
      expect run_command(command).exit_code == 0
    }

    unrecorded = "a.scan: unrecorded: it has no record"
    not_repaired = "1 master checked, 0 sound, 0 repaired"
    expect recaption("repair --spare old --spare new a.scan")
      == printed(1, [unrecorded, different, not_repaired])
    expect files() == (none, none)

    restored = `a.scan: repaired: restored with the caption "Rescan" (revision 1)`
    repaired = "1 master checked, 0 sound, 1 repaired"
    expect recaption("repair --spare new a.scan") == printed(0, [
      unrecorded,
      `a.scan: repaired: made a new record with the caption "Rescan" (revision 1)`,
      "a.scan: damage: the file is missing",
      restored,
      repaired,
    ])

    bare = "A bare rescan of Delft, saved over its master..\n"
    damage: [Str] = [
      "a.scan: damage: the header has changed",
      "a.scan: damage: picture block 0",
      "a.scan: damage: the caption fails its checksum",
    ]

    advice = "may be another picture, so move it away first"
    write_file("c/a.scan", bare)
    expect recaption("repair --spare new")
      == printed(1, damage + ["a.scan: not repaired: it {advice}", not_repaired])

    // With 47 bytes it can't be a master.
    write_file("c/a.scan", bare[1..])
    expect recaption("repair --spare old --spare new") == printed(0, damage + [restored, repaired])

    write_file("new/a.scan", bare)
    expect run_command("new refresh --from c --overrule a.scan") == printed(1, [
      "a.scan: not copied: the spare's {advice}",
      "1 master checked, 0 up to date, 0 copied",
    ])
  })
}

test "a master that was packed again from damaged pixels gets no record" with scenarios {
  with_master(() => {
    back_up("s")
    write_file("c/a.scan", master_bytes("AAAA????CCCCDD", 1, "Delft"))
    lose_record()
    before = files()
    result = recaption("repair --spare s")
    expect result.exit_code == 1 and result.stdout.lines()[1] == different and files() == before
  })
}

test "a spare with large blocks doesn't hide a repair that the next one allows" with scenarios {
  with_master(() => {
    back_up("small")
    back_up("large")
    expect run_command("large enroll --block-size 100").exit_code == 0
    for index, folder in ["c", "large", "small"] { decay("{folder}/a.scan", block(index)) }
    lose_record()
    expect recaption("repair --spare large --spare small").exit_code == 0
      and is_sound_with(2, "Delft")
  })
}

type Subject = delft | gouda

fn Subject.pixels(self) -> Text { "The town of {@name}" }

data Print { of: Subject, has_bad_pixels: Bool, has_bad_caption: Bool }
data Shelf { file: Print?, recorded: Subject? }

fn Print.put_in(self, folder: Str) {
  write_file("{folder}/a.scan", master_bytes(@of.pixels(), 1, "Untitled"))
  if @has_bad_pixels { decay("{folder}/a.scan", block(0)) }
  if @has_bad_caption { decay("{folder}/a.scan", -1) }
}

fn Shelf.put_in(self, folder: Str) {
  make_folder(folder)
  if @recorded is some(subject) {
    write_file("{folder}/a.scan", master_bytes(subject.pixels(), 1, "Untitled"))
    expect run_command("{folder} enroll").exit_code == 0
    remove_file("{folder}/a.scan")
  }

  if @file is some(print) { print.put_in(folder) }
}

test "a lost record is refused just if the copies are of different pictures" (
  own: Print?,
  first: Shelf,
  second: Shelf,
) with scenarios {
  with_empty_collection(() => {
    if own is some(print) { print.put_in("c") }
    write_file("c/.recaption/a.scan", "rotten")
    first.put_in("s")
    second.put_in("t")

    var subjects = Set.of([first.recorded, second.recorded].filter_map(subject => subject))
    for print in [own, first.file, second.file].filter_map(file => file) {
      if not (print.has_bad_pixels and print.has_bad_caption) { subjects.add(print.of) }
    }

    before = files()
    result = recaption("repair --spare s --spare t")
    expect (result.stdout.lines()[1] == different) == (subjects.size > 1)
    if subjects.size > 1 { expect result.exit_code == 1 and files() == before }
  })
}

test "whatever fails while the spares are compared, a retired scan doesn't come back"
    with scenarios {
  with_master(() => {
    back_up("new")
    write_file("old/a.scan", master_bytes("a retired scan", 1, "Retired"))
    for path in ["c/a.scan", "c/.recaption/a.scan"] { remove_file(path) }
    result = simulate(() => recaption("repair --spare old --spare new a.scan"))

    // An I/O error in the old spare's header counts as damage, which leaves only one picture.
    if result.exit_code == 0 { expect is_sound_with(2, "Delft") }
    if files().1 is some(saved) { expect saved == contents("new/.recaption/a.scan") }
  })
}
