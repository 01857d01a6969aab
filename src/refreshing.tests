import file_details
import io
import tasks
import server/scenarios {
  CommandResult, check_concurrent, main_host, read_file_bytes, remove_file, run_command, write_file,
}
import ./museum {
  back_up, block, complained, contents, decay, files, leave_intention, make_folder, master_bytes,
  picture, printed, put_master, recaption, unrecognized_rescans, with_empty_collection, with_master,
}
import ./stopping { pause_anywhere }

// Runs a test on `with_master`'s collection, and on a copy of it in the folder s.
fn with_spare(scene: fn()) {
  with_master(() => {
    back_up("s")
    scene()
  })
}

fn refreshed(options: Str = "") -> CommandResult { run_command("s refresh --from c {options}") }

// Expects a refresh to print these lines about a.scan, and to change neither folder.
fn expect_left(lines: [Str], options: Str = "") {
  before = (files("c"), files("s"))
  stdout = lines.map(line => "a.scan: {line}\n").join("")
  expect refreshed(options)
    == CommandResult { exit_code: 1, stdout: "{stdout}1 master checked, 0 up to date, 0 copied\n" }
  expect (files("c"), files("s")) == before
}

fn expect_copied(reason: Str) {
  before = files("c")
  expect refreshed()
    == printed(0, ["a.scan: copied: {reason}", "1 master checked, 0 up to date, 1 copied"])
  expect files("c") == before and files("s") == before
  expect run_command("s audit").exit_code == 0
}

test "a copy that's up to date isn't rewritten, whatever its block size" with scenarios {
  with_spare(() => {
    remove_file("s/.recaption/a.scan")
    expect run_command("s enroll --block-size {each(4, 5)}").exit_code == 0
    before = files("s")
    write_file("s/.recaption-draft", "half a scan")
    main_host().run_function(() => file_details.chmod("s/.recaption", 0o555))
    expect refreshed() == printed(0, ["1 master checked, 1 up to date, 0 copied"])
    expect files("s") == before and read_file_bytes("s/.recaption-draft") is none
  })
}

test "a master with any damaged byte isn't copied over its spare" with scenarios {
  with_spare(() => {
    expect recaption("edit a.scan Gouda").exit_code == 0
    decay("c/a.scan", each(0..contents("c/a.scan").size))
    audit = recaption("audit").stdout
    expect_left([audit.lines()[0].trim_prefix("a.scan: "), "not copied: it isn't sound"])
  })
}

test "a spare with any damaged byte is replaced" with scenarios {
  with_spare(() => {
    decay("s/a.scan", each(0..contents("s/a.scan").size))
    expect_copied("the spare's was damaged")
  })
}

test "a master that's lost with its record is noticed, and stays in the spare" with scenarios {
  with_spare(() => {
    write_file("c/b.scan", master_bytes("another scan", 1, "Gouda"))
    for path in ["c/a.scan", "c/.recaption/a.scan"] { remove_file(path) }
    if each(none, "s/a.scan", "s/.recaption/a.scan") is some(path) { remove_file(path) }
    expect_left(["only in the spare"], "a.scan")
  })
}

test "an interrupted edit or an outside change isn't copied" with scenarios {
  with_spare(() => {
    put_master(3, "Gouda")
    change = `outside caption change: from "Delft" (revision 2) to "Gouda" (revision 3)`
    expect_left([change, "not copied: it isn't sound"])

    leave_intention(3, "Gouda")
    interrupted = `interrupted edit: to "Gouda" (revision 3), and the file already has it`
    expect_left([interrupted, "not copied: it isn't sound"])
  })
}

test "a spare's file or record of another picture is kept" with scenarios {
  with_spare(() => {
    write_file("s/a.scan", master_bytes("another scan", 1, "Gouda"))
    if each(false, true) { remove_file("s/.recaption/a.scan") }
    if each(false, true) { decay("s/a.scan", each(block(0), -1)) }
    expect_left(["not copied: the spare has a different picture"])

    write_file("s/a.scan", master_bytes("another scan", 1, "Gouda"))
    if files("s").1 is not none { remove_file("s/.recaption/a.scan") }
    expect run_command("s enroll").exit_code == 0
    if each(false, true) {
      write_file("s/a.scan", each("decay".bytes, contents("c/a.scan")[..]))
    }

    expect_left(["not copied: the spare has a different picture"])
  })
}

test "a spare's file that may be another picture is kept, even by --overrule" with scenarios {
  with_spare(() => {
    if each(false, true) { expect run_command("s edit a.scan Gouda").exit_code == 0 }
    write_file("s/a.scan", each(unrecognized_rescans()))
    match each(0..3) {
      0 => remove_file("s/.recaption/a.scan")
      1 => decay("s/.recaption/a.scan", -1)
      else => {}
    }

    expect_left(
      ["not copied: the spare's may be another picture, so move it away first"],
      each("", "--overrule a.scan"),
    )
  })
}

test "a spare's newer caption is kept, even if only its record or a damaged file has it"
    with scenarios {
  with_spare(() => {
    expect run_command("s edit a.scan Gouda").exit_code == 0
    decay(each("s/a.scan", "s/.recaption/a.scan"), each(0, block(1), -1))
    expect_left([`not copied: the spare has the caption "Gouda" (revision 3)`])
  })
}

test "an older or an unrecorded copy is out of date" with scenarios {
  with_spare(() => {
    expect recaption("edit a.scan Gouda").exit_code == 0
    expect_copied("the spare's was out of date")
    remove_file("s/.recaption/a.scan")
    expect_copied("the spare's was out of date")
    leave_intention(9, "Leiden", "s")
    expect_copied("the spare's was out of date")
  })
}

test "the masters of both folders are covered in order, or just those named" with scenarios {
  with_spare(() => {
    for name in ["z.scan", "maps/old/b.scan"] {
      expect recaption("pack {name} picture Gouda").exit_code == 0
    }

    expect recaption("enroll").exit_code == 0
    write_file("c/readme.txt", "Not a master.")
    write_file("s/k.scan", "lost")
    expect refreshed("z.scan b.scan a.scan z.scan") == CommandResult {
      ..complained(2, `"c/b.scan": no such file or folder`),
      stdout: "z.scan: copied: it's new\n2 masters checked, 1 up to date, 1 copied\n",
    }

    expect refreshed() == printed(1, [
      "k.scan: only in the spare",
      "maps/old/b.scan: copied: it's new",
      "4 masters checked, 2 up to date, 1 copied",
    ])

    expect files("s", "maps/old/b.scan") == files("c", "maps/old/b.scan")
    expect read_file_bytes("s/readme.txt") is none
  })
}

test "a master that can't be read or written fails the refresh, which goes on" with scenarios {
  with_spare(() => {
    write_file("c/z.scan", master_bytes(picture, 1, "Leiden"))
    for command in ["enroll", "edit a.scan Gouda"] { expect recaption(command).exit_code == 0 }
    before = files("s")
    path: Path = each("c/a.scan", "c/.recaption/a.scan", "s/a.scan", "s/.recaption/a.scan")
    main_host().run_function(() => file_details.chmod(path, 0))
    expect refreshed() == CommandResult {
      ..complained(2, "\"{path.display()}\": access is denied"),
      stdout: "z.scan: copied: it's new\n1 master checked, 0 up to date, 1 copied\n",
    }

    main_host().run_function(() => file_details.chmod(path, 0o644))
    main_host().run_function(() => file_details.chmod("s", 0o555))
    result = refreshed()
    expect result.exit_code == 2 and result.stdout == "2 masters checked, 1 up to date, 0 copied\n"
    expect files("s") == before
  })
}

test "folders that overlap are refused" with scenarios {
  with_spare(() => {
    back_up("c/backup")
    main_host().run_function(() => file_details.make_symlink("c/backup", "link"))
    decay("c/backup/a.scan", -1)
    before = (files("c"), files("c/backup"))
    (spare, from) = each(("c/backup", "c"), ("link", "c"), ("c", "c/"), ("c", "link"), (".", "c"))
    expect run_command("{spare} refresh --from {from}")
      == complained(2, "a spare has to be apart from the collection, so that it never changes")
    expect (files("c"), files("c/backup")) == before
  })
}

const give_new = "the spare has no masters, so give --new to start it"

test "a folder with no masters may not be mounted, so nothing is written" with scenarios {
  with_master(() => {
    write_file("s/.recaption-draft", "half a scan")
    make_folder("empty")
    named = each("", "a.scan")
    expect refreshed(named) == complained(2, give_new)
    expect run_command("{each("c", "s")} refresh --from empty {each("", "--new")} {named}")
      == complained(2, "no masters were found")
    expect files("s") == (none, none) and read_file_bytes("s/.recaption-draft") is not none

    // --new doesn't make the folder, and a record is enough to show that a disk is there.
    expect run_command("t refresh --from c --new") == complained(2, `"t": no such file or folder`)
    write_file("s/.recaption/old.scan", "rotten")
    expect refreshed("a.scan").exit_code == 0
    expect refreshed("--new a.scan") == printed(0, ["1 master checked, 1 up to date, 0 copied"])
  })
}

test "a folder that can't be listed fails a refresh, unless masters are named" with scenarios {
  with_spare(() => {
    folder: Path = each("c/maps", "s/maps")
    make_folder(folder.display())
    main_host().run_function(() => file_details.chmod(folder, 0))
    denied = complained(2, "\"{folder.display()}\": access is denied")
    totals = "1 master checked, 1 up to date, 0 copied"
    expect refreshed() == CommandResult { ..denied, stdout: "{totals}\n" }
    expect refreshed("a.scan") == printed(0, [totals])
  })
}

test "a spare is started, keeps its master through a swap, and is healed" with scenarios {
  with_empty_collection(() => {
    write_file("p.raw", "pixels of Delft")
    write_file("s/readme.txt", "A new disk.\n")
    expect recaption("pack d.scan p.raw Untitled") == printed(0, [])
    expect recaption("enroll") == printed(0, ["d.scan: enrolled"])
    expect refreshed() == complained(2, give_new)
    expect refreshed("--new")
      == printed(0, ["d.scan: copied: it's new", "1 master checked, 0 up to date, 1 copied"])

    expect recaption("edit d.scan 'Gezicht op Delft'") == printed(0, [])
    expect recaption("refresh --from s") == printed(1, [
      `d.scan: not copied: the spare has the caption "Gezicht op Delft" (revision 2)`,
      "1 master checked, 0 up to date, 0 copied",
    ])

    write_file("s/d.scan", "decay")
    write_file("s/old.scan", "a master that was lost")
    expect refreshed() == printed(1, [
      "d.scan: copied: the spare's was damaged",
      "old.scan: only in the spare",
      "2 masters checked, 0 up to date, 1 copied",
    ])

    write_file("c/d.scan", "decay")
    expect refreshed("d.scan") == printed(1, [
      "d.scan: damage: the header has changed",
      "d.scan: damage: picture block 0",
      "d.scan: damage: the caption fails its checksum",
      "d.scan: not copied: it isn't sound",
      "1 master checked, 0 up to date, 0 copied",
    ])

    expect contents("s/d.scan") == master_bytes("pixels of Delft", 2, "Gezicht op Delft")
  })
}

test "--overrule drops the caption of a master that's named, and prints it" with scenarios {
  with_spare(() => {
    expect run_command("s edit a.scan Leiden").exit_code == 0
    if each(false, true) { expect recaption("edit a.scan Gouda").exit_code == 0 }
    is_damaged = each(false, true)
    if is_damaged { decay("s/a.scan", each(block(0), -1)) }
    before = files("s")
    wrong = refreshed("--overrule")
    expect wrong.exit_code == 2 and wrong.stdout == "" and files("s") == before
    expect wrong.stderr.contains("--overrule needs named masters")

    expect refreshed("--overrule a.scan") == printed(0, [
      "a.scan: copied: the spare's was {if is_damaged { "damaged" } else { "out of date" }}",
      `a.scan: dropped the spare's caption "Leiden" (revision 3)`,
      "1 master checked, 0 up to date, 1 copied",
    ])

    expect files("s") == files("c")
  })
}

test "--overrule changes no other rule" with scenarios {
  with_spare(() => {
    expect recaption("edit a.scan Gouda").exit_code == 0
    expect refreshed("--overrule a.scan") == printed(0, [
      "a.scan: copied: the spare's was out of date",
      "1 master checked, 0 up to date, 1 copied",
    ])

    write_file("s/a.scan", master_bytes("another scan", 9, "Leiden"))
    expect_left(["not copied: the spare has a different picture"], "--overrule a.scan")
    decay("c/a.scan", block(2))
    expect_left(["damage: picture block 2", "not copied: it isn't sound"], "--overrule a.scan")
  })
}

test "a refresh and a command on either folder act as if they took turns" with scenarios {
  set_time_limit(120s)
  with_spare(() => {
    expect recaption("edit a.scan Gouda").exit_code == 0
    ours = "s refresh --from c"
    other = each(
      ours,
      "c refresh --from s",
      "c edit a.scan Leiden",
      "s edit a.scan Leiden",
      "s audit",
      "s repair --spare c",
    )

    if each(false, true) { check_concurrent(ours, other) } else { check_concurrent(other, ours) }
  })
}

test "refreshes in opposite directions don't hang, and don't exchange captions" with scenarios {
  with_spare(() => {
    expect recaption("edit a.scan Gouda").exit_code == 0
    (there, back) = simulate(
      only: [],
      () => tasks.all(
        () => refreshed("--overrule a.scan"),
        () => recaption("refresh --from s --overrule a.scan"),
      ),
    )

    expect there.exit_code == 0 and back.exit_code == 0 and files("s") == files("c")
  })
}

test "an edit goes ahead while a refresh waits for the spare, and is then copied" with scenarios {
  with_spare(() => {
    (result, _) = tasks.all(
      () => {
        _ = tasks.sleep(1s)
        refreshed()
      },
      () => main_host().run_function(() => {
        _lock = io.lock("s/")
        _ = tasks.sleep(2s)
        expect recaption("edit a.scan Gouda").exit_code == 0
      }),
    )

    expect result.exit_code == 0 and files("s") == files("c")
  })
}

// Calls `meanwhile` before one of the file operations of a refresh.
fn refresh_around(meanwhile: concurrent fn()) -> CommandResult {
  (result, _) = pause_anywhere("s refresh --from c", _ => meanwhile(), max_pause: 5s)
  result
}

test "an edit doesn't wait for a picture that's being copied" with scenarios {
  with_spare(() => {
    decay("s/a.scan", block(1))
    result = refresh_around(() => {
      if read_file_bytes("s/.recaption-draft") is none { return }
      start = Clock.monotonic()
      expect recaption("edit a.scan Gouda").exit_code == 0 and Clock.monotonic() - start < 1s
    })

    expect result.exit_code == 0 and run_command("s audit").exit_code == 0
    expect contents("s/a.scan") == master_bytes(picture, 2, "Delft")
  })
}

test "a block that decays during a refresh isn't copied" with scenarios {
  with_spare(() => {
    expect recaption("edit a.scan Gouda").exit_code == 0
    (before, sound) = (files("s"), files("c"))
    result =
      refresh_around(() => main_host().edit_disk(disk => { disk.files["c/a.scan"][block(2)] ^= 1 }))

    if result.exit_code == 0 {
      expect files("s") == sound
      return
    }

    expect files("s") == before and read_file_bytes("s/.recaption-draft") is none
    expect result == printed(1, [
      "a.scan: damage: picture block 2",
      "a.scan: not copied: it isn't sound",
      "1 master checked, 0 up to date, 0 copied",
    ])
  })
}
