import file_details
import sha256
import system { FakeDisk }
import server/scenarios { CommandResult, main_host, remove_file, write_file }
import ./museum {
  block, complained, contents, decay, is_sound, leave_intention, make_folder, master_bytes, picture,
  printed, put_master, recaption, with_empty_collection, with_master,
}

fn found(lines: [Str]) -> CommandResult {
  stdout = lines.map(line => "a.scan: {line}\n").join("") + "1 master checked, 0 sound\n"
  CommandResult { exit_code: 1, stdout }
}

test "decay in any one byte is damage, and is located" with scenarios {
  with_master(() => {
    expect is_sound()
    at = each(0..contents("c/a.scan").size)
    decay("c/a.scan", at)
    place = match at {
      0..=47 => "the header has changed"
      48..=61 => "picture block {(at - 48) / 4}"
      else => "the caption fails its checksum"
    }

    expect recaption("audit") == found(["damage: {place}"])
  })
}

test "every block of a long picture is looked at" with scenarios {
  with_empty_collection(() => {
    write_file("c/a.scan", master_bytes("x".repeat(1199), 1, "Delft"))
    expect recaption("enroll --block-size 4").exit_code == 0 and is_sound()
    for index in [0, 99, 100, 255, 256, 299] { decay("c/a.scan", block(index)) }
    expect recaption("audit") == found(["damage: picture blocks 0, 99-100, 255-256, 299"])
  })
}

test "a master that's cut short, has grown, was swapped or is gone is damaged" with scenarios {
  with_master(() => {
    bytes = contents("c/a.scan")
    write_file("c/a.scan", bytes[..block(1) + 1])
    expect recaption("audit")
      == found(["damage: picture blocks 1-3", "damage: the caption fails its checksum"])

    write_file("c/a.scan", bytes + [0])
    expect recaption("audit") == found(["damage: there are bytes after the caption"])
    write_file("c/a.scan", master_bytes("AAAABBBBCCCCDX", 2, "Delft"))
    expect recaption("audit") == found(["damage: the file holds a different picture"])
    remove_file("c/a.scan")
    expect recaption("audit") == found(["damage: the file is missing"])
  })
}

test "a valid caption that this tool didn't write is an outside change" with scenarios {
  with_master(() => {
    put_master(3, "Leiden\n")
    change = `outside caption change: from "Delft" (revision 2) to "Leiden\n" (revision 3)`
    expect recaption("audit") == found([change])
    decay("c/a.scan", block(2))
    expect recaption("audit") == found(["damage: picture block 2", change])
  })
}

test "an interrupted edit is told from damage and from an outside change" with scenarios {
  with_master(() => {
    leave_intention(3, "Gouda")
    pending = `interrupted edit: to "Gouda" (revision 3), and the file`
    expect recaption("audit") == found(["{pending} is as it was before"])
    put_master(3, "Gouda")
    expect recaption("audit") == found(["{pending} already has it"])

    neither = "{pending} matches neither its before nor its after state"
    decay("c/a.scan", block(0))
    expect recaption("audit") == found(["damage: picture block 0", neither])
    put_master(3, "Leiden")
    change = `outside caption change: from "Delft" (revision 2) to "Leiden" (revision 3)`
    expect recaption("audit") == found([change, neither])
  })
}

test "a decayed or a lost record is reported" with scenarios {
  with_master(() => {
    decay("c/.recaption/a.scan", -1)
    expect recaption("audit") == found(["damage: its record fails its own checksum"])
    remove_file("c/.recaption/a.scan")
    expect recaption("audit") == found(["unrecorded: it has no record"])
  })
}

test "a master that can't be checked fails the audit, which goes on" with scenarios {
  with_master(() => {
    expect recaption("audit 0.scan a.scan") == CommandResult {
      ..complained(2, `"c/0.scan": no such file or folder`),
      stdout: "1 master checked, 1 sound\n",
    }
  })
}

test "an emptied collection fails an audit and a repair, but not enroll" with scenarios {
  with_empty_collection(() => {
    write_file("c/readme.txt", "An empty disk.\n")
    if each(false, true) {
      for path in ["c/maps", "c/.recaption"] { make_folder(path) }
    }

    write_file("s/a.scan", master_bytes(picture, 1, "Delft"))
    failed = complained(2, "no masters were found")
    expect recaption("audit") == CommandResult { ..failed, stdout: "0 masters checked, 0 sound\n" }
    expect recaption(each("repair", "repair --spare s"))
      == CommandResult { ..failed, stdout: "0 masters checked, 0 sound, 0 repaired\n" }
    expect recaption("enroll") == printed(0, [])
  })
}

test "a collection whose only master can't be read isn't called empty" with scenarios {
  with_master(() => {
    main_host().run_function(() => file_details.chmod("c/a.scan", 0))
    result = recaption(each("audit", "repair"))
    expect result.exit_code == 2 and result.stdout.starts_with("0 masters checked")
    expect result.stderr == "recaption: \"c/a.scan\": access is denied\n"
  })
}

test "a folder that can't be listed fails the audit, which goes on" with scenarios {
  with_master(() => {
    write_file("c/maps/b.scan", master_bytes(picture, 1, "Gouda"))
    main_host().run_function(() => file_details.chmod("c/maps", 0))
    expect recaption("audit") == CommandResult {
      ..complained(2, `"c/maps": access is denied`),
      stdout: "1 master checked, 1 sound\n",
    }
  })
}

test "a record in a later format isn't called damage, and isn't replaced" with scenarios {
  with_master(() => {
    later = concat([sha256.sha256("later"), "later"])
    write_file("c/.recaption/a.scan", later)
    result = recaption(each("audit", "repair", "edit a.scan Gouda"))
    expect result.exit_code == 2 and not result.stdout.contains("damage")
    expect contents("c/.recaption/a.scan") == later
  })
}

test "a block that the disk can't read is damage"
    with Fs, Disk, FileInfo, FileControl = FakeDisk.new() {
  Fs.files["a.scan"] = master_bytes(picture, 1, "Delft")
  file = io.open("a.scan")
  header = master.read_header(file) else panic("no header")
  checksums = master.take_checksums(file, header, 4) else panic("no checksums")
  Disk.read_at.answer_next(:failed(:other))
  expect master.read_block(file, checksums, 0) is none
  expect master.read_block(file, checksums, 0) == "AAAA".bytes
}
