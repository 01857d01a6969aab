import file_details
import sha256
import server/scenarios {
  check_concurrent, main_host, power_loss, read_file_bytes, remove_file, run_command, write_file,
}
import ./museum {
  back_up, block, complained, contents, decay, files, is_sound, is_sound_with, leave_intention,
  master_bytes, picture, printed, put_master, recaption, with_empty_collection, with_master,
}
import ./stopping { lose_unsynced, pause_at }

test "enroll records each block and the caption, in every folder" with scenarios {
  with_empty_collection(() => {
    write_file("c/a.scan", master_bytes(picture, 3, "Delft"))
    write_file("c/maps/empty.scan", master_bytes("", 1, ""))
    write_file("c/notes.txt", "not a master")
    expect recaption("enroll --block-size 4")
      == printed(0, ["a.scan: enrolled", "maps/empty.scan: enrolled"])

    saved = record.decode(contents("c/.recaption/a.scan"))
    expect saved.picture.blocks == ["AAAA", "BBBB", "CCCC", "DD"].map(block => sha256.sha256(block))
    expect saved.caption.revision == 3 and saved.caption.text == "Delft".bytes
  })
}

test "a master with any damaged byte gets no checksums, but the others do" with scenarios {
  with_empty_collection(() => {
    bytes = master_bytes(picture, 1, "Delft")
    write_file("c/a.scan", bytes)
    write_file("c/b.scan", bytes)
    at = each(0..=bytes.size)
    if at < bytes.size { decay("c/a.scan", at) } else { write_file("c/a.scan", bytes + [0]) }

    result = recaption("enroll")
    expect result.exit_code == 1 and result.stdout == "b.scan: enrolled\n"
    expect result.stderr == "recaption: a.scan: it's damaged, so run repair first\n"
    expect read_file_bytes("c/.recaption/a.scan") is none
  })
}

test "a picture of many blocks gets checksums only if it's intact" with scenarios {
  with_empty_collection(() => {
    pixels = "0123456789".repeat(60)
    write_file("c/a.scan", master_bytes(pixels, 1, "Delft"))
    block_size = each(1, 6, 7, 599, 600, 601)
    offset = 48 + each(0, 300, 599)
    decay("c/a.scan", offset)
    expect recaption("enroll --block-size {block_size}")
      == complained(1, "a.scan: it's damaged, so run repair first")
    expect read_file_bytes("c/.recaption/a.scan") is none

    write_file("c/a.scan", master_bytes(pixels, 1, "Delft"))
    expect recaption("enroll --block-size {block_size}") == printed(0, ["a.scan: enrolled"])
    expect record.decode(contents("c/.recaption/a.scan")).picture.blocks
      == pixels.bytes.chunks(block_size).map(block => sha256.sha256(block))
  })
}

test "enrolling again doesn't replace a record" with scenarios {
  with_empty_collection(() => {
    write_file("c/a.scan", master_bytes(picture, 1, "Delft"))
    expect recaption("enroll a.scan").exit_code == 0
    saved = contents("c/.recaption/a.scan")

    write_file("c/a.scan", master_bytes("retouched", 2, "Delft"))
    expect recaption("enroll") == printed(0, [])
    expect contents("c/.recaption/a.scan") == saved
    expect recaption("enroll b.scan") == complained(2, `"c/b.scan": no such file or folder`)
  })
}

test "--block-size applies to enrolled masters too, but only if it's given" with scenarios {
  with_empty_collection(() => {
    write_file("p.raw", "0123456789".repeat(4))
    expect recaption("pack a.scan p.raw Delft") == printed(0, [])
    expect recaption("enroll") == printed(0, ["a.scan: enrolled"])
    expect recaption("pack maps/b.scan p.raw Leiden") == printed(0, [])
    expect recaption("enroll --block-size 16")
      == printed(0, ["a.scan: block size changed from 1048576 to 16", "maps/b.scan: enrolled"])
    expect recaption("enroll") == printed(0, [])
    expect recaption("enroll --block-size 1048576 maps/b.scan")
      == printed(0, ["maps/b.scan: block size changed from 16 to 1048576"])
    expect recaption("enroll --block-size 16")
      == printed(0, ["maps/b.scan: block size changed from 1048576 to 16"])

    write_file("c/a.scan", "rubbish\n")
    expect recaption("audit") == printed(1, [
      "a.scan: damage: the header has changed",
      "a.scan: damage: picture blocks 0-2",
      "a.scan: damage: the caption fails its checksum",
      "2 masters checked, 1 sound",
    ])
  })
}

test "--help says what --block-size does to enrolled masters" with scenarios {
  with_empty_collection(() => {
    help = recaption("enroll --help").stdout.words().list().join(" ")
    expect help.contains("changes the block size of masters that are already enrolled")
    expect help.contains("new ones get {record.default_block_size}")
  })
}

// Expects a.scan to go from blocks of 4 bytes to this size, and nothing else about it to change.
fn expect_changed(block_size: BlockSize) {
  (file, audit) = (contents("c/a.scan"), recaption("audit"))
  before = record.decode(contents("c/.recaption/a.scan"))
  expect recaption("enroll --block-size {block_size}")
    == printed(0, ["a.scan: block size changed from 4 to {block_size}"])

  blocks = picture.bytes.chunks(block_size).map(pixels => sha256.sha256(pixels))
  checksums = record.Checksums { header: before.picture.header, block_size, blocks }
  expect record.decode(contents("c/.recaption/a.scan")) == Record { ..before, picture: checksums }
  expect contents("c/a.scan") == file and recaption("audit") == audit
}

test "a read-only master gets a checksum for each block of the new size" with scenarios {
  with_master(() => {
    main_host().run_function(() => file_details.chmod("c/a.scan", 0o444))
    expect_changed(each(1, 3, 7, 14, 15, 1 << 26))
    expect is_sound()
  })
}

test "a record that has the size already isn't rewritten, even if its master is damaged"
    with scenarios {
  with_master(() => {
    if each(false, true) { decay("c/a.scan", block(1)) }
    before = files()
    main_host().run_function(() => file_details.chmod("c/.recaption", 0o555))
    expect recaption("enroll --block-size 4") == printed(0, [])
    expect files() == before
  })
}

const damaged = "a.scan: it's damaged, so run repair first"

test "a damaged pixel keeps the old block size, and no other damage is hidden" with scenarios {
  with_master(() => {
    at = each(0..contents("c/a.scan").size)
    decay("c/a.scan", at)
    if not (block(0) <= at < block(0) + picture.size) { return expect_changed(3) }

    before = files()
    expect recaption("enroll --block-size 3") == complained(1, damaged)
    expect files() == before
  })
}

test "a new block size doesn't accept another picture, or replace a decayed record" with scenarios {
  with_master(() => {
    if each(false, true) {
      write_file("c/a.scan", master_bytes(each("", "AAAABBBBCCCCEE"), 2, "Delft"))
    } else {
      decay("c/.recaption/a.scan", 40)
    }

    before = files()
    expect recaption("enroll") == printed(0, [])
    expect recaption("enroll --block-size 3") == complained(1, damaged)
    expect files() == before
  })
}

test "a new block size leaves outside changes and interrupted edits for a repair" with scenarios {
  with_master(() => {
    if each(false, true) { leave_intention(3, "Gouda") }
    (revision, text) = each((u64(1), "Untitled"), (2, "Delft"), (3, "Gouda"), (7, "Leiden"))
    put_master(revision, text)
    expect_changed(3)
    expect recaption("repair").exit_code == 0 and is_sound()
  })
}

test "a master that's refused or missing doesn't keep the others from changing" with scenarios {
  with_master(() => {
    write_file("c/b.scan", contents("c/a.scan"))
    expect recaption("enroll").exit_code == 0
    is_missing = each(false, true)
    if is_missing { remove_file("c/a.scan") } else { decay("c/a.scan", block(0)) }

    before = files()
    var expected = if is_missing {
      complained(2, `"c/a.scan": no such file or folder`)
    } else {
      complained(1, damaged)
    }

    expected.stdout = "b.scan: block size changed from 1048576 to 3\n"
    expect recaption("enroll --block-size 3") == expected
    expect files() == before
  })
}

test "edits and repairs use the new size, with a spare that has the old one" with scenarios {
  with_master(() => {
    back_up("s")
    expect_changed(1)
    expect run_command("s refresh --from c")
      == printed(0, ["1 master checked, 1 up to date, 0 copied"])
    expect record.decode(contents("s/.recaption/a.scan")).picture.block_size == 4
    expect recaption("edit a.scan Gouda") == printed(0, [])

    // At the old size, neither copy would have this block intact.
    decay("c/a.scan", block(1))
    decay("s/a.scan", block(1) + 3)
    expect recaption("repair --spare s") == printed(0, [
      "a.scan: damage: picture block 4",
      `a.scan: repaired: restored with the caption "Gouda" (revision 3)`,
      "1 master checked, 0 sound, 1 repaired",
    ])
    expect is_sound_with(3, "Gouda")
  })
}

test "whatever stops a change, each record is the old or the new, and the next run finishes"
    with scenarios {
  set_time_limit(120s)
  with_master(() => {
    file = contents("c/a.scan")
    write_file("c/maps/b.scan", file)
    expect recaption("enroll --block-size 3").exit_code == 0
    new_record = contents("c/.recaption/a.scan")
    expect recaption("enroll --block-size 4").exit_code == 0
    old_record = contents("c/.recaption/a.scan")

    first = simulate(() => recaption("enroll --block-size 3"))
    if each(false, true) { power_loss() }

    masters = ["a.scan", "maps/b.scan"]
    unchanged = masters.filter(name => contents("c/.recaption/{name}") != new_record)
    expect unchanged.all(name => contents("c/.recaption/{name}") == old_record)
    if first.exit_code == 0 { expect unchanged.is_empty() }

    second = recaption("enroll --block-size 3")
    expect second.exit_code == 0
    expect second.stdout
      == unchanged.map(name => "{name}: block size changed from 4 to 3\n").join("")

    lose_unsynced()
    expect masters.all(name => contents("c/{name}") == file)
    expect masters.all(name => contents("c/.recaption/{name}") == new_record)
    expect recaption("audit") == printed(0, ["2 masters checked, 2 sound"])
  })
}

test "a change of block size and another command at the same time act as if they took turns"
    with scenarios {
  set_time_limit(120s)
  with_master(() => {
    change = "c enroll --block-size 3"
    other = each("c enroll --block-size 5", "c edit a.scan Gouda", "c audit", "c repair")
    if other == "c repair" { leave_intention(3, "Gouda") }
    if each(false, true) {
      check_concurrent(change, other)
    } else {
      check_concurrent(other, change)
    }
  })
}

test "a master that's written while it's read keeps its block size" with scenarios {
  with_master(() => {
    saved = contents("c/.recaption/a.scan")
    var operation = 1, has_noticed = false
    loop {
      put_master(2, "Delft")
      write_file("c/.recaption/a.scan", saved)
      (result, written) = pause_at(
        operation,
        "c enroll --block-size 3",
        _ => main_host()
          .run_function(() => io.open_to_write("c/a.scan").add("more") catch e { panic("{e}") }),
      )

      if written is none { break }
      if result.exit_code != 0 {
        expect result == complained(2, `"c/a.scan": it has changed since it was read`)
        expect contents("c/.recaption/a.scan") == saved
        has_noticed = true
      }

      operation += 1
    }

    expect has_noticed
  })
}
