import sha256
import server/scenarios { read_file_bytes, write_file }
import ./museum {
  complained, contents, decay, master_bytes, picture, printed, recaption, with_empty_collection,
}

test "enroll records each block and the caption, in every folder" with scenarios {
  with_empty_collection(() => {
    write_file("c/a.scan", master_bytes(picture, 3, "Delft"))
    write_file("c/maps/empty.scan", master_bytes("", 1, ""))
    write_file("c/notes.txt", "not a master")
    expect recaption("enroll --block-size 4")
      == printed(0, ["a.scan: enrolled", "maps/empty.scan: enrolled"])

    saved = record.decode(contents("c/.recaption/a.scan"))
    expect saved.picture.blocks == ["AAAA", "BBBB", "CCCC", "DD"].map(block => sha256.sha256(block))
    expect saved.caption.revision == 3 and saved.caption.text == "Delft".bytes
  })
}

test "a master with any damaged byte gets no checksums, but the others do" with scenarios {
  with_empty_collection(() => {
    bytes = master_bytes(picture, 1, "Delft")
    write_file("c/a.scan", bytes)
    write_file("c/b.scan", bytes)
    at = each(0..=bytes.size)
    if at < bytes.size { decay("c/a.scan", at) } else { write_file("c/a.scan", bytes + [0]) }

    result = recaption("enroll")
    expect result.exit_code == 1 and result.stdout == "b.scan: enrolled\n"
    expect result.stderr == "recaption: a.scan: it's damaged, so run repair first\n"
    expect read_file_bytes("c/.recaption/a.scan") is none
  })
}

test "a picture of many blocks gets checksums only if it's intact" with scenarios {
  with_empty_collection(() => {
    pixels = "0123456789".repeat(60)
    write_file("c/a.scan", master_bytes(pixels, 1, "Delft"))
    block_size = each(1, 6, 7, 599, 600, 601)
    offset = 48 + each(0, 300, 599)
    decay("c/a.scan", offset)
    expect recaption("enroll --block-size {block_size}")
      == complained(1, "a.scan: it's damaged, so run repair first")
    expect read_file_bytes("c/.recaption/a.scan") is none

    write_file("c/a.scan", master_bytes(pixels, 1, "Delft"))
    expect recaption("enroll --block-size {block_size}") == printed(0, ["a.scan: enrolled"])
    expect record.decode(contents("c/.recaption/a.scan")).picture.blocks
      == pixels.bytes.chunks(block_size).map(block => sha256.sha256(block))
  })
}

test "enrolling again doesn't replace a record" with scenarios {
  with_empty_collection(() => {
    write_file("c/a.scan", master_bytes(picture, 1, "Delft"))
    expect recaption("enroll a.scan").exit_code == 0
    saved = contents("c/.recaption/a.scan")

    write_file("c/a.scan", master_bytes("retouched", 2, "Delft"))
    expect recaption("enroll") == printed(0, [])
    expect contents("c/.recaption/a.scan") == saved
    expect recaption("enroll b.scan") == complained(2, `"c/b.scan": no such file or folder`)
  })
}
