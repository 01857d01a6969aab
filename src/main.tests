import server/scenarios { write_file }
import ./museum {
  complained, decay, master_bytes, picture, printed, recaption, with_empty_collection,
}

test "show refuses a damaged header or caption" with scenarios {
  with_empty_collection(() => {
    write_file("c/a.scan", master_bytes(picture, 1, "Delft"))
    decay("c/a.scan", each(0, 8, 15, 20, 62, 70, 77, 78, -1))
    expect recaption("show a.scan") == complained(1, "a.scan: it's damaged, so run repair first")
  })
}

test "a name can't leave the collection" with scenarios {
  with_empty_collection(() => {
    result = recaption("pack ../a.scan picture Delft")
    expect result.exit_code == 2 and result.stderr.contains("be inside the folder")
  })
}

test "a master is taken from its first record to damage that can't be repaired" with scenarios {
  with_empty_collection(() => {
    write_file("p.raw", "pixels of Delft")
    write_file("c/readme.txt", "The collection.\n")
    expect recaption("pack maps/d.scan p.raw 'Café in Delft'") == printed(0, [])

    caption = "Gezicht op \"Delft\",\n± 1660"
    expect recaption("edit maps/d.scan '{caption}'")
      == complained(1, "maps/d.scan: it has no record, so run enroll first")

    made = "maps/d.scan: repaired: made a new record with the caption "
    repaired = "1 master checked, 0 sound, 1 repaired"
    expect recaption("repair") == printed(0, [
      "maps/d.scan: unrecorded: it has no record",
      made + `"Café in Delft" (revision 1)`,
      repaired,
    ])

    expect recaption("edit maps/d.scan '{caption}'") == printed(0, [])
    expect recaption("show maps/d.scan") == printed(0, [caption])

    write_file("c/.recaption/maps/d.scan", "rotten")
    expect recaption("repair") == printed(0, [
      "maps/d.scan: damage: its record fails its own checksum",
      made + `"Gezicht op \"Delft\",\n± 1660" (revision 2)`,
      repaired,
    ])

    write_file("c/maps/d.scan", "decay")
    expect recaption("repair") == printed(1, [
      "maps/d.scan: damage: the header has changed",
      "maps/d.scan: damage: picture block 0",
      "maps/d.scan: damage: the caption fails its checksum",
      "maps/d.scan: not repaired: there's no good copy of picture block 0",
      "1 master checked, 0 sound, 0 repaired",
    ])

    expect recaption("repair --spare c/maps")
      == complained(2, "a spare has to be apart from the collection, so that it never changes")
  })
}
