import tasks
import server/scenarios { check_concurrent, run_command, write_file }
import ./museum { contents, master_bytes, picture, recaption, with_empty_collection }

// Runs a test on a collection with one enrolled master, maps/a.scan.
fn with_subfolder(scene: fn()) {
  with_empty_collection(() => {
    write_file("c/maps/a.scan", master_bytes(picture, 1, "Delft"))
    write_file("other", "another picture")
    expect recaption("enroll").exit_code == 0
    scene()
  })
}

test "an edit keeps its picture while another is packed, with its subfolder as the collection"
    with scenarios {
  with_subfolder(() => {
    (edited, packed) = simulate(
      only: [],
      () => tasks.all(
        () => recaption("edit maps/a.scan Gouda"),
        () => run_command("c/maps pack b.scan other Leiden"),
      ),
    )

    if edited.exit_code == 0 {
      expect contents("c/maps/a.scan") == master_bytes(picture, 2, "Gouda")
    }

    expect edited.exit_code == 0 and packed.exit_code == 0
    expect contents("c/maps/b.scan") == master_bytes("another picture", 1, "Leiden")
  })
}

// Returns each command that makes or removes a draft in c/maps, as it's run from `folder`.
fn draft_commands(folder: Str, name: Str) -> List<Text> {
  [
    "{folder} pack {name}.new.scan other Leiden",
    "{folder} edit {name}.edited.scan Gouda",
    "{folder} repair {name}.grown.scan",
    "{folder} repair {name}.edited.scan",
  ]
}

test "commands on a folder and on its subfolder act as if they took turns" with scenarios {
  set_time_limit(120s)
  with_empty_collection(() => {
    write_file("other", "another picture")
    bytes = master_bytes(picture, 1, "Delft")
    for name in ["a.edited", "a.grown", "b.edited", "b.grown"] {
      write_file("c/maps/{name}.scan", bytes)
    }

    expect recaption("enroll maps/a.edited.scan maps/a.grown.scan").exit_code == 0
    expect run_command("c/maps enroll b.edited.scan b.grown.scan").exit_code == 0
    for name in ["a.grown", "b.grown"] { write_file("c/maps/{name}.scan", bytes + [0]) }

    outer = each(draft_commands("c", "maps/a"))
    inner = each(draft_commands("c/maps", "b"))
    if each(false, true) { check_concurrent(outer, inner) } else { check_concurrent(inner, outer) }
  })
}
