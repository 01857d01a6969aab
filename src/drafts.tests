import tasks
import server/scenarios { run_command, write_file }
import ./museum { contents, master_bytes, picture, recaption, with_empty_collection }

// Runs a test on a collection with one enrolled master, maps/a.scan.
fn with_subfolder(scene: fn()) {
  with_empty_collection(() => {
    write_file("c/maps/a.scan", master_bytes(picture, 1, "Delft"))
    write_file("other", "another picture")
    expect recaption("enroll").exit_code == 0
    scene()
  })
}

test "an edit keeps its picture while another is packed, with its subfolder as the collection"
    with scenarios {
  with_subfolder(() => {
    (edited, packed) = simulate(
      only: [],
      () => tasks.all(
        () => recaption("edit maps/a.scan Gouda"),
        () => run_command("c/maps pack b.scan other Leiden"),
      ),
    )

    if edited.exit_code == 0 {
      expect contents("c/maps/a.scan") == master_bytes(picture, 2, "Gouda")
    }

    expect edited.exit_code == 0 and packed.exit_code == 0
    expect contents("c/maps/b.scan") == master_bytes("another picture", 1, "Leiden")
  })
}
