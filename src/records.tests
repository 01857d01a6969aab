import sim
import server/scenarios { main_host, write_file }
import ./museum {
  contents, is_sound, master_bytes, picture, recaption, with_empty_collection, with_master,
}

// Writes a master as a careless program would, in place or by a rename, and syncs nothing.
fn write_unsynced(path: Path, bytes: [u8]) {
  if each(false, true) {
    main_host().run_function(() => io.open_to_write(path, durable: false).write_at(0, bytes))
  } else {
    main_host().run_function(() => io.save(path, bytes, durable: false))
  }
}

// Tries several of the ways in which what wasn't synced can be lost.
fn cut_power() {
  seed = each(0..10)
  main_host().edit_disk(disk => disk.restart(seed))
}

test "a power cut doesn't take back an outside caption that was accepted" with scenarios {
  with_master(() => {
    write_unsynced("c/a.scan", master_bytes(picture, 3, "Leiden"))
    expect recaption("repair").exit_code == 0
    cut_power()
    expect contents("c/a.scan") == master_bytes(picture, 3, "Leiden") and is_sound()
  })
}

test "a power cut doesn't take back a master that was enrolled, however new its folders are"
    with scenarios {
  with_empty_collection(() => {
    folder: Path = each("c", "c/maps", "c/maps/old")
    main_host().run_function(() => io.make_folders(folder, durable: false))
    write_unsynced("{folder}/a.scan", master_bytes(picture, 1, "Delft"))
    expect recaption("enroll").exit_code == 0
    cut_power()
    expect is_sound()
  })
}

const max_operations = 120

// Kills a command before one of its file operations, unless it has ended by then.
fn kill_somewhere(command: Str) {
  operation = each(1..=max_operations)
  (_, killed) =
    sim.pause_at_file_operation(operation, 1m, () => recaption(command), caller => sim.kill(caller))
  if operation == max_operations { expect killed is none }
}

test "a power cut doesn't take back a record that enroll was run again for" with scenarios {
  with_empty_collection(() => {
    write_file("c/a.scan", master_bytes(picture, 1, "Delft"))
    kill_somewhere("enroll")
    expect recaption("enroll").exit_code == 0
    cut_power()
    expect is_sound()
  })
}
