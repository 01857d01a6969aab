import server/scenarios { main_host, write_file }
import ./museum {
  files, is_sound, is_sound_with, master_bytes, picture, recaption, with_empty_collection,
  with_master,
}
import ./stopping { lose_unsynced, stop_anywhere }

// Writes a master as a careless program would, in place or by a rename, and syncs nothing.
fn write_unsynced(path: Path, bytes: [u8]) {
  if each(false, true) {
    main_host().run_function(() => io.open_to_write(path, durable: false).write_at(0, bytes))
  } else {
    main_host().run_function(() => io.save(path, bytes, durable: false))
  }
}

// Tries several of the ways in which what wasn't synced can be lost.
fn cut_power() {
  seed = each(0..10)
  main_host().edit_disk(disk => disk.restart(seed))
}

test "a power cut doesn't take back an outside caption that was accepted" with scenarios {
  with_master(() => {
    write_unsynced("c/a.scan", master_bytes(picture, 3, "Leiden"))
    expect recaption("repair").exit_code == 0
    cut_power()
    expect is_sound_with(3, "Leiden")
  })
}

test "a power cut doesn't take back a master that was enrolled, however new its folders are"
    with scenarios {
  with_empty_collection(() => {
    folder: Path = each("c", "c/maps", "c/maps/old")
    main_host().run_function(() => io.make_folders(folder, durable: false))
    write_unsynced("{folder}/a.scan", master_bytes(picture, 1, "Delft"))
    expect recaption("enroll").exit_code == 0
    cut_power()
    expect is_sound()
  })
}

// Kills a command before one of its file operations. Returns true if it had succeeded by then.
fn kill_somewhere(arguments: Str) -> Bool {
  result = stop_anywhere(:kill, "c {arguments}") else return false
  expect result.exit_code == 0
  true
}

test "a power cut doesn't take back a record that enroll was run again for" with scenarios {
  with_empty_collection(() => {
    write_file("c/a.scan", master_bytes(picture, 1, "Delft"))
    _ = kill_somewhere("enroll")
    expect recaption("enroll").exit_code == 0
    cut_power()
    expect is_sound()
  })
}

type Command = pack | pack_in_new_folders | enroll | change_block_size | change | rebuild | restore

// Sets the collection up for the command to write two folders deep, and returns its arguments.
fn prepare(command: Command) -> Text {
  bytes = master_bytes(picture, 1, "Delft")
  write_file("s/maps/old/a.scan", bytes)
  if command is :enroll | :change_block_size | :change | :rebuild {
    write_file("c/maps/old/a.scan", bytes)
  }

  match command {
    :pack => "pack maps/old/a.scan picture Delft"
    :pack_in_new_folders => {
      main_host().run_function(() => io.make_folders("c/maps/old", durable: false))
      "pack maps/old/a.scan picture Delft"
    }
    :enroll => "enroll"
    :change_block_size => {
      expect recaption("enroll").exit_code == 0
      "enroll --block-size 4"
    }
    :rebuild => "repair"
    :change => {
      expect recaption("enroll").exit_code == 0
      "edit maps/old/a.scan Gouda"
    }
    :restore => {
      write_file("c/.recaption/maps/old/a.scan", "rotten")
      "repair --spare s"
    }
  }
}

test "what any command has done when it succeeds survives a power cut, even after a kill"
    with scenarios {
  set_time_limit(120s)
  with_empty_collection(() => {
    arguments = prepare(each(Command.all))
    has_succeeded = kill_somewhere(arguments)
    if not has_succeeded {
      // A second pack is refused if the first got as far as taking the name.
      if arguments.starts_with("pack") and files("c", "maps/old/a.scan").0 is not none { return }
      expect recaption(arguments).exit_code == 0
    }

    done = files("c", "maps/old/a.scan")
    lose_unsynced()
    expect files("c", "maps/old/a.scan") == done
  })
}
