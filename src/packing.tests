import file_details
import io
import tasks
import server/scenarios { main_host, read_file_bytes, remove_file, write_file }
import ./museum {
  complained, contents, master_bytes, picture, printed, recaption, with_empty_collection,
}
import ./stopping { pause_anywhere }

test "pack wraps a picture, and show prints its caption" with scenarios {
  with_empty_collection(() => {
    expect recaption("pack a.scan picture 'Café in Delft'") == printed(0, [])
    expect contents("c/a.scan") == master_bytes(picture, 1, "Café in Delft")
    expect recaption("show a.scan") == printed(0, ["Café in Delft"])
  })
}

test "pack never replaces a master, and leaves no draft" with scenarios {
  with_empty_collection(() => {
    write_file("c/a.scan", "precious")
    expect recaption("pack a.scan picture Delft") == complained(2, `"c/a.scan": it already exists`)
    expect contents("c/a.scan") == "precious".bytes
    expect recaption("pack b.scan c Delft").exit_code == 2
    expect read_file_bytes("c/.recaption-draft") is none
  })
}

test "pack makes a master's folder, but doesn't take the name of one that has vanished"
    with scenarios {
  with_empty_collection(() => {
    expect recaption("pack maps/old/a.scan picture Delft") == printed(0, [])
    expect recaption("enroll") == printed(0, ["maps/old/a.scan: enrolled"])
    remove_file("c/maps/old/a.scan")
    expect recaption("pack maps/old/a.scan picture Delft")
      == complained(2, `"c/.recaption/maps/old/a.scan": it already exists`)
  })
}

test "pack refuses a picture that's open for writing, even by way of a link" with scenarios {
  with_empty_collection(() => main_host().run_function(() => {
    file_details.make_symlink("picture", "link")
    _writer = io.open_to_write("picture")
    path = each("picture", "link")
    expect recaption("pack maps/a.scan {path} Delft") == complained(2, "\"{path}\": it's busy")
    expect io.list_names("c").is_empty()
  }))
}

type Meddling = overwrite | overwrite_and_backdate | grow | shrink | start_writing

// Changes the picture as another program would. One that has only started is still at it when the
// pack ends.
fn meddle(how: Meddling, next: Str) {
  before = file_details.metadata("picture", follow: true) else panic("no picture")
  writer = io.open_to_write("picture")
  match how {
    :overwrite | :overwrite_and_backdate | :grow => writer.write_at(0, next)
    :shrink => {
      writer.resize(0)
      writer.write_at(0, next)
    }
    :start_writing => {
      writer.write_at(0, next[..next.size / 2])
      _ = tasks.sleep(1m)
    }
  }

  if how == :overwrite_and_backdate { file_details.set_metadata(writer, modified: before.modified) }
}

test "whenever its picture is written, pack takes a whole one or leaves nothing" with scenarios {
  set_time_limit(120s)
  with_empty_collection(() => {
    // It takes several reads.
    first = "a".repeat(140_000)
    write_file("picture", first)
    how = each(Meddling.all)
    next = "b".repeat(match how {
      :grow => 150_000
      :shrink => 70_000
      else => first.size
    })

    (result, paused) = pause_anywhere(
      "c pack a.scan picture Delft",
      _ => main_host().run_function(() => meddle(how, next) catch e { panic("{e}") }),
      max_pause: 1s,
    )

    if result.exit_code == 0 {
      expect [first, next].any(whole => contents("c/a.scan") == master_bytes(whole, 1, "Delft"))
    } else {
      expect result.exit_code == 2 and paused is not none
      expect main_host().run_function(() => io.list_names("c")).is_empty()
    }
  })
}
