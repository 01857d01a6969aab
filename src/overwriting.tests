// Puts files together from parts of the recorded picture and of another, and checks which of them a
// repair or a refresh overwrites. The answer comes from the parts, and not from any checksum.
import server/scenarios { read_file_bytes, remove_file, run_command, write_file }
import ./museum {
  back_up, block, contents, master_bytes, picture, recaption, unrecognized_rescans,
  with_empty_collection, with_master,
}

type Part = recorded | other | decayed

const other_picture = "aaaabbbbccccdd"

fn Part.bytes(self) -> List<u8> {
  match self {
    :recorded => master_bytes(picture, 2, "Delft")
    :other => master_bytes(other_picture, 2, "Delft")
    :decayed => master_bytes(picture, 2, "Delft").map(byte => byte ^ 0x40)
  }
}

// Chooses a file, and returns it with whether it shows itself to be the recorded master.
fn each_file() -> (List<u8>, Bool) {
  (header, caption) = (each(Part.all), each(Part.all))
  intact = each<List<Int>>([], [3], [0, 1], [1, 3], [0, 1, 2], [0, 2, 3], [0, 1, 2, 3])
  var bytes = copy header.bytes()[..block(0)]
  for at, pixel in picture.bytes {
    bytes.push(if intact.has(at / 4) { pixel } else { other_picture[at] })
  }

  picture_end = bytes.size
  bytes.extend(caption.bytes()[picture_end..])
  size = each(bytes.size, bytes.size - 1, block(3), 48, 47)
  has_caption = size == bytes.size
  is_master_of_other = header == :other
    and ((caption == :other and has_caption) or (intact.is_empty() and size >= picture_end))
  is_recognized = size < 48
    or header == :recorded
    or (caption == :recorded and has_caption)
    or intact.count(index => min(block(index + 1), picture_end) <= size) > 2

  (copy bytes[..size], is_recognized and not is_master_of_other)
}

test "a file is overwritten just if it shows that it's the recorded master" with scenarios {
  set_time_limit(120s)
  with_master(() => {
    back_up("s")
    sound = contents("c/a.scan")
    (folder, command) = each(("c", "repair --spare s"), ("s", "refresh --from c --overrule a.scan"))
    record_path = "{folder}/.recaption/a.scan"
    if folder == "s" and each(false, true) { remove_file(record_path) }
    saved = read_file_bytes(record_path)

    (bytes, may_overwrite) = each_file()
    write_file("{folder}/a.scan", bytes)
    result = run_command("{folder} {command}")
    if may_overwrite {
      expect result.exit_code == 0 and contents("{folder}/a.scan") == sound
    } else {
      expect contents("{folder}/a.scan") == bytes and read_file_bytes(record_path) == saved
      expect result.exit_code == 1
    }
  })
}

test "a picture with no blocks isn't recognized by them" with scenarios {
  with_empty_collection(() => {
    write_file("c/a.scan", master_bytes("", 1, "Blank"))
    expect recaption("enroll").exit_code == 0
    rescan = each(unrecognized_rescans())
    write_file("c/a.scan", rescan)
    expect recaption("repair").exit_code == 1 and contents("c/a.scan") == rescan
  })
}
