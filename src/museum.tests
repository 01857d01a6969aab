// Helpers for the tests that run the real main on a simulated machine. The collection is the
// folder `c`.
import sha256
import server/scenarios { CommandResult, main_host, read_file_bytes, run_command, write_file }
import ./container { Caption }
import ./main
import ./record { Record }

pub const picture = "AAAABBBBCCCCDD"

// Builds a master as another program would, from README.md and without this one's code.
pub fn master_bytes(pixels: Str, revision: u64, caption: [u8]) -> List<u8> {
  header = concat(["MASTER1\n", u64(pixels.size).be_bytes(), sha256.sha256(pixels)])
  fields = concat([revision.be_bytes(), u64(caption.size).be_bytes(), caption])
  concat([header, pixels, fields, sha256.sha256(header + fields)])
}

pub fn make_folder(path: Str) { main_host().edit_disk(disk => disk.folders[path] = true) }

pub fn contents(path: Str) -> List<u8> { read_file_bytes(path) else panic("no file {path}") }

// Returns a master's file and its record, either of which may be missing.
pub fn files(folder: Str = "c", name: Str = "a.scan") -> (List<u8>?, List<u8>?) {
  (read_file_bytes("{folder}/{name}"), read_file_bytes("{folder}/.recaption/{name}"))
}

// Flips a bit in the byte at this offset, which counts from the end if it's negative.
pub fn decay(path: Str, offset: Int) {
  var bytes = contents(path)
  bytes[offset.floor_mod(bytes.size)] ^= 1
  write_file(path, bytes)
}

pub fn recaption(arguments: Str) -> CommandResult { run_command("c {arguments}") }

pub fn printed(exit_code: Int, lines: [Str]) -> CommandResult {
  CommandResult { exit_code, stdout: lines.map(line => "{line}\n").join("") }
}

pub fn complained(exit_code: Int, message: Str) -> CommandResult {
  CommandResult { exit_code, stderr: "recaption: {message}\n" }
}

// Runs a test on a machine whose collection is empty.
pub fn with_empty_collection(scene: fn()) {
  scenarios.run(main.main, autostart: false, files: [("picture", picture)], () => {
    make_folder("c")
    scene()
  })
}

// Runs a test on a collection with one enrolled master, a.scan. Its picture has four blocks, and
// its caption is "Delft" at revision 2.
pub fn with_master(scene: fn()) {
  with_empty_collection(() => {
    put_master(2, "Delft")
    expect recaption("enroll --block-size 4").exit_code == 0
    scene()
  })
}

pub fn put_master(revision: u64, caption: Str) {
  write_file("c/a.scan", master_bytes(picture, revision, caption))
}

// Returns the offset in the file of a block's first byte.
pub fn block(index: Int) -> Int { 48 + 4 * index }

// Leaves the record of a.scan as an edit does if it's stopped before it finishes.
pub fn leave_intention(revision: u64, caption: Str, folder: Str = "c") {
  saved = record.decode(contents("{folder}/.recaption/a.scan"))
  intended = Caption { revision, text: caption.bytes }
  write_file("{folder}/.recaption/a.scan", Record { ..saved, intended }.encode())
}

// Copies a.scan and its record to a spare.
pub fn back_up(folder: Str) {
  for name in ["a.scan", ".recaption/a.scan"] {
    write_file("{folder}/{name}", contents("c/{name}"))
  }
}

pub fn is_sound() -> Bool {
  recaption("audit") == printed(0, ["1 master checked, 1 sound"])
}

pub fn is_sound_with(revision: u64, caption: Str) -> Bool {
  contents("c/a.scan") == master_bytes(picture, revision, caption) and is_sound()
}

// Files with another picture, none of which shows that by itself: a bare one, a master that's cut
// short, and one whose header has decayed.
pub fn unrecognized_rescans() -> List<List<u8>> {
  bare = "A bare rescan of Delft, saved over its master..\n"
  whole = master_bytes(bare, 1, "Rescan")
  [copy bare.bytes, copy whole[..70], concat(["?", whole[1..]])]
}
