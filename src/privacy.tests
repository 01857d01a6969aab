// Who can read the records and enter the folders that the commands write.
import file_details
import io
import sim
import system
import unix
import server/scenarios { main_host, run_command }
import ./museum { make_folder, recaption, with_empty_collection }
import ./stopping { stop_anywhere }

fn set(path: Path, mode: Int, group: Int? = none, user: Int? = none) {
  main_host().run_function(() => {
    file_details.chown(path, user, group)
    file_details.chmod(path, mode)
  })
}

fn details(path: Path) -> unix.Metadata {
  main_host().run_function(() => file_details.metadata(path, follow: false))
    else panic("no {path.display()}")
}

fn remove_tree(path: Path) { main_host().run_function(() => io.remove_tree(path)) }

fn run(commands: [Str]) {
  for command in commands { expect run_command(command).exit_code == 0 }
}

// Runs a test on a collection with one master that isn't enrolled, loans/a.scan, and an empty
// spare.
fn with_loan(scene: fn()) {
  with_empty_collection(() => {
    make_folder("s")
    expect recaption("pack loans/a.scan picture Untitled").exit_code == 0
    scene()
  })
}

test "a private master has a private record, in the collection and in a spare" with scenarios {
  with_loan(() => {
    set("c/loans/a.scan", 0o600)
    run(["c enroll", "c edit loans/a.scan 'Lent by X'", "s refresh --from c --new"])
    expect details("c/.recaption/loans/a.scan").mode == 0o600
    expect details("s/.recaption/loans/a.scan").mode == 0o600
  })
}

test "a private folder stays private in a spare, and when it's restored" with scenarios {
  with_loan(() => {
    set("c/loans", 0o700)
    run(["c enroll", "s refresh --from c --new"])
    remove_tree("c/loans")
    remove_tree("c/.recaption")
    run(["c repair --spare s loans/a.scan"])
    path: Path = each("s/loans", "s/.recaption/loans", "c/loans", "c/.recaption/loans")
    expect details(path).mode == 0o700
  })
}

// Someone who owns nothing, and is in these groups.
const strangers: List<List<Int>> = [[], [0], [10], [20], [0, 10], [0, 20], [10, 20], [0, 10, 20]]

const read_bit = 4
const write_bit = 2
const enter_bit = 1

// What Linux lets them do with a file or folder that has no ACL.
fn rights(groups: [Int], path: Path) -> Int {
  found = details(path)
  (if groups.has(found.group) { found.mode >> 3 } else { found.mode }) & 7
}

// Whether they can read maps/old/a.scan below this folder.
fn can_read(groups: [Int], top: Path) -> Bool {
  folders: List<Path> = [top, "{top}/maps", "{top}/maps/old"]
  folders.all(folder => (rights(groups, folder) & enter_bit) != 0)
    and (rights(groups, "{top}/maps/old/a.scan") & read_bit) != 0
}

fn expect_no_wider(made: Path, original: Path) {
  for groups in strangers {
    expect (rights(groups, made) & ~rights(groups, original)) == 0
  }
}

fn expect_private_record(top: Path) {
  for groups in strangers {
    if can_read(groups, "{top}/.recaption") { expect can_read(groups, top) }
  }
}

// Expects `top` to let in nobody whom `original` keeps out.
fn expect_private_copy(top: Path, original: Path) {
  expect_private_record(top)
  for below in [top, "{top}/.recaption"] {
    expect_no_wider("{below}/maps", "{original}/maps")
    expect_no_wider("{below}/maps/old", "{original}/maps/old")
  }

  for groups in strangers {
    if can_read(groups, top) { expect can_read(groups, original) }
  }
}

// Whoever can read the master can audit it, and edit it if they can write in its folder.
fn expect_shared_record(top: Path) {
  for groups in strangers.filter(groups => can_read(groups, top)) {
    expect can_read(groups, "{top}/.recaption")
    expect rights(groups, "{top}/.recaption/maps/old") == rights(groups, "{top}/maps/old")
  }
}

table Sharing | file: Int | folder: Int {
  private     | 0o600     | 0o700
  read_only   | 0o440     | 0o750
  with_group  | 0o660     | 0o2770
  unlisted    | 0o640     | 0o711
  but_group   | 0o604     | 0o705
  public      | 0o644     | 0o755
  group_edits | 0o664     | 0o775
}

table Group | id: Int {
  own       | 0
  curators  | 10
  lenders   | 20
}

table Umask | bits: Int {
  sharing   | 0o002
  usual     | 0o022
  secretive | 0o077
}

data Layout { maps: (Sharing, Group), old: (Sharing, Group), master: (Sharing, Group) }

fn Layout.apply(self, user: Int) {
  main_host().edit_disk(disk => disk.user = 0)
  set("c/maps", @maps.0.folder, @maps.1.id, user)
  set("c/maps/old", @old.0.folder, @old.1.id, user)
  set("c/maps/old/a.scan", @master.0.file, @master.1.id, user)
  main_host().edit_disk(disk => disk.user = user)
}

// The program runs as `user`, who is root or is only in group 0.
fn with_deep_master(user: Int, umask: Umask, scene: fn()) {
  with_empty_collection(() => {
    make_folder("s")
    expect recaption("pack maps/old/a.scan picture Untitled").exit_code == 0
    set("c", 0o755, 0, user)
    set("s", 0o755, 0, user)
    main_host().edit_disk(disk => disk.default_umask = umask.bits)
    scene()
  })
}

test "no command lets anyone read a master or a caption who couldn't before" (
  layout: Layout,
  umask: Umask,
  is_root: Bool,
  loses_records: Bool,
) with scenarios {
  set_time_limit(120s)
  user = if is_root { 0 } else { 1000 }
  with_deep_master(user, umask, () => {
    layout.apply(user)
    for command in ["c enroll", "c enroll --block-size 4", "c edit maps/old/a.scan Lent"] {
      run([command])
      expect_private_record("c")
      if is_root { expect_shared_record("c") }
    }

    run(["s refresh --from c --new"])
    expect_private_copy("s", "c")
    if is_root { expect_shared_record("s") }

    remove_tree("c/maps")
    if loses_records { remove_tree("c/.recaption") }
    run(["c repair --spare s maps/old/a.scan"])
    expect_private_copy("c", "s")
    if is_root { expect_shared_record("c") }
  })
}

test "a record that's written again is private, whatever its folders let in" (
  first: Layout,
  later: Layout,
  umask: Umask,
  is_root: Bool,
) with scenarios {
  set_time_limit(120s)
  user = if is_root { 0 } else { 1000 }
  with_deep_master(user, umask, () => {
    first.apply(user)
    run(["c enroll"])
    later.apply(user)
    run([sim.one_of(["c enroll --block-size 4", "c edit maps/old/a.scan Lent"])])
    expect_private_record("c")
  })
}

test "what has vanished is as private as any spare or record that's left of it" with scenarios {
  with_loan(() => {
    make_folder("t")
    run(["c enroll", "s refresh --from c --new", "t refresh --from c --new"])
    top: Path = each("s", "t", "c/.recaption")
    is_folder = each(false, true)
    if is_folder { set("{top}/loans", 0o700) } else { set("{top}/loans/a.scan", 0o600) }
    remove_tree("c/loans")
    run(["c repair --spare s --spare t"])
    if is_folder {
      expect details("c/loans").mode == 0o700
    } else {
      expect details("c/loans/a.scan").mode == 0o600
    }

    expect (details("c/.recaption/loans").mode & details("c/.recaption/loans/a.scan").mode & 0o44)
      == 0
  })
}

test "a record that's made for a master that can't be restored goes by the spare's" with scenarios {
  with_loan(() => {
    set("c/loans", 0o750)
    set("c/loans/a.scan", 0o600)
    run(["c enroll", "s refresh --from c --new"])
    remove_tree(each("s/loans", "s/loans/a.scan"))
    remove_tree("c/loans")
    remove_tree("c/.recaption")
    expect recaption("repair --spare s loans/a.scan").exit_code == 1
    expect details("c/.recaption/loans/a.scan").mode == 0o600
    expect details("c/.recaption/loans").mode == 0o750 and details("c/loans").mode == 0o750
  })
}

test "a new copy is private even in a spare's folder that lets everyone in" with scenarios {
  with_loan(() => {
    set("c/loans", 0o700)
    make_folder("s/loans")
    run(["c enroll", "s refresh --from c --new"])
    expect details("s/loans").mode == 0o755
    expect details("s/loans/a.scan").mode == 0o600
    expect details("s/.recaption/loans/a.scan").mode == 0o600
  })
}

test "what root writes for a private master belongs to that master's owner" with scenarios {
  with_loan(() => {
    set("c/loans", 0o700, 10, 1234)
    set("c/loans/a.scan", 0o400, 10, 1234)
    run(["c enroll", "c edit loans/a.scan Lent"])
    (folder, saved) = (details("c/.recaption/loans"), details("c/.recaption/loans/a.scan"))
    expect (folder.user, folder.mode, saved.user, saved.mode) == (1234, 0o700, 1234, 0o600)
  })
}

test "a disk that has no modes still takes records and folders" with scenarios {
  with_loan(() => {
    set("c/loans", 0o700)
    set("c/loans/a.scan", 0o600)
    main_host().edit_disk(disk => disk.fixed_mode = 0o777)
    run(["c enroll", "s refresh --from c --new", "s edit loans/a.scan Lent", "s audit"])
  })
}

test "wherever a refresh is killed, nothing is open to others, and the next lets the group in"
    with scenarios {
  set_time_limit(120s)
  with_loan(() => {
    set("c/loans", 0o770, 10)
    set("c/loans/a.scan", 0o640, 10)
    run(["c enroll"])
    command = "s refresh --from c --new"
    _ = stop_anywhere(:kill, command)

    for entry in main_host().run_function(() => io.walk("s", _ => true)) {
      path = system.any_path("s/{entry.name}")
      if entry.name.ends_with("loans") or entry.stat.kind == :file and entry.stat.size > 0 {
        expect rights([0], path) == 0
      }
    }

    run([command])
    top: Path = each("s", "s/.recaption")
    expect rights([10], "{top}/loans") == 7 and rights([10], "{top}/loans/a.scan") == read_bit
    expect main_host()
      .run_function(() => io.list_names(top))
      .all(name => not name.contains("draft"))
  })
}
