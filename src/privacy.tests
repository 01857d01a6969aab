// Who can read the records and enter the folders that the commands write.
import file_details
import io
import unix
import server/scenarios { main_host, run_command }
import ./museum { make_folder, recaption, with_empty_collection }

fn set(path: Path, mode: Int, group: Int? = none, user: Int? = none) {
  main_host().run_function(() => {
    file_details.chown(path, user, group)
    file_details.chmod(path, mode)
  })
}

fn details(path: Path) -> unix.Metadata {
  main_host().run_function(() => file_details.metadata(path, follow: false))
    else panic("no {path.display()}")
}

fn remove_tree(path: Path) { main_host().run_function(() => io.remove_tree(path)) }

fn run(commands: [Str]) {
  for command in commands { expect run_command(command).exit_code == 0 }
}

// Runs a test on a collection with one master that isn't enrolled, loans/a.scan, and an empty
// spare.
fn with_loan(scene: fn()) {
  with_empty_collection(() => {
    make_folder("s")
    expect recaption("pack loans/a.scan picture Untitled").exit_code == 0
    scene()
  })
}

test "a private master has a private record, in the collection and in a spare" with scenarios {
  with_loan(() => {
    set("c/loans/a.scan", 0o600)
    run(["c enroll", "c edit loans/a.scan 'Lent by X'", "s refresh --from c --new"])
    expect details("c/.recaption/loans/a.scan").mode == 0o600
    expect details("s/.recaption/loans/a.scan").mode == 0o600
  })
}

test "a private folder stays private in a spare, and when it's restored" with scenarios {
  with_loan(() => {
    set("c/loans", 0o700)
    run(["c enroll", "s refresh --from c --new"])
    remove_tree("c/loans")
    remove_tree("c/.recaption")
    run(["c repair --spare s loans/a.scan"])
    path: Path = each("s/loans", "s/.recaption/loans", "c/loans", "c/.recaption/loans")
    expect details(path).mode == 0o700
  })
}
