// Helpers for the tests that pause or stop a command before one of its file operations.
import sim
import server/scenarios { CommandResult, main_host, power_loss, run_command }

pub type Stop = kill | power_cut

fn Stop.strike(self, process: Int) {
  match self {
    :kill => sim.kill(process)
    :power_cut => power_loss()
  }
}

// Restarts the machine, which loses all that wasn't synced. Other seeds keep a part of that.
pub fn lose_unsynced() { main_host().edit_disk(disk => disk.restart(0)) }

// The command is tried in a separate run of the test, so it leaves this one's disk as it was.
pub fn count_operations(command: Str) -> Int {
  counted = sim.in_own_run(() => {
    before = sim.file_operations()
    _ = run_command(command)
    "{sim.file_operations() - before}".into_bytes()
  })

  counted.to_int() else panic("no count")
}

// Pauses the command before this operation, while `meanwhile` runs with the paused process, but for
// `max_pause` at most. Returns both results. The second is none if the command had ended by then.
pub fn pause_at<T>(
  operation: Int,
  command: Str,
  meanwhile: concurrent fn(Int) -> T,
  max_pause: Duration = 1m,
) -> (CommandResult, T?) {
  sim.pause_at_file_operation(operation, max_pause, () => run_command(command), meanwhile)
}

// Runs the test once with a pause at each of the command's operations, and once with no pause.
pub fn pause_anywhere<T>(
  command: Str,
  meanwhile: concurrent fn(Int) -> T,
  max_pause: Duration = 1m,
) -> (CommandResult, T?) {
  count = count_operations(command)
  operation = each(1..=count + 1)
  (result, paused) = pause_at(operation, command, meanwhile, max_pause)
  expect (paused is none) == (operation > count)
  (result, paused)
}

// Returns the command's result if it had ended by then, and none if it was stopped.
pub fn stop_at(operation: Int, stop: Stop, command: Str) -> CommandResult? {
  (result, stopped) = pause_at(operation, command, process => stop.strike(process))
  if stopped is none { result } else { none }
}

// Runs the test once with a stop at each of the command's operations, and once with no stop.
pub fn stop_anywhere(stop: Stop, command: Str) -> CommandResult? {
  (result, stopped) = pause_anywhere(command, process => stop.strike(process))
  if stopped is none { result } else { none }
}
