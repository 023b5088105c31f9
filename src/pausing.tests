// Stops a run just before one of its file operations, so that something else can happen there.
import sim
import server/scenarios { CommandResult, run_command }

// No run that's paused has this many.
const max_operations = 600

// Runs the command, and calls `act` with the paused run before the nth operation. Returns both
// results. The second is none if the run ended first.
fn pause_at<T>(n: Int, command: Str, act: concurrent fn(Int) -> T) -> (CommandResult, T?) {
  (result, acted) = sim.pause_at_file_operation(n, 1m, () => run_command(command), run => act(run))
  if n == max_operations { expect acted is none }  // So no operation was left out.
  (result, acted)
}

// Like `pause_at`, for each operation in turn.
pub fn pause_anywhere<T>(command: Str, act: concurrent fn() -> T) -> (CommandResult, T?) {
  pause_at(each(1..=max_operations), command, _ => act())
}

// Returns false if the run ended first.
pub fn kill_at(n: Int, command: Str) -> Bool {
  pause_at(n, command, run => sim.kill(run)).1 is not none
}

pub fn kill_anywhere(command: Str) -> Bool { kill_at(each(1..=max_operations), command) }
