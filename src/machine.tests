// Helpers for the tests that run the real main on a simulated machine.
import file_details
import io
import sim
import system
import server/scenarios { CommandResult, run_command }
import ./main { with_tool }
import ./samples

// Its first 40 bytes repeat, and the rest have no pattern.
pub const sample = "abababababababababababababababababababab, and then some words"

pub fn packed_sample() -> List<u8> { samples.packed_bytes(sample.bytes, 8 * sample.size) }

pub fn failure(exit_code: Int, message: Str) -> CommandResult {
  CommandResult { exit_code, stderr: "anc: {message}\n" }
}

// Tries a scene on a new machine with each step's number in turn, until it says that the command
// has no such step.
pub fn at_each_step(scene: fn(Int) -> Bool) {
  for step in 1..200 {
    var was_reached = false
    with_tool(() => { was_reached = scene(step) })
    if not was_reached { return }
  }

  panic("some of its file operations weren't tried")
}

// Runs a command, and calls `meanwhile` just before its file operation number `step`. The second
// result is none if the command has no such step.
pub fn run_paused<T>(
  arguments: Str,
  step: Int,
  meanwhile: concurrent fn(Int) -> T,
) -> (CommandResult, T?) {
  sim.pause_at_file_operation(step, 1m, () => run_command(arguments), meanwhile)
}

// The names in the working folder, without the folder `data` that every simulated machine has.
pub fn names() -> List<Text> {
  scenarios.main_host().run_function(() => io.list_names(".")).filter(name => name != "data")
}

// Those names, and the contents of every file in any folder.
pub fn snapshot() -> (List<Text>, Map<Text, List<u8>>) {
  (names(), scenarios.main_host().edit_disk(disk => copy disk.files))
}

// What a file has besides its bytes.
pub data Details { mode: Int, modified: system.FileTime, user: Int = 0, group: Int = 0 }

// The first instant of 2001, and a bit.
pub const long_ago = system.FileTime { seconds: 978_307_200, subsecond_nanos: 123 }

// Root can give a file any owner and group. These users are in group 0 alone.
pub const ordinary_user = 1000
pub const second_user = 1001

pub const private_capture = Details { mode: 0o600, modified: long_ago, user: ordinary_user }

pub fn details_of(path: Path) -> Details? {
  found = try scenarios.main_host().run_function(() => file_details.metadata(path, follow: false))
  Details { mode: found.mode, modified: found.modified, user: found.user, group: found.group }
}

pub fn set_details(path: Path, details: Details) {
  scenarios.main_host().run_function(() => {
    file_details.chown(path, details.user, details.group)
    file_details.chmod(path, details.mode)
    file_details.set_times(path, details.modified, details.modified)
  })
}
