// Removes a recording once it's packed. The packed file is then the only copy.
import file_details
import io
import unix { Metadata }
import ./source

pub table Refusal | message: Str {
  standard_stream | "--remove needs files, so neither FILE nor --out can be -"
  odd_input       | "--remove needs FILE to be an ordinary file"
  odd_output      | "--remove needs the output to be an ordinary file"
  being_written   | "--remove won't remove a file that's open for writing"
}

// `output` is where the packed file goes, after any symbolic links. `seen` is how the input was
// before it was read.
pub type Removal { pub readonly input: Path, pub readonly output: Path, seen: Metadata }

// Call this before the recording is read. It changes nothing.
pub fn Removal.plan(from: Path?, to: Path?) -> Removal {
  input = from else fail Refusal.standard_stream
  output = ordinary_output(to else fail Refusal.standard_stream)
  seen = file_details.metadata(input, follow: false) else fail io.error(input, :missing)
  if seen.kind is not :file { fail Refusal.odd_input }
  check_no_writer(input)
  Removal { input, output, seen }
}

// A pipe or a device takes the packed file without keeping it, and a standard stream isn't synced.
fn ordinary_output(named: Path) -> Path {
  if is_odd(io.stat(named)) { fail Refusal.odd_output }

  // This leaves a link in /dev as it is, so /dev/stdout is refused even if it leads to a file.
  output = file_details.resolve_link(named)
  if is_odd(io.stat_no_follow(output)) { fail Refusal.odd_output }
  output
}

fn is_odd(stat: io.Stat?) -> Bool { stat is some(found) and found.kind is not :file }

// A recorder that has paused would write the rest to a file with no name. And a write through a
// mapping, or one that's already under way, needn't change the file's times.
fn check_no_writer(input: Path) {
  if io.is_open_for_writing(input) == true { fail Refusal.being_written }
}

// Fails unless the input's name still leads to what was packed. A Source can't tell, since it goes
// by the open file, and lets go of one that it has read whole.
pub fn Removal.check_unchanged(self) {
  check_no_writer(@input)
  now = file_details.metadata(@input, follow: false) else fail source.Changed {}
  is_same = now.device == @seen.device
    and now.inode == @seen.inode
    and now.size == @seen.size
    and now.modified == @seen.modified
    and now.changed == @seen.changed
  if not is_same { fail source.Changed {} }
}

// Call this once the packed file has been saved and synced.
pub fn Removal.finish(self) {
  @check_unchanged()

  // A durable removal would open the folder first, which leaves longer for a change to be missed.
  io.remove(@input, durable: false)
  io.sync_parent(@input)
}
