// Removes a recording once it's packed. The packed file is then the only copy.
import file_changes
import file_details
import io

pub table Refusal | message: Str {
  standard_stream | "--remove needs files, so neither FILE nor --out can be -"
  odd_input       | "--remove needs FILE to be an ordinary file"
  odd_output      | "--remove needs the output to be an ordinary file"
}

// `output` is where the packed file goes, after any symbolic links.
pub type Removal { pub readonly input: Path, pub readonly output: Path }

// Call this before the recording is read. It changes nothing.
pub fn Removal.plan(from: Path?, to: Path?) -> Removal {
  input = from else fail Refusal.standard_stream
  output = ordinary_output(to else fail Refusal.standard_stream)
  seen = file_details.metadata(input, follow: false) else fail io.error(input, :missing)
  if seen.kind is not :file { fail Refusal.odd_input }
  Removal { input, output }
}

// A pipe or a device takes the packed file without keeping it, and a standard stream isn't synced.
fn ordinary_output(named: Path) -> Path {
  if is_odd(io.stat(named)) { fail Refusal.odd_output }

  // This leaves a link in /dev as it is, so /dev/stdout is refused even if it leads to a file.
  output = file_details.resolve_link(named)
  if is_odd(io.stat_no_follow(output)) { fail Refusal.odd_output }
  output
}

fn is_odd(stat: io.Stat?) -> Bool { stat is some(found) and found.kind is not :file }

// Call this once the packed file has been saved and synced.
pub fn Removal.finish(self) { file_changes.remove_file(@input) }
