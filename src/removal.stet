// Removes a recording once it's packed. The packed file is then the only copy.
//
// A removal has three steps. `plan` refuses what it can before the recording is read, and reserves
// both names. `save` writes the packed file. `finish` removes the recording, or else undoes the
// save.
//
// The output is checked three times, each as early as it can be:
// - `resolve_output` follows its links, which have to lead to an ordinary file or a new one.
// - `open_old_output` looks for a file with that name, once no other run can save one there.
// - `check_savable` asks whether a plain pack could save there. That clears away a killed save's
//   leftover, which may be the input, so it's left until `save`, when the input is protected.
import file_changes { Writer }
import file_details
import io
import unix { FileControl, FileInfo, Metadata }
import ./bits
import ./excerpt { Sequence }
import ./heir
import ./reservation { Reservation }
import ./source

pub table Refusal | message: Str {
  standard_stream | "--remove needs files, so neither FILE nor --out can be -"
  odd_input       | "--remove needs FILE to be an ordinary file"
  odd_output      | "--remove needs the output to be an ordinary file"
  being_written   | "--remove won't remove a file that's open for writing"
  dropped_bits    | "--remove would lose a bit that's set after the length that --bits gives"
  unlockable      | "--remove won't replace a file in a folder that it can't lock"
}

// The output ends in a slash, or is a symbolic link to a name that does.
pub data NamesFolder { output: Text }

// The input wasn't removed, but the output may be the packed file.
pub data NotUndone { cause: io.Error }

pub type Removal {
  pub readonly input: Path,
  pub readonly output: Path,  // after any symbolic links
  seen: Metadata,             // the input's, from before it was read
  old_output: heir.Earlier,   // kept open, so that it can be read after it's replaced

  // No other run of --remove can use either name until this one ends.
  input_name: Reservation,
  output_name: Reservation,
}

// Call this before the recording is read. It changes nothing.
pub fn Removal.plan(from: Path?, to: Path?) -> Removal {
  // The file that a failure would put back is never older than another run's packed file.
  claim before io.exists(path) { reservation.reserve(path) returned _ }
  claim if succeeds {
    reservation.reserve(result.input) returned _ and reservation.reserve(result.output) returned _
  }

  input = from else fail Refusal.standard_stream
  output = resolve_output(to else fail Refusal.standard_stream)
  seen = look_at_input(input)
  input_name = reservation.reserve(input)
  output_name = reservation.reserve(output, other: input_name)
  old_output = open_old_output(output, output_name)
  Removal { input, output, seen, old_output, input_name, output_name }
}

// Saves the packed file that `fill` writes, with the recording's permissions, owner and date.
pub fn Removal.save<E>(self, fill: fn(edit Writer) fails E | io.Error) {
  claim before heir.save(path) {
    check_savable(path) returned _ and file_changes.save_by_writer(path) called
  }

  check_savable(@output)
  recording = file_details.open_regular_file(@input)
  heir.save(@output, @old_output, recording, (edit writer) => {
    fill(edit writer)

    // It's best to find a change while the old output is still in place.
    @check_unchanged()
  })
}

// Call this once the packed file has been saved and synced. If the input has to stay, the output is
// put back as it was. Once the input has gone, nothing counts as a failure.
pub fn Removal.finish(self) {
  claim never uses files except [files.read, io.remove, io.sync_parent, heir.save, Writer.add]

  // The packed file is only given up in a run that fails, and that has just seen the input.
  claim before heir.undo_save(_, _) { last io.stat_no_follow(@input) returned some(_) }
  claim if succeeds { heir.undo_save never called }
  claim if succeeds {
    io.remove(@input) returned _ or io.stat_no_follow(@input) returned none
  }

  @remove_input() catch e {
    is_undone = @undo_unless_gone() catch cause { fail NotUndone { cause } }
    if is_undone { fail e }
  }

  io.sync_parent(@input) catch e {
    io.print_error("anc: a power cut may bring the recording back: {e}")
  }
}

fn Removal.remove_input(self) {
  claim before io.remove(_, _) {
    any file_details.metadata(path, _) returned some(now) {
      path.bytes == @input.bytes
        and now.inode == @seen.inode
        and now.size == @seen.size
        and now.modified == @seen.modified
    }
  }

  @check_unchanged()

  // A durable removal would open the folder first, which leaves longer for a change to be missed.
  io.remove(@input, durable: false)
}

// If something else has removed the input, the packed file has to stay.
fn Removal.undo_unless_gone(self) -> Bool {
  if io.stat_no_follow(@input) is none { return false }
  heir.undo_save(@output, @old_output)
  true
}

// Checks of the input

// The input's own name has to be an ordinary file that's finished with, and can be removed.
fn look_at_input(input: Path) -> Metadata {
  seen = file_details.metadata(input, follow: false) else fail io.error(input, :missing)
  if seen.kind is not :file { fail Refusal.odd_input }
  check_no_writer(input)
  check_removable(input)
  seen
}

// A recorder that has paused would write the rest to a file with no name. And a write through a
// mapping, or one that's already under way, needn't change the file's times.
fn check_no_writer(input: Path) {
  if io.is_open_for_writing(input) == true { fail Refusal.being_written }
}

// Removing a file as if it were a folder always fails. But Linux first makes the checks that a real
// removal would, so this finds a read-only folder or disk, a sticky folder and an immutable file.
fn check_removable(input: Path) {
  name = input.name() else fail Refusal.odd_input
  match FileInfo.open_parent(input, :manage) {
    :ok(folder) => {
      answer = FileControl.remove_folder_in(folder, name.bytes)
      if answer is :failed(reason) and reason is :denied | :read_only {
        fail io.error(input, reason)
      }
    }
    :failed(reason) => fail io.error(input, reason)
  }
}

// The bits after the recording's length aren't packed, and come back as zeros.
pub fn check_padding(recording: Sequence) {
  claim every contents: List<u8> {
    if succeeds and source.reads_agree_with(contents) {
      every at in recording.size..8 * recording.source.size {
        not bits.bit_at(contents, 8 * recording.source.offset + at)
      }
    }
  }

  used = recording.size % 8
  if used == 0 { return }
  last = recording.source.read(recording.source.size - 1, recording.source.size)[0]
  if last <<% used != 0 { fail Refusal.dropped_bits }
}

// Fails unless the input's name still leads to what was packed. A Source can't tell, since it goes
// by the open file, and lets go of one that it has read whole.
fn Removal.check_unchanged(self) {
  check_no_writer(@input)
  now = file_details.metadata(@input, follow: false) else fail source.Changed {}
  is_same = now.device == @seen.device
    and now.inode == @seen.inode
    and now.size == @seen.size
    and now.modified == @seen.modified
    and now.changed == @seen.changed
  if not is_same { fail source.Changed {} }
}

// Checks of the output

// Returns the file that the output's links lead to. It has to be ordinary or new, since a pipe or a
// device takes the packed file without keeping it, and a standard stream isn't synced.
fn resolve_output(named: Path) -> Path {
  if names_folder(named) { fail NamesFolder { output: named.display() } }

  // This leaves a link in /dev as it is, so /dev/stdout is refused even if it leads to a file.
  output = file_details.resolve_link(named)
  if names_folder(output) {
    fail NamesFolder { output: "{named.display()} (a link to {output.display()})" }
  }

  if is_odd(io.stat(named)) or is_odd(io.stat_no_follow(output)) { fail Refusal.odd_output }
  output
}

fn names_folder(path: Path) -> Bool { path.display().ends_with("/") }

fn is_odd(stat: io.Stat?) -> Bool { stat is some(found) and found.kind is not :file }

// Without a lock, any file with the output's name may be another run's packed file. So the name has
// to be free now, and still free when it's saved to.
fn open_old_output(output: Path, reserved: Reservation) -> heir.Earlier {
  found = if io.exists(output) { io.open(output) } else { none }
  match (reserved, take found) {
    (:locked(_), some(file)) => :file(file)
    (:locked(_), none) => :nothing
    (:unlockable, some(_)) => fail Refusal.unlockable
    (:unlockable, none) => :must_be_new
  }
}

data Abandoned {}

// Fails where a plain pack couldn't save, as in /dev or over a write-protected file. Only std knows
// all such places, so this begins one of its saves, and abandons it.
fn check_savable(output: Path) {
  file_changes.save_by_writer(output, (edit _) => fail Abandoned {}) catch Abandoned(_) {}
}
