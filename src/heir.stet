// Saves a file that stands in for another, with that one's permissions, owner, group and date.
//
// std's saves can't set those until the file has its name, and by then anyone may have read it. So
// this takes the steps of a save itself.
import file_changes { Writer }
import file_details
import io
import system { Disk, OpenFile, Overwrite }
import unix { FileControl, FileInfo, Metadata }
import ./folders

// FAT keeps a time to the nearest two seconds, and other disks are finer.
const coarsest_seconds = 2

// What had the name that a file is saved to.
pub type Earlier =
  | file(io.File)  // It's replaced, even if it's write-protected.
  | nothing        // Any file that has taken the name since is replaced.
  | must_be_new    // Nothing had it, and the save fails if anything has taken it since.

// The file is durable when this returns. `fill` writes its contents.
pub fn save<E>(
  path: Path,
  earlier: Earlier,
  model: io.File,
  fill: fn(edit Writer) fails E | io.Error,
) {
  // The file begins private, whatever it replaces, since anyone who opened it could go on reading.
  claim before Disk.draft(_, _, how, mode) { how is :any_file | :nothing and mode == 0o600 }

  // Nothing is written until the permissions are set, and the file takes its name only when it's
  // complete.
  claim before file_changes.write_from(_, _, _) { give_permissions returned _ }
  claim before give_date(_, _) { file_changes.write_from returned _ }
  claim before Disk.sync(_, _) { give_date returned _ and give_owner returned _ }
  claim before Disk.publish(_, _, _) { last Disk.sync(_, true) returned :done }
  claim before io.sync_parent(_) { Disk.publish returned :done }
  claim if succeeds { io.sync_parent(path) returned _ }

  was = file_details.metadata_of(model)
  folder = folders.open_parent(path)
  draft = draft_in(folder, path, if earlier is :must_be_new { :nothing } else { :any_file })
  {
    if earlier is :file(file) { take_after(draft, file) }
    give_permissions(draft, model, was)
    file_changes.write_from(draft, 0, fill)
    give_date(draft, was)
    give_owner(draft, was, earlier)
    if Disk.sync(draft.handle, true) is :failed(reason) { fail draft.error(reason) }
    match Disk.publish(draft.handle, false, false) {
      :done => {}
      :failed(reason) => fail draft.error(reason)
      else => fail draft.error(:other)
    }
  } catch e {
    _ = Disk.unlink(draft.handle)
    fail e
  }

  io.sync_parent(path)
}

// Gives the name back to what had it before a save. A file comes back as a copy, which stands in
// for the original.
pub fn undo_save(path: Path, earlier: Earlier) {
  match earlier {
    :file(original) => {
      save(path, earlier, original, (edit copied) => original.read_with(part => copied.add(part)))
    }
    :nothing | :must_be_new => io.remove(path)
  }
}

fn draft_in(folder: OpenFile, path: Path, overwrite: Overwrite) -> io.File {
  name = path.name() else fail io.error(path, :invalid)
  match Disk.draft(folder, name.bytes, overwrite, 0o600) {
    :ok(handle) => io.File.of(handle, path.display())
    :failed(reason) => fail io.error(path, reason)
  }
}

// Keeps what a plain save would of the earlier file, as far as that lets nobody in.
fn take_after(draft: io.File, earlier: io.File) {
  _ = give_away(draft, group: file_details.metadata_of(earlier).group)

  // An attribute that can't be copied doesn't stop a save. The system's own hold access lists.
  :ok(names) = FileInfo.read_attributes(earlier.handle) else return
  for bytes in names {
    if bytes.utf8() is some(name) and not name.starts_with("system.") {
      if FileInfo.get_attribute(earlier.handle, name) is :ok(value) {
        _ = FileControl.set_attribute(draft.handle, name, value)
      }
    }
  }
}

fn give_permissions(draft: io.File, model: io.File, was: Metadata) {
  owner = file_details.metadata_of(draft).user

  // This copies any access list too, without which the group's bits would mean something else. For
  // root it also copies the owner, which is taken back until the end.
  _ = file_details.copy_permissions(model, draft)
  now = file_details.metadata_of(draft)
  if now.user != owner { file_details.set_metadata(draft, user: owner) }

  mode = if now.group == was.group { was.mode & 0o777 } else { for_another_group(was.mode) }
  file_details.set_metadata(draft, mode: mode)

  // Some disks ignore what they can't store.
  if file_details.metadata_of(draft).mode != mode { fail draft.error(:unsupported) }
}

// The group gets no more rights than everyone else.
fn for_another_group(mode: Int) -> Int { mode & (0o707 | ((mode & 0o007) << 3)) }

fn give_date(draft: io.File, was: Metadata) {
  file_details.set_metadata(draft, modified: was.modified, accessed: was.accessed)

  // A disk keeps the nearest time that it can, which may be years off.
  kept = file_details.metadata_of(draft).modified
  if (i128(kept.seconds) - i128(was.modified.seconds)).abs() > coarsest_seconds {
    fail draft.error(:unsupported)
  }
}

// This comes last, since a user who may give a file away needn't be allowed to change it afterward.
fn give_owner(draft: io.File, was: Metadata, earlier: Earlier) {
  if give_away(draft, user: was.user) { return }
  if earlier is :file(file) {
    _ = give_away(draft, user: file_details.metadata_of(file).user)
  }
}

// Returns false if the system won't allow it.
fn give_away(draft: io.File, user: Int? = none, group: Int? = none) -> Bool {
  now = file_details.metadata_of(draft)
  if (user else now.user) == now.user and (group else now.group) == now.group { return true }
  file_details.set_metadata(draft, user: user, group: group) catch io.Error(error) {
    // It's invalid for a user or a group that's unknown here, as in a container.
    if error.reason is :denied | :invalid | :unsupported { return false }
    fail error
  }

  true
}
