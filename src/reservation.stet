// Keeps other runs away from a file's name, whether or not a file has that name yet.
//
// A lock on the file wouldn't do, since a save puts a new file in its place. So each name stands
// for one byte of its folder, and a run locks that. Nothing is written, and a kill ends the lock.
// Two names can stand for the same byte.
import crc
import file_details
import io
import system { Disk, OpenFile }
import ./folders

pub type Reservation =
  | locked(Lock)  // It lasts until it's dropped.
  | unlockable    // The folder can't be locked, as when this user may not read it.

pub type Lock { folder: OpenFile, at: u32 }

// Another run has reserved this name.
pub data Taken { name: Text }

// Another program has locked this name's whole folder, which hides any run's lock.
pub data FolderLocked { name: Text }

// No name stands for this byte.
const unused_byte = 1 << 32

// `other` is the reservation that the run already has.
pub fn reserve(path: Path, other: read Reservation? = none) -> Reservation {
  name = path.name() else fail io.error(path, :invalid)
  (folder, at) = (folders.open_parent(path), crc.crc32(0, name.bytes))
  {
    if other is some(:locked(own)) and own.is_on(folder, at) {
      // The run has already won this byte, and would take its own lock for another's.
      set_lock(folder, at, :shared, path)
    } else {
      lock_byte(folder, at, path)
    }
  } catch io.Error(error) {
    if error.reason is :denied | :unsupported { return :unlockable }
    fail error
  }

  :locked(Lock { folder, at })
}

fn Lock.is_on(self, folder: OpenFile, at: u32) -> Bool {
  @at == at and file_details.metadata_of(@folder).is_same_file(file_details.metadata_of(folder))
}

// A folder can only have shared locks. So a run takes one, and then looks for anyone else's. If two
// see each other, they both let go and look again, so that one of them wins.
fn lock_byte(folder: OpenFile, at: u32, path: Path) {
  claim if succeeds { last Disk.lock(_, at, 1, :shared) returned :done }
  claim if succeeds {
    after Disk.lock returned _ { Disk.is_locked(_, at, 1) returned :unlocked }
  }

  while not is_locked(folder, at, path) {
    set_lock(folder, at, :shared, path)
    if not is_locked(folder, at, path) { return }
    set_lock(folder, at, :unlock, path)
  }

  if is_locked(folder, unused_byte, path) { fail FolderLocked { name: path.display() } }
  fail Taken { name: path.display() }
}

fn set_lock(folder: OpenFile, at: u32, mode: system.Lock, path: Path) {
  if Disk.lock(folder, at, 1, mode) is :failed(reason) { fail io.error(path, reason) }
}

fn is_locked(folder: OpenFile, at: Size, path: Path) -> Bool {
  match Disk.is_locked(folder, at, 1) {
    :locked => true
    :unlocked => false
    :failed(reason) => fail io.error(path, reason)
  }
}
