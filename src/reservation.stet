// Keeps other runs away from a file's name, whether or not a file has that name yet.
//
// A lock on the file wouldn't do, since a save puts a new file in its place. So each name stands
// for one byte of its folder, and a run locks that. Nothing is written, and a kill ends the lock.
import crc
import io
import system { Disk, OpenFile }
import ./heir

// It lasts until it's dropped.
pub type Reservation { folder: OpenFile }

// Another run has reserved this name.
pub data Taken { name: Text }

// Returns none if the folder can't be locked, as when this user may not read it.
pub fn reserve(path: Path) -> Reservation? {
  name = path.name() else fail io.error(path, :invalid)
  folder = heir.folder_of(path)
  lock_byte(folder, crc.crc32(0, name.bytes), path) catch io.Error(error) {
    if error.reason is :denied | :unsupported { return none }
    fail error
  }

  Reservation { folder }
}

// A folder can only have shared locks. So a run takes one, and then looks for anyone else's. If two
// see each other, they both let go and look again, so that one of them wins.
fn lock_byte(folder: OpenFile, at: u32, path: Path) {
  claim if succeeds { last Disk.lock(_, at, 1, :shared) returned :done }
  claim if succeeds {
    after Disk.lock returned _ { Disk.is_locked(_, at, 1) returned :unlocked }
  }

  while not is_locked(folder, at, path) {
    set_lock(folder, at, :shared, path)
    if not is_locked(folder, at, path) { return }
    set_lock(folder, at, :unlock, path)
  }

  fail Taken { name: path.display() }
}

fn set_lock(folder: OpenFile, at: u32, mode: system.Lock, path: Path) {
  if Disk.lock(folder, at, 1, mode) is :failed(reason) { fail io.error(path, reason) }
}

fn is_locked(folder: OpenFile, at: u32, path: Path) -> Bool {
  match Disk.is_locked(folder, at, 1) {
    :locked => true
    :unlocked => false
    :failed(reason) => fail io.error(path, reason)
  }
}
