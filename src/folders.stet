// Opens the folder that a file is in, for saving the file or reserving its name.
import io
import system { Disk, OpenFile }

// The handle is good for this one name, so the program's limits needn't list the folder.
pub fn open_parent(path: Path) -> OpenFile {
  match Disk.open_to_change(:path(path)) {
    :ok(folder) => folder
    :failed(reason) => fail io.error(path, reason)
  }
}
