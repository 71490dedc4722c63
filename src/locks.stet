// Makes the commands on one folder wait for each other.
import file_details
import io

// This file is never replaced or removed, or two commands could lock different files.
const lock_name = "runs.lock"

// The file's lock is the one that reaches other machines. The folder's is all that an older sweep
// takes. They're always taken in this order, and last until the value is dropped.
pub type Lock { folder: io.Lock?, file: io.File? }

pub fn to_update(folder: io.Folder) -> Lock {
  claim before io.Folder.open_to_write(_, name, _, _, _) { name == lock_name }
  claim never uses files except [
    files.read,
    io.Folder.lock,
    io.Folder.open_to_write,
    io.File.lock,
    file_details.set_metadata,
  ]

  folder_lock = lock_folder(folder, is_shared: false)
  file = folder.open_to_write(lock_name, durable: false)
  share(file)
  file.lock()
  Lock { folder: folder_lock, file }
}

// This creates nothing, so it can't keep others out of a folder that has no lock file yet.
pub fn to_read(folder: io.Folder) -> Lock {
  folder_lock = lock_folder(folder, is_shared: true)
  file = folder.open(lock_name) catch io.Error { reason: :missing, .. } {
    return Lock { folder: folder_lock, file: none }
  }

  file.lock(shared: true)
  Lock { folder: folder_lock, file }
}

// Whether an update may have begun despite this lock. Each makes the file before it changes
// anything.
pub fn Lock.was_bypassed(self, folder: io.Folder) -> Bool {
  @file is none and folder.exists(lock_name)
}

fn lock_folder(folder: io.Folder, is_shared: Bool) -> io.Lock? {
  folder.lock(shared: is_shared) catch io.Error { reason: :unsupported, .. } { return none }
}

// Locking the file takes permission to write it, so its maker's umask mustn't shut out the folder's
// other users. That's tried each time, in case the command that made it was killed just then.
fn share(file: io.File) {
  everyone = 0o666
  found = file_details.metadata_of(file)

  // One with contents isn't ours to open up.
  if found.mode == everyone or found.size > 0 { return }

  // Only its owner can change the mode, and some disks have none.
  file_details.set_metadata(file, mode: everyone) catch io.Error {
    reason: :denied | :unsupported,
    ..,
  } {}
}
