// Tells whether another program has touched a file, such as a master or a picture to be packed.
import file_details
import io
import system { FileTime }
import unix { Metadata }
import ./names { Name }

// `changed` catches a writer that puts the modified time back.
pub data Stamp { device: Int, inode: Int, size: Int, modified: FileTime, changed: FileTime }

pub fn Stamp.new(found: Metadata) -> Stamp {
  Stamp {
    device: found.device,
    inode: found.inode,
    size: found.size,
    modified: found.modified,
    changed: found.changed,
  }
}

// Returns none if the master is missing. Take the stamp before opening the master.
pub fn of_master(top: io.Folder, name: Name) -> Stamp? {
  Stamp(try file_details.metadata_in(top, name))
}

// Other programs may not take the lock, and a rename would throw their work away.
pub fn check_untouched(top: io.Folder, name: Name, was: Stamp?) {
  if top.is_open_for_writing(name) == true { fail top.error(name, :busy) }
  if of_master(top, name) != was { fail top.error(name, :changed) }
}
