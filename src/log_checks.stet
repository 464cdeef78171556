// How a run notices that someone else has moved, removed, replaced or edited its log.
//
//   When                                   Check
//   `save` has just written a new log      verify_size
//   before an order is added               verify_if_stamp_moved
//   before an unfinished line is dropped   verify_every_byte
//   on quitting                            verify_every_byte
//   on `save`, if there's a log            is_intact
//
// Each `verify` fails with `changed`. So does the appender itself, if it finds that the file has
// been moved, replaced or resized as it writes.
part of ships_log

// Another run may have added to a new log before this one could lock it.
fn ShipsLog.verify_size(self) {
  if @file.size != @contents.size { fail io.error(@path, :changed) }
}

// Reading a long log at every order would slow play, so it's only read at a sitting's first order,
// or if its stamp has moved since the last one.
fn ShipsLog.verify_if_stamp_moved(self) {
  if Stamp(@path) != @stamp { @verify_every_byte() }
}

pub fn ShipsLog.verify_every_byte(self) {
  claim never uses files except [files.read]
  claim every held: List<u8> {
    if succeeds and io.holds(@file.file.name, held) { held == @contents }
  }

  named = io.stat(@path) else fail io.error(@path, :changed)
  is_unchanged = named.is_same_file(@file.file.stat())
    and named.size == @contents.size
    and @file.file.read_all() == @contents
  if not is_unchanged { fail io.error(@path, :changed) }
}

// The same check, as a yes or no. A log that can't be read can't be relied on either.
pub fn ShipsLog.is_intact(self) -> Bool {
  @verify_every_byte() catch _ { return false }
  true
}

// What the disk says of the file that has a log's name. An edit changes it, even one that puts
// `modified` back, unless it comes within a tick of the disk's clock. But so does a mere touch.
data Stamp {
  device: Int,
  inode: Int,
  size: Int,
  modified: system.FileTime,
  changed: system.FileTime,
}

fn Stamp.new(path: Path) -> Stamp {
  found = file_details.metadata(path, follow: true) else fail io.error(path, :changed)
  Stamp {
    device: found.device,
    inode: found.inode,
    size: found.size,
    modified: found.modified,
    changed: found.changed,
  }
}
