// The file that keeps a voyage between sittings: a heading, and then one order on each line.
part log_checks

import file_details
import io
import system
import ./voyage { Voyage }

const heading = "Ship's log of the Republic of Rowboat"

// A log that this run is keeping. No other run can keep it until this is dropped.
pub type ShipsLog {
  pub readonly name: Text,  // as the player gave it
  path: Path,
  file: io.Appender,
  contents: List<u8>,  // what the file holds, unless someone else has changed it
  order_count: Size,
  stamp: Stamp? = none,  // just after this run's latest order was added
}

// Why a file can't be resumed, in a sentence that follows its name.
pub data Unusable { reason: Text }

pub data Resumed {
  log: ShipsLog,
  voyage: Voyage,
  dropped_line: Int?,  // the number of a last line that had no ending
}

// Does what `--log` asks: brings back the voyage in a log, or starts a log if the file is missing
// or empty.
pub fn resume(name: Str, path: Path) -> Resumed {
  // A file that has anything in it isn't changed until all of it has been accepted.
  claim before io.Appender.add(appender, data) { appender.size == 0 or data.is_empty() }
  claim before io.Appender.cut_to(_, _) {
    has_heading returned true and replay returned _ and ShipsLog.verify_every_byte returned _
  }

  // The player is told of a dropped line just when the file has been cut.
  claim if succeeds {
    (result.dropped_line is not none) == io.Appender.cut_to called
  }

  {
    file = lock_or_start(path)
    if not has_heading(file.file) {
      fail Unusable { reason: "It doesn't begin with the line \"{heading}\"." }
    }

    contents = file.file.read_all()
    voyage = replay(contents[..size_of_whole_lines(contents)].utf8_lossy())
    var log = ShipsLog { name, path, file, contents, order_count: voyage.orders.size }
    dropped_line = log.drop_unfinished_line()
    Resumed { log, voyage, dropped_line }
  } catch io.Error(error) {
    if error.reason == :busy { fail Unusable { reason: "Another run is keeping this log." } }
    fail Unusable { reason: "It can't be read or written: {error.reason}." }
  }
}

// Locks the file, and makes it a log of no orders if it's missing or empty.
fn lock_or_start(path: Path) -> io.Appender {
  blank = log_text([])

  // A new log appears whole, since one with half a heading would be refused from then on.
  if not io.exists(path) {
    io.save_new(path, blank, wait: 0s) catch io.Error { reason: :exists, .. } {}
  }

  var file = lock(path)
  if file.size == 0 {
    file.add(blank)
    file.sync()
  }

  file
}

// Fails with `busy` if another run is keeping the file.
fn lock(path: Path) -> io.Appender {
  var file = io.open_appender(path, wait: 0s)

  // Until its first write, an appender takes a mere touch for an edit. Adding nothing counts as
  // that write, though std doesn't document it. These tests pin that:
  // - "a log that's changed stops the next order, and one that's only touched doesn't", in
  //   log_meddling.tests
  // - touch_during_a_replay_does_no_harm, in test/log.sh
  file.add("")
  file
}

// This reads no further than it has to, since some other kind of file could be of any size.
fn has_heading(file: io.File) -> Bool {
  for line in ["{heading}\n", "{heading}\r\n"] {
    if file.read_exact(0, line.size) is some(start) and start == line.bytes { return true }
  }

  false
}

// Carries out each line after the heading, from a fresh start.
fn replay(text: Str) -> Voyage {
  var voyage = Voyage()
  for index, line in text.lines() {
    if index == 0 { continue }
    voyage.replay(line) catch objection {
      fail Unusable { reason: "It goes wrong at line {index + 1}. {objection.reason}" }
    }
  }

  voyage
}

fn size_of_whole_lines(contents: [u8]) -> Size { (contents.find_last('\n') else 0) + 1 }

// Cuts off a last line that has no ending, and returns its number.
fn ShipsLog.drop_unfinished_line(edit self) -> Int? {
  whole_size = size_of_whole_lines(@contents)
  if whole_size >= @contents.size { return none }
  @verify_every_byte()  // A replay can take seconds, and the line may have been mended meanwhile.
  @file.cut_to(whole_size)
  @contents.truncate(whole_size)
  @contents.count(byte => byte == '\n') + 1
}

// Does what `save` asks: writes the voyage so far to a new log. Fails with `exists` if the name is
// taken.
pub fn create(name: Str, orders: [Text]) -> ShipsLog {
  path = system.any_path(name)  // The player typed it, and may keep a log anywhere.
  if io.exists(path) { fail io.error(path, :exists) }

  // It appears whole, or a kill could leave a log of just the start of the voyage.
  contents = log_text(orders)
  io.save_new(path, contents, wait: 0s)
  file = lock(path)
  log = ShipsLog { name, path, file, contents: contents.into_bytes(), order_count: orders.size }
  log.verify_size()
  log
}

// Adds those of the voyage's orders that it doesn't have yet, and waits until they're on the disk.
pub fn ShipsLog.keep_up(edit self, orders: [Text]) {
  claim if succeeds and orders.size > old @order_count {
    @file.added == old @file.added + as_lines(orders[old @order_count..]).bytes
      and @contents == old @contents + as_lines(orders[old @order_count..]).bytes
      and @file.synced_size == @file.size
  }

  claim if succeeds { @order_count == orders.size }

  if orders.size == @order_count { return }
  @verify_if_stamp_moved()
  lines = as_lines(orders[@order_count..])
  @file.add(lines)
  @contents.extend(lines)
  @stamp = Stamp(@path)  // This can't wait for the sync, or an edit meanwhile would pass for ours.
  @file.sync()
  @order_count = orders.size
}

// All that a new log of these orders holds.
fn log_text(orders: [Text]) -> Text { "{heading}\n{as_lines(orders)}" }

fn as_lines(orders: [Text]) -> Text { orders.map(order => "{order}\n").join("") }
