// Keeps a sheet that can't be saved in a spare file, beside its own.
import file_changes { Snapshot }
import io
import sha256
import tasks
import ./plan { Sheet }
import ./sheet_file

// Remembers what this run last wrote, so that it never replaces or removes anything else.
pub type Spare { own: OwnFile? = none }

// The digest shows a change that the times miss, and the Stat shows that a file with the same bytes
// is someone else's.
type OwnFile { number: Int, digest: [u8; 32], stat: io.Stat? }

pub fn Spare.new() -> Spare { Spare {} }

fn ending(number: Int) -> Text {
  if number == 1 { "unsaved" } else { "unsaved-{number}" }
}

fn spare_path(sheet_path: Path, number: Int) -> Path { "{sheet_path}.{ending(number)}" }

// The path as the clerk would write it, since the Path itself displays with a "./" in it.
fn spare_name(sheet_path: Path, number: Int) -> Text { "{sheet_path.display()}.{ending(number)}" }

// A quick look, which misses a change that keeps the file's size and time.
pub fn Spare.looks_intact(self, sheet_path: Path) -> Bool {
  own = @own else return false
  (io.stat_no_follow(spare_path(sheet_path, own.number)) == own.stat) catch _ { false }
}

// Returns this run's spare and what it holds, unless it has gone or been changed.
fn Spare.find(self, sheet_path: Path) -> (Int, Snapshot)? {
  own = try @own
  path = spare_path(sheet_path, own.number)
  if io.stat_no_follow(path) != own.stat { return none }
  found = file_changes.snapshot(path)
  if sha256.sha256(try found.bytes) == own.digest { (own.number, found) } else { none }
}

// Returns false if there's none, or if it has gone, has been changed or can't be read.
pub fn Spare.is_intact(self, sheet_path: Path) -> Bool {
  (@find(sheet_path) catch _ { none }) is not none
}

// Returns true if `path` leads to the spare that this run last wrote.
pub fn Spare.is_at(self, path: Path, sheet_path: Path) -> Bool {
  @own is some(own) and io.is_same_file(path, spare_path(sheet_path, own.number))
}

// Saves the sheet over this run's spare, or else under the first free name, and returns the name.
pub fn Spare.save(edit self, sheet_path: Path, sheet: Sheet) -> Text {
  bytes = sheet_file.encode(sheet).into_bytes()
  if @find(sheet_path) is some((own, found)) and @write(sheet_path, own, bytes, over: found) {
    return spare_name(sheet_path, own)
  }

  var number = 1
  while io.exists(spare_path(sheet_path, number)) or not @write(sheet_path, number, bytes) {
    number += 1
  }

  spare_name(sheet_path, number)
}

// Returns false if another program got there first. If it's still writing, it may have stalled, and
// another name will do as well, so this doesn't wait.
fn Spare.write(
  edit self,
  sheet_path: Path,
  number: Int,
  bytes: [u8],
  over: Snapshot? = none,
) -> Bool {
  path = spare_path(sheet_path, number)
  {
    if over is some(found) {
      io.update(path, wait: 0s, there => {
        if there != found.bytes { fail io.error(path, :changed) }
        copy bytes
      })
    } else {
      io.save_new(path, bytes, wait: 0s)
    }
  } catch e {
    if e.reason is :changed | :exists | :busy { return false }

    // It may still have reached the disk. Unless it's known as ours, each try would leave another.
    if file_changes.snapshot(path).bytes == bytes { @remember(path, number, bytes) }
    fail e
  }

  @remember(path, number, bytes)
  true
}

fn Spare.remember(edit self, path: Path, number: Int, bytes: [u8]) {
  @own = OwnFile { number, digest: sha256.sha256(bytes), stat: io.stat_no_follow(path) }
}

pub fn Spare.remove(edit self, sheet_path: Path) {
  // If the sheet's own name has been linked to the spare, that's the only copy.
  if @find(sheet_path) is some((number, found)) and not @is_at(sheet_path, sheet_path) {
    path = spare_path(sheet_path, number)
    tasks.limit_waits(sheet_file.longest_wait, () => found.remove_if_unchanged(path)) catch e {
      // If another run is saving over it, it's left to that run.
      if e.reason is not :busy { fail e }
    }
  }

  @own = none
}
