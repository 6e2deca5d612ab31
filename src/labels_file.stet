// Tells whether the labels file holds the labels for a plan. Making every label takes far longer
// than an edit does, so what has once been found in the file isn't read again until it changes.
import file_details
import io
import system { FileTime }
import tasks
import ./labels
import ./plan { Plan }

pub type LabelsFile {
  // It's false if the file is missing, can't be read or isn't an ordinary file.
  pub readonly is_old: Bool = false,
  // The revision of the sheet that `is_old` is about.
  pub readonly revision: Int? = none,
  version: Version? = none,
  known: KnownStart? = none,
}

// Another program can put back the time in a Stat, but not the time of the last change.
type Version { stat: io.Stat, changed: FileTime }

// The file begins with this many of the plan's labels, which take up `size` bytes.
type KnownStart { plan: Frozen<Plan>, labels: Int = 0, size: Size = 0 }

// Two changes within one tick of the system's clock can get the same time.
const longest_tick = 20ms

pub fn LabelsFile.new() -> LabelsFile { LabelsFile {} }

// A sheet that hasn't been set up has no plan, and no labels.
pub fn LabelsFile.compare(edit self, path: Path, plan: Frozen<Plan>?, revision: Int) {
  @is_old = @differs(path, plan, revision) catch _ {
    (@version, @known) = (none, none)
    false
  }

  @revision = revision
}

fn LabelsFile.differs(edit self, path: Path, plan: Frozen<Plan>?, revision: Int) -> Bool {
  file = file_details.open_regular_file(path)
  version = Version { stat: file.stat(), changed: file_details.metadata_of(file).changed }
  if @version != version {
    (@version, @known) = (version, none)
    _ = tasks.sleep(longest_tick)  // Now any change that the reading misses makes a new version.
  } else if @revision == revision {
    return @is_old
  }

  current = plan else return version.stat.size > 0
  var start = KnownStart { plan: current }
  if @known is some(known) {
    if labels.in_common(known.plan, current) < known.labels { return true }
    start = KnownStart { ..known, plan: current }
  }

  start.extend(file)
  @known = start
  start.labels < current.tray_count() or start.size < version.stat.size
}

// Reads on for as long as the file has the plan's labels.
fn KnownStart.extend(edit self, take file: io.File) {
  var reader = file.into_reader()
  _ = reader.seek(@size)
  while @labels < @plan.tray_count() {
    expected = labels.as_written(@plan, @labels + 1)
    _ = reader.fill(expected.size)
    if not reader.buffered().starts_with(expected) { return }
    reader.skip(expected.size)
    @labels += 1
    @size += expected.size
  }
}
