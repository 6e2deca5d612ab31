import file_details
import sim
import system { FakeDisk }
import ./samples { sheet_of }

with Fs, Disk, FileInfo, FileControl = FakeDisk.new()

fn sheet(count: Int) -> Sheet { sheet_of([(43215, count)]) }

fn holds(path: Path, count: Int) -> Bool { sheet_file.open(path).1 == sheet(count) }

test "a folder, a pipe or a link to nothing takes up a name" {
  run_as_written()
  io.make_folders("s.unsaved")
  file_details.make_pipe("s.unsaved-2", 0o600)
  file_details.make_symlink("nothing", "s.unsaved-3")
  var spare = Spare.new()
  expect spare.save("s", sheet(1)) == "s.unsaved-4" and holds("s.unsaved-4", 1)
  spare.remove("s")
  expect io.list_names(".") == ["s.unsaved", "s.unsaved-2", "s.unsaved-3"]
}

test "a spare that has been changed is neither replaced nor removed" {
  run_as_written()
  var spare = Spare.new()
  _ = spare.save("s", sheet(1))
  count = each(1, 2)
  theirs = sheet_file.encode(sheet(count))
  if count == 1 {
    io.save("s.unsaved", theirs)  // It's another file with the same bytes.
  } else {
    before = file_details.metadata("s.unsaved", follow: true) else panic("it was saved")
    io.open_to_write("s.unsaved").write_at(0, theirs)
    file_details.set_times("s.unsaved", before.modified, before.accessed)
  }

  expect not spare.is_intact("s")
  if each(true, false) { expect spare.save("s", sheet(3)) == "s.unsaved-2" }
  spare.remove("s")
  expect io.list_names(".") == ["s.unsaved"] and holds("s.unsaved", count)
}

test "a spare that the sheet's name leads to isn't removed" {
  run_as_written()
  var spare = Spare.new()
  _ = spare.save("s", sheet(1))
  file_details.make_symlink("s.unsaved", "s")
  spare.remove("s")
  expect holds("s", 1)
}

test "whatever fails, a spare that was named holds the sheet, and another's is untouched" {
  Fs.files["s.unsaved"] = copy "theirs".bytes
  var spare = Spare.new(), named: (Text, Int)? = none
  simulate(
    () => for count in 1..=3 {
      named = (spare.save("s", sheet(count)), count) catch _ { none }
    }
  )

  Disk.restart(Sim.below(9))
  expect Fs.files["s.unsaved"] == "theirs"
  if named is some((name, count)) { expect holds("./{name}", count) }
}

test "a write that fails partway leaves no second spare" {
  run_as_written()
  var spare = Spare.new()
  Fs.failing_changes = [each(0..16)]
  for count in 1..=2 {
    _ = spare.save("s", sheet(count)) catch _ { "" }
  }

  Fs.failing_changes = []
  expect spare.save("s", sheet(3)) == "s.unsaved" and holds("s.unsaved", 3)
}
