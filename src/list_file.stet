// Reads the list that the clerk has named.
import file_details
import io
import system
import ./form { Mistake }

// The Stat tells this file from any other, whatever names it has.
pub fn read(name: Str) -> (List<u8>, io.Stat) {
  claim never uses files except [files.read]

  {
    file = file_details.open_regular_file(system.any_path(name))
    (file.read_all(), file.stat())
  } catch e {
    fail Mistake { field: :list_name, message: "Can't read the list: {e.reason}." }
  }
}
