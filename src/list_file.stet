// Reads the list that the clerk has named.
import file_details
import system
import ./form { Mistake }

pub fn read(name: Str) -> List<u8> {
  file_details.open_regular_file(system.any_path(name)).read_all() catch e {
    fail Mistake { field: :list_name, message: "Can't read the list: {e.reason}." }
  }
}
