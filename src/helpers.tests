import ./site { Site, Spot }
import ./site_file

// Makes a site from floors whose rows are separated by spaces. Each capital letter is a room, and
// the walls are concrete (#, 30 dB), brick (=, 6 dB) and a drop that only stops the robot (_).
pub fn site_of(settings: Str, floors: [Str]) -> Site {
  var text = "{settings.replace(", ", "\n")}\nmaterial # 30\nmaterial = 6\nmaterial _ 0\n"
  for letter in floors.join("").bytes.filter(byte => byte is 'A'..='Z').sorted() {
    text.add("room {Char(letter)} Room {Char(letter)}\n")
  }

  for floor in floors { text.add("floor\n{floor.replace(" ", "\n")}\nend\n") }
  site_file.parse(text) catch e { panic("the test's site is wrong: {e.message}") }
}

// Counts from 1, as a user does.
pub fn at(floor: Int, row: Int, column: Int) -> Spot {
  Spot { floor: floor - 1, row: row - 1, column: column - 1 }
}
