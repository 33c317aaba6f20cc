// Reads and checks the names in the files, so that each kind of slip is found and worded once.
import ./input { BadInput }
import ./spelling

// Returns the name in a cell, without the plain spaces around it. `what` is what it's the name of.
pub fn read(cell: Str, what: Str, line: Int) -> Str {
  name = cell.trim()
  if name.is_empty() { fail BadInput { line, message: "the {what} has no name" } }
  name
}

// Like `read`, but a cell that has only unusual spaces, such as no-break ones, has no name either.
pub fn read_strictly(cell: Str, what: Str, line: Int) -> Str {
  read(if cell.is_blank() { "" } else { cell }, what, line)
}

// `positions` has the history's services.
pub fn find_service(positions: Map<Text, Size>, name: Str, line: Int) -> Size {
  positions.get(name) else fail BadInput { line, message: "{name} isn't in the history" }
}

// The names that have been seen so far, by how they look.
pub type SeenNames { by_appearance: Map<Text, Text> = Map() }

pub fn SeenNames.new() -> SeenNames { SeenNames {} }

// Returns the earlier name that looks like this one or is the same, or else adds this one.
pub fn SeenNames.add(edit self, name: Str) -> Text? {
  appearance = spelling.appearance(name)
  if @by_appearance.get(appearance) is some(earlier) { return earlier }
  @by_appearance[appearance] = name
  none
}

// Adds a name, which may be repeated exactly, but is refused if it only looks like an earlier one.
// `plural` is what they're the names of.
pub fn SeenNames.add_or_refuse(edit self, name: Str, plural: Str, line: Int? = none) {
  if @add(name) is some(earlier) and earlier != name {
    both = "{spelling.spelled_out(earlier)} and {spelling.spelled_out(name)}"
    fail BadInput { line, message: "two {plural}' names look the same: {both}" }
  }
}
