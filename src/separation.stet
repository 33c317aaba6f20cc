// Reads which services must stay apart.
import csv
import ./input { BadInput }
import ./naming

// Each row lists services of which no two may share a server. Returns their positions.
//
// A rule that looks mistyped is refused, since ignoring it could let two services share.
pub fn parse(text: Str, positions: Map<Text, Size>) -> List<List<Size>> {
  var reader = csv.reader(text, ','), rules = List<List<Size>>()
  while input.next_row(edit reader) {
    line = reader.line
    var services = List<Size>()
    for cell in reader.row {
      name = cell.trim()
      if name.is_empty() { continue }  // A spreadsheet pads its shorter rows.
      service = naming.find_service(positions, name, line)
      if services.has(service) { fail BadInput { line, message: "{name} is named twice" } }
      services.push(service)
    }

    if services.size == 1 {
      fail BadInput { line, message: "a rule needs at least two services" }
    }

    if not services.is_empty() { rules.push(services) }
  }

  rules
}
