// Which named server each service is on, today or in a plan, as --current reads and --save writes.
import csv
import ./history { History }
import ./input { BadInput }
import ./naming { SeenNames }
import ./prices { Money, ServerSize }

pub data NamedServer { name: Text, size: ServerSize }

// `placed` has each service's position in `servers`, or none if it's on no server. `pinned`
// says whether each service has to stay there, and is none if the file has no such column.
pub data Hosting { servers: List<NamedServer>, placed: List<Size?>, pinned: List<Bool>? = none }

pub fn Hosting.server_of(self, service: Int) -> read NamedServer? { @servers[try @placed[service]] }

pub fn Hosting.is_pinned(self, service: Int) -> Bool {
  @pinned is some(pinned) and pinned.get(service) == true
}

pub fn Hosting.bill(self) -> Money { @servers.sum(server => server.size.price) }

const required_columns: [Str; 3] = ["service", "server", "size"]

fn Hosting.columns(self) -> List<Str> {
  if @pinned is none { copy required_columns[..] } else { required_columns + ["pinned"] }
}

// Returns the headings that a file would lose if this hosting were saved over it. Only a file of
// hosting has any to lose.
pub fn Hosting.lost_columns(self, headings: [Text]) -> List<Text> {
  names = headings.map(heading => input.column_name(heading))
  if not required_columns.all(name => names.has(name)) { return [] }
  var unmatched = @columns(), lost = List<Text>()
  for at, name in names {
    if unmatched.find(name) is some(kept) {
      unmatched.remove(kept)
    } else if not name.is_empty() {
      lost.push(headings[at])
    }
  }

  lost
}

pub fn Hosting.csv_text(self, past: History) -> Text {
  var text = "{@columns().join(",")}\n"
  for at, service in past.services {
    server = @server_of(at) else continue
    var cells: List<Text> = [service.name, server.name, server.size.name]
    if @pinned is some(pinned) {
      cells.push(if pinned[at] { "yes" } else { "no" })
    }

    csv.add_exact_row(edit text, cells, ',', :lf)
  }

  text
}

fn read_pin(cell: Str, service: Str, line: Int) -> Bool {
  match cell.trim().lower_ascii() {
    "yes" => true
    "no" | "" => false
    else => fail BadInput {
      line,
      message: "pinned must be yes, no or empty for {service}, not \"{cell}\"",
    }
  }
}

fn reads_as_pinned(heading: Str) -> Bool {
  heading.bytes.filter(byte => byte.is_letter()).lower_ascii().contains("pinned")
}

// Other columns are ignored, so a slip in this one's heading would drop every pin. The reader has
// to be on the header's row.
fn find_pins(reader: csv.Reader) -> Size? {
  if input.find_column(reader, "pinned") is some(at) { return at }
  slips = reader.row.filter(heading => reads_as_pinned(heading))
  if slips.is_empty() { return none }
  fail BadInput {
    line: reader.line,
    message: "there's no column named pinned, so any pins under {input.quoted(slips)} would be lost",
  }
}

// The rows for one server have to agree.
fn check_size(earlier: NamedServer, server: NamedServer, line: Int) {
  if earlier.size != server.size {
    both = "{earlier.size.name} and {server.size.name}"
    fail BadInput { line, message: "{server.name} has two sizes: {both}" }
  }
}

// The servers are put in order of name, so the order of the file's rows can't change a plan.
pub fn parse(text: Str, positions: Map<Text, Size>, sizes: [ServerSize]) -> Hosting {
  var reader = csv.reader(text, ','), seen = SeenNames(), by_name = Map<Text, NamedServer>()
  var server_names: List<Text?> = List.filled(positions.size, none)
  header = input.read_header(edit reader, required_columns)
  [service_at, server_at, size_at] = header.columns
  pinned_at = find_pins(reader)
  var pinned = List.filled(positions.size, false)
  while header.next_row(edit reader) {
    line = reader.line
    name = naming.read_strictly(reader.row[service_at], "service", line)
    service = naming.find_service(positions, name, line)
    if server_names[service] is not none {
      fail BadInput { line, message: "{name} is listed twice" }
    }

    size_name = naming.read_strictly(reader.row[size_at], "size for {name}", line)
    size = sizes.first_where(size => size.name == size_name)
      else fail BadInput { line, message: "{size_name} isn't in the price list" }
    server_name = naming.read_strictly(reader.row[server_at], "server for {name}", line)
    seen.add_or_refuse(server_name, "servers", line)
    server = NamedServer { name: server_name, size }
    check_size(by_name.get_or_insert(server_name, server), server, line)
    server_names[service] = server.name
    if pinned_at is some(at) { pinned[service] = read_pin(reader.row[at], name, line) }
  }

  servers = by_name.values().sorted_by(server => server.name[..])
  placed = server_names.map(
    listed => listed.map(name => Size(servers.partition_point(server => server.name < name)))
  )
  Hosting { servers, placed, pinned: if pinned_at is none { none } else { pinned } }
}
