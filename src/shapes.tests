import sim
import ./units

fn padded(text: Str) -> List<u8> { copy (text + "web-1,2026-03-02").bytes }

fn plain_cell(text: [u8]) -> i32? {
  if text.is_empty() { return empty_cell }
  i32(try units.parse_amount(text, :up)) + reading_base
}

fn plain_read(text: [u8]) -> ([i32; 2], Int)? {
  (line, some(_)) = text.cut('\n') else return none
  (cpu, some(memory)) = (line.strip_suffix("\r") else line).cut(',') else return none
  ([try plain_cell(cpu), try plain_cell(memory)], line.size + 1)
}

fn any_number() -> Text {
  if Sim.below(8) == 0 { return "" }
  whole = "{Sim.below(100_000)}".first_bytes(1 + Sim.below(5))
  if Sim.below(4) == 0 {
    whole
  } else {
    "{whole}.{Sim.below(1000).zero_pad(3).first_bytes(1 + Sim.below(3))}"
  }
}

test "numbers that fit are read once their shape is known, in either order" (swapped: Bool) {
  line = "{any_number()},{any_number()}{sim.one_of(["\n", "\r\n"])}"
  text = padded(line)
  var shapes = Shapes.new()
  expect shapes.read(text, 0) is none
  shapes.learn(text, 0, is_memory_first: swapped)
  ([first, second], size) = try plain_read(text)
  cells = if swapped { [second, first] } else { [first, second] }
  expect shapes.read(text, 0) == if line.size <= width { (cells, size) } else { none }
}

test "whatever one byte becomes, a line is read as the plain version reads it, or not at all" {
  line = each("12.345,6.7\r\n", "99999.999,99999\n", ",1\n", ",\n")
  var shapes = Shapes.new()
  shapes.learn(padded(line), 0, is_memory_first: false)
  for at in 0..width {
    for byte in 0..256 {
      var text = padded(line)
      text[at] = u8(byte)
      if shapes.read(text, 0) is some(found) { expect plain_read(text) == found }
    }
  }
}

test "a shape isn't learned from numbers that are wrong, or need rounding or a range check" {
  text = padded(each("1.,2\n", ".5,2\n", "1,2,3\n", "1.0001,2\n", "100000,2\n", " 1,2\n", "\n"))
  var shapes = Shapes.new()
  shapes.learn(text, 0, is_memory_first: false)
  expect shapes.read(text, 0) is none
}
