import sim
import ./units

fn padded(text: Str) -> List<u8> { copy (text + "web-1,2026-03-02").bytes }

fn plain_cell(text: [u8]) -> i32? {
  if text.is_empty() { return empty_cell }
  i32(try units.parse_amount(text, :up)) + reading_base
}

fn plain_read(text: [u8]) -> ([i32; 2], Int)? {
  (line, some(_)) = text.cut('\n') else return none
  (cpu, some(memory)) = (line.strip_suffix("\r") else line).cut(',') else return none
  ([try plain_cell(cpu), try plain_cell(memory)], line.size + 1)
}

fn any_number() -> Text {
  if Sim.below(8) == 0 { return "" }
  whole = "{Sim.below(100_000)}".first_bytes(1 + Sim.below(5))
  if Sim.below(4) == 0 {
    whole
  } else {
    "{whole}.{Sim.below(1000).zero_pad(3).first_bytes(1 + Sim.below(3))}"
  }
}

test "numbers that fit are read once their shape is known, in either order" (swapped: Bool) {
  line = "{any_number()},{any_number()}{sim.one_of(["\n", "\r\n"])}"
  text = padded(line)
  var shapes = Shapes.new(is_memory_first: swapped)
  expect shapes.read(text, 0) is none
  shapes.learn(text, 0)
  ([first, second], size) = try plain_read(text)
  cells = if swapped { [second, first] } else { [first, second] }
  expect shapes.read(text, 0) == if line.size <= width { (cells, size) } else { none }
}

test "whatever one byte becomes, a line is read as the plain version reads it, or not at all" {
  line = each("12.345,6.7\r\n", "99999.999,99999\n", ",1\n", ",\n")
  var shapes = Shapes.new(is_memory_first: false)
  shapes.learn(padded(line), 0)
  for at in 0..width {
    for byte in 0..256 {
      var text = padded(line)
      text[at] = u8(byte)
      if shapes.read(text, 0) is some(found) { expect plain_read(text) == found }
    }
  }
}

test "a shape isn't learned from numbers that are wrong, or need rounding or a range check" {
  text = padded(each("1.,2\n", ".5,2\n", "1,2,3\n", "1.0001,2\n", "100000,2\n", " 1,2\n", "\n"))
  var shapes = Shapes.new(is_memory_first: false)
  shapes.learn(text, 0)
  expect shapes.read(text, 0) is none
}

// There are more shapes than places to keep them, so later ones take the places of earlier ones.
test "every shape is read as the plain version reads it, whichever others are known" {
  var numbers: List<Text> = [""]
  for whole in ["0", "98", "107", "6543", "99999"] {
    for fraction in ["", ".0", ".19", ".987"] { numbers.push("{whole}{fraction}") }
  }

  var shapes = Shapes.new(is_memory_first: false)
  for ending in ["\n", "\r\n", "\n"] {
    for line in numbers.flat_map(cpu => numbers.map(memory => "{cpu},{memory}{ending}")) {
      text = padded(line)
      shapes.learn(text, 0)
      expect shapes.read(text, 0) == if line.size <= width { plain_read(text) } else { none }
    }
  }
}
