// Reads the two numbers that end a line with a few vector instructions, if they have the same
// shape as an earlier line's, such as 00.000,0.000.
import masks
import ./shelves { empty_cell, reading_base }

// The most bytes that the numbers, their comma and the line's ending can take.
pub const width = 16

const whole_digits = 5
const places = 3
const tens: [i8; 16] = [10, 1, 10, 1, 10, 1, 10, 1, 10, 1, 10, 1, 10, 1, 10, 1]
const no_digit = 0x80

type Base = i32 where empty_cell <= it <= reading_base

// Text has a shape if no byte is further above `lowest` than `ranges` allows. `order` then says
// where to find eight digits of thousandths for the processor, and eight for the memory.
data Shape {
  lowest: [u8; width] = [0; width],
  ranges: [u8; width] = [255; width],
  order: [u8; width] = [no_digit; width],
  bases: [Base; 4] = [empty_cell; 4],
}

spec fn Shape.wants_digit(self, at: masks.Lane16) -> Bool {
  @lowest[at] == '0' and @ranges[at] == 9
}

spec fn Shape.has_first_comma(self, comma: masks.Lane16) -> Bool {
  @lowest[comma] == ',' and @ranges[comma] == 0 and every at in 0..comma {
    @wants_digit(at) or (@lowest[at] != ',' and @ranges[at] == 0)
  }
}

spec fn Shape.gives_empty(self, is_memory: Bool) -> Bool {
  @bases[Int(is_memory)] == empty_cell
    and every at in 0..8 { @order[8 * Int(is_memory) + at] == no_digit }
}

// A cell only gives a reading if it has to start with a digit.
spec fn Shape.keeps_gaps(self, is_memory_first: Bool) -> Bool {
  (@gives_empty(is_memory_first) or @wants_digit(0))
    and (@gives_empty(not is_memory_first)
      or any comma in 0..width - 1 { @has_first_comma(comma) and @wants_digit(comma + 1) })
}

// Returns none unless the text is two plain numbers that need no rounding, and a line's ending.
fn Shape.of(text: [u8], is_memory_first: Bool) -> Shape? {
  claim if result is some(shape) { shape.keeps_gaps(is_memory_first) }

  (line, some(_)) = text.cut('\n') else return none
  (first, some(second)) = (line.strip_suffix("\r") else line).cut(',') else return none
  var shape = Shape {}
  try shape.place(first, from: 0, resource: Int(is_memory_first))
  try shape.place(second, from: first.size + 1, resource: Int(not is_memory_first))
  for at, byte in text[..line.size + 1] {
    (shape.lowest[at], shape.ranges[at]) = if byte.is_digit() { ('0', 9) } else { (byte, 0) }
  }

  prove first.size < width - 1 and shape.has_first_comma(first.size)
  shape
}

fn Shape.place(edit self, number: [u8], from: Int, resource: Int) -> ()? {
  if number.is_empty() { return () }
  (whole, fraction) = number.cut('.')
  if not is_digits(whole, whole_digits) { return none }
  point = 8 * resource + whole_digits
  for at in 0..whole.size { @order[point - whole.size + at] = u8(from + at) }
  if fraction is some(digits) {
    if not is_digits(digits, places) { return none }
    for at in 0..digits.size { @order[point + at] = u8(from + whole.size + 1 + at) }
  }

  @bases[resource] = reading_base
  ()
}

fn is_digits(text: [u8], most: Int) -> Bool {
  1 <= text.size <= most and text.all(byte => byte.is_digit())
}

// `by_marks` has a position in `known` for each pattern of punctuation, or 0 if it has none.
pub type Shapes {
  by_marks: [u8; 1 << width],
  known: [Shape; 256],
  newest: u8,
  pub readonly is_memory_first: Bool,
}
  claim every shape in @known { shape.keeps_gaps(@is_memory_first) }

pub fn Shapes.new(is_memory_first: Bool) -> Box<Shapes> {
  Box.of(Shapes { by_marks: [0; 1 << width], known: [Shape {}; 256], newest: 0, is_memory_first })
}

// A bit for each byte of punctuation, up to the line's end. A comma counts twice, to tell it from
// a point. This only picks a shape to try, so it needn't be exact.
inline fn marks_of(text: [u8; width], line_ends: u32) -> u16 {
  marks = u32(masks.bitmask_x16(at => i8.wrap(text[at]) < 48))
  commas = u32(masks.bitmask_x16(at => text[at] == ','))
  u16.wrap((marks + commas) & (line_ends ^ (line_ends -% 1)))
}

inline fn line_ends_of(text: [u8; width]) -> u32 { masks.bitmask_x16(at => text[at] == '\n') }

inline fn window(text: [u8], from: Int) -> [u8; width] {
  bytes = text[from..from + width]
  var row = [u8(0); width]
  for at in 0..width { row[at] = bytes[at] }
  row
}

pub simd fn Shapes.learn(edit self, text: [u8], from: Int) {
  if @read(text, from) is not none { return }
  row = window(text, from)
  shape = Shape.of(row, @is_memory_first) else return
  @newest = @newest % 255 + 1
  @known[@newest] = shape
  @by_marks[marks_of(row, line_ends_of(row))] = @newest
}

// Returns a tile's cells for the processor and the memory, and how many bytes they took.
pub inline fn Shapes.read(self, text: [u8], from: Int) -> ([i32; 2], Int)? {
  // An empty cell is never taken for a reading.
  claim if result is some((cells, _)) {
    row = text[from..from + width]
    (cells[Int(@is_memory_first)] == empty_cell or row[0].is_digit())
      and (cells[Int(not @is_memory_first)] == empty_cell
        or (row.get(row.find_or_end(',') + 1) is some(byte) and byte.is_digit()))
  }

  row = window(text, from)
  line_ends = line_ends_of(row)
  position = @by_marks[marks_of(row, line_ends)]
  if position == 0 { return none }
  shape = @known[position]
  var digits = [u8(0); width], placed = [u8(0); width]
  for at in 0..width { digits[at] = row[at] -% shape.lowest[at] }
  if masks.bitmask_x16(at => digits[at] <= shape.ranges[at]) != 0xffff { return none }
  prove every at in 0..width {
    row[at] == text[from + at] and row[at] -% shape.lowest[at] <= shape.ranges[at]
  }

  prove every at in 0..width {
    if shape.wants_digit(at) { row[at].is_digit() }
  }

  prove every comma in 0..width {
    if shape.has_first_comma(comma) { text[from..from + width].find_or_end(',') == comma }
  }

  for at in 0..width {
    placed[at] = if shape.order[at] >= no_digit { 0 } else { digits[Int(shape.order[at] & 15)] }
  }

  // Each byte is a digit, so the clamps change nothing. They're part of the instructions that
  // multiply and add neighbors, and that pack the results.
  var pairs = [i16(0); 8], quads = [i32(0); 4], cells = [i32(0); 2]
  for at in 0..8 {
    pair = i32(placed[2 * at]) * i32(tens[2 * at]) + i32(placed[2 * at + 1]) * i32(tens[2 * at + 1])
    pairs[at] = i16(pair.clamp(-32_768, 32_767))
  }

  for at in 0..4 {
    quads[at] = i32(pairs[2 * at]) * 100 + i32(pairs[2 * at + 1])
  }

  var packed = [i16(0); 8], wholes = [i32(0); 4]
  for at in 0..8 { packed[at] = i16(quads[at % 4].clamp(-32_768, 32_767)) }
  for at in 0..4 {
    wholes[at] = i32(packed[2 * at]) * 10_000 + i32(packed[2 * at + 1])
  }

  for at in 0..2 { cells[at] = wholes[at] + shape.bases[at] }
  (cells, line_ends.trailing_zeros() + 1)
}
