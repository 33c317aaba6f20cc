// Reads a large history on all cores, a block at a time, so that its text is never held whole.
//
// It returns just what history.parse does, or else gives up. So whatever is wrong with a file, it's
// history.parse that says so.
import cores
import csv
import io
import ./history { Readings }
import ./input { Header }
import ./scanner { Register, Scanner, Span, Unusual }
import ./shelves { Shelves }

pub type Source = file(read io.File) | bytes([u8])

// Fails if the file has become shorter.
fn Source.read(self, at: Int, edit into: [u8]) {
  match self {
    :file(file) => {
      count = file.read_at(at, edit into) catch _ { fail Unusual {} }
      if count < into.size { fail Unusual {} }
    }
    :bytes(bytes) => into.copy_from(bytes[at..at + into.size])
  }
}

// The lines that start from one offset up to another.
data Piece { from: Size, to: Size }

// What one pass over some pieces found.
data Tally { seen: Span = Span {}, row_count: Int = 0 }

port Pass {
  next_piece() -> Piece?
  add(tally: Tally)
  give_up()
}

locked type Progress {
  pieces: Deque<Piece>,
  most_services: Int,
  numbers: Map<Text, u32> = Map(),
  tally: Tally = Tally {},
}

Progress is Pass {
  fn next_piece(edit self) -> Piece? { @pieces.pop_front() }
  fn give_up(edit self) { @pieces.clear() }

  fn add(edit self, tally: Tally) {
    @tally.seen = @tally.seen.joined(tally.seen)
    @tally.row_count += tally.row_count
  }
}

Progress is Register {
  fn number_of(edit self, name: Str) -> u32? {
    number = @numbers.get_or_insert(name, u32(@numbers.size))
    if number < @most_services { number } else { none }
  }
}

fn Progress.outcome(self) -> (Tally, List<Text>) { (@tally, @numbers.keys()) }

// A history's rows start at `start`, after its header, and go on to `size`.
data Job { source: Source, size: Size, header: Header<4>, start: Size, block_bytes: Size }

fn Job.new(source: Source, size: Size, block_bytes: Size) -> Job {
  var head = List.filled(min(size, 1 << 16), u8(0))
  source.read(0, edit head)
  start = (head.find('\n') else fail Unusual {}) + 1
  var reader = csv.reader(head[..start].utf8() else fail Unusual {}, ',')
  header = history.read_header(edit reader) catch _ { fail Unusual {} }
  Job { source, size, header, start, block_bytes }
}

// Fills the buffer from `at` with at least one whole line, and returns where its last one ends.
fn Job.read_block(self, at: Int, edit buffer: List<u8>) -> Size {
  var wanted = @block_bytes
  loop {
    count = min(wanted, @size - at)
    buffer.grow_to(count + 1 + scanner.slack_bytes, 0)
    @source.read(at, edit buffer[..count])
    if buffer[..count].find_last('\n') is some(last) { return last + 1 }
    if at + count == @size {
      // The last line needn't be ended, but then it can't end in a carriage return.
      if buffer[..count].ends_with("\r") { fail Unusual {} }
      buffer[count] = '\n'
      return count + 1
    }

    wanted *= 2
  }
}

fn Job.read_piece(self, piece: Piece, edit scanner: Scanner, edit buffer: List<u8>) {
  // The line that has the byte before the piece belongs to an earlier one.
  var at = piece.from - 1
  while at < piece.to {
    var end = @read_block(at, edit buffer)
    last_byte = piece.to - 1 - at
    if last_byte < end { end = last_byte + buffer[last_byte..].find_or_end('\n') + 1 }
    skipped = if at < piece.from { buffer.find_or_end('\n') + 1 } else { 0 }
    scanner.read_lines(buffer[skipped..], end - skipped)
    at += end
  }
}

fn Job.work(self, expected: Span) {
  var scanner = Scanner(@header, expected), buffer = List<u8>()
  while Pass.next_piece() is some(piece) { @read_piece(piece, edit scanner, edit buffer) }
  scanner.finish()
  Pass.add(Tally { seen: scanner.seen, row_count: scanner.row_count })
}

// Returns what the pieces have, with the readings if all their rows were in the expected span.
fn Job.pass(self, pieces: [Piece], expected: Span) -> (Span, Readings?) {
  // A mistyped year could ask for gigabytes, so a history that's mostly gaps isn't read this way.
  most_services = @size / max(expected.hours(), 1) - 16
  if most_services < 1 { fail Unusual {} }
  var progress = Progress { pieces: Deque.of(pieces), most_services }
  var stores = shelves.new(expected.hours())
  with Pass, Register = edit progress, Shelves = edit stores {
    cores.each(min(cores.count(), 256), _ => @work(expected) catch e {
      Pass.give_up()
      fail e
    })
  }

  (tally, names) = progress.outcome()
  if tally.seen != expected or tally.row_count == 0 { return (tally.seen, none) }
  with_rows = shelves.hours_with_rows(stores, expected.hours())
  if history.find_long_silence(with_rows) is not none { fail Unusual {} }
  (readings, row_count) = shelves.gather(edit stores, names, expected.first, expected.hours())
  is_repeated = row_count != tally.row_count
  if is_repeated or history.is_too_sparse(row_count, names.size, expected.hours()) {
    fail Unusual {}
  }

  (tally.seen, readings)
}

// The pieces shrink toward the end, so that the cores finish together.
fn Job.all_pieces(self) -> List<Piece> {
  var pieces = List<Piece>(), from = @start
  while from < @size {
    to = min(from + max((@size - from) / (2 * cores.count()), 4 * @block_bytes), @size)
    pieces.push(Piece { from, to })
    from = to
  }

  pieces
}

fn Job.end_pieces(self) -> List<Piece> {
  starts = [@start, @start + @block_bytes, @size - 2 * @block_bytes, @size - @block_bytes]
  starts
    .filter(from => @start <= from < @size)
    .map(from => Piece { from, to: min(from + @block_bytes, @size) })
}

// The rows at the file's two ends nearly always span the whole history. If they don't, the first
// full pass finds out what does, and a second keeps the readings.
pub fn read(source: Source, size: Size, block_bytes: Size = 1 << 18) -> Readings? {
  {
    job = Job(source, size, block_bytes)
    (guess, _) = job.pass(job.end_pieces(), Span {})
    (span, readings) = job.pass(job.all_pieces(), guess)
    readings else job.pass(job.all_pieces(), span).1
  } catch Unusual {} {
    none
  }
}
