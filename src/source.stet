// The bytes of an input file, whether it's the stock file or the suppliers file. Several cores can
// read them a piece at a time.
import io
import system

// A pipe can only be read once and in order, so it's held in memory.
pub type Source = file(read io.File, Size) | bytes(List<u8>)

pub data Span { start: Size, end: Size }

// A buffer has at least this many bytes after its last line, so that readers can take whole blocks.
pub const padding = 128

// A small file gains nothing from being read in pieces, and the size of a special one means little.
const min_file_bytes = 64 * 1024

// How far to read ahead for the end of a line.
const overhang = 1024

// Passes the file to `work`, or standard input if there's no path. It fails if the file changes
// meanwhile, since `work` may then have seen only a part of it, or parts of two versions.
pub fn with_file<T: Owned, E>(path: Path?, work: fn(Source) -> T fails E | io.Error) -> T {
  file = match path {
    some(name) => io.open(name)
    none => io.open_stdin() else return with_input_stream(work)
  }

  stat = file.stat()
  if stat.kind is not :file { return work(:bytes(file.reader().read_all())) }
  source: Source = if stat.size >= min_file_bytes {
    :file(file, stat.size)
  } else {
    :bytes(file.read_all())
  }

  then_check(() => work(source), () => check_unchanged(file.name, stat, file.stat()))
}

// Standard input comes as a stream if it was partly read, or is open for writing too. It may still
// be a file, which only /dev/stdin can tell.
fn with_input_stream<T: Owned, E>(work: fn(Source) -> T fails E | io.Error) -> T {
  // The size and time have to be noted before the reading, or a change during it would be missed.
  found = io.stat("/dev/stdin")
  source = Source.bytes(io.stdin().read_all())
  stat = found else return work(source)
  if stat.kind is not :file { return work(source) }
  then_check(
    () => work(source),
    () => check_unchanged("standard input", stat, io.stat("/dev/stdin")),
  )
}

// The check comes even if the work fails, since a half-written line isn't a mistake in the file.
fn then_check<T: Owned, E>(work: fn() -> T fails E | io.Error, check: fn() fails io.Error) -> T {
  answer = work() catch e {
    check()
    fail e
  }

  check()
  answer
}

fn check_unchanged(name: Str, before: system.Stat, now: system.Stat?) {
  if now?.size != before.size or now?.modified != before.modified {
    fail io.Error { path: name, reason: :changed }
  }
}

pub fn Source.size(self) -> Size {
  match self {
    :file(_, size) => size
    :bytes(bytes) => bytes.size
  }
}

// Reads the lines that start within `span`, and returns where they are in the buffer. Each ends
// with LF, even the file's last. The buffer begins a byte before the span, unless that starts at 0.
pub fn Source.read_lines(self, span: Span, edit buffer: List<u8>) -> Span {
  require span.start < span.end

  from = max(span.start - 1, 0)
  last = span.end - 1 - from
  var filled = @fill(from, 0, last + overhang, edit buffer)
  start = if span.start == 0 { 0 } else { buffer[..filled].find_or_end('\n') + 1 }
  if start > last or start >= filled { return Span { start: 0, end: 0 } }

  var newline = min(last, filled - 1)
  loop {
    newline += buffer[newline..filled].find_or_end('\n')
    if newline < filled or from + filled == @size() { break }
    filled = @fill(from, filled, 2 * filled, edit buffer)
  }

  buffer[newline] = '\n'
  Span { start, end: newline + 1 }
}

// Returns the number of the line that starts at this offset.
pub fn Source.line_number(self, line_start: Size) -> Int {
  var buffer = List<u8>(), number = 1
  for from in 0..line_start by min_file_bytes {
    filled = @fill(from, 0, min(min_file_bytes, line_start - from), edit buffer)
    number += buffer[..filled].count(byte => byte == '\n')
  }

  number
}

// The buffer has `filled` bytes from the offset `from`. This reads on until it has `wanted`, or the
// file ends, and returns how many it has then.
fn Source.fill(self, from: Size, filled: Size, wanted: Size, edit buffer: List<u8>) -> Size {
  end = min(wanted, @size() - from)
  buffer.grow_to(end + 1 + padding, 0)
  match self {
    :file(file, _) => if file.read_at(from + filled, edit buffer[filled..end]) < end - filled {
      fail file.error(:changed)  // It has been cut short since it was opened.
    }
    :bytes(bytes) => buffer[filled..end].copy_from(bytes[from + filled..from + end])
  }

  end
}
