// Splits a mix or a workload into lines, and a line into words. A line ends at LF, CRLF or a lone
// CR, and at nothing else.
//
// The input comes in pieces, so that a long workload is never held whole.
const line_ends = ascii_set("\r\n")
const byte_order_mark = "\u{feff}"

pub type Splitter {
  count: Size = 0,
  line: List<u8> = [],  // so far
  is_after_cr: Bool = false,
}

pub fn Splitter.new() -> Splitter { Splitter {} }

// Passes on each line that ends in this piece, with its number, counted from 1.
pub fn Splitter.add<E>(edit self, piece: [u8], visit: fn(Size, [u8]) fails E) {
  var rest = piece
  while not rest.is_empty() {
    if replace(edit @is_after_cr, false) { rest = rest.strip_prefix("\n") else rest }
    end = rest.find_in(line_ends) else return @line.extend(rest)
    @line.extend(rest[..end])
    @end_line(visit)
    @is_after_cr = rest[end] == '\r'
    rest = rest[end + 1..]
  }
}

// The last line needs no ending.
pub fn Splitter.finish<E>(take self, visit: fn(Size, [u8]) fails E) {
  if not @line.is_empty() { @end_line(visit) }
}

fn Splitter.end_line<E>(edit self, visit: fn(Size, [u8]) fails E) {
  @count += 1
  has_mark = @count == 1 and @line.starts_with(byte_order_mark)
  visit(@count, @line[if has_mark { byte_order_mark.size } else { 0 }..])
  @line.clear()
}

// For a text that's all there.
pub fn each_in<E>(text: Str, visit: fn(Size, Str) fails E) {
  var splitter = Splitter.new()
  splitter.add(text, (number, line) => visit(number, as_text(line)))
  splitter.finish((number, line) => visit(number, as_text(line)))
}

// Leaves out any comment, which runs from `#` to the line's end.
pub inline fn words_of(line: Str) -> List<Str> { line.cut('#').0.words().list() }

fn as_text(line: [u8]) -> Str {
  line.utf8() else panic("a line never ends inside a character")
}
