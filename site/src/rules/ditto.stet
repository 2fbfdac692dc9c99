// Stops a file at the quotation marks that people write for "the same as above". A CSV reader takes
// one for the start of a quoted cell, which swallows all that comes before the next mark, even
// whole rows. So the mark shows as an error, or else as a quoted cell that begins with a separator.
import csv { Separator }
import unicode

// A shop's row has at least four cells.
const separators_in_a_row = 3

// `row` is the number of the first row that has one. No row after it can be trusted.
pub data DittoMark { row: Int }

// How a row's cells line up with the headings.
type RowShape =
  | uneven         // It has fewer cells or more, or it's the headings themselves.
  | full           // It has a cell for each.
  | as_downloaded  // It has a cell for each, and they're the headings that the page writes.

// Reads a file's rows, of which the first has its headings.
pub type Rows {
  reader: csv.Reader,
  text: Str,
  separator: Separator,
  download_headings: [Text],
  headings: List<Text> = [],
}

pub fn Rows.new(text: Str, separator: Separator, download_headings: [Text]) -> Rows {
  Rows { reader: csv.reader(text, separator), text, separator, download_headings }
}

pub fn Rows.cells(self) -> [Text] { @reader.row }

// The number that a spreadsheet shows beside the row.
pub fn Rows.number(self) -> Int { @reader.row_number }

// Moves to the next row, if there's another. It fails at a ditto mark, or if the text isn't CSV.
pub fn Rows.next(edit self) -> Bool {
  has_row = @reader.next() catch error {
    if has_lone_mark(@text.lines()[@reader.line - 1..error.line], @separator) {
      fail DittoMark { row: @number() }
    }

    fail error
  }

  if not has_row { return false }
  shape = @shape()
  if @cells().any(cell => is_curly_mark(cell) or may_hide_marks(cell, @separator, shape)) {
    fail DittoMark { row: @number() }
  }

  if @headings.is_empty() { @headings = @reader.row }
  true
}

fn Rows.shape(self) -> RowShape {
  if @reader.row.size != @headings.size { return :uneven }
  if @headings == @download_headings { :as_downloaded } else { :full }
}

// A spreadsheet may have curled the mark, and then the reader leaves it alone.
fn is_curly_mark(cell: Str) -> Bool { unicode.trim(cell) is "“" | "”" | "„" | "\u{3003}" }

// Whether the quotes around a cell may really have been ditto marks. That takes a cell that begins
// with a separator or a line break, and one of the three signs that README.md lists.
fn may_hide_marks(cell: Str, separator: Separator, shape: RowShape) -> Bool {
  if not begins_with_a_break(cell, separator) { return false }

  // Only the page itself is likely to mean a cell such as ",".
  has_several_lines = cell.has('\n') or cell.has('\r')
  is_the_pages_own = shape == :as_downloaded and not has_several_lines

  has_uneven_row = shape == :uneven
  closes_alone = ends_with_a_break(cell, separator) and not is_the_pages_own
  could_hold_a_row =
    has_several_lines and cell.bytes.count(byte => byte == separator) >= separators_in_a_row
  has_uneven_row or closes_alone or could_hold_a_row
}

// Spaces don't count, here or at the end.
fn begins_with_a_break(cell: Str, separator: Separator) -> Bool {
  cell.bytes.find_where(byte => is_break(byte, separator)) is some(at) and cell[..at].is_blank()
}

fn ends_with_a_break(cell: Str, separator: Separator) -> Bool {
  cell.bytes.find_last_where(byte => is_break(byte, separator)) is some(at)
    and cell[at + 1..].is_blank()
}

fn is_break(byte: u8, separator: Separator) -> Bool { byte == separator or byte is '\n' | '\r' }

// Whether these lines, which couldn't be read, have a mark with nothing else in its cell.
fn has_lone_mark(lines: [Str], separator: Separator) -> Bool {
  lines.any(line => split_plainly(line, separator).any(part => unicode.trim(part) == "\""))
}

// Splits at every separator and line break, whatever quotes there are.
fn split_plainly(text: Str, separator: Separator) -> List<Text> {
  text.replace("\r", "\n")
    .split('\n')
    .list()
    .flat_map(line => line.split(separator).list().map(part => Text(part)))
}
