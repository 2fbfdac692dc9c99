// Finds the quotation marks that people write for "the same as above". A CSV reader takes one for
// the start of a quoted cell, which swallows all that comes before the next mark, even whole rows.
import csv { Separator }
import unicode

// A shop's row has at least four cells.
const separators_in_a_row = 3

// Whether a row that has been read may have had a ditto mark in it. A row `is_full` if it has a
// cell for each heading, and `is_download` says that the headings are those that the page writes.
pub fn hides_ditto(row: [Text], separator: Separator, is_full: Bool, is_download: Bool) -> Bool {
  row.any(cell => {
    // A spreadsheet may have curled the mark, and then the reader leaves it alone.
    if unicode.trim(cell) is "“" | "”" | "„" | "\u{3003}" { return true }

    // These are the cells that it would be, if its own marks were ditto marks.
    parts = split_plainly(cell, separator)
    if parts.size == 1 or not parts[0].is_blank() { return false }
    if not is_full { return true }

    // On one line, those cells would run past the headings. Even so, only the page itself is likely
    // to mean a cell such as ",".
    closes_alone = parts[parts.size - 1].is_blank()
    if not cell.has('\n') and not cell.has('\r') { return closes_alone and not is_download }
    closes_alone or cell.bytes.count(byte => byte == separator) >= separators_in_a_row
  })
}

// Whether these lines, which couldn't be read, have a mark with nothing else in its cell.
pub fn has_lone_mark(lines: [Str], separator: Separator) -> Bool {
  lines.any(line => split_plainly(line, separator).any(part => unicode.trim(part) == "\""))
}

// Splits at every separator and line break, whatever quotes there are.
fn split_plainly(text: Str, separator: Separator) -> List<Text> {
  text.replace("\r", "\n")
    .split('\n')
    .list()
    .flat_map(line => line.split(separator).list().map(part => Text(part)))
}
