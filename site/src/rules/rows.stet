// Splits pasted text into rows and cells, and writes rows that stay in the box. A tab or a bar ends
// a cell.
import unicode
import ./panel { Name }

// Blank cells are left out. The title is the first of the rest, and `cells` has those after it.
pub data Row { title: Name, cells: List<Text>, ends_blank: Bool }

pub fn read_rows(text: Str) -> List<Row> { unquoted_lines(text).filter_map(row_of) }

fn row_of(line: Text) -> Row? {
  cells = cells_of(line)
  Row {
    title: try Name.of(try cells.first()),
    cells: cells[1..],
    ends_blank: line.cut_last('|').1 is some(last) and last.is_blank(),
  }
}

// Gives the cells between a line's bars, with single spaces, and without those that are blank.
pub fn cells_of(line: Str) -> List<Text> {
  var cells = List<Text>()
  for cell in line.split('|') {
    if not cell.is_blank() { cells.push(unicode.trim(cell).words().list().join(" ")) }
  }

  cells
}

// Gives each row as a line, with bars between its cells and without the marks that enclosed any.
// Each cell is judged by itself, so that a mark which is plain text affects no other.
fn unquoted_lines(text: Str) -> List<Text> {
  separator: u8 = if text.has('\t') { '\t' } else { '|' }
  var lines = List<Text>(), line = "", start = 0
  while start <= text.size {
    rest = text[start..]
    (cell, size) = quoted_cell(rest, separator) else plain_cell(rest, separator)
    line.add(cell)
    if rest.bytes.get(size) == separator {
      line.add("|")
    } else {
      lines.push(replace(edit line, ""))
    }

    start += size + 1
  }

  lines
}

// Returns the cell that the text begins with, and how many bytes it takes up.
fn plain_cell(text: Str, separator: u8) -> (Text, Int) {
  size = text.bytes.find_where(byte => byte == separator or byte is '\n' | '\r') else text.size
  (text[..size], size)
}

// A spreadsheet quotes a cell that has a line break, and doubles the marks inside it. Returns none
// unless a pair of marks encloses the whole cell, with no separator between them.
fn quoted_cell(text: Str, separator: u8) -> (Text, Int)? {
  (before, some(_)) = plain_cell(text, separator).0.cut('"') else return none
  if not before.is_blank() { return none }
  body = text[before.size + 1..]
  closing = try closing_mark(body)
  (after, size) = plain_cell(body[closing + 1..], separator)
  if body[..closing].has(separator) or not after.is_blank() { return none }
  (body[..closing].replace(`""`, `"`), before.size + closing + 2 + size)
}

// Finds the first mark that isn't doubled.
fn closing_mark(text: Str) -> Int? {
  var at = 0
  loop {
    at += try text[at..].find('"')
    if not text[at..].starts_with(`""`) { return at }
    at += 2
  }
}

// Joins lines that have bars between their cells. If any of their marks would then be read as a
// pair, the cells that begin with one are quoted.
pub fn write_lines(lines: [Text]) -> Text {
  plain = lines.join("\n")
  if unquoted_lines(plain) == lines { return plain }
  lines.map(line => line.split_text(" | ").map(escaped).join(" | ")).join("\n")
}

fn escaped(cell: Str) -> Text {
  if cell.starts_with(`"`) { `"` + cell.replace(`"`, `""`) + `"` } else { cell }
}

expect read_rows("\n | \n").is_empty()
