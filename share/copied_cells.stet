// Reads the cells that a spreadsheet puts on the clipboard.
//
// A spreadsheet puts quotation marks around a cell of several lines, but may leave the writer's own
// as they are, and a script is full of those. So each cell is judged by itself, and marks that have
// a tab between them are the writer's.
import unicode

pub fn read(cells: Str) -> List<List<Text>> {
  text = cells.replace("\r\n", "\n").replace("\r", "\n")
  var rows = List<List<Text>>(), row = List<Text>(), rest: Str = text
  loop {
    (cell, size) = first_cell(rest)
    row.push(cell)
    if rest.bytes.get(size) != '\t' { rows.push(replace(edit row, [])) }
    if size == rest.size { return rows }
    rest = rest[size + 1..]
  }
}

// The first row, in lower case.
pub fn headings(table: [List<Text>]) -> List<Text> {
  (table.first() else []).map(cell => unicode.trim(cell).lower_ascii())
}

// A paste with an ID heading updates lines, where any other only adds them.
pub fn is_draft(headings: [Text]) -> Bool { headings.has("id") }

const cell_ends = ascii_set("\t\n")

// Returns the cell, and how many bytes of `text` it takes up.
fn first_cell(text: Str) -> (Text, Int) {
  if closing_mark(text) is some(at) { return (text[1..at].replace("\"\"", "\""), at + 1) }
  size = text.bytes.find_in(cell_ends) else text.size
  (text[..size], size)
}

// This is none unless the first cell is wholly in quotation marks, with any inside it doubled.
fn closing_mark(text: Str) -> Int? {
  if not text.starts_with("\"") { return none }
  var at = 1
  while at < text.size and text[at] != '\t' {
    if text[at] == '"' {
      next = text.bytes.get(at + 1) else return at
      if cell_ends.has(next) { return at }
      if next != '"' { return none }
      at += 1
    }

    at += 1
  }

  none
}

expect read("a\t\r\n\nb") == [["a", ""], [""], ["b"]]
expect read("\"Say\n\"\"né\"\"\"\t\"\"") == [["Say\n\"né\"", ""]]
expect read("\"\t\"a\" b\t\"c") == [["\"", "\"a\" b", "\"c"]]
