// Rows that are typed with commas between their cells, or pasted from a spreadsheet.
import calls
import unicode
import ../share/latin

// `number` counts blank lines too, so that it matches what the person sees.
pub data Row { number: Int, cells: List<Text> }

// Leaves out the rows at the top that begin with "Order".
pub fn tree_rows(text: Str) -> List<Row> {
  var found = rows(text)
  start = found.find_where(row => not row.cells[0].equals_no_case_ascii("order")) else found.size
  found.remove_range(0, start)
  found
}

// Leaves out the first row if it's a heading.
pub fn list_rows(text: Str) -> List<Row> {
  var found = rows(text)
  if found.first() is some(row) and is_list_heading(row.cells[0]) { _ = found.remove(0) }
  found
}

// This is for the tree and the synonyms. A lab's paste is limited by the room on its list.
const max_rows = 5_000

// `field` names the form's field that a refusal is shown at, here and in `read_each`.
pub fn check_count(found: [Row], field: Str? = none) {
  if found.is_empty() or found.size > max_rows {
    fail calls.invalid("Enter from 1 to {max_rows.with_commas()} rows.", field: field)
  }
}

// Gives `read_cells` each row's cells in turn. If it refuses one, the refusal says which line that
// is.
pub fn read_each(found: [Row], field: Str? = none, read_cells: fn([Text]) fails calls.CallError) {
  for row in found {
    read_cells(row.cells) catch refusal {
      fail calls.invalid("Line {row.number}: {refusal.message}", field: field)
    }
  }
}

fn is_list_heading(cell: Str) -> Bool {
  words = latin.tidy(cell)
  words is "species" | "organism" | "taxon" | "name" or words.ends_with(" name")
}

// Leaves out blank lines, and blank cells at a row's end.
fn rows(text: Str) -> List<Row> {
  var found = List<Row>()
  for index, line in text.lines() {
    cells = cells_of(line)
    if not cells.is_empty() { found.push(Row { number: index + 1, cells }) }
  }

  found
}

fn cells_of(line: Str) -> List<Text> {
  var cells = line.replace("\t", ",").split(',').list().map(cell => Text(unicode.trim(cell)))
  while cells.last() is some(last) and last.is_empty() { _ = cells.pop() }
  cells
}
