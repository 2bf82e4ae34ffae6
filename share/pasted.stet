// Rows that are typed with commas between their cells, or pasted from a spreadsheet.
import unicode

// `number` counts blank lines too, so that it matches what the person sees.
pub data Row { number: Int, cells: List<Text> }

// Leaves out blank lines, blank cells at a row's end, and a first row that begins with `heading`.
pub fn rows(text: Str, heading: Str) -> List<Row> {
  var found = List<Row>()
  for index, line in text.lines() {
    cells = cells_of(line)
    first = cells.first() else continue
    if found.is_empty() and first.equals_no_case_ascii(heading) { continue }
    found.push(Row { number: index + 1, cells })
  }

  found
}

fn cells_of(line: Str) -> List<Text> {
  var cells = line.replace("\t", ",").split(',').list().map(cell => Text(unicode.trim(cell)))
  while cells.last() is some(last) and last.is_empty() { _ = cells.pop() }
  cells
}

// Shortens a cell, to quote it in a message.
pub fn quoted(cell: Str) -> Text {
  start = cell.first_bytes(60)
  if start.size < cell.size { "“{start}…”" } else { "“{cell}”" }
}
