// A data table whose search ignores the hyphens in Latin names, and in nothing else. It's for rows
// that the page has all of. src/searching.stet does the same for those that the server pages.
import fields
import extra/data_table { Column, Query }
import ../../share/latin

// `names_of` gives the Latin names that a row is found by. The rest is as for any data table.
pub view LatinTable<T: fields.Fields + Owned + Copy + Equal>(
  rows: List<T>,
  id_of: fn(T) -> Text,
  names_of: fn(T) -> Text,
  columns: [Column],
  label: Str,
  empty: Str = "",
  cell: view(T, Text),
  ...div,
) {
  var query = Query {}
  live hyphenated = @query.search_words().filter(word => word.has('-'))
  live spelled = rows.map(record => spell(record, names_of(record), @hyphenated))
  live table = data_table.table(
    @spelled,
    it => id_of(it.record),
    over_spelled(columns),
    @query,
    on.query: @query = value,
  )

  <data_table.DataTable table={@table} label={label} empty={empty} ...>
    view cell(row, field) { cell(row.record, field.strip_prefix(inside) else field) }
  </data_table.DataTable>
}

// A data table looks for each word just as it's typed. So `spellings` has the record's names
// without their hyphens, and then each typed word that has hyphens and would match without them.
data Spelled<T> { record: T, spellings: Text }

Spelled<T: fields.Fields> is fields.Fields

fn spell<T: Owned + Copy>(record: T, names: Str, hyphenated: [Text]) -> Spelled<T> {
  plain = latin.for_search(names)
  typed = hyphenated.filter(word => plain.contains(latin.for_search(word)))
  Spelled { record, spellings: "{plain} {typed.join(" ")}" }
}

const inside = "record."

// Points the columns inside a Spelled, and has the search read `spellings` with the first one.
fn over_spelled(columns: [Column]) -> List<Column> {
  var all: List<Column> = columns
  for edit column in all {
    if column.has_data { column.field = "{inside}{column.field}" }
  }

  all[0].also_shows.push("spellings")
  all
}
