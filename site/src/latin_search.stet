// Has a data table's search ignore the hyphens in Latin names, and in nothing else.
import fields
import extra/data_table { Query }
import ../../share/latin

// The table looks for each word just as it's typed. So `spellings` has the record's names without
// their hyphens, and then each typed word that has hyphens and would match without them. The first
// column has to say that it `also_shows` this field.
pub data Spelled<T> { record: T, spellings: Text }

pub Spelled<T: fields.Fields> is fields.Fields

// Give the table `rows` and `query`, and pass its new query to `show`.
pub helper searching<T: Owned + Copy + Equal>(records: List<T>, names_of: fn(T) -> Text) {
  pub var query = Query {}
  live hyphenated = @query.search_words().filter(word => word.has('-'))

  pub live rows = records.map(record => {
    names = latin.for_search(names_of(record))
    typed = @hyphenated.filter(word => names.contains(latin.for_search(word)))
    Spelled { record, spellings: "{names} {typed.join(" ")}" }
  })

  pub fn show(next: Query) { @query = next }
}
