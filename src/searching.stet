// What's typed in the search box of a table that the server pages.
import calls
import text_search
import extra/data_table { Query }
import ../share/latin { Species }

// Reading a query takes time that grows with the square of its size. This is room for 500 labs.
const max_query_size = 20_000

// Hyphens don't count in a Latin name, but do in anything else, so each word is kept both ways.
data Word { typed: Text, for_names: Text }

// `unspaced` is the whole search as one word.
pub type Search { words: List<Word>, unspaced: Text }

// Call this before reading anything else of the query, since it refuses one that's too long.
pub fn Search.of(query: Query) -> Search {
  if query.search.size + query.filter.size + query.sort.size > max_query_size {
    fail calls.invalid("That search is too long.")
  }

  words = query.search_words().map(typed => Word { typed, for_names: latin.for_search(typed) })
  Search { words, unspaced: words.map(it => it.for_names).join("") }
}

pub fn Search.is_empty(self) -> Bool { @words.is_empty() }

// Whether each word is in a row's Latin names, or else in its other text.
pub fn Search.matches(self, names: Str, other: Str? = none) -> Bool {
  plain = latin.for_search(names)
  @words.all(word => {
    plain.contains(word.for_names)
      or (other is some(text) and text_search.contains(text, word.typed))
  })
}

// Whether the whole search is this name, however it's spaced.
pub fn Search.spells(self, name: Species) -> Bool {
  // This is asked of every synonym, so most are ruled out before any text is built.
  start = latin.without_tag(name.genus)
  @unspaced.first_bytes(start.size).equals_no_case_ascii(start)
    and latin.for_search(name.name()).replace(" ", "") == @unspaced
}
