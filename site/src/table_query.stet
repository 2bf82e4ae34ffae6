// The query of a table that the server pages, which its screen keeps in the address.
import extra/data_table { Query }

// The reverse of `Query.parts`, by which a screen puts a new query into its address.
pub fn of(search: Str, filter: Str, sort: Str, page: Int, page_size: Int) -> Query {
  Query { search, filter, sort, page, page_size }
}
