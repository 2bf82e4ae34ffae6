// The synonyms, as everyone in the consortium sees them.
import calls
import fields
import extra/data_table { Query, ServerPage }
import server/backend { User }
import ./access
import ./naming
import ./searching { Search }
import ./state { State }

// The page passes this back to remove it, and the server refuses if it has changed since.
pub data Synonym { key id: Text, old_name: Text, new_name: Text }

// `current` differs from the new name if that stands for another in its turn. `lines` is how many
// use it, of those that the reader may see, since a number that had the rest would give them away.
pub data Row { synonym: Synonym, current: Text, lines: Int }

pub Row is fields.Fields

pub fn shown(saved: naming.Synonym) -> Synonym {
  naming.Synonym { old_name, new_name } = saved
  Synonym { id: old_name.identity(), old_name: old_name.name(), new_name: new_name.name() }
}

// What both the column and the removal dialog have to say.
pub spec fn lines_using(db: State, user: User, id: Text) -> Int fails calls.CallError {
  access.visible_lines(db, user).count(line => naming.uses(db.synonyms, line.species, id))
}

export query list(user: User, db: State, query: Query) -> ServerPage<Row> {
  claim if succeeds {
    every row in result.rows { row.lines == lines_using(db, user, row.synonym.id) }
  }

  access.check_inside(db, user)
  search = Search.of(query)
  names = naming.names(db.synonyms)
  counts = naming.count_uses(db.synonyms, access.visible_lines(db, user).map(it => it.species))
  var found = db.synonyms.all().values().map(saved => {
    synonym = shown(saved)
    Row { synonym, current: names.current(saved.old_name).name(), lines: counts[synonym.id] }
  })

  prove every row in found { row.lines == lines_using(db, user, row.synonym.id) }
  if not search.is_empty() {
    found.retain(it => search.matches("{it.synonym.old_name} {it.synonym.new_name}"))
  }

  // They're already in the order of their old names, which equal counts keep in both directions.
  order = query.order("old_name")
  if order.field == "lines" {
    found.sort_by(it => if order.is_descending { -it.lines } else { it.lines })
  } else {
    if order.field == "new_name" { found.sort_by(it => it.synonym.new_name[..]) }
    if order.is_descending { found.reverse() }
  }

  prove every row in found { row.lines == lines_using(db, user, row.synonym.id) }
  query.page_of(found)
}
