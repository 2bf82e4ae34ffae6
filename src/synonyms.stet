// The synonyms, as everyone in the consortium sees them.
import fields
import extra/data_table { Query, ServerPage }
import server/backend { User }
import ./access
import ./naming
import ./register
import ./state { State }

// The page passes this back to remove it, and the server refuses if it has changed since.
pub data Synonym { key id: Text, old_name: Text, new_name: Text }

// `current` differs from the new name if that stands for another in its turn.
pub data Row { synonym: Synonym, current: Text }

pub Row is fields.Fields

pub fn shown(saved: naming.Synonym) -> Synonym {
  naming.Synonym { old_name, new_name } = saved
  Synonym { id: old_name.identity(), old_name: old_name.name(), new_name: new_name.name() }
}

export query list(user: User, db: State, query: Query) -> ServerPage<Row> {
  access.check_inside(db, user)
  register.check_size(query)
  names = naming.names(db.synonyms)
  var found = db.synonyms.all().values().map(saved => {
    Row { synonym: shown(saved), current: names.current(saved.old_name).name() }
  })

  words = query.search_words().map(word => word.replace("-", ""))
  found.retain(it => has_words(it.synonym, words))

  // They're already in the order of their old names.
  order = query.order("old_name")
  if order.field == "new_name" { found.sort_by(it => it.synonym.new_name[..]) }
  if order.is_descending { found.reverse() }
  query.page_of(found)
}

// The words are in lower case, and have no hyphens.
fn has_words(synonym: Synonym, words: [Text]) -> Bool {
  both = "{synonym.old_name} {synonym.new_name}".replace("-", "").lower_ascii()
  words.all(word => both.contains(word))
}
