// The consortium's member labs, which a curator adds and names.
import calls { Edit }
import unicode
import server/backend { Staff, Tx }
import ./access
import ./state { State }

pub type LabName = state.LabName

pub data Lab { key id: Text, name: LabName }

// A lab as it's shown beside its species. The page picks its color by `number`.
pub data LabTag { id: Text, name: Text, number: Int }

// By id.
pub fn tags(db: State) -> Map<Text, LabTag> {
  claim every id, tag in result { tag.id == id }
  claim every id: Text { result.has(id) == (db.labs.row(id) is not none) }
  claim every id: Text {
    result.values().count(tag => tag.id == id) == if result.has(id) { 1 } else { 0 }
  }

  var found = Map<Text, LabTag>()
  for row in db.labs.all() {
    found[row.key()] = LabTag { id: row.key(), name: row.value().name, number: found.size }
  }

  found
}

pub fn tag(all: Map<Text, LabTag>, id: Str) -> LabTag {
  all.get(id) else panic("a lab is never removed")
}

// In the order that they joined.
export query list(_: Staff, db: State) -> List<Lab> {
  db.labs.all().map(row => Lab { id: row.key(), name: row.value().name })
}

export mutation add(_: Staff, edit db: State, edit tx: Tx, name: LabName) -> Text {
  id = tx.new_id()
  check_name_is_free(db, id, name)
  db.labs.insert(id, state.Lab { name })
  id
}

export mutation rename(_: Staff, edit db: State, id: Text, change: Edit<LabName>) -> LabName {
  name = change.over(access.lab(db, id).name)
  check_name_is_free(db, id, name)
  db.labs.put(id, state.Lab { name })
  name
}

fn check_name_is_free(db: State, id: Str, name: Str) {
  for row in db.labs.all() {
    if row.key() != id and unicode.name_key(row.value().name) == unicode.name_key(name) {
      fail calls.invalid("There's already a lab with that name.", field: "name")
    }
  }
}
