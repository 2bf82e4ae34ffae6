// Genera whose names differ only by a tag. A line with the wrong tag needs a synonym, or else has
// to be resubmitted and loses its priority. Naming the others lets its lab see that first.
import ./ledger { Lineage }
import ./state { State, Status }

pub data Namesake { key genus: Text, lineage: Lineage }

// The other genera in the tree that a line may have meant, by name. An accepted line has none.
pub fn of(db: State, status: Status, current_genus: Str) -> List<Namesake> {
  if status is :accepted { return [] }
  genera = db.branches_with_any_tag(:genus, current_genus).map(row => row.value().name)
  genera.filter(genus => genus != current_genus).map(genus => Namesake {
    genus,
    lineage: ledger.lineage(db, genus) else panic("every genus has a family and an order"),
  })
}
