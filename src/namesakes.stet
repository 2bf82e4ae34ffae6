// Genera whose names differ only by a tag. A line with the wrong tag has to be resubmitted, and so
// loses its priority. Naming the others lets its lab see that first.
import ./ledger { Lineage }
import ./state { Line, State }

pub data Namesake { key genus: Text, lineage: Lineage }

// The other genera in the tree that the line may have meant, by name. An accepted line has none.
pub fn of(db: State, line: Line) -> List<Namesake> {
  if line.status is :accepted { return [] }
  genera = db.branches_with_any_tag(:genus, line.species.genus).map(row => row.value().name)
  genera.filter(genus => genus != line.species.genus).map(genus => Namesake {
    genus,
    lineage: ledger.lineage(db, genus) else panic("every genus has a family and an order"),
  })
}
