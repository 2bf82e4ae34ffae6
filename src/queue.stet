// What's waiting for the curator, and what they've returned.
import fields
import server/backend { Staff }
import ../share/novelty { Novelty }
import ../share/quarter { Quarter }
import ./access { OpenLine }
import ./labs { LabTag }
import ./ledger { Lineage }
import ./lines { Line }
import ./namesakes { Namesake }
import ./naming
import ./state { State }

// `current` is the name that the line counts under, and `genus` is that name's. `novelty` is what
// it would earn if everything that's waiting were accepted.
pub data Submitted {
  line: Line,
  lab: LabTag,
  current: Text,
  genus: Text,
  lineage: Lineage?,
  namesakes: List<Namesake>,
  novelty: Novelty?,
}

pub Submitted is fields.Fields

// The waiting lines of one lab's list.
pub data Batch { key id: Text, lab: LabTag, quarter: Quarter, rows: List<Submitted> = [] }

// The list that has waited longest comes first.
export query waiting(staff: Staff, db: State) -> List<Batch> {
  found = access.lines_to_review(db, staff, :waiting)
  var batches = Map<Text, Batch>()
  for row in take described(db, found, ledger.forecast(db, found)) {
    id = "{row.lab.id} {row.line.quarter}"
    batches.get_or_insert(id, Batch { id, lab: row.lab, quarter: row.line.quarter }).rows.push(row)
  }

  batches.values()
}

export query returned(staff: Staff, db: State) -> List<Submitted> {
  described(db, access.lines_to_review(db, staff, :returned).reversed(), Map())
}

fn described(db: State, found: [OpenLine], forecast: Map<Text, Novelty>) -> List<Submitted> {
  (tags, names) = (labs.tags(db), naming.names(db.synonyms))
  found.map(it => {
    current = names.current(it.line.species)
    Submitted {
      line: lines.shown(it.id, it.line),
      lab: labs.tag(tags, it.lab_id),
      current: current.name(),
      genus: current.genus,
      lineage: ledger.lineage(db, current.genus),
      namesakes: namesakes.of(db, it.line.status, current.genus),
      novelty: forecast.get(it.id),
    }
  })
}
