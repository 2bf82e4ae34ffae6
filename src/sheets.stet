// One of a lab's quarterly lists, as its own people see it.
import fields
import server/backend { Now, User }
import ../share/novelty { Novelty }
import ../share/quarter { Quarter, containing }
import ./access { OpenLine }
import ./ledger { Lineage }
import ./lines { Line }
import ./namesakes { Namesake }
import ./naming
import ./state { State }

// `novelty` is what an accepted line earns. For a draft or a waiting line, it's what that would
// earn if all the lab's own were accepted. What other labs have waiting is left out, being secret.
// `current` is the name that it counts under.
pub data Listed {
  line: Line,
  current: Text,
  lineage: Lineage?,
  namesakes: List<Namesake>,
  novelty: Novelty?,
}

pub Listed is fields.Fields

// `unfinished` counts the list's drafts and returned lines.
pub data Choice { key quarter: Quarter, unfinished: Int }

pub data Sheet { lab_id: Text, quarter: Quarter, rows: List<Listed>, choices: List<Choice> }

const recent_quarters = 8

// With no quarter, this gives the present one's.
export query sheet(user: User, db: State, now: Now, wanted: Quarter?) -> Sheet {
  own = access.own_lines(db, user)
  quarter = wanted else containing(now)
  earned = Map.of(ledger.accepted(db), it => (it.found.id, it.novelty))
  hoped = ledger.forecast(db, own.filter(it => it.line.status is :draft | :waiting))
  names = naming.names(db.synonyms)
  rows = own.filter(it => it.line.quarter == quarter).map(it => {
    current = names.current(it.line.species)
    Listed {
      line: lines.shown(it.id, it.line),
      current: current.name(),
      lineage: ledger.lineage(db, current.genus),
      namesakes: namesakes.of(db, it.line.status, current.genus),
      novelty: if it.line.status is :accepted { earned.get(it.id) } else { hoped.get(it.id) },
    }
  })

  Sheet {
    lab_id: access.own_lab(db, user),
    quarter,
    rows,
    choices: choices(own, quarter, containing(now)),
  }
}

// The recent quarters and any other that has lines, newest first.
fn choices(own: [OpenLine], shown: Quarter, present: Quarter) -> List<Choice> {
  var quarters = Set.of(own.map(it => it.line.quarter) + [shown]), recent = present
  for _ in 0..recent_quarters {
    quarters.add(recent)
    recent = recent.previous() else break
  }

  unfinished = own.filter(it => it.line.status is :draft | :returned)
  quarters.into_list().sorted().reversed().map(quarter => {
    Choice { quarter, unfinished: unfinished.count(it => it.line.quarter == quarter) }
  })
}
