// Each lab's credit.
import fields
import server/backend { User }
import ../share/novelty { Novelty }
import ../share/quarter { Quarter }
import ./access
import ./labs { LabTag }
import ./ledger { Scored }
import ./state { State }

// Labs with the same credit share a `place`. The counts say how many of the lab's species earned
// each amount.
pub data Standing {
  lab: LabTag,
  is_mine: Bool,
  place: Int,
  points: Int,
  new_orders: Int,
  new_families: Int,
  new_genera: Int,
  familiar: Int,
}

pub Standing is fields.Fields

// `quarters` are those that have accepted species, and the one that's counted, newest first.
pub data Standings { rows: List<Standing>, quarters: List<Quarter> }

// With a `quarter`, this adds up only that quarter's lists. They still compete with all the rest.
export query standings(user: User, db: State, quarter: Quarter?) -> Standings {
  claim if succeeds { has_right_credit(result.rows, ledger.accepted(db), quarter) }
  claim if succeeds {
    lists_each_lab_once(result.rows, db) and has_right_places(result.rows)
  }

  claim if succeeds and quarter is some(counted) { result.quarters.has(counted) }

  access.check_inside(db, user)
  accepted = ledger.accepted(db)
  rows = in_places(each_standing(db, db.seats.get(user.id), accepted, quarter))
  var quarters = Set.of(accepted.map(it => it.found.line.quarter))
  if quarter is some(counted) { quarters.add(counted) }
  Standings { rows, quarters: quarters.into_list().sorted().reversed() }
}

fn each_standing(
  db: State,
  own_lab: Text?,
  accepted: [Scored],
  quarter: Quarter?,
) -> List<Standing> {
  claim has_right_credit(result, accepted, quarter)
  claim lists_each_lab_once(result, db)

  labs.tags(db).values().map(lab => standing(lab, own_lab == lab.id, accepted, quarter))
}

fn standing(lab: LabTag, is_mine: Bool, accepted: [Scored], quarter: Quarter?) -> Standing {
  claim result.lab == lab and result.points == credit_of(lab.id, accepted, quarter)

  earned: List<Novelty> = accepted.filter_map(it => {
    is_in_quarter = quarter is none or quarter == it.found.line.quarter
    if is_in_quarter and it.found.lab_id == lab.id { it.novelty } else { none }
  })

  Standing {
    lab,
    is_mine,
    place: 0,
    points: earned.sum(it => it.points),
    new_orders: earned.count(it => it is :new_order),
    new_families: earned.count(it => it is :new_family),
    new_genera: earned.count(it => it is :new_genus),
    familiar: earned.count(it => it is :familiar_genus),
  }
}

fn in_places(take rows: List<Standing>) -> List<Standing> {
  claim has_right_places(result)
  claim every row in result {
    any was in old rows { was.lab == row.lab and was.points == row.points }
  }

  claim every id: Text {
    result.count(row => row.lab.id == id) == (old rows).count(row => row.lab.id == id)
  }

  rows.sort_by(row => -row.points)
  rows.map(row => Standing { ..row, place: 1 + rows.count(other => other.points > row.points) })
}

// ## What the claims mean

spec fn credit_of(lab_id: Text, accepted: [Scored], quarter: Quarter?) -> Int {
  accepted.sum(it => {
    is_counted = it.found.lab_id == lab_id and (quarter is none or quarter == it.found.line.quarter)
    if is_counted { it.novelty.points } else { 0 }
  })
}

spec fn has_right_credit(rows: [Standing], accepted: [Scored], quarter: Quarter?) -> Bool {
  every row in rows { row.points == credit_of(row.lab.id, accepted, quarter) }
}

spec fn lists_each_lab_once(rows: [Standing], db: State) -> Bool {
  every id: Text {
    rows.count(row => row.lab.id == id) == if db.labs.row(id) is none { 0 } else { 1 }
  }
}

spec fn has_right_places(rows: [Standing]) -> Bool {
  every row in rows {
    row.place == 1 + rows.count(other => other.points > row.points)
  }
}
