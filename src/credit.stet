// Each lab's credit.
import fields
import server/backend { User }
import ../share/novelty { Novelty }
import ../share/quarter { Quarter }
import ./access
import ./labs { LabTag }
import ./ledger { Scored }
import ./state { State }

// Labs with the same credit share a `place`. The counts say how many of the lab's species earned
// each amount.
pub data Standing {
  lab: LabTag,
  is_mine: Bool,
  place: Int,
  points: Int,
  new_orders: Int,
  new_families: Int,
  new_genera: Int,
  familiar: Int,
}

pub Standing is fields.Fields

// `quarters` are those that have accepted species, newest first.
pub data Standings { rows: List<Standing>, quarters: List<Quarter> }

// With a `quarter`, this adds up only that quarter's lists. They still compete with all the rest.
export query standings(user: User, db: State, quarter: Quarter?) -> Standings {
  access.check_inside(db, user)
  accepted = ledger.accepted(db)
  counted = accepted.filter(it => quarter is none or quarter == it.found.line.quarter)
  own_lab = db.seats.get(user.id)
  var rows = labs.tags(db).values().map(lab => standing(lab, own_lab == lab.id, counted))
  rows.sort_by(row => -row.points)
  for i in 0..rows.size {
    rows[i].place = 1 + rows.count(other => other.points > rows[i].points)
  }

  quarters = Set.of(accepted.map(it => it.found.line.quarter))
  Standings { rows, quarters: quarters.into_list().sorted().reversed() }
}

fn standing(lab: LabTag, is_mine: Bool, counted: [Scored]) -> Standing {
  earned: List<Novelty> =
    counted.filter_map(it => if it.found.lab_id == lab.id { it.novelty } else { none })
  Standing {
    lab,
    is_mine,
    place: 0,
    points: earned.sum(it => it.points),
    new_orders: earned.count(it => it is :new_order),
    new_families: earned.count(it => it is :new_family),
    new_genera: earned.count(it => it is :new_genus),
    familiar: earned.count(it => it is :familiar_genus),
  }
}
