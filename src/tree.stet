// A branch, as everyone in the consortium sees it.
import server/backend { User }
import ../share/latin { Rank }
import ./access
import ./state { State }

pub data Branch { key id: Text, rank: Rank, name: Text, parent_id: Text? }

pub fn shown(id: Str, saved: state.Branch) -> Branch {
  Branch { id, rank: saved.rank, name: saved.name, parent_id: saved.parent_id }
}

// The branches that others can be put in.
export query orders_and_families(user: User, db: State) -> List<Branch> {
  access.check_inside(db, user)
  above_genera = db.branches.all_by(it => it.name).before((Int(Rank.genus), ""))
  above_genera.map(row => shown(row.key(), row.value()))
}
