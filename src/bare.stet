// The branches that nobody has reached, for a lab that's choosing what to sequence next.
import fields
import server/backend { User }
import ../share/latin { Rank }
import ./coverage
import ./state { State }

// `within` names the branches above it, and `genera` those that would open it.
pub data Opening { id: Text, name: Text, rank: Rank, within: Text, genera: Text }

pub Opening is fields.Fields

// Orders come first. What's inside a bare branch is bare too, and isn't listed by itself.
export query openings(user: User, db: State) -> List<Opening> {
  nodes = coverage.outline(user, db)
  reached = Set.of(nodes.filter(it => it.species > 0).map(it => it.branch.id))
  bare = nodes.map(it => it.branch).filter(branch => {
    not reached.has(branch.id) and (branch.parent_id is not some(id) or reached.has(id))
  })

  bare.map(branch => Opening {
    id: branch.id,
    name: branch.name,
    rank: branch.rank,
    within: path_to(db, branch.parent_id),
    genera: genera_under(db, branch.id).join(", "),
  })
}

fn path_to(db: State, id: Text?) -> Text {
  branch = db.branches.get(id else return "") else return ""
  if db.parent_of(branch) is some(order) { "{order.name} › {branch.name}" } else { branch.name }
}

fn genera_under(db: State, id: Str) -> List<Text> {
  below = db.descendants_of(id).filter_map(it => db.branches.get(it))
  below.filter(it => it.rank is :genus).map(it => Text(it.name)).sorted()
}
