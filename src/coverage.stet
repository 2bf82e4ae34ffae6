// Which branches have been reached, and which are still bare.
import server/backend { User }
import ../share/latin { Rank }
import ./access
import ./labs { LabTag }
import ./ledger { Scored }
import ./priority { Entry }
import ./state { State }
import ./tree { Branch }

// `species` leaves out repeats. A branch is bare if nobody has opened it.
pub data Node { branch: Branch, species: Int, opened_by: LabTag? }

// Every branch, with the orders first and the genera last, and each rank in order of name.
export query outline(user: User, db: State) -> List<Node> {
  claim if succeeds { has_right_counts(result, ledger.accepted(db)) }

  access.check_inside(db, user)
  nodes_of(db, ledger.accepted(db))
}

fn nodes_of(db: State, accepted: [Scored]) -> List<Node> {
  claim has_right_counts(result, accepted)

  var counts = Map<(Rank, Text), Int>(), openers = Map<(Rank, Text), LabTag>()
  tags = labs.tags(db)
  for done, scored in accepted {
    invariant every key: (Rank, Text) {
      (counts.get(key) else 0) == species_on(accepted[..done], key.0, key.1)
    }

    if scored.novelty is :repeat { continue }
    for rank in Rank.all {
      key = (rank, Text(name_in(scored.entry, rank)))
      counts.get_or_insert(key, 0) += 1
      if scored.novelty.opens(rank) { openers[key] = labs.tag(tags, scored.found.lab_id) }
    }
  }

  db.branches.all_by(it => it.name).map(row => {
    branch = tree.shown(row.key(), row.value())
    key = (branch.rank, branch.name)
    Node { branch, species: counts.get(key) else 0, opened_by: openers.get(key) }
  })
}

spec fn species_on(accepted: [Scored], rank: Rank, name: Str) -> Int {
  accepted.count(it => it.novelty is not :repeat and name_in(it.entry, rank) == name)
}

spec fn has_right_counts(nodes: [Node], accepted: [Scored]) -> Bool {
  every node in nodes {
    node.species == species_on(accepted, node.branch.rank, node.branch.name)
  }
}

pub fn name_in(entry: Entry, rank: Rank) -> Str {
  match rank {
    :order => entry.order
    :family => entry.family
    :genus => entry.genus
  }
}

pub data Tally { key rank: Rank, reached: Int, total: Int }

// `drawn` leaves out any rank that has too many branches to draw.
pub data Summary { tallies: List<Tally>, species: Int, drawn: List<Node> }

const max_drawn_in_rank = 500

export query summary(user: User, db: State) -> Summary {
  nodes = outline(user, db)
  tallies = Rank.all.map(rank => Tally {
    rank,
    reached: nodes.count(it => it.branch.rank == rank and it.species > 0),
    total: nodes.count(it => it.branch.rank == rank),
  })

  ranks_drawn = max(1, tallies.find_where(it => it.total > max_drawn_in_rank) else tallies.size)
  Summary {
    tallies,
    species: nodes.sum(it => if it.branch.rank is :order { it.species } else { 0 }),
    drawn: nodes.filter(it => Int(it.branch.rank) < ranks_drawn),
  }
}
