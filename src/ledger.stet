// Puts lines in their places in the tree, and asks priority.stet what they earn. Credit is never
// saved, so it can't fall behind the tree or the curator's decisions.
import ../share/novelty { Novelty }
import ./access { OpenLine }
import ./priority { Entry }
import ./state { State }

pub data Lineage { order: Text, family: Text }

pub data Scored { found: OpenLine, entry: Entry, novelty: Novelty }

// Returns none if the genus isn't in the tree.
pub fn lineage(db: State, genus: Str) -> Lineage? {
  (_, branch) = try db.branch_named(:genus, genus)
  family = try db.parent_of(branch)
  Lineage { order: (try db.parent_of(family)).name, family: family.name }
}

// The accepted species, from the earliest submission on.
pub fn accepted(db: State) -> List<Scored> { score(db, access.accepted_lines(db)) }

// What each of `pending` would earn if they were all accepted, by id. One whose genus isn't in the
// tree is left out.
pub fn forecast(db: State, pending: [OpenLine]) -> Map<Text, Novelty> {
  scored = score(db, access.accepted_lines(db) + pending)
  Map.of(
    scored.filter(it => it.found.line.status is not :accepted),
    it => (it.found.id, it.novelty),
  )
}

fn score(db: State, lines: [OpenLine]) -> List<Scored> {
  var placed = List<(OpenLine, Entry)>()
  for position, found in lines {
    species = found.line.species
    Lineage { order, family } = lineage(db, species.genus) else continue

    // A draft is counted as if it were handed in now.
    turn = found.line.stamp?.turn else (db.last_turn + 1 + position)
    placed.push(
      (found, Entry { turn, order, family, genus: species.genus, species: species.name() })
    )
  }

  placed.sort_by(((_, entry)) => entry.turn)
  novelties = priority.novelties(placed.map(((_, entry)) => entry))
  List.filled_by(placed.size, i => Scored {
    found: placed[i].0,
    entry: placed[i].1,
    novelty: novelties[i],
  })
}
