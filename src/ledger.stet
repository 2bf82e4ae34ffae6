// Puts lines in their places in the tree, by their current names, and asks priority.stet what they
// earn. Credit is never saved, so it can't fall behind the tree, the synonyms or a decision.
part ledger_specs

import ../share/latin { Species }
import ../share/novelty { Novelty }
import ./access { OpenLine }
import ./naming
import ./priority { Entry }
import ./state { State }

pub data Lineage { order: Text, family: Text }

pub data Scored { found: OpenLine, entry: Entry, novelty: Novelty }

// Returns none if the genus isn't in the tree.
pub fn lineage(db: State, genus: Str) -> Lineage? {
  claim if result is some(found) {
    any id: Text { is_placed(db, id, genus, found) }
  }

  claim every id: Text {
    every place: Lineage {
      if is_placed(db, id, genus, place) { result == place }
    }
  }

  (_, branch) = try db.branch_named(:genus, genus)
  family = try db.parent_of(branch)
  Lineage { order: (try db.parent_of(family)).name, family: family.name }
}

// The accepted species, from the earliest submission on.
pub fn accepted(db: State) -> List<Scored> {
  claim has_only_accepted(result, db) and has_all_accepted(result, db) and has_no_line_twice(result)
  claim is_ranked(result)

  // The harm that must never happen. rules.stet proves the condition of all saved data.
  claim if db.has_no_ties() { pays_for_nothing_twice(result, db) }

  ranked(placed(db, access.accepted_lines(db)))
}

// What each of `pending` would earn if they were all accepted, by id. One whose genus isn't in the
// tree is left out.
pub fn forecast(db: State, pending: [OpenLine]) -> Map<Text, Novelty> {
  scored = ranked(placed(db, access.accepted_lines(db) + pending))
  Map.of(
    scored.filter(it => it.found.line.status is not :accepted),
    it => (it.found.id, it.novelty),
  )
}

fn placed(db: State, lines: [OpenLine]) -> List<(OpenLine, Entry)> {
  claim every (found, entry) in result { lines.has(found) and stands_for(entry, found.line, db) }
  claim every found in lines {
    not is_in_tree(found.line, db) or any it in result { it.0 == found }
  }

  claim if access.is_in_order_of_id(lines) {
    every j in 0..result.size {
      every i in 0..j { result[i].0.id < result[j].0.id }
    }
  }

  last_turn = lines.filter_map(it => it.line.stamp?.turn).max() else 0
  names = naming.names(db.synonyms)
  var pairs = List<(OpenLine, Entry)>()
  for position, found in lines {
    invariant every pair in pairs {
      any i in 0..position { lines[i] == pair.0 }
    }

    species = names.current(found.line.species)
    prove every other: Species {
      if naming.is_current_name(db.synonyms, found.line.species, other) { other == species }
    } by {
      naming.has_only_one_current_name(db.synonyms, found.line.species, other, species)
    }

    Lineage { order, family } = lineage(db, species.genus) else continue

    // A draft is counted as if it were handed in now.
    turn = found.line.stamp?.turn else (last_turn + 1 + position)
    pairs.push(
      (found, Entry { turn, order, family, genus: species.genus, species: species.identity() })
    )
  }

  pairs
}

fn ranked(take pairs: List<(OpenLine, Entry)>) -> List<Scored> {
  claim is_permutation(result.map(it => (it.found, it.entry)), old pairs)
  claim is_ranked(result)

  pairs.sort_by(((_, entry)) => entry.turn)
  novelties = priority.novelties(pairs.map(((_, entry)) => entry))
  List.filled_by(pairs.size, i => Scored {
    found: pairs[i].0,
    entry: pairs[i].1,
    novelty: novelties[i],
  })
}
