// What the claims in ledger.stet mean, in terms of the saved rows. None of this runs.
part of ledger

// Whether the branch with this id is that genus, and is in that family and order.
spec fn is_placed(db: State, id: Text, genus: Str, place: Lineage) -> Bool {
  db.branches.row(id) is some(branch)
    and branch.rank is :genus
    and branch.name == genus
    and branch.parent_id is some(family_id)
    and db.branches.row(family_id) is some(family)
    and family.name == place.family
    and family.parent_id is some(order_id)
    and db.branches.row(order_id) is some(order)
    and order.name == place.order
}

spec fn counts_as(line: state.Line, name: Species, db: State) -> Bool {
  naming.is_current_name(db.synonyms, line.species, name)
}

// Whether the entry has the line's current name and its turn, and its place in the tree as it's
// now.
spec fn stands_for(entry: Entry, line: state.Line, db: State) -> Bool {
  has_current_name = any name: Species { counts_as(line, name, db) }
  is_named_so = every name: Species {
    if counts_as(line, name, db) {
      entry.genus == name.genus and entry.species == "{name.genus} {letters_of(name)}"
    }
  }

  has_current_name
    and is_named_so
    and lineage(db, entry.genus) == Lineage { order: entry.order, family: entry.family }
    and if line.stamp is some(stamp) { entry.turn == stamp.turn }
}

spec fn has_only_accepted(scored: [Scored], db: State) -> Bool {
  every it in scored {
    it.found.is_saved_in(db)
      and it.found.line.status is :accepted
      and stands_for(it.entry, it.found.line, db)
  }
}

spec fn is_in_tree(line: state.Line, db: State) -> Bool {
  any name: Species {
    counts_as(line, name, db) and lineage(db, name.genus) is not none
  }
}

// That an accepted line is in the tree is checked on every change, in rules.stet.
spec fn has_all_accepted(scored: [Scored], db: State) -> Bool {
  every id: Text {
    if db.line(id) is some(line) and line.status is :accepted and is_in_tree(line, db) {
      any it in scored { it.found.id == id }
    }
  }
}

spec fn has_no_line_twice(scored: [Scored]) -> Bool {
  every j in 0..scored.size {
    every i in 0..j { scored[i].found.id != scored[j].found.id }
  }
}

// Whether each earns what it deserves among the others, and they're in order of submission.
spec fn is_ranked(scored: [Scored]) -> Bool {
  entries = scored.map(it => it.entry)
  is_in_order = every j in 0..scored.size {
    every i in 0..j { scored[i].entry.turn <= scored[j].entry.turn }
  }

  is_in_order and every it in scored { it.novelty == priority.deserved(it.entry, entries) }
}

// Of any two on one branch, the second isn't paid for opening it. This doesn't look at their turns.
spec fn pays_for_nothing_twice(scored: [Scored], db: State) -> Bool {
  every j in 0..scored.size {
    every i in 0..j {
      (first, second, novelty) = (scored[i].entry, scored[j].entry, scored[j].novelty)
      is_repeat = are_one_species(scored[i].found.line, scored[j].found.line, db)
      (first.order != second.order or not novelty.opens(:order))
        and (first.family != second.family or not novelty.opens(:family))
        and (first.genus != second.genus or not novelty.opens(:genus))
        and (not is_repeat or novelty.points == 0)
    }
  }
}

// This reads the saved rows, so a slip in how the code compares species can't change it too.
spec fn are_one_species(line: state.Line, other_line: state.Line, db: State) -> Bool {
  any name: Species {
    any other: Species {
      counts_as(line, name, db)
        and counts_as(other_line, other, db)
        and name.genus == other.genus
        and letters_of(name) == letters_of(other)
    }
  }
}

spec fn letters_of(name: Species) -> Text { name.epithet.replace("-", "") }

// ## Credit depends on which synonyms there are, and not on how they came to be there

// Whether each of these lines is among those, and earns the same there.
pub spec fn earn_the_same_in(these: [Scored], those: [Scored]) -> Bool {
  every it in these {
    any twin in those { twin.found == it.found and twin.novelty == it.novelty }
  }
}

spec fn is_ledger_of(scored: [Scored], db: State) -> Bool {
  has_only_accepted(scored, db) and has_all_accepted(scored, db) and is_ranked(scored)
}

spec fn count_alike(db: State, other: State) -> Bool {
  identical(db.lines, other.lines)
    and identical(db.branches, other.branches)
    and naming.have_same_steps(db.synonyms, other.synonyms)
}

pub proof fn ledgers_agree(db: State, these: [Scored], other: State, those: [Scored]) {
  require count_alike(db, other) and is_ledger_of(these, db) and is_ledger_of(those, other)
  claim earn_the_same_in(these, those)

  // Each line has a twin in the other ledger, whichever of the two it's in.
  prove every it in these { has_twin(it, those) } by { finds_twin(db, these, other, those, it) }
  prove every it in those { has_twin(it, these) } by { finds_twin(other, those, db, these, it) }

  (entries, other_entries) = (these.map(it => it.entry), those.map(it => it.entry))
  prove every entry in entries { other_entries.has(entry) }

  // So the two have the same entries, and what a line deserves depends on nothing else.
  prove every entry in other_entries { entries.has(entry) }
  prove every it in these {
    priority.deserved(it.entry, entries) == priority.deserved(it.entry, other_entries)
  }
}

spec fn has_twin(it: Scored, those: [Scored]) -> Bool {
  any twin in those { twin.found == it.found and twin.entry == it.entry }
}

proof fn finds_twin(db: State, these: [Scored], other: State, those: [Scored], it: Scored) {
  require count_alike(db, other) and these.has(it) and has_only_accepted(these, db)
  require has_only_accepted(those, other) and has_all_accepted(those, other)
  claim has_twin(it, those)

  prove every name: Species {
    if counts_as(it.found.line, name, db) { counts_as(it.found.line, name, other) }
  } by {
    naming.only_steps_matter(db.synonyms, other.synonyms, it.found.line.species, name)
  }
}
