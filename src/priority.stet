// The rule of credit, on plain values. It knows nothing of when a species was accepted, so the
// order in which the curator works can't matter.
import ../share/novelty { Novelty }

// A species, by the identity of its current name, and its place in the tree. A lower `turn` was
// handed in earlier.
pub data Entry { turn: Int, order: Text, family: Text, genus: Text, species: Text }

// The rule as the consortium would say it, by comparing one entry with every other.
pub spec fn deserved(entry: Entry, entries: [Entry]) -> Novelty {
  if any other in entries { other.turn < entry.turn and other.species == entry.species } {
    :repeat
  } else if any other in entries { other.turn < entry.turn and other.genus == entry.genus } {
    :familiar_genus
  } else if any other in entries { other.turn < entry.turn and other.family == entry.family } {
    :new_genus
  } else if any other in entries { other.turn < entry.turn and other.order == entry.order } {
    :new_family
  } else {
    :new_order
  }
}

// Returns what each entry earns. They may come in any order.
pub fn novelties(entries: [Entry]) -> List<Novelty> {
  claim result.size == entries.size
  claim every i in 0..entries.size { result[i] == deserved(entries[i], entries) }

  species = first_turns(entries, :species)
  genera = first_turns(entries, :genus)
  families = first_turns(entries, :family)
  orders = first_turns(entries, :order)

  var found = List<Novelty>()
  for entry in entries {
    found.push(
      if is_beaten(species, entry.species, entry.turn) {
        :repeat
      } else if is_beaten(genera, entry.genus, entry.turn) {
        :familiar_genus
      } else if is_beaten(families, entry.family, entry.turn) {
        :new_genus
      } else if is_beaten(orders, entry.order, entry.turn) {
        :new_family
      } else {
        :new_order
      }
    )
  }

  found
}

type Level = order | family | genus | species

fn Entry.name_at(self, level: Level) -> Str {
  match level {
    :order => @order
    :family => @family
    :genus => @genus
    :species => @species
  }
}

// Returns the earliest turn for each name at this level.
fn first_turns(entries: [Entry], level: Level) -> Map<Text, Int> {
  claim every entry in entries {
    result.get(entry.name_at(level)) is some(first) and first <= entry.turn
  }

  claim every name, first in result {
    any entry in entries { entry.name_at(level) == name and entry.turn == first }
  }

  var firsts = Map<Text, Int>()
  for entry in entries {
    name = entry.name_at(level)
    if not is_beaten(firsts, name, entry.turn) { firsts[name] = entry.turn }
  }

  firsts
}

fn is_beaten(firsts: Map<Text, Int>, name: Str, turn: Int) -> Bool {
  firsts.get(name) is some(first) and first < turn
}

// ## What must never happen

pub proof fn a_repeat_earns_nothing(entries: [Entry], first: Size, again: Size) {
  require first < entries.size and again < entries.size
  require entries[first].species == entries[again].species
  require entries[first].turn < entries[again].turn
  claim novelties(entries)[again].points == 0
}

pub proof fn no_branch_is_paid_for_twice(entries: [Entry], i: Size, j: Size) {
  require i < entries.size and j < entries.size and entries[i].turn < entries[j].turn
  claim if entries[i].order == entries[j].order { not novelties(entries)[j].opens(:order) }
  claim if entries[i].family == entries[j].family { not novelties(entries)[j].opens(:family) }
  claim if entries[i].genus == entries[j].genus { not novelties(entries)[j].opens(:genus) }
}

// An entry's credit depends only on which entries were handed in before it. So neither the order of
// the list, nor a later submission, can change it.
pub proof fn only_earlier_entries_matter(these: [Entry], those: [Entry], i: Size, j: Size) {
  require i < these.size and j < those.size and these[i] == those[j]
  require every entry in these { entry.turn >= these[i].turn or those.has(entry) }
  require every entry in those { entry.turn >= these[i].turn or these.has(entry) }
  claim novelties(these)[i] == novelties(those)[j]
}
