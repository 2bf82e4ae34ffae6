// Which name a species goes by now. Only the single steps are saved, so that removing one can't
// leave anything out of date.
part naming_specs
part naming_use_specs

import server/store
import ../share/latin { Species }

// The name that each old name stands for directly, by the old name's identity.
pub type Synonyms = store.Table<Text, Synonym>

pub data Synonym { old_name: Species, new_name: Species }

// Where each chain of synonyms ends, by the identity of each old name on it. A name comes after the
// one that it stands for.
pub data Names { ends: Map<Text, Species> }

pub fn Names.current(self, name: Species) -> Species { @ends.get(name.identity()) else name }

pub fn names(synonyms: Synonyms) -> Names {
  claim every name: Species { is_current_name(synonyms, name, result.current(name)) }

  found = follow_all(synonyms) else panic("no name leads back to itself")
  prove every name: Species { is_current_name(synonyms, name, found.current(name)) } by {
    leads_on(synonyms, name, found.current(name))
  }

  found
}

// Follows each step once, however long the chains are. Returns none if there's a loop.
pub fn follow_all(synonyms: Synonyms) -> Names? {
  claim if result is some(found) {
    are_right(found.ends, synonyms)
      and every key: Text { synonyms.row(key) is none or found.ends.has(key) }
  }

  claim if result is some(found) { has_new_names_first(synonyms, found.ends.keys()) }

  var ends = Map<Text, Species>()
  starts = synonyms.all().keys()
  for done, start in starts {
    invariant are_right(ends, synonyms)
    invariant are_in_order(ends, synonyms)
    invariant every i in 0..done { ends.has(starts[i]) }

    if ends.has(start) { continue }

    // Each of these is waiting to hear where the next one ends.
    var trail: List<Text> = [start]
    while trail.last() is some(key) {
      invariant are_right(ends, synonyms)
      invariant are_in_order(ends, synonyms)
      invariant every i in 0..done { ends.has(starts[i]) }
      invariant ends.has(start) or trail.first() == start

      step = synonyms.get(key) else panic("only old names are on the trail")
      next = step.new_name.identity()
      if ends.has(next) or not synonyms.has(next) {
        end = ends.get(next) else step.new_name
        proof leads_on(synonyms, step.new_name, end)
        ends[key] = end
        _ = trail.pop()
      } else if trail.size < synonyms.size() {
        trail.push(next)
      } else {
        return none
      }
    }
  }

  Names { ends }
}

// ## Which synonyms a name uses on its way to its current name

// How many of `written` use each synonym, by its key. Takes each step once, for all of them.
pub fn count_uses(synonyms: Synonyms, written: [Species]) -> Map<Text, Int> {
  claim every key, count in result { count == written.count(name => uses(synonyms, name, key)) }
  claim every key: Text { result.has(key) == (synonyms.row(key) is not none) }

  keys = in_chain_order(synonyms)
  var counts = Map.of(keys, key => (Text(key), 0))
  for done, name in written {
    invariant every key: Text { counts.has(key) == keys.has(key) }
    invariant every key, count in counts { count == written[..done].count(it => has_key(it, key)) }

    if edit counts.get(name.identity()) is some(count) { count += 1 }
  }

  // Those that lead to a name come before it, so its count is complete when it's passed on.
  for done, key in keys {
    invariant every other: Text { counts.has(other) == keys.has(other) }
    invariant every i in 0..done {
      counts.get(keys[i]) == written.count(name => uses(synonyms, name, keys[i]))
    }

    invariant every i in done..keys.size {
      counts.get(keys[i]) == count_at(synonyms, keys, done, written, keys[i])
    }

    proof all_have_come(synonyms, keys, done, written)
    step = synonyms.get(key) else panic("only old names have an end")
    passed_on = counts[key]
    if edit counts.get(step.new_name.identity()) is some(count) { count += passed_on }
    prove every i in done + 1..keys.size {
      counts.get(keys[i]) == count_at(synonyms, keys, done + 1, written, keys[i])
    } by {
      passes_on(synonyms, keys, done, written, keys[i])
    }
  }

  counts
}

fn in_chain_order(synonyms: Synonyms) -> List<Text> {
  claim is_in_chain_order(synonyms, result)

  found = follow_all(synonyms) else panic("no name leads back to itself")
  found.ends.keys().reversed()
}

// Leads each name that uses this synonym to its old name, since the chain is cut there.
pub fn names_cut_at(synonyms: Synonyms, key: Text) -> Names {
  require synonyms.has(key)
  claim every name: Species {
    (result.current(name).identity() == key) == uses(synonyms, name, key)
  }

  var others = copy synonyms

  // allow(lost-edit): This is a dry run.
  others.remove(key)
  found = names(others)
  prove every name: Species {
    every steps: Steps {
      if after_steps(others, name, steps.count) == found.current(name) {
        has_key(found.current(name), key) == uses(synonyms, name, key)
      }
    }
  } by {
    stops_at_the_cut(synonyms, others, key, name, steps.count)
  }

  found
}
