// What it means for a name to use a synonym, and why counting them in one pass is right. None of
// this runs.
part of naming

// Whether the saved steps take `name` through the synonym that has this key.
pub spec fn uses(synonyms: Synonyms, name: Species, key: Text) -> Bool {
  synonyms.row(key) is not none
    and any steps: Steps { has_key(after_steps(synonyms, name, steps.count), key) }
}

// This doesn't call `identity`, so that a slip there can't change it too.
spec fn key_of(name: Species) -> Text { "{name.genus} {name.epithet.replace("-", "")}" }

spec fn has_key(name: Species, key: Text) -> Bool { key == key_of(name) }

// A name uses its own synonym, and those that the name which it stands for uses.
proof fn uses_by_steps(synonyms: Synonyms, name: Species, key: Text) {
  claim uses(synonyms, name, key)
    == (step_from(synonyms, name) is some(next)
      and (has_key(name, key) or uses(synonyms, next, key)))

  next = step_from(synonyms, name) else return
  if has_key(name, key) { passes(synonyms, name, key, Steps { count: 0 }) }
  prove every steps: Steps {
    if synonyms.row(key) is not none and has_key(after_steps(synonyms, next, steps.count), key) {
      uses(synonyms, name, key)
    }
  } by {
    passes(synonyms, name, key, Steps { count: max(steps.count, 0) + 1 })
  }

  prove every steps: Steps {
    if synonyms.row(key) is not none
        and not has_key(name, key)
        and has_key(after_steps(synonyms, name, steps.count), key) {
      uses(synonyms, next, key)
    }
  } by {
    passes(synonyms, next, key, Steps { count: steps.count - 1 })
  }
}

proof fn passes(synonyms: Synonyms, name: Species, key: Text, steps: Steps) {
  require synonyms.row(key) is not none and has_key(after_steps(synonyms, name, steps.count), key)
  claim uses(synonyms, name, key)
}

// ## Counting in one pass

spec fn stands_for(synonyms: Synonyms, key: Text, other: Text) -> Bool {
  synonyms.row(key) is some(step) and has_key(step.new_name, other)
}

spec fn has_new_names_first(synonyms: Synonyms, keys: [Text]) -> Bool {
  every i in 0..keys.size {
    every j in 0..keys.size { not stands_for(synonyms, keys[i], keys[j]) or j < i }
  }
}

spec fn are_in_order(ends: Map<Text, Species>, synonyms: Synonyms) -> Bool {
  has_new_names_first(synonyms, ends.keys()) and every key, _ in ends {
    every next: Text {
      not stands_for(synonyms, key, next) or ends.has(next) or synonyms.row(next) is none
    }
  }
}

// Each synonym is there once, and comes before the one that it leads to.
spec fn is_in_chain_order(synonyms: Synonyms, keys: [Text]) -> Bool {
  (every key: Text { keys.has(key) == (synonyms.row(key) is not none) })
    and every i in 0..keys.size {
      every j in 0..keys.size {
        (keys[i] != keys[j] or i == j) and (not stands_for(synonyms, keys[i], keys[j]) or i < j)
      }
    }
}

// Where a name has got to, once the first `done` synonyms have each had their turn.
spec fn reached(synonyms: Synonyms, keys: [Text], done: Int, name: Species) -> Species {
  if done <= 0 or done > keys.size { return name }
  at = reached(synonyms, keys, done - 1, name)
  if has_key(at, keys[done - 1]) { step_from(synonyms, at) else at } else { at }
}

spec fn count_at(
  synonyms: Synonyms,
  keys: [Text],
  done: Int,
  written: [Species],
  key: Text,
) -> Int {
  written.count(name => has_key(reached(synonyms, keys, done, name), key))
}

// When a synonym's turn comes, those that have got to it are all that use it.
proof fn all_have_come(synonyms: Synonyms, keys: [Text], done: Int, written: [Species]) {
  require is_in_chain_order(synonyms, keys) and 0 <= done < keys.size
  claim count_at(synonyms, keys, done, written, keys[done])
    == written.count(name => uses(synonyms, name, keys[done]))

  prove every name in written {
    has_key(reached(synonyms, keys, done, name), keys[done]) == uses(synonyms, name, keys[done])
  } by {
    has_come(synonyms, keys, done, name)
  }
}

proof fn has_come(synonyms: Synonyms, keys: [Text], done: Int, name: Species) {
  require is_in_chain_order(synonyms, keys) and 0 <= done < keys.size
  claim has_key(reached(synonyms, keys, done, name), keys[done]) == uses(synonyms, name, keys[done])

  at = reached(synonyms, keys, done, name)
  skips_none(synonyms, keys, done, name, done)
  if not has_key(at, keys[done]) {
    prove every steps: Steps {
      not has_key(after_steps(synonyms, at, steps.count), keys[done])
    } by {
      never_goes_back(synonyms, keys, done, at, steps.count)
    }
  }
}

proof fn skips_none(synonyms: Synonyms, keys: [Text], done: Int, name: Species, later: Int) {
  require is_in_chain_order(synonyms, keys) and 0 <= done <= later < keys.size
  claim every i in 0..done { not has_key(reached(synonyms, keys, done, name), keys[i]) }
  claim uses(synonyms, reached(synonyms, keys, done, name), keys[later])
    == uses(synonyms, name, keys[later])

  if done > 0 {
    skips_none(synonyms, keys, done - 1, name, later)
    uses_by_steps(synonyms, reached(synonyms, keys, done - 1, name), keys[later])
  }
}

proof fn never_goes_back(synonyms: Synonyms, keys: [Text], done: Int, name: Species, count: Int) {
  require is_in_chain_order(synonyms, keys) and 0 <= done < keys.size
  require every i in 0..=done { not has_key(name, keys[i]) }
  claim not has_key(after_steps(synonyms, name, count), keys[done])

  if count > 0 and step_from(synonyms, name) is some(next) {
    prove keys.has(key_of(name))
    never_goes_back(synonyms, keys, done, next, count - 1)
  }
}

proof fn passes_on(synonyms: Synonyms, keys: [Text], done: Int, written: [Species], key: Text) {
  require 0 <= done < keys.size and key != keys[done]
  claim count_at(synonyms, keys, done + 1, written, key)
    == count_at(synonyms, keys, done, written, key)
      + if stands_for(synonyms, keys[done], key) {
        count_at(synonyms, keys, done, written, keys[done])
      } else {
        0
      }

  if written.size > 0 { passes_on(synonyms, keys, done, written[1..], key) }
}

// ## Cutting a chain

proof fn stops_at_the_cut(
  synonyms: Synonyms,
  others: Synonyms,
  key: Text,
  name: Species,
  count: Int,
) {
  require synonyms.row(key) is not none and others.row(key) is none
  require every other: Text {
    other == key or identical(others.row(other), synonyms.row(other))
  }

  require step_from(others, after_steps(others, name, count)) is none
  claim has_key(after_steps(others, name, count), key) == uses(synonyms, name, key)

  uses_by_steps(synonyms, name, key)
  prove key_of(name) == key or identical(others.row(key_of(name)), synonyms.row(key_of(name)))
  prove has_key(name, key) or identical(step_from(others, name), step_from(synonyms, name))
  if count > 0 and step_from(others, name) is some(next) {
    stops_at_the_cut(synonyms, others, key, next, count - 1)
  }
}
