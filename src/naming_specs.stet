// What the claims about current names mean, in terms of the saved steps. None of this runs.
part of naming

spec data Steps { count: Int }

// Whether the saved steps lead from `name` to `current`, and no further.
pub spec fn is_current_name(synonyms: Synonyms, name: Species, current: Species) -> Bool {
  step_from(synonyms, current) is none
    and any steps: Steps { after_steps(synonyms, name, steps.count) == current }
}

spec fn after_steps(synonyms: Synonyms, name: Species, count: Int) -> Species {
  if count <= 0 { return name }
  next = step_from(synonyms, name) else return name
  after_steps(synonyms, next, count - 1)
}

// This doesn't call `identity`, so that a slip there can't change it too.
spec fn step_from(synonyms: Synonyms, name: Species) -> Species? {
  synonyms.row("{name.genus} {name.epithet.replace("-", "")}")?.new_name
}

spec fn are_right(ends: Map<Text, Species>, synonyms: Synonyms) -> Bool {
  every key, end in ends {
    synonyms.row(key) is some(step) and is_current_name(synonyms, step.new_name, end)
  }
}

pub proof fn has_only_one_current_name(
  synonyms: Synonyms,
  name: Species,
  first: Species,
  second: Species,
) {
  require is_current_name(synonyms, name, first) and is_current_name(synonyms, name, second)
  claim first == second

  prove every these: Steps {
    every those: Steps {
      if after_steps(synonyms, name, these.count) == first
          and after_steps(synonyms, name, those.count) == second {
        first == second
      }
    }
  } by {
    walks_end_alike(synonyms, name, these.count, those.count)
  }
}

proof fn walks_end_alike(synonyms: Synonyms, name: Species, count: Int, other_count: Int) {
  require step_from(synonyms, after_steps(synonyms, name, count)) is none
  require step_from(synonyms, after_steps(synonyms, name, other_count)) is none
  claim after_steps(synonyms, name, count) == after_steps(synonyms, name, other_count)

  if count > 0 and other_count > 0 and step_from(synonyms, name) is some(next) {
    walks_end_alike(synonyms, next, count - 1, other_count - 1)
  }
}

// A name has the current name of the one that it stands for, or else is its own.
proof fn leads_on(synonyms: Synonyms, name: Species, current: Species) {
  require if step_from(synonyms, name) is some(next) {
    is_current_name(synonyms, next, current)
  } else {
    current == name
  }

  claim is_current_name(synonyms, name, current)

  if step_from(synonyms, name) is some(next) {
    prove every steps: Steps {
      if after_steps(synonyms, next, steps.count) == current {
        is_current_name(synonyms, name, current)
      }
    } by {
      arrives(synonyms, name, current, Steps { count: max(steps.count, 0) + 1 })
    }
  } else {
    arrives(synonyms, name, current, Steps { count: 0 })
  }
}

proof fn arrives(synonyms: Synonyms, name: Species, current: Species, steps: Steps) {
  require step_from(synonyms, current) is none
  require after_steps(synonyms, name, steps.count) == current
  claim is_current_name(synonyms, name, current)
}

pub spec fn have_same_steps(these: Synonyms, those: Synonyms) -> Bool {
  every name: Species { identical(step_from(these, name), step_from(those, name)) }
}

pub proof fn only_steps_matter(these: Synonyms, those: Synonyms, name: Species, current: Species) {
  require have_same_steps(these, those) and is_current_name(these, name, current)
  claim is_current_name(those, name, current)

  prove every steps: Steps {
    after_steps(these, name, steps.count) == after_steps(those, name, steps.count)
  } by {
    walks_match(these, those, name, steps.count)
  }
}

proof fn walks_match(these: Synonyms, those: Synonyms, name: Species, count: Int) {
  require have_same_steps(these, those)
  claim after_steps(these, name, count) == after_steps(those, name, count)

  if count > 0 and step_from(these, name) is some(next) {
    walks_match(these, those, next, count - 1)
  }
}
