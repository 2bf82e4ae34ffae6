// Which name a species goes by now. Only the single steps are saved, so that removing one can't
// leave anything out of date.
import server/store
import ../share/latin { Species }

// The name that each old name stands for directly, by the old name's identity.
pub type Synonyms = store.Table<Text, Synonym>

pub data Synonym { old_name: Species, new_name: Species }

// Where each chain of synonyms ends, by the identity of each old name on it.
pub data Names { ends: Map<Text, Species> }

pub fn Names.current(self, name: Species) -> Species { @ends.get(name.identity()) else name }

pub fn names(synonyms: Synonyms) -> Names {
  follow_all(synonyms) else panic("no name leads back to itself")
}

// Follows each step once, however long the chains are. Returns none if there's a loop.
pub fn follow_all(synonyms: Synonyms) -> Names? {
  var ends = Map<Text, Species>()
  for start in synonyms.all().keys() {
    if ends.has(start) { continue }

    // Each of these is waiting to hear where the next one ends.
    var trail: List<Text> = [start]
    while trail.last() is some(key) {
      step = synonyms.get(key) else panic("only old names are on the trail")
      next = step.new_name.identity()
      if ends.has(next) or not synonyms.has(next) {
        ends[key] = ends.get(next) else step.new_name
        _ = trail.pop()
      } else if trail.size < synonyms.size() {
        trail.push(next)
      } else {
        return none
      }
    }
  }

  Names { ends }
}

// ## What the claims mean

// Whether the saved steps lead from `name` to `current`, and no further.
pub spec fn is_current_name(synonyms: Synonyms, name: Species, current: Species) -> Bool {
  step_from(synonyms, current) is none
    and any steps: Int { after_steps(synonyms, name, steps) == current }
}

spec fn after_steps(synonyms: Synonyms, name: Species, steps: Int) -> Species {
  if steps <= 0 { return name }
  next = step_from(synonyms, name) else return name
  after_steps(synonyms, next, steps - 1)
}

// This doesn't call `identity`, so that a slip there can't change it too.
spec fn step_from(synonyms: Synonyms, name: Species) -> Species? {
  synonyms.row("{name.genus} {name.epithet.replace("-", "")}")?.new_name
}
