// Which name a species goes by now. Only the single steps are saved, so that removing one can't
// leave anything out of date.
import server/store
import ../share/latin { Species }

// The name that each old name stands for directly, by the old name's identity.
pub type Synonyms = store.Table<Text, Synonym>

pub data Synonym { old_name: Species, new_name: Species }

// Where each chain of synonyms ends, by the identity of each old name on it.
pub data Names { ends: Map<Text, Species> }

pub fn Names.current(self, name: Species) -> Species { @ends.get(name.identity()) else name }

pub fn names(synonyms: Synonyms) -> Names {
  follow_all(synonyms) else panic("no name leads back to itself")
}

// Follows each step once, however long the chains are. Returns none if there's a loop.
pub fn follow_all(synonyms: Synonyms) -> Names? {
  var ends = Map<Text, Species>()
  for start in synonyms.all().keys() {
    if ends.has(start) { continue }

    // Each of these is waiting to hear where the next one ends.
    var trail: List<Text> = [start]
    while trail.last() is some(key) {
      step = synonyms.get(key) else panic("only old names are on the trail")
      next = step.new_name.identity()
      if ends.has(next) or not synonyms.has(next) {
        ends[key] = ends.get(next) else step.new_name
        _ = trail.pop()
      } else if trail.size < synonyms.size() {
        trail.push(next)
      } else {
        return none
      }
    }
  }

  Names { ends }
}
