// A line of a list, as its lab and the curators see it.
import ../share/quarter { Quarter }
import ./state { Status }

// The page passes this back when someone acts on a line, and the server refuses if any of it has
// changed since. `species` is what the lab wrote, and `reason` is why the line was last returned.
pub data Line {
  key id: Text,
  quarter: Quarter,
  species: Text,
  assembly: Text,
  status: Status,
  handed_in: Moment?,
  reason: Text,
}

pub fn shown(id: Str, saved: state.Line) -> Line {
  Line {
    id,
    quarter: saved.quarter,
    species: saved.species.name(),
    assembly: saved.assembly,
    status: saved.status,
    handed_in: saved.stamp?.at,
    reason: saved.reason,
  }
}
