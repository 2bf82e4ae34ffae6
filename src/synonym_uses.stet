// The lines that use a synonym, for a curator who is about to remove it.
import text_search
import server/backend { Staff, User }
import ../share/quarter { Quarter }
import ./access
import ./labs { LabTag }
import ./naming
import ./state { State, Status }
import ./synonyms

const max_named = 10

pub data Use { lab: LabTag, quarter: Quarter, written: Text, status: Status }

spec fn Use.describes(self, line: access.BriefLine) -> Bool {
  (@lab.id, @quarter, @status) == (line.lab_id, line.quarter, line.status)
    and @written == "{line.species.genus} {line.species.epithet}"
}

// `named` has the first few of them.
pub data Uses { count: Int, named: List<Use> }

// There are none if the synonym has been removed.
export query lines(staff: Staff, db: State, id: Text) -> Uses {
  claim if succeeds {
    result.count == synonyms.lines_using(db, User.of_staff(staff), id)
  }

  claim if succeeds { result.named.size == min(result.count, 10) }
  claim if succeeds {
    every named in result.named {
      any line in access.visible_lines(db, User.of_staff(staff)) {
        naming.uses(db.synonyms, line.species, id) and named.describes(line)
      }
    }
  }

  var found = access.visible_lines(db, User.of_staff(staff))
  if not db.synonyms.has(id) { return Uses { count: 0, named: [] } }

  names = naming.names_cut_at(db.synonyms, id)
  found.retain(it => names.current(it.species).identity() == id)
  count = found.size

  // Two labs' names may fold alike, so the id keeps each one's lines together.
  tags = labs.tags(db)
  folded = Map.of(tags.values(), lab => (Text(lab.id), text_search.fold(lab.name)))
  found.sort_by(it => (folded[it.lab_id][..], it.lab_id[..], it.quarter, it.species.name()))
  found.truncate(max_named)
  named = found.map(it => Use {
    lab: labs.tag(tags, it.lab_id),
    quarter: it.quarter,
    written: it.species.name(),
    status: it.status,
  })

  Uses { count, named }
}
