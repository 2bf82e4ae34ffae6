// The accepted species, to page through or to download.
import csv
import fields
import text_search
import extra/data_table { Query, ServerPage }
import server/backend { User }
import ../share/latin { Species }
import ../share/novelty { Novelty }
import ../share/quarter { Quarter }
import ./access
import ./coverage
import ./labs { LabTag }
import ./ledger { Lineage, Scored }
import ./lines { Line }
import ./naming
import ./searching { Search }
import ./state { State }

// `id` isn't the line's own. Those of one paste are numbered in a row, so their gaps would count
// the lines that are still hidden. Only a curator gets the line itself, in `to_undo`.
// `species` is the current name, and `written` is the lab's.
pub data Accepted {
  key id: Text,
  species: Text,
  written: Text,
  assembly: Text,
  quarter: Quarter,
  handed_in: Moment,
  lab: LabTag,
  lineage: Lineage,
  novelty: Novelty,
  to_undo: Line?,
}

pub Accepted is fields.Fields

// `labs` is for the filter.
pub data Register { page: ServerPage<Accepted>, labs: List<LabTag> }

fn described(db: State, user: User, scored: [Scored]) -> List<Accepted> {
  (tags, names) = (labs.tags(db), naming.names(db.synonyms))
  may_undo = access.seat_of(db, user.id, user.role) is :curator
  scored.map(it => {
    (line, written) = (it.found.line, it.found.line.species.name())
    Accepted {
      id: "{it.found.lab_id} {line.quarter} {written}",
      species: names.current(line.species).name(),
      written,
      assembly: line.assembly,
      quarter: line.quarter,
      handed_in: line.stamp?.at else panic("an accepted line was handed in"),
      lab: labs.tag(tags, it.found.lab_id),
      lineage: Lineage { order: it.entry.order, family: it.entry.family },
      novelty: it.novelty,
      to_undo: if may_undo { lines.shown(it.found.id, line) } else { none },
    }
  })
}

export query list(user: User, db: State, query: Query) -> Register {
  access.check_inside(db, user)
  var found = described(db, user, matching(db, query))
  order = query.order("-handed_in")
  match order.field {
    "species" => found.sort_by(it => it.species[..])
    "lab" => found.sort_by(it => text_search.fold(it.lab.name))
    "novelty" => found.sort_by(it => it.novelty.points)
    else => {}  // They're already in the order that they were handed in.
  }

  if order.is_descending { found.reverse() }
  Register { page: query.page_of(found), labs: labs.tags(db).values() }
}

// The accepted lines that pass the query's search and its filters.
fn matching(db: State, query: Query) -> List<Scored> {
  search = Search.of(query)
  var found = ledger.accepted(db)
  if not search.is_empty() {
    renamed = current_identities(db, search)
    found.retain(it => {
      (entry, line) = (it.entry, it.found.line)
      names = "{entry.species} {line.species.name()} {entry.order} {entry.family}"
      search.matches(names, other: line.assembly) or renamed.has(entry.species)
    })
  }

  (lab_ids, novelties) = (query.filter_values("lab"), query.filter_values("novelty"))
  found.retain(it => lab_ids.is_empty() or lab_ids.has(it.found.lab_id))
  found.retain(it => novelties.is_empty() or novelties.has(it.novelty.name))
  found
}

// For each synonym whose old name is the whole search, the identity of its current name.
fn current_identities(db: State, search: Search) -> List<Text> {
  var old_names = List<Species>()
  for row in db.synonyms.all() {
    if search.spells(row.value().old_name) { old_names.push(row.value().old_name) }
  }

  if old_names.is_empty() { return [] }
  names = naming.names(db.synonyms)
  old_names.map(name => names.current(name).identity())
}

const earliest_shown = 8

// The first few species to have reached a branch. There are none if it has been removed.
export query earliest_in(user: User, db: State, id: Text) -> List<Accepted> {
  access.check_inside(db, user)
  branch = db.branches.get(id) else return []
  var found =
    ledger.accepted(db).filter(it => coverage.name_in(it.entry, branch.rank) == branch.name)
  found.truncate(earliest_shown)
  described(db, user, found)
}

// The page makes a file of this.
export query as_csv(user: User, db: State) -> Text {
  access.check_inside(db, user)
  csv_of(described(db, user, ledger.accepted(db)))
}

fn csv_of(rows: [Accepted]) -> Text {
  var sheet = csv.Writer.for_people(',')
  sheet.write_row([
    "Species", "Order", "Family", "Assembly", "Lab", "Quarter", "Handed in", "Earned for", "Points",
    "Written as",
  ])
  for Accepted {
    species,
    written,
    assembly,
    quarter,
    handed_in,
    lab,
    lineage,
    novelty,
    ..,
  } in rows {
    sheet.write_row([
      species, lineage.order, lineage.family, assembly, lab.name, "{quarter}",
      "{handed_in}", novelty.label, "{novelty.points}", written,
    ])
  }

  sheet.take_text()
}
