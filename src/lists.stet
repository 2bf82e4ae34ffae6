// What a lab does to its own quarterly lists.
import calls { Edit, Seen }
import server/backend { Tx, User }
import server/private_rows { Private }
import ../share/latin { Species }
import ../share/quarter { Quarter, containing }
import ./access { OpenLine }
import ./lines
import ./naming { Names }
import ./pasted
import ./reading
import ./state { Assembly, Line, Stamp, State, max_unaccepted }

// A whole list is handed in or accepted by one request, which has to fit in `max_body`.
const max_list_size = 2_000

pub data Details { species: Text, assembly: Text }

// Each row is a species, and perhaps its assembly. If any row is refused, none is saved.
// `lab_id` and `quarter` say which list they were typed for.
export mutation add_drafts(
  user: User,
  edit db: State,
  edit tx: Tx,
  lab_id: Text,
  quarter: Quarter,
  text: Text,
) {
  claim db.has_only_added_drafts(old db, lab_id, quarter)

  access.check_still_in(db, user, lab_id)
  if quarter > containing(tx.now) { fail calls.invalid("{quarter.label()} hasn't begun yet.") }
  rows = pasted.list_rows(text)
  if rows.is_empty() {
    fail calls.invalid("Enter at least one species.", field: "text")
  }

  written = species_listed(db, user, quarter)
  if written.size + rows.size > max_list_size {
    fail calls.invalid(
      "A quarter's list can have up to {max_list_size.with_commas()} species.",
      field: "text",
    )
  }

  unaccepted = access.own_lines(db, user).count(it => it.line.status is not :accepted)
  if unaccepted + rows.size > max_unaccepted {
    fail calls.invalid(
      "A lab can have up to {max_unaccepted.with_commas()} lines that aren't accepted yet.",
      field: "text",
    )
  }

  var repeats = RepeatCheck.of(db, written)
  pasted.read_each(rows, field: "text", cells => {
    invariant db.has_only_added_drafts(old db, lab_id, quarter)

    (species, assembly) = read_row(cells, repeats)
    repeats.add(species)
    db.lines.insert(tx.new_id(), Private(lab_id, Line { quarter, species, assembly }))
  })
}

fn read_row(cells: [Text], repeats: RepeatCheck) -> (Species, Assembly) {
  if cells.size > 2 {
    fail calls.invalid("Give just one species, and perhaps its assembly.")
  }

  species = reading.species(cells[0])
  repeats.refuse_if_listed(species)
  (species, reading.assembly(cells.get(1) else ""))
}

export mutation edit_draft(user: User, edit db: State, id: Text, change: Edit<Details>) -> Details {
  OpenLine { lab_id, line, .. } = access.line_to_change(db, user, id)
  if line.status is not :draft {
    fail calls.invalid("That line has been handed in, so editing it now would give it a new time.")
  }

  edited = with_change(db, user, line, change)
  db.lines.put(id, Private(lab_id, edited))
  proof db.keeps_turns(old db)
  details_of(edited)
}

// Hands in just the drafts that the person saw, and not any that a colleague has added since.
export mutation hand_in(user: User, edit db: State, edit tx: Tx, seen: Seen<List<lines.Line>>) {
  check_unchanged(db, user, seen)
  for id in seen.value.map(it => it.id).sorted() {
    invariant db.has_only_handed_in(old db, tx.now)
    invariant if (old db).has_no_ties() { db.has_no_ties() }

    OpenLine { lab_id, line, .. } = access.line_to_change(db, user, id)
    if line.status is not :draft {
      fail calls.invalid("{line.species.name()} has already been handed in.")
    }

    submit(edit db, tx, id, lab_id, line)
  }
}

// `seen` is the line as its editor showed it.
export mutation resubmit(
  user: User,
  edit db: State,
  edit tx: Tx,
  seen: Seen<lines.Line>,
  change: Edit<Details>,
) -> Details {
  // A returned line stays as it is, unless the editor showed that return.
  claim every id: Text {
    if (old db).line(id) is some(was) and was.status is :returned and db.line(id) != was {
      (seen.value.id, seen.value.status, seen.value.reason, seen.value.handed_in)
        == (id, was.status, was.reason, was.stamp?.at)
    }
  }

  // The proofs of rules.stet see only this function's claims, so this one says all that it changes.
  claim db.has_only_resubmitted(old db, tx.now)

  OpenLine { id, lab_id, line } = access.line_to_change(db, user, seen.value.id)
  if line.status is :draft { fail calls.invalid("That line hasn't been handed in yet.") }
  if line.status is :returned {
    seen.check_unchanged(
      lines.shown(id, line),
      message: "The curator has just returned this line, so nothing was saved. Read why first.",
    )
  }

  edited = with_change(db, user, line, change)

  // Saving a waiting line as it was mustn't cost it its place.
  if line.status is :returned or edited != line { submit(edit db, tx, id, lab_id, edited) }
  details_of(edited)
}

// Puts a line at the back of the curator's queue.
fn submit(edit db: State, tx: Tx, id: Str, lab_id: Str, line: Line) {
  claim if (old db).has_no_ties() { db.has_no_ties() }

  db.last_turn += 1
  stamp = Stamp { turn: db.last_turn, at: tx.now }
  db.lines.put(id, Private(lab_id, Line { ..line, status: :waiting, stamp }))
}

export mutation remove(user: User, edit db: State, seen: Seen<List<lines.Line>>) {
  check_unchanged(db, user, seen)
  for id in Set.of(seen.value.map(it => it.id)) {
    _ = access.line_to_change(db, user, id)
    db.lines.remove(id)
  }
}

fn check_unchanged(db: State, user: User, seen: Seen<List<lines.Line>>) {
  _ = access.own_lab(db, user)
  seen.check_unchanged(
    seen.value.map(it => lines.shown(it.id, access.own_line(db, user, it.id).line))
  )
}

// ## Editing a line

fn details_of(line: Line) -> Details {
  Details { species: line.species.name(), assembly: line.assembly }
}

fn with_change(db: State, user: User, line: Line, change: Edit<Details>) -> Line {
  claim if succeeds {
    result == Line { ..line, species: result.species, assembly: result.assembly }
  }

  // An older release may have saved what would now be tidied, and that mustn't count as an edit.
  typed = change.over(details_of(line))
  if typed == details_of(line) { return line }

  // A synonym may have joined this line to another, so only a new name is compared with the rest.
  species = reading.species(typed.species)
  if species.identity() != line.species.identity() {
    others = species_listed(db, user, line.quarter).filter(it => it != line.species)
    RepeatCheck.of(db, others).refuse_if_listed(species)
  }

  Line { ..line, species, assembly: reading.assembly(typed.assembly) }
}

// ## A species is on a list only once

// As each line has it.
fn species_listed(db: State, user: User, quarter: Quarter) -> List<Species> {
  access.own_lines(db, user).filter(it => it.line.quarter == quarter).map(it => it.line.species)
}

// How each species on a list is written there, by the identity of its current name.
type RepeatCheck { names: Names, written: Map<Text, Species> = Map() }

fn RepeatCheck.of(db: State, written: [Species]) -> RepeatCheck {
  var repeats = RepeatCheck { names: naming.names(db.synonyms) }
  for species in written { repeats.add(species) }
  repeats
}

fn RepeatCheck.add(edit self, species: Species) {
  @written[@names.current(species).identity()] = species
}

fn RepeatCheck.refuse_if_listed(self, species: Species) {
  other = @written.get(@names.current(species).identity()) else return
  as_other = if other.identity() == species.identity() { "" } else { ", as {other.name()}" }
  fail calls.invalid("{species.name()} is already on this list{as_other}.")
}
