// The curator's decisions. None of them changes a line's time.
import calls { Seen }
import server/backend { Staff, Tx }
import server/private_rows { Private }
import ./access { OpenLine }
import ./history
import ./ledger
import ./lines { Line }
import ./state { State, Status }

pub type Reason = Text
  where not it.is_blank() and it.char_count() <= 500, "Say why, in up to 500 characters."

export mutation accept(staff: Staff, edit db: State, edit tx: Tx, seen: Seen<List<Line>>) {
  (chosen, before) = (still_waiting(db, staff, seen), ledger.accepted(db))
  for found in chosen {
    genus = found.line.species.genus
    if db.branch_named(:genus, genus) is none {
      fail calls.invalid("{genus} isn't in the tree. Place it there first.")
    }

    set_status(edit db, found, :accepted, "")
  }

  history.record(edit db, edit tx, :accepted(chosen.size), before)
}

export mutation send_back(staff: Staff, edit db: State, seen: Seen<List<Line>>, reason: Reason) {
  for found in still_waiting(db, staff, seen) { set_status(edit db, found, :returned, reason) }
}

// Undoes a decision, so that the line waits again in its old place.
export mutation reopen(staff: Staff, edit db: State, edit tx: Tx, seen: Seen<Line>) {
  found = access.line_to_review(db, staff, seen.value.id)
  seen.check_unchanged(lines.shown(found.id, found.line))
  if found.line.status is :waiting { fail calls.invalid("That line is already waiting.") }
  before = ledger.accepted(db)
  set_status(edit db, found, :waiting, "")
  if found.line.status is :accepted {
    history.record(edit db, edit tx, :unaccepted(found.line.species.name()), before)
  }
}

// Returns the saved lines, provided that they're as the curator saw them.
fn still_waiting(db: State, staff: Staff, seen: Seen<List<Line>>) -> List<OpenLine> {
  ids = seen.value.map(it => it.id)
  if ids.is_empty() or Set.of(ids).size < ids.size {
    fail calls.invalid("Choose some lines, each once.")
  }

  saved = ids.map(id => access.line_to_review(db, staff, id))
  seen.check_unchanged(saved.map(it => lines.shown(it.id, it.line)))
  if saved.first_where(it => it.line.status is not :waiting) is some(decided) {
    fail calls.invalid("{decided.line.species.name()} has already been {decided.line.status.name}.")
  }

  saved
}

fn set_status(edit db: State, found: OpenLine, status: Status, reason: Str) {
  db.lines.put(found.id, Private(found.lab_id, state.Line { ..found.line, status, reason }))
}
