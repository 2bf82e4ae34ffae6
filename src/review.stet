// The curator's decisions. None of them changes a line's time.
import calls { Seen }
import server/backend { Staff, Tx }
import server/private_rows { Private }
import ./access { OpenLine }
import ./history
import ./ledger
import ./lines { Line }
import ./naming
import ./state { State, Status }

pub type Reason = Text
  where not it.is_blank() and it.char_count() <= 500, "Say why, in up to 500 characters."

export mutation accept(staff: Staff, edit db: State, edit tx: Tx, seen: Seen<List<Line>>) {
  check_unchanged(db, staff, seen)
  names = naming.names(db.synonyms)
  for shown in seen.value {
    genus = names.current(access.line_to_review(db, staff, shown.id).line.species).genus
    if db.branch_named(:genus, genus) is none {
      fail calls.invalid("{genus} isn't in the tree. Place it there first.")
    }
  }

  before = ledger.accepted(db)
  decide(edit db, staff, seen.value, :accepted, "")
  history.record(edit db, edit tx, :accepted(seen.value.size), before)
}

export mutation send_back(staff: Staff, edit db: State, seen: Seen<List<Line>>, reason: Reason) {
  check_unchanged(db, staff, seen)
  decide(edit db, staff, seen.value, :returned, reason)
}

// Undoes a decision, so that the line waits again in its old place.
export mutation reopen(staff: Staff, edit db: State, edit tx: Tx, seen: Seen<Line>) {
  found = access.line_to_review(db, staff, seen.value.id)
  seen.check_unchanged(lines.shown(found.id, found.line))
  if found.line.status is :waiting { fail calls.invalid("That line is already waiting.") }
  before = ledger.accepted(db)
  set_status(edit db, found, :waiting, "")
  if found.line.status is :accepted {
    history.record(edit db, edit tx, :unaccepted(found.line.species.name()), before)
  }
}

fn check_unchanged(db: State, staff: Staff, seen: Seen<List<Line>>) {
  if seen.value.is_empty() { fail calls.invalid("Choose at least one line.") }
  seen.check_unchanged(
    seen.value.map(it => lines.shown(it.id, access.line_to_review(db, staff, it.id).line))
  )
}

fn decide(edit db: State, staff: Staff, chosen: [Line], status: Status, reason: Str) {
  claim db.has_only_decided(old db)
  claim status is :accepted or db.has_same_accepted(old db)

  for shown in chosen {
    invariant db.has_only_decided(old db)

    found = access.line_to_review(db, staff, shown.id)
    if found.line.status is not :waiting {
      fail calls.invalid("{found.line.species.name()} has already been {found.line.status.name}.")
    }

    set_status(edit db, found, status, reason)
  }
}

fn set_status(edit db: State, found: OpenLine, status: Status, reason: Str) {
  proved require found.is_saved_in(db) and found.line.status is not :draft
  claim db.has_only_decided(old db)
  claim found.line.status is :accepted or status is :accepted or db.has_same_accepted(old db)
  claim if (old db).has_no_ties() { db.has_no_ties() }

  db.lines.put(found.id, Private(found.lab_id, state.Line { ..found.line, status, reason }))
}
