// Who may see and do what. An export that takes `Staff` is for curators only, and every other one
// asks here.
import calls
import server/backend { Staff, User }
import server/private_rows { Private }
import ../share/latin { Species }
import ../share/quarter { Quarter }
import ./roles
import ./state { Branch, Lab, Line, State, Status }

// Where someone sits in the consortium. Those who join by themselves start outside it.
pub type Seat = outside | lab(Text) | curator

pub fn seat_of(db: State, user_id: Str, rank: Int) -> Seat {
  if roles.is_curator(rank) { return :curator }
  if db.seats.get(user_id) is some(lab_id) { :lab(lab_id) } else { :outside }
}

// Refuses anyone who is neither a curator nor in a lab.
pub fn check_inside(db: State, user: User) {
  claim succeeds == (roles.is_curator(user.role) or db.seats.row(user.id) is not none)

  if seat_of(db, user.id, user.role) is :outside {
    fail calls.forbidden("You've joined. Now ask the curator to add you to your lab.")
  }
}

pub fn lab(db: State, id: Str) -> Lab {
  db.labs.get(id) else fail calls.not_found("There's no such lab.")
}

pub fn branch(db: State, id: Str) -> Branch {
  db.branches.get(id) else fail calls.not_found("That branch is no longer in the tree.")
}

// ## A lab's own lines

// A line that someone has been allowed to read.
pub data OpenLine { id: Text, lab_id: Text, line: Line }

pub spec fn OpenLine.is_saved_in(self, db: State) -> Bool {
  db.line(@id) == @line and db.lines.row(@id)?.owner == @lab_id
}

pub spec fn is_in_order_of_id(lines: [OpenLine]) -> Bool {
  every j in 0..lines.size {
    every i in 0..j { lines[i].id < lines[j].id }
  }
}

// A draft would come after all that has been handed in.
pub fn OpenLine.turn(self) -> Int { @line.stamp?.turn else Int.max_value() }

pub fn own_lab(db: State, user: User) -> Text {
  :lab(lab_id) =
    seat_of(db, user.id, user.role) else fail calls.forbidden("Only someone in a lab has lists.")
  lab_id
}

// The user may have been moved since they began to type. This says nothing of whether the lab
// exists.
pub fn check_still_in(db: State, user: User, lab_id: Text) {
  if seat_of(db, user.id, user.role) != :lab(lab_id) {
    fail calls.forbidden(
      "You're no longer in the lab that these were typed for, so nothing was saved."
    )
  }
}

// Returns none if the line is another lab's.
pub fn read_for_lab(db: State, user: User, id: Str, stored: Private<Line>) -> OpenLine? {
  claim if result is not none {
    db.seats.row(user.id) == stored.owner and not roles.is_curator(user.role)
  }

  :lab(lab_id) = seat_of(db, user.id, user.role) else return none
  reader = private_rows.read_as(lab_id)
  OpenLine { id, lab_id: stored.owner, line: try stored.read(reader) }
}

// In the order that they were added.
pub fn own_lines(db: State, user: User) -> List<OpenLine> {
  claim succeeds == (db.seats.row(user.id) is not none and not roles.is_curator(user.role))
  claim if succeeds {
    every found in result {
      found.is_saved_in(db) and db.seats.row(user.id) == found.lab_id
    }
  }

  claim if succeeds {
    every id: Text {
      if db.lines.row(id) is some(stored) and db.seats.row(user.id) == stored.owner {
        any found in result { found.id == id }
      }
    }
  }

  claim if succeeds { is_in_order_of_id(result) }

  rows = db.lines.all_with_key(it => it.lab, own_lab(db, user)).to_list()
  open_each(rows, (id, stored) => read_for_lab(db, user, id, stored))
}

// Another lab's line gets the same answer as one that doesn't exist.
pub fn own_line(db: State, user: User, id: Str) -> OpenLine {
  if db.lines.get(id) is some(stored) and read_for_lab(db, user, id, stored) is some(found) {
    return found
  }

  fail calls.not_found("That line is no longer on your lab's list.")
}

pub fn line_to_change(db: State, user: User, id: Str) -> OpenLine {
  found = own_line(db, user, id)
  if found.line.status is :accepted {
    fail calls.forbidden("{found.line.species.name()} has been accepted, so it can't be changed.")
  }

  found
}

// ## Lines that have been handed in

// Returns none for a draft, or if the user isn't a curator.
pub fn read_for_curator(user: User, id: Str, stored: Private<Line>) -> OpenLine? {
  claim result?.line.status != :draft
  claim if result is not none { roles.is_curator(user.role) }

  if not roles.is_curator(user.role) { return none }
  line = try stored.read(private_rows.read_as(stored.owner))
  if line.status is :draft { none } else { OpenLine { id, lab_id: stored.owner, line } }
}

// In the order that they were handed in.
pub fn lines_to_review(db: State, staff: Staff, status: Status) -> List<OpenLine> {
  rows = db.lines.all_with_key(it => it.status, Int(status)).to_list()
  user = User.of_staff(staff)
  rows.filter_map(((id, stored)) => read_for_curator(user, id, stored)).sorted_by(it => it.turn())
}

pub fn line_to_review(db: State, staff: Staff, id: Str) -> OpenLine {
  claim if succeeds {
    result.id == id and result.is_saved_in(db) and result.line.status is not :draft
  }

  user = User.of_staff(staff)
  if db.lines.get(id) is some(stored) and read_for_curator(user, id, stored) is some(found) {
    return found
  }

  fail calls.not_found("Its lab has withdrawn that line.")
}

// ## Accepted lines, which the whole consortium may see

pub fn read_accepted(id: Str, stored: Private<Line>) -> OpenLine? {
  claim if result is some(found) { found.line.status is :accepted }

  line = try stored.read(private_rows.read_as(stored.owner))
  if line.status is :accepted { OpenLine { id, lab_id: stored.owner, line } } else { none }
}

pub fn accepted_lines(db: State) -> List<OpenLine> {
  claim every found in result { found.is_saved_in(db) and found.line.status is :accepted }
  claim every id: Text {
    if db.line(id)?.status == :accepted {
      any found in result { found.id == id }
    }
  }

  claim is_in_order_of_id(result)

  rows = db.lines.all_with_key(it => it.status, Int(Status.accepted)).to_list()
  prove every id: Text {
    if db.line(id)?.status == :accepted {
      any row in rows { row.0 == id }
    }
  }

  open_each(rows, (id, stored) => read_accepted(id, stored))
}

// This is `filter_map`, with what a proof needs to know of it.
fn open_each(
  rows: [(Text, Private<Line>)],
  open: pure fn(Str, Private<Line>) -> OpenLine?,
) -> List<OpenLine> {
  proved require every j in 0..rows.size {
    every i in 0..j { rows[i].0 < rows[j].0 }
  }

  proved require every (id, stored) in rows {
    if open(id, stored) is some(found) { found.id == id }
  }

  claim every found in result {
    any (id, stored) in rows { open(id, stored) == found }
  }

  claim every (id, stored) in rows {
    if open(id, stored) is some(found) { result.has(found) }
  }

  claim is_in_order_of_id(result)

  var lines = List<OpenLine>()
  for done, (id, stored) in rows {
    invariant every found in lines {
      every j in done..rows.size { found.id < rows[j].0 }
    }

    if open(id, stored) is some(found) { lines.push(found) }
  }

  lines
}

// ## Every line that someone may see

// A line without its long texts, so that one request has room for those of all the labs.
pub data BriefLine { id: Text, lab_id: Text, quarter: Quarter, species: Species, status: Status }

spec fn BriefLine.is_saved_in(self, db: State) -> Bool {
  db.lines.row(@id)?.owner == @lab_id
    and db.line(@id) is some(line)
    and (line.quarter, line.species, line.status) == (@quarter, @species, @status)
}

spec fn may_see(db: State, user: User, id: Text) -> Bool {
  line = db.line(id) else return false
  if roles.is_curator(user.role) { return line.status is not :draft }
  line.status is :accepted or db.seats.row(user.id) == db.lines.row(id)?.owner
}

spec fn has_no_line_twice(lines: [BriefLine]) -> Bool {
  every j in 0..lines.size {
    every i in 0..j { lines[i].id != lines[j].id }
  }
}

fn brief(found: OpenLine) -> BriefLine {
  Line { quarter, species, status, .. } = found.line
  BriefLine { id: found.id, lab_id: found.lab_id, quarter, species, status }
}

// A lab sees the accepted lines and its own, and a curator sees all but the drafts.
pub fn visible_lines(db: State, user: User) -> List<BriefLine> {
  claim if succeeds {
    every found in result { found.is_saved_in(db) and may_see(db, user, found.id) }
  }

  claim if succeeds {
    every id: Text {
      not may_see(db, user, id) or any found in result { found.id == id }
    }
  }

  claim if succeeds { has_no_line_twice(result) }
  claim succeeds == (roles.is_curator(user.role) or db.seats.row(user.id) is not none)

  if roles.is_curator(user.role) { return handed_in_lines(db, user) }
  seen_by_lab(accepted_lines(db), own_lines(db, user))
}

fn seen_by_lab(accepted: [OpenLine], own: [OpenLine]) -> List<BriefLine> {
  accepted.map(brief) + own.filter(it => it.line.status is not :accepted).map(brief)
}

// Opens one line at a time, since all the labs' whole lines might not fit in memory.
fn handed_in_lines(db: State, user: User) -> List<BriefLine> {
  require roles.is_curator(user.role)
  claim every found in result { found.is_saved_in(db) and may_see(db, user, found.id) }
  claim every id: Text {
    not may_see(db, user, id) or any found in result { found.id == id }
  }

  claim has_no_line_twice(result)

  var lines = List<BriefLine>()
  ids = db.lines.all().keys()
  for done, id in ids {
    invariant every found in lines {
      every j in done..ids.size { found.id < ids[j] }
    }

    stored = db.lines.get(id) else panic("that's one of the table's keys")
    if read_for_curator(user, id, stored) is some(found) { lines.push(brief(found)) }
  }

  lines
}
