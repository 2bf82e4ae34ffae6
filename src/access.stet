// Who may see and do what. An export that takes `Staff` is for curators only, and every other one
// asks here.
import calls
import server/backend { User }
import ./roles
import ./state { Branch, Lab, State }

// Where someone sits in the consortium. Those who join by themselves start outside it.
pub type Seat = outside | lab(Text) | curator

pub fn seat_of(db: State, user_id: Str, rank: Int) -> Seat {
  if roles.is_curator(rank) { return :curator }
  if db.seats.get(user_id) is some(lab_id) { :lab(lab_id) } else { :outside }
}

// Refuses anyone who is neither a curator nor in a lab.
pub fn check_inside(db: State, user: User) {
  claim succeeds == (roles.is_curator(user.role) or db.seats.row(user.id) is not none)

  if seat_of(db, user.id, user.role) is :outside {
    fail calls.forbidden("You've joined. Now ask the curator to add you to your lab.")
  }
}

pub fn lab(db: State, id: Str) -> Lab {
  db.labs.get(id) else fail calls.not_found("There's no such lab.")
}

pub fn branch(db: State, id: Str) -> Branch {
  db.branches.get(id) else fail calls.not_found("That branch is no longer in the tree.")
}
