// Proves that no query tells someone in a lab, or someone waiting for one, about another lab's
// drafts, waiting lines or returned lines, or even whether it has any. Nothing calls this code.
import extra/data_table { Query }
import server/backend { Now, User }
import ../share/quarter { Quarter }
import ./access { OpenLine }
import ./account
import ./bare
import ./coverage
import ./credit
import ./history
import ./register
import ./roles
import ./sheets
import ./state { State }
import ./synonyms
import ./tree

// Two states of the server, which differ only in what's hidden from the user.
pub type Worlds { user_id: Text, first: State, second: State }
  claim look_alike(@first, @second, @user_id)

// Whether they give the same reply, or the same refusal.
inline fn Worlds.agree<T: Owned, E>(
  self,
  user: User,
  ask: fn(State) -> T fails E,
) -> ProofOnly<Bool> fails nothing {
  if user.id != @user_id or roles.is_curator(user.role) { return proof_only(true) }

  // The queries get their lines from these two functions, so first show that those agree.
  (accepted, other_accepted) = (access.accepted_lines(@first), access.accepted_lines(@second))
  proof same_lines(accepted, other_accepted)
  own = outcome(() => access.own_lines(@first, user))
  other_own = outcome(() => access.own_lines(@second, user))
  proof {
    if own is :replied(these) and other_own is :replied(those) { same_lines(these, those) }
  }

  (reply, other_reply) = (outcome(() => ask(@first)), outcome(() => ask(@second)))
  proof_only(identical(reply, other_reply))
}

// ## Every query that doesn't take `Staff`
// Add a function for each new one.

pub fn me(worlds: Worlds, user: User) -> ProofOnly<Bool> {
  claim result

  worlds.agree(user, db => account.me(user, db))
}

pub fn my_name(worlds: Worlds, user: User) -> ProofOnly<Bool> {
  claim result

  worlds.agree(user, db => account.my_name(user, db))
}

pub fn sheet(worlds: Worlds, user: User, now: Now, quarter: Quarter?) -> ProofOnly<Bool> {
  claim result

  worlds.agree(user, db => sheets.sheet(user, db, now, quarter))
}

pub fn standings(worlds: Worlds, user: User, quarter: Quarter?) -> ProofOnly<Bool> {
  claim result

  worlds.agree(user, db => credit.standings(user, db, quarter))
}

pub fn outline(worlds: Worlds, user: User) -> ProofOnly<Bool> {
  claim result

  worlds.agree(user, db => coverage.outline(user, db))
}

pub fn summary(worlds: Worlds, user: User) -> ProofOnly<Bool> {
  claim result

  worlds.agree(user, db => coverage.summary(user, db))
}

pub fn openings(worlds: Worlds, user: User) -> ProofOnly<Bool> {
  claim result

  worlds.agree(user, db => bare.openings(user, db))
}

pub fn orders_and_families(worlds: Worlds, user: User) -> ProofOnly<Bool> {
  claim result

  worlds.agree(user, db => tree.orders_and_families(user, db))
}

pub fn register_list(worlds: Worlds, user: User, query: Query) -> ProofOnly<Bool> {
  claim result

  worlds.agree(user, db => register.list(user, db, query))
}

pub fn earliest_in(worlds: Worlds, user: User, id: Text) -> ProofOnly<Bool> {
  claim result

  worlds.agree(user, db => register.earliest_in(user, db, id))
}

pub fn as_csv(worlds: Worlds, user: User) -> ProofOnly<Bool> {
  claim result

  worlds.agree(user, db => register.as_csv(user, db))
}

pub fn history_list(worlds: Worlds, user: User, cursor: Text?) -> ProofOnly<Bool> {
  claim result

  worlds.agree(user, db => history.list(user, db, cursor))
}

pub fn synonyms_list(worlds: Worlds, user: User, query: Query) -> ProofOnly<Bool> {
  claim result

  worlds.agree(user, db => synonyms.list(user, db, query))
}

// The two may differ in any lines that the user may not see, and in their count of turns.
spec fn look_alike(db: State, other: State, user_id: Text) -> Bool {
  identical(db.names, other.names)
    and identical(db.labs, other.labs)
    and identical(db.seats, other.seats)
    and identical(db.branches, other.branches)
    and identical(db.synonyms, other.synonyms)
    and identical(db.history, other.history)
    and every id: Text {
      if may_see(db, user_id, id) or may_see(other, user_id, id) {
        db.lines.row(id) == other.lines.row(id)
      }
    }
}

// This doesn't ask access.stet, or a mistake there would change the rule along with the code.
spec fn may_see(db: State, user_id: Text, id: Text) -> Bool {
  db.lines.row(id) is some(stored)
    and (db.line(id)?.status == :accepted or db.seats.row(user_id) == stored.owner)
}

type Outcome<T, E> = replied(T) | refused(E)

fn outcome<T, E>(ask: fn() -> T fails E) -> Outcome<T, E> {
  :replied(ask() catch refusal { return :refused(refusal) })
}

proof fn same_lines(these: [OpenLine], those: [OpenLine]) {
  require access.is_in_order_of_id(these) and access.is_in_order_of_id(those)
  require every found in these { those.has(found) }
  require every found in those { these.has(found) }
  claim identical(these, those)

  // Two sorted lists with the same members are the same list.
  same_members_sorted(these, those, (a, b) => a.id < b.id)
}
