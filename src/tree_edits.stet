// What a curator does to the tree. Credit isn't saved, but is worked out from the tree whenever
// it's shown, so nothing here has to bring it up to date.
import calls { Edit, Seen }
import server/backend { Staff, Tx }
import ../share/latin { BranchName, Rank }
import ./access
import ./history
import ./ledger
import ./pasted
import ./previews { Preview }
import ./reading
import ./state { Branch, State }
import ./tree

// Each row is an order, and perhaps a family and a genus. Returns how many branches were new. If
// any row is refused, none is saved.
export mutation add_rows(_: Staff, edit db: State, edit tx: Tx, text: Text) -> Int {
  rows = pasted.tree_rows(text)
  pasted.check_count(rows, field: "text")
  size_before = db.branches.size()
  pasted.read_each(rows, field: "text", cells => graft(edit db, edit tx, cells))
  db.branches.size() - size_before
}

// Adds a genus that a lab has handed in, and its family and order too if those are new.
export mutation place_genus(
  _: Staff,
  edit db: State,
  edit tx: Tx,
  genus: Text,
  order: Text,
  family: Text,
) {
  graft(edit db, edit tx, [order, family, genus])
}

// `path` has the names from an order down. Those that the tree already has are left as they are.
fn graft(edit db: State, edit tx: Tx, path: [Text]) {
  if path.size > Rank.all.size {
    fail calls.invalid("Give just an order, a family and a genus.")
  }

  var parent_id: Text? = none
  for depth, typed in path {
    parent_id =
      find_or_add(edit db, edit tx, Rank.all[depth], reading.branch_name(typed), parent_id)
  }
}

fn find_or_add(
  edit db: State,
  edit tx: Tx,
  rank: Rank,
  name: BranchName,
  parent_id: Text?,
) -> Text {
  if db.branch_named(rank, name) is some((id, branch)) {
    if branch.parent_id != parent_id { fail name_taken(db, branch) }
    return id
  }

  id = tx.new_id()
  branch = Branch { rank, name, parent_id }
  check_has_no_twin(db, id, branch)
  db.branches.insert(id, branch)
  id
}

export mutation add_child(_: Staff, edit db: State, edit tx: Tx, parent_id: Text, name: Text) {
  rank = access.branch(db, parent_id).rank.below()
    else fail calls.invalid("The tree stops at genera. Labs hand in the species.")
  new_name = reading.branch_name(name)
  if db.branch_named(rank, new_name) is some((_, other)) { fail name_taken(db, other) }
  _ = find_or_add(edit db, edit tx, rank, new_name, parent_id)
}

export mutation rename(_: Staff, edit db: State, id: Text, change: Edit<Text>) -> Text {
  var branch = access.branch(db, id)
  if branch.rank is :genus {
    fail calls.invalid("A genus can't be renamed, since its name is part of its species' names.")
  }

  branch.name = reading.branch_name(change.over(Text(branch.name)))
  if db.branch_named(branch.rank, branch.name) is some((other_id, other)) and other_id != id {
    fail name_taken(db, other)
  }

  check_has_no_twin(db, id, branch)
  db.branches.put(id, branch)
  branch.name
}

// Moves a genus to another family, or a family to another order.
export mutation move(
  _: Staff,
  edit db: State,
  edit tx: Tx,
  seen: Seen<tree.Branch>,
  parent_id: Text,
) {
  id = seen.value.id
  branch = access.branch(db, id)
  seen.check_unchanged(tree.shown(id, branch))
  moved = moved_to(db, id, parent_id)
  if moved == branch { return }

  before = ledger.accepted(db)
  (from, to) = (db.parent_of(branch)?.name else "", db.parent_of(moved)?.name else "")
  db.branches.put(id, moved)
  history.record(edit db, edit tx, :moved(branch.name, from, to), before)
}

export query preview_move(_: Staff, db: State, id: Text, parent_id: Text) -> Preview {
  previews.dry_run(db, trial => trial.branches.put(id, moved_to(db, id, parent_id)))
}

fn moved_to(db: State, id: Str, parent_id: Str) -> Branch {
  branch = access.branch(db, id)
  if access.branch(db, parent_id).rank.below() != branch.rank {
    fail calls.invalid("A genus can only move to a family, and a family to an order.")
  }

  moved = Branch { ..branch, parent_id: Text(parent_id) }
  check_has_no_twin(db, id, moved)
  moved
}

// Removes a branch with all that's in it. `seen` has all of those, in order of id.
export mutation remove(_: Staff, edit db: State, id: Text, seen: Seen<List<tree.Branch>>) {
  doomed = db.descendants_of(id) + [copy id]
  seen.check_unchanged(
    doomed.sorted().map(it => tree.shown(it, access.branch(db, it))),
    message: "What's in that branch has changed since you saw it. Look again first.",
  )

  reached = db.reached_genera()
  for doomed_id in doomed {
    invariant every key: Text {
      db.branches.row(key) == (old db).branches.row(key)
        or (db.branches.row(key) is none
          and (old db).branches.row(key) is some(was)
          and (was.rank is not :genus or not reached.has(was.name)))
    }

    branch = access.branch(db, doomed_id)
    if branch.rank is :genus and reached.has(branch.name) {
      fail calls.invalid("{branch.name} has accepted species, so it has to stay in the tree.")
    }

    db.branches.remove(doomed_id)
  }
}

fn check_has_no_twin(db: State, id: Str, branch: Branch) {
  twin = db.twin_of(id, branch) else return
  place = db.parent_of(twin)?.name else panic("an order has no twin")
  fail calls.invalid(
    "{place} already has {twin.name}, so {branch.name} would be the same {branch.rank.name} again."
  )
}

fn name_taken(db: State, other: Branch) -> calls.CallError {
  place = db.parent_of(other)?.name else "the tree"
  calls.invalid("The {other.rank.name} {other.name} is already in {place}.")
}
