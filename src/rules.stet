// The rules that every change to the saved data has to follow. state.tests breaks each of them.
part of state

pub State is saved_state.Stored {
  keeps_members = true
  keeps_jobs = true
  staff_role = Role.curator.rank()

  // This runs after every change, whichever mutation, job or sign-up made it. If a rule is broken,
  // nothing is saved. Each has a function below, and `stet prove` shows that no mutation breaks one
  // that has a `proved require`.
  fn rules(before: State, after: State, edit tx: Tx) {
    // A new table won't compile until it's listed here, so that its rules aren't forgotten.
    State {
      names: _,
      labs: _,
      seats: _,
      branches: _,
      lines: _,
      last_turn: _,
      synonyms: _,
      history: _,
    } = after

    // People and labs
    only_curators_name_others(before, after, edit tx)
    only_curators_change_labs(before, after, edit tx)
    curators_are_in_no_lab(before, after, edit tx)

    // The tree and the synonyms
    only_curators_change_tree(before, after, edit tx)
    only_curators_change_synonyms(before, after, edit tx)
    branches_keep_their_ranks(before, after, edit tx)
    tags_make_no_twins(before, after, edit tx)

    // Lines
    labs_edit_only_their_own_lines(before, after, edit tx)
    labs_keep_within_their_limit(before, after, edit tx)
    only_curators_decide(before, after, edit tx)
    accepted_lines_are_locked(before, after, edit tx)
    changed_lines_get_new_times(before, after, edit tx)

    // The history
    history_is_only_added_to(before, after, edit tx)
    history_names_its_authors(before, after, edit tx)
    shifts_of_credit_are_recorded(before, after, edit tx)

    // No mutation makes a tie. `invariants` has the test of this, which covers older rows too.
    // Keep it here: the proofs above only pass on to the mutations if this function has one too.
    if not tx.skips_proof {
      proved require if before.has_no_ties() { after.has_no_ties() }
    }
  }

  // These are true of all the rows. A new release tests them before it starts.
  fn invariants(before: State, after: State, edit checks: saved_state.Checks) {
    branches = after.branches
    has_parent = branches.all_new_values(
      before.branches,
      branch => (branch.rank, branch.parent_id),
      ((rank, parent_id)) => parent_id is not some(id) or branches.get(id)?.rank.below() == rank,
    )
    checks.guard_rule("a genus is in a family, and a family is in an order", has_parent)

    no_orphans = branches.all_changes(before.branches, (id, _, later) => {
      later is not none or branches.count_by(it => it.parent, id) == 0
    })

    checks.guard_rule("a branch isn't removed from under its children", no_orphans)

    is_filed_by_old_name = after.synonyms.all_changes(before.synonyms, (key, _, later) => {
      later is not some(synonym) or key == synonym.old_name.identity()
    })

    checks.guard_rule("a name stands directly for only one other", is_filed_by_old_name)

    same_synonyms = after.synonyms.all_changes(before.synonyms, (_, _, _) => false)
    has_no_loop = same_synonyms or naming.follow_all(after.synonyms) is not none
    checks.guard_rule("no name leads back to itself", has_no_loop)

    accepts_nothing =
      after.lines.all_changes(before.lines, (_, _, later) => opened(later)?.status != :accepted)
    keeps_genera = branches.all_old_rows(before.branches, branch => {
      branch.rank is not :genus or after.branch_named(:genus, branch.name) is not none
    })

    is_placed = (accepts_nothing and keeps_genera and same_synonyms)
      or (has_no_loop and after.missing_genus() is none)
    checks.guard_rule("an accepted line counts in a genus that's in the tree", is_placed)

    // A line without a lab would take credit from the others, and be in nobody's standing.
    has_lab = after.lines.all_new_values(before.lines, line => line.owner, id => after.labs.has(id))
      and after.seats.all_new_values(before.seats, id => id, id => after.labs.has(id))
      and after.labs.all_changes(before.labs, (_, _, later) => later is not none)
    checks.guard_rule("each line and seat has its lab, which is never removed", has_lab)

    has_own_turn = after.last_turn >= before.last_turn
      and after.lines.all_changes(before.lines, (_, _, later) => {
        turn = opened(later)?.stamp?.turn else return true
        turn <= after.last_turn and after.lines.count_by(it => it.turn, turn) == 1
      })

    // A start has no earlier rows to trust, and a proof can't learn enough from the index there.
    is_tie_free = has_own_turn and (before.lines.size() > 0 or after.passes_test_for_ties())
    checks.guard_rule("no two lines tie", is_tie_free)
    proved require if before.has_no_ties() and checks.have_passed() { after.has_no_ties() }
  }
}

// ## People and labs

fn only_curators_name_others(before: State, after: State, edit tx: Tx) {
  only_own_name = after.names.all_changes(before.names, (id, _, _) => id == tx.user_id)
  tx.guard_rule("only a curator can set someone else's name", only_own_name or is_by_curator(tx))
}

fn only_curators_change_labs(before: State, after: State, edit tx: Tx) {
  same_labs = after.labs.all_changes(before.labs, (_, _, _) => false)
    and after.seats.all_changes(before.seats, (_, _, _) => false)
  kept = tx.keeps_rule(
    "only a curator changes the labs, or who is in them",
    same_labs or is_by_curator(tx),
  )
  proved require kept
}

// The prover doesn't follow the library's table of accounts, so this is only guarded.
fn curators_are_in_no_lab(before: State, after: State, edit tx: Tx) {
  sits_apart = after.seats.all_changes(
    before.seats,
    (id, _, _) => not is_seated_curator(after, tx, id),
  ) and tx.members.new_roles().all(given => not is_seated_curator(after, tx, given.id))
  tx.guard_rule("a curator is in no lab", sits_apart)
}

fn is_seated_curator(db: State, tx: Tx, user_id: Str) -> Bool {
  db.seats.has(user_id)
    and tx.members.get(user_id) is some(member)
    and roles.is_curator(member.role)
}

// ## The tree and the synonyms

fn only_curators_change_tree(before: State, after: State, edit tx: Tx) {
  same_tree = after.branches.all_changes(before.branches, (_, _, _) => false)
  kept = tx.keeps_rule("only a curator changes the tree", same_tree or is_by_curator(tx))
  proved require kept
}

fn only_curators_change_synonyms(before: State, after: State, edit tx: Tx) {
  same_synonyms = after.synonyms.all_changes(before.synonyms, (_, _, _) => false)
  kept = tx.keeps_rule("only a curator changes the synonyms", same_synonyms or is_by_curator(tx))
  proved require kept
}

fn branches_keep_their_ranks(before: State, after: State, edit tx: Tx) {
  same_ranks = after.branches.all_changes(before.branches, (_, earlier, later) => {
    earlier is none or later is none or earlier?.rank == later?.rank
  })

  kept = tx.keeps_rule("a branch keeps its rank", same_ranks)
  proved require kept
}

// This isn't among the invariants, since an older tree that has twins still has to start.
fn tags_make_no_twins(before: State, after: State, edit tx: Tx) {
  no_twins = after.branches.all_changes(before.branches, (id, _, later) => {
    later is not some(branch) or after.twin_of(id, branch) is none
  })

  tx.guard_rule("a tag doesn't put one branch in its family or order twice", no_twins)
}

// ## Lines

fn labs_edit_only_their_own_lines(before: State, after: State, edit tx: Tx) {
  (own_lab, is_curator) = (lab_acting(before, tx), is_by_curator(tx))
  only_own_lines = after.lines.all_changes(before.lines, (_, earlier, later) => {
    (is_absent_or_owned(earlier, own_lab) and is_absent_or_owned(later, own_lab))
      or (is_curator and is_only_a_decision(earlier, later))
  })

  kept = tx.keeps_rule("only a line's own lab edits it, or changes its time", only_own_lines)
  proved require kept
}

fn is_absent_or_owned(stored: Private<Line>?, lab_id: Text?) -> Bool {
  stored is not some(line) or lab_id == line.owner
}

// Undoing an acceptance may take a lab past its limit, and it can still edit and remove lines.
fn labs_keep_within_their_limit(before: State, after: State, edit tx: Tx) {
  has_room = after.lines.all_changes(before.lines, (_, earlier, _) => earlier is not none)
    or (lab_acting(before, tx) is some(lab_id)
      and count_unaccepted(after, lab_id) <= max_unaccepted)
  tx.guard_rule("a lab adds no line past its limit of unaccepted ones", has_room)
}

fn count_unaccepted(db: State, lab_id: Text) -> Int {
  rows = db.lines.all_with_key(it => it.lab, lab_id).values()
  rows.count(stored => opened(stored)?.status != :accepted)
}

fn only_curators_decide(before: State, after: State, edit tx: Tx) {
  no_decisions = after.lines.all_changes(before.lines, (_, earlier, later) => {
    opened(earlier)?.status != :accepted
      and opened(later)?.status is not some(:accepted | :returned)
  })

  kept = tx.keeps_rule(
    "only a curator accepts, returns or unaccepts a line",
    no_decisions or is_by_curator(tx),
  )
  proved require kept
}

fn accepted_lines_are_locked(before: State, after: State, edit tx: Tx) {
  stays_as_accepted = after.lines.all_changes(before.lines, (_, earlier, later) => {
    opened(earlier)?.status != :accepted or is_only_a_decision(earlier, later)
  })

  kept = tx.keeps_rule("nobody edits or removes an accepted line", stays_as_accepted)
  proved require kept
}

fn changed_lines_get_new_times(before: State, after: State, edit tx: Tx) {
  is_curator = is_by_curator(tx)
  no_backdating = after.last_turn >= before.last_turn
    and after.lines.all_changes(before.lines, (_, earlier, later) => {
      line = opened(later) else return true
      stamp = line.stamp else return true
      is_new_time = stamp.at == tx.now and before.last_turn < stamp.turn <= after.last_turn
      if is_curator { is_only_a_decision(earlier, later) } else { is_new_time }
    })

  kept = tx.keeps_rule("a line that's changed or resubmitted gets a new time", no_backdating)
  proved require kept
}

// ## The history

fn history_is_only_added_to(before: State, after: State, edit tx: Tx) {
  is_curator = is_by_curator(tx)
  only_added =
    after.history.all_changes(before.history, (_, earlier, _) => earlier is none and is_curator)
  kept = tx.keeps_rule("only a curator adds to the history, and nobody rewrites it", only_added)
  proved require kept
}

fn history_names_its_authors(before: State, after: State, edit tx: Tx) {
  names_its_author = after.history.all_changes(before.history, (_, _, later) => {
    later is not some(event) or (event.curator_id == tx.user_id and event.at == tx.now)
  })

  kept = tx.keeps_rule("a row of the history says who added it, and when", names_its_author)
  proved require kept
}

fn shifts_of_credit_are_recorded(before: State, after: State, edit tx: Tx) {
  same_accepted = after.lines.all_changes(before.lines, (_, earlier, later) => {
    (opened(earlier)?.status == :accepted) == (opened(later)?.status == :accepted)
  })

  // Finding the reached genera reads every accepted line, and only matters to a removal.
  removes_nothing = after.branches.all_changes(before.branches, (_, _, later) => later is not none)
  reached = if removes_nothing { Set<Text>() } else { after.reached_genera() }
  same_places = after.branches.all_changes(before.branches, (_, earlier, later) => {
    was = earlier else return true
    branch = later else return was.rank is not :genus or not reached.has(was.name)
    was.parent_id == branch.parent_id and (was.rank is not :genus or was.name == branch.name)
  })

  same_synonyms = after.synonyms.all_changes(before.synonyms, (_, _, _) => false)
  same_credit = same_accepted and same_places and same_synonyms
  kept = tx.keeps_rule(
    "a change that could shift the credit adds to the history",
    same_credit or after.history.size() > before.history.size(),
  )
  proved require kept

  // The new row has to compare the right two ledgers. Checking that here would double the work.
  if not tx.skips_proof {
    proved require same_credit or credit_history.records_shifts(before, after)
  }
}

// ## What several rules use

fn is_by_curator(tx: Tx) -> Bool { roles.is_curator(tx.role) }

// A curator's seat would count for nothing, so the proofs don't rest on their having none.
fn lab_acting(before: State, tx: Tx) -> Text? {
  if is_by_curator(tx) { none } else { before.seats.get(tx.user_id) }
}

// Whether a line that had been handed in is the same but for its status and its reason.
fn is_only_a_decision(earlier: Private<Line>?, later: Private<Line>?) -> Bool {
  (some(was), some(line)) = (opened(earlier), opened(later)) else return false
  earlier?.owner == later?.owner
    and was.stamp is not none
    and was.stamp == line.stamp
    and (was.species, was.assembly, was.quarter) == (line.species, line.assembly, line.quarter)
}

// The rules read every lab's lines. A claim in main.stet keeps other code from calling this.
fn opened(stored: Private<Line>?) -> Line? {
  line = try stored
  line.read(private_rows.read_as(line.owner))
}
