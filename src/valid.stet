// What's true of all the saved rows together. rules.stet proves that it stays true, so the proofs
// of credit may rest on it.
part of state

// Looks inside any line, which only a proof may do.
pub spec fn State.line(self, id: Text) -> Line? { opened(@lines.row(id)) }

// No two lines have one turn, and the next turn will be later than them all.
pub spec fn State.has_no_ties(self) -> Bool {
  every id: Text {
    if @line(id)?.stamp is some(stamp) {
      stamp.turn <= @last_turn and every other: Text {
        if @line(other)?.stamp is some(rival) and rival.turn == stamp.turn { id == other }
      }
    }
  }
}

fn State.passes_test_for_ties(self) -> Bool {
  claim if result { @has_no_ties() }

  var holders = Map<Int, Text>()
  rows = @lines.all().to_list()
  for done, (id, stored) in rows {
    invariant every i in 0..done {
      if opened(rows[i].1)?.stamp is some(stamp) {
        stamp.turn <= @last_turn and holders.get(stamp.turn) == rows[i].0
      }
    }

    stamp = opened(stored)?.stamp else continue
    if stamp.turn > @last_turn or holders.has(stamp.turn) { return false }
    holders[stamp.turn] = id
  }

  true
}

// A change that gives no line a new turn can't make a tie.
pub proof fn State.keeps_turns(self, before: State) {
  require @last_turn == before.last_turn
  require every id: Text {
    @line(id)?.stamp is none or @line(id)?.stamp == before.line(id)?.stamp
  }

  claim if before.has_no_ties() { @has_no_ties() }
}

pub proof fn a_new_state_is_valid() { claim State {}.has_no_ties() }
