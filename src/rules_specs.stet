// What a mutation, or a loop or a helper in it, has done to the lines so far. The proofs of
// rules.stet rest on claims in these terms. None of this runs.
part of state

pub spec fn State.has_only_added_drafts(
  self,
  before: State,
  lab_id: Text,
  quarter: Quarter,
) -> Bool {
  every id: Text {
    (earlier, later) = (before.lines.row(id), @lines.row(id))
    later == earlier
      or (earlier is none
        and later?.owner == lab_id
        and opened(later) is some(line)
        and line.status is :draft
        and line.quarter == quarter)
  }
}

pub spec fn State.has_only_handed_in(self, before: State, now: Moment) -> Bool {
  @last_turn >= before.last_turn and every id: Text {
    (earlier, later) = (before.lines.row(id), @lines.row(id))
    later == earlier
      or (opened(earlier)?.status == :draft
        and opened(later)?.status == :waiting
        and opened(later)?.stamp is some(stamp)
        and stamp.at == now
        and before.last_turn < stamp.turn <= @last_turn)
  }
}

pub spec fn State.has_only_resubmitted(self, before: State, now: Moment) -> Bool {
  every id: Text {
    (earlier, later) = (before.lines.row(id), @lines.row(id))
    later == earlier
      or (opened(earlier)?.status is some(:waiting | :returned)
        and opened(later)?.status == :waiting
        and opened(later)?.stamp is some(stamp)
        and stamp.at == now
        and before.last_turn < stamp.turn <= @last_turn)
  }
}

pub spec fn State.has_only_decided(self, before: State) -> Bool {
  every id: Text {
    (earlier, later) = (before.lines.row(id), @lines.row(id))
    later == earlier or is_only_a_decision(earlier, later)
  }
}

pub spec fn State.has_same_accepted(self, before: State) -> Bool {
  every id: Text {
    (@line(id)?.status == :accepted) == (before.line(id)?.status == :accepted)
  }
}
