// Why each lab's credit is what it is. A late acceptance, a move or a synonym can take credit from
// a lab that did nothing, so each such decision is saved with the species that it affected.
import server/backend { Tx, User }
import ../share/novelty { Novelty }
import ./access
import ./account
import ./labs { LabTag }
import ./ledger { Scored }
import ./state { Deed, Event, Shift, State }

// `before` is the ledger from before the deed was done.
pub fn record(edit db: State, edit tx: Tx, deed: Deed, before: [Scored]) {
  claim identical(db.lines, old db.lines)
  claim db.history.size() > (old db).history.size()
  claim if ledger.accepted(db) returns now and shifts(before, now) returns all {
    any id: Text {
      (old db).history.row(id) is none and db.history.row(id)?.shifts == all
    }
  }

  event = Event {
    at: tx.now,
    curator_id: tx.user_id,
    deed,
    shifts: shifts(before, ledger.accepted(db)),
  }

  db.history.insert(tx.new_id(), event)
}

// Whether a new row of the history has all the shifts from one state's ledger to the other's.
pub spec fn records_shifts(before: State, after: State) -> Bool {
  if ledger.accepted(before) returns was
      and ledger.accepted(after) returns now
      and shifts(was, now) returns all {
    any id: Text {
      before.history.row(id) is none and after.history.row(id)?.shifts == all
    }
  }
}

fn shifts(before: [Scored], after: [Scored]) -> List<Shift> {
  var by_line = Map.of(before, it => (it.found.id, Shift { ..blank_shift(it), before: it.novelty }))
  for scored in after {
    by_line.get_or_insert(scored.found.id, blank_shift(scored)).after = scored.novelty
  }

  by_line.values().filter(shift => shift.before != shift.after)
}

fn blank_shift(scored: Scored) -> Shift {
  species = scored.found.line.species.name()
  Shift { species, lab_id: scored.found.lab_id, before: none, after: none }
}

// ## What's shown

// What a deed did to one lab. `points` is what it gained, and is negative for a loss.
pub data Effect { lab: LabTag, points: Int, shifts: List<Shift> }

pub data Story { key id: Text, at: Moment, curator: Text, deed: Deed, effects: List<Effect> }

// `next` is what to pass as `before` for the following page, if there is one.
pub data StoryPage { stories: List<Story>, next: Text? }

const page_size = 20

// Newest first.
export query list(user: User, db: State, before: Text?) -> StoryPage {
  claim if succeeds {
    every story in result.stories {
      db.history.row(story.id) is some(event)
        and story.at == event.at
        and story.curator == (db.names.row(event.curator_id) else "")
    }
  }

  access.check_inside(db, user)
  page = db.history.all().reversed().page(before else "", page_size, (id, event) => Story {
    id,
    at: event.at,
    curator: account.name_of(db, event.curator_id),
    deed: event.deed,
    effects: effects(db, event.shifts),
  })

  StoryPage { stories: page.items, next: page.next }
}

// What the history would show for a change from one state to the other.
pub fn effects_between(before: State, after: State) -> List<Effect> {
  effects(before, shifts(ledger.accepted(before), ledger.accepted(after)))
}

fn effects(db: State, all_shifts: [Shift]) -> List<Effect> {
  labs.tags(db).values().filter_map(lab => {
    own = all_shifts.filter(shift => shift.lab_id == lab.id)
    points = own.sum(shift => worth(shift.after) - worth(shift.before))
    if own.is_empty() { none } else { Effect { lab, points, shifts: own } }
  })
}

fn worth(novelty: Novelty?) -> Int { novelty?.points else 0 }
