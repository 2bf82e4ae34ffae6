// What a curator does to the synonyms. Nothing here changes a line, or looks at one that isn't
// accepted.
import calls { Seen }
import server/backend { Staff, Tx }
import ./history
import ./ledger
import ./naming { Synonym }
import ./pasted
import ./previews { Preview }
import ./reading
import ./state { State }
import ./synonyms

// Each pasted row is an old name and then the new.
pub type Typed = single(old_name: Text, new_name: Text) | paste(Text)

// Returns how many were new. If any row is refused, none is saved.
export mutation record(_: Staff, edit db: State, edit tx: Tx, typed: Typed) -> Int {
  claim identical(db.lines, old db.lines)

  added = read_new(db, typed)
  if added.is_empty() { return 0 }

  before = ledger.accepted(db)
  add_all(edit db, added)
  pairs = added.map(it => (it.old_name.name(), it.new_name.name()))
  history.record(edit db, edit tx, :added_synonyms(pairs), before)
  added.size
}

export query preview_record(_: Staff, db: State, typed: Typed) -> Preview {
  added = read_new(db, typed) catch refusal { return :refused(refusal.message) }
  previews.dry_run(db, count: added.size, trial => add_all(edit trial, added))
}

export mutation remove(_: Staff, edit db: State, edit tx: Tx, seen: Seen<synonyms.Synonym>) {
  claim identical(db.lines, old db.lines)

  found = synonyms.shown(saved(db, seen.value.id))
  seen.check_unchanged(found)

  before = ledger.accepted(db)
  take_out(edit db, found.id)
  history.record(edit db, edit tx, :removed_synonym(found.old_name, found.new_name), before)
}

export query preview_remove(_: Staff, db: State, id: Text) -> Preview {
  previews.dry_run(db, trial => {
    _ = saved(trial, id)
    take_out(edit trial, id)
  })
}

fn saved(db: State, id: Str) -> Synonym {
  db.synonyms.get(id) else fail calls.not_found("That synonym has already been removed.")
}

fn add_all(edit db: State, added: [Synonym]) {
  for synonym in added { db.synonyms.insert(synonym.old_name.identity(), synonym) }
  check_all_are_placed(db)
}

fn take_out(edit db: State, id: Str) {
  db.synonyms.remove(id)
  check_all_are_placed(db)
}

fn check_all_are_placed(db: State) {
  genus = db.missing_genus() else return
  fail calls.invalid("{genus} isn't in the tree, and an accepted line would count in it.")
}

// Nothing calls this. It proves that removing a synonym just after adding it restores all credit.
pub fn removal_restores_credit(db: State, synonym: Synonym) -> ProofOnly<Bool> {
  require not db.synonyms.has(synonym.old_name.identity())
  claim if succeeds { result }

  var trial = copy db

  // allow(lost-edit): This is a dry run.
  add_all(edit trial, [copy synonym])
  take_out(edit trial, synonym.old_name.identity())
  (before, after) = (ledger.accepted(db), ledger.accepted(trial))
  proof ledger.ledgers_agree(db, before, trial, after)
  proof ledger.ledgers_agree(trial, after, db, before)
  proof_only(ledger.earn_the_same_in(before, after) and ledger.earn_the_same_in(after, before))
}

// ## Reading what was typed

// Leaves out those that are already recorded.
fn read_new(db: State, typed: Typed) -> List<Synonym> {
  var reader = Reader { steps: db.synonyms.all().to_map() }
  match typed {
    :single(old_name, new_name) => reader.read([old_name, new_name])
    :paste(text) => {
      rows = pasted.list_rows(text)
      pasted.check_count(rows)
      pasted.read_each(rows, cells => reader.read(cells))
    }
  }

  reader.added
}

// `steps` has the saved synonyms and those in `added`. A shortcut leads to a later name on the same
// chain, so that a long chain isn't walked again for each row. Both go by identity.
type Reader {
  steps: Map<Text, Synonym>,
  shortcuts: Map<Text, Text> = Map(),
  added: List<Synonym> = [],
}

fn Reader.read(edit self, cells: [Text]) {
  [first, second] = cells else fail calls.invalid("Give just the old name, and then the new.")
  (old_name, new_name) = (reading.species(first), reading.species(second))
  key = old_name.identity()
  if @steps.get(key)?.new_name is some(recorded) {
    if recorded.identity() == new_name.identity() { return }
    fail calls.invalid("{old_name.name()} already stands for {recorded.name()}.")
  }

  if @end_of_chain(new_name.identity()) == key {
    fail calls.invalid("That would lead {old_name.name()} back to itself.")
  }

  @steps[key] = Synonym { old_name, new_name }
  @added.push(Synonym { old_name, new_name })
}

fn Reader.end_of_chain(edit self, take start: Text) -> Text {
  var at = start, passed = List<Text>()
  while @steps.get(at) is some(step) {
    passed.push(at)
    at = @shortcuts.get(at) else step.new_name.identity()
  }

  for key in passed { @shortcuts[key] = at }
  at
}
