// These tests break each rule on purpose. The mutations never do, so nothing else would notice if a
// rule were weakened or removed.
import ./sample_names { add_synonym, numbered }

const cat = Line {
  quarter: Quarter { year: 2027, number: 1 },
  species: Species { genus: "Felis", epithet: "catus" },
  assembly: "",
}

const now = Moment.epoch() + 24h
const waiting_cat = Line { ..cat, status: :waiting, stamp: Stamp { turn: 1, at: Moment.epoch() } }

fn acceptance(by: Str, at: Moment = now) -> Event {
  Event { at, curator_id: by, deed: :accepted(1), shifts: [] }
}

fn decided(status: Status, turn: Int) -> Line {
  Line { ..cat, status, stamp: Stamp { turn, at: Moment.epoch() } }
}

// Ann works at Kew, which has all the lines, and Bo works at Sanger. Lost's lab doesn't exist.
fn sample_state() -> State {
  var sample = State {}
  sample.labs.insert("kew", Lab { name: "Kew" })
  sample.labs.insert("sanger", Lab { name: "Sanger" })
  sample.branches.insert("o", Branch { rank: :order, name: "Carnivora", parent_id: none })
  sample.branches.insert("f", family_in("o", "Felidae"))
  sample.branches.insert("g", genus_in("f", "Felis"))
  sample.branches.insert("o2", Branch { rank: :order, name: "Rodentia", parent_id: none })
  sample.branches.insert("f2", family_in("o2", "Muridae"))
  sample.seats.insert("ann", "kew")
  sample.seats.insert("bo", "sanger")
  sample.seats.insert("lost", "nowhere")
  sample.lines.insert("draft", Private("kew", cat))
  sample.lines.insert("waiting", Private("kew", waiting_cat))
  sample.lines.insert("accepted", Private("kew", decided(:accepted, 2)))
  sample.lines.insert("returned", Private("kew", decided(:returned, 3)))
  sample.history.insert("first", acceptance("founder", at: now - 1h))
  sample.last_turn = 5
  sample
}

fn family_in(parent_id: Str, name: BranchName) -> Branch {
  Branch { rank: :family, name, parent_id: Text(parent_id) }
}

fn genus_in(parent_id: Str, name: BranchName) -> Branch {
  Branch { rank: :genus, name, parent_id: Text(parent_id) }
}

// Returns whether the rules let `user_id` make this edit to the sample.
fn is_allowed(user_id: Str, make_edit: fn(edit State)) -> Bool {
  role = if user_id == "curator" { Role.curator } else { Role.member }
  is_allowed_as(user_id, role, make_edit)
}

// A curator's edit comes with a new row of history, unless `is_recorded` is false.
fn is_allowed_as(
  user_id: Str,
  role: Role,
  is_recorded: Bool = true,
  make_edit: fn(edit State),
) -> Bool {
  before = sample_state()
  var after = copy before, tx = saved_state.fake_tx(user_id, now, role.rank())
  make_edit(edit after)
  if role is :curator and is_recorded { after.history.insert("latest", acceptance(user_id)) }
  saved_state.run_rules(before, after, edit tx)
  tx.broken_rule is none
}

test "only a curator can set someone else's name" {
  expect is_allowed(each("ann", "curator"), db => db.names.put("ann", "Ann"))
  expect not is_allowed("bo", db => db.names.put("ann", "Ann"))
}

test "only a curator changes the labs, or who is in them" {
  id = each("kew", "new")
  expect is_allowed("curator", db => db.labs.put(id, Lab { name: "Other" }))
  expect not is_allowed("ann", db => db.labs.put(id, Lab { name: "Other" }))
  expect is_allowed("curator", db => db.seats.put("bo", "kew"))
  expect not is_allowed("bo", db => db.seats.put("bo", "kew"))
}

test "each line and seat has its lab, which is never removed" {
  expect not is_allowed("curator", db => db.labs.remove(each("kew", "sanger")))
  expect not is_allowed("curator", db => db.seats.put("bo", "nowhere"))
  expect not is_allowed("lost", db => db.lines.put("new", Private("nowhere", cat)))
}

// Returns whether a curator may give someone this role, and leave them with a seat or without.
fn may_place(role: Role, had_seat: Bool, has_seat: Bool) -> Bool {
  var before = sample_state(), tx = saved_state.fake_tx("curator", now, Role.curator.rank())
  id = members.add_account(edit tx, "cy@example.com", members.no_password(), database).id
  if had_seat { before.seats.put(id, "kew") }
  var after = copy before
  if has_seat { after.seats.put(id, "kew") } else { after.seats.remove(id) }
  members.set_role(edit tx, id, role.rank(), members.allowed_by_app(), database)
  saved_state.run_rules(before, after, edit tx)
  tx.broken_rule is none
}

test "a curator is in no lab" {
  had_seat = each(false, true)
  expect may_place(:member, had_seat, true) and may_place(:curator, had_seat, false)
  expect not may_place(:curator, had_seat, true)
}

test "only a curator changes the tree" {
  expect is_allowed("curator", db => db.branches.put("new", genus_in("f", "Lynx")))
  expect not is_allowed("ann", db => db.branches.put("new", genus_in("f", "Lynx")))
}

test "a genus is in a family, and a family is in an order" {
  expect not is_allowed("curator", db => db.branches.put("g", genus_in(each("o", "x"), "Felis")))
  expect not is_allowed("curator", db => db.branches.remove(each("o", "f")))
}

test "a tag doesn't put one branch in its family or order twice" {
  expect not is_allowed("curator", db => db.branches.put("new", genus_in("f", "Felis [cat]")))
  expect not is_allowed("curator", db => db.branches.put("f2", family_in("o", "Felidae [cat]")))
  expect not is_allowed("curator", db => {
    db.branches.put("one", genus_in("f2", "Mus [z]"))
    db.branches.put("two", genus_in("f2", each("Mus", "Mus [a]")))
  })

  expect is_allowed("curator", db => db.branches.put("new", genus_in("f2", "Felis [plant]")))
  expect is_allowed("curator", db => db.branches.put("new", genus_in("f", each("Feli", "Felisa"))))
  namesake = Branch { rank: :order, name: "Carnivora [plant]", parent_id: none }
  expect is_allowed("curator", db => db.branches.put("new", namesake))
}

test "only a curator changes the synonyms" {
  expect is_allowed("curator", db => add_synonym(edit db.synonyms, "Felis uncia", "Uncia uncia"))
  expect not is_allowed("ann", db => add_synonym(edit db.synonyms, "Felis uncia", "Uncia uncia"))
}

test "a name stands directly for only one other" {
  expect not is_allowed("curator", db => {
    add_synonym(edit db.synonyms, "Felis uncia", "Uncia uncia")
    (old_name, new_name) =
      (sample_names.species("Felis un-cia"), sample_names.species("Lynx uncia"))
    db.synonyms.put(old_name.name(), naming.Synonym { old_name, new_name })
  })
}

test "no name leads back to itself" {
  expect not is_allowed(
    "curator",
    db => add_synonym(edit db.synonyms, "Felis uncia", "Felis un-cia"),
  )
  expect not is_allowed("curator", db => {
    add_synonym(edit db.synonyms, "Felis uncia", "Uncia uncia")
    add_synonym(edit db.synonyms, "Uncia uncia", "Felis uncia")
  })
}

test "a branch keeps its rank" {
  as_order = Branch { rank: :order, name: "Felidae", parent_id: none }
  expect not is_allowed("curator", db => db.branches.put("f", as_order))
}

test "a lab edits only its own lines" {
  edited = Line { ..cat, assembly: "GCA_1" }
  (id, other) = (each("draft", "new"), each("bo", "curator", "stranger"))
  expect is_allowed("ann", db => db.lines.put(id, Private("kew", edited)))
  expect not is_allowed(other, db => db.lines.put(id, Private("kew", edited)))
  expect not is_allowed(other, db => db.lines.remove("draft"))
  expect not is_allowed(each("ann", "bo"), db => db.lines.put("draft", Private("sanger", cat)))
}

// Adds drafts that each have their own species.
fn add_drafts(edit db: State, lab_id: Str, count: Int) {
  for n in 0..count {
    species = sample_names.species(numbered(n))
    db.lines.put("new {n}", Private(Text(lab_id), Line { ..cat, species }))
  }
}

test "a lab adds no line past its limit of unaccepted ones" {
  // Kew already has a draft, a waiting line and a returned one, and its accepted one doesn't count.
  expect is_allowed("ann", db => add_drafts(edit db, "kew", 9_997))
  expect not is_allowed("ann", db => add_drafts(edit db, "kew", 9_998))
  expect is_allowed("bo", db => add_drafts(edit db, "sanger", 10_000))
}

// Saves a line of Kew's, and moves the count of turns on by one.
fn save(edit db: State, id: Str, line: Line) {
  db.lines.put(id, Private("kew", line))
  db.last_turn += 1
}

test "a line that's changed or resubmitted gets a new time" {
  edited = Line { ..waiting_cat, species: Species { genus: "Felis", epithet: "chaus" } }
  id = each("draft", "waiting", "new")
  expect is_allowed("ann", db => save(edit db, id, Line {
    ..edited,
    stamp: Stamp { turn: 6, at: now },
  }))

  for stamp in [
    Stamp { turn: 5, at: now },
    Stamp { turn: 7, at: now },
    Stamp { turn: 6, at: now - 1s },
  ] {
    expect not is_allowed("ann", db => save(edit db, id, Line { ..edited, stamp }))
  }

  expect not is_allowed("ann", db => save(edit db, "waiting", edited))
  expect not is_allowed("ann", db => save(edit db, "returned", decided(:waiting, 3)))
  expect not is_allowed("ann", db => db.last_turn = 4)
}

test "no two lines tie" {
  fresh = Line { ..waiting_cat, stamp: Stamp { turn: 6, at: now } }
  expect not is_allowed("ann", db => {
    save(edit db, "draft", fresh)
    save(edit db, "new", Line { ..fresh, species: Species { genus: "Felis", epithet: "chaus" } })
  })

  expect sample_state().passes_test_for_ties()
  expect not State { ..sample_state(), last_turn: 2 }.passes_test_for_ties()

  // The store refuses a tie too, by its index.
  expect sample_state().lines.has_conflict("new", Private("sanger", waiting_cat))
  expect not sample_state().lines.has_conflict("new", Private("sanger", fresh))
}

test "a species is on a list only once, whatever its status" {
  var db = State {}
  db.lines.insert("first", Private("kew", each(cat, decided(:accepted, 1), decided(:returned, 1))))
  expect db.lines.has_conflict("again", Private("kew", Line { ..cat, assembly: "GCA_1" }))
  expect not db.lines.has_conflict("again", Private("sanger", cat))
  for line in [
    Line { ..cat, quarter: Quarter { year: 2026, number: 1 } },
    Line { ..cat, quarter: Quarter { year: 2027, number: 2 } },
    Line { ..cat, species: Species { genus: "Felis", epithet: "chaus" } },
    Line { ..cat, species: Species { genus: "Lemur", epithet: "catus" } },
  ] {
    expect not db.lines.has_conflict("again", Private("kew", line))
  }
}

test "only a curator accepts, returns or unaccepts a line" {
  status = each(Status.accepted, Status.returned)
  expect is_allowed("curator", db => save(edit db, "waiting", decided(status, 1)))
  expect is_allowed("curator", db => save(edit db, "accepted", decided(:waiting, 2)))
  fresh = Line { ..cat, status, stamp: Stamp { turn: 6, at: now } }
  expect not is_allowed("ann", db => save(edit db, "waiting", fresh))
  expect not is_allowed("ann", db => save(edit db, "accepted", cat))
  expect not is_allowed("ann", db => db.lines.remove("accepted"))
}

test "a curator changes nothing of a line but its status" {
  accepted = decided(:accepted, 1)
  for line in [
    Line { ..accepted, assembly: "x" },
    Line { ..accepted, stamp: Stamp { turn: 6, at: now } },
    cat,
  ] {
    expect not is_allowed("curator", db => save(edit db, "waiting", line))
  }

  expect not is_allowed("curator", db => db.lines.put("waiting", Private("sanger", accepted)))
}

test "a curator who somehow had a seat in a lab still couldn't edit its lines" {
  (id, status) = (each("waiting", "accepted"), each(Status.waiting, Status.accepted))
  restamped = Line { ..cat, status, stamp: Stamp { turn: 6, at: now } }
  for line in [copy restamped, Line { ..restamped, assembly: "x" }, cat] {
    expect not is_allowed_as("ann", :curator, db => save(edit db, id, line))
  }

  expect not is_allowed_as("ann", :curator, db => db.lines.remove(id))
}

test "an accepted line counts in a genus that's in the tree" {
  expect not is_allowed("curator", db => db.branches.remove("g"))
  expect not is_allowed("curator", db => db.branches.put("g", genus_in("f", "Lynx")))
  expect not is_allowed("curator", db => add_synonym(edit db.synonyms, "Felis catus", "Lynx catus"))
  expect is_allowed("curator", db => {
    add_synonym(edit db.synonyms, "Felis catus", "Lynx catus")
    db.branches.put("g", genus_in("f", "Lynx"))
  })

  expect may_accept("Puma concolor", stands_for: "Felis concolor")
  expect not may_accept("Felis concolor", stands_for: "Puma concolor")
  expect not may_accept("Puma concolor")
}

fn may_accept(written: Str, stands_for: Str? = none) -> Bool {
  var before = sample_state(), tx = saved_state.fake_tx("curator", now, Role.curator.rank())
  stray = Line { ..waiting_cat, species: sample_names.species(written) }
  before.lines.put("waiting", Private("kew", stray))
  if stands_for is some(new_name) { add_synonym(edit before.synonyms, written, new_name) }
  var after = copy before
  after.lines.put("waiting", Private("kew", Line { ..stray, status: :accepted }))
  after.history.insert("latest", acceptance("curator"))
  saved_state.run_rules(before, after, edit tx)
  tx.broken_rule is none
}

test "only a curator adds to the history, and nobody rewrites it" {
  expect is_allowed("curator", db => db.history.put("second", acceptance("curator")))
  expect not is_allowed("ann", db => db.history.put("second", acceptance("ann")))
  expect not is_allowed("curator", db => db.history.remove("first"))
}

test "a row of the history says who added it, and when" {
  for event in [
    acceptance("founder"),
    acceptance(""),
    acceptance("curator", at: now - 1h),
    acceptance("curator", at: now + 1ms),
  ] {
    expect not is_allowed("curator", db => db.history.put("second", event))
  }
}

fn is_allowed_only_if_recorded(make_edit: fn(edit State)) -> Bool {
  is_allowed("curator", make_edit) and not is_allowed_unrecorded(make_edit)
}

fn is_allowed_unrecorded(make_edit: fn(edit State)) -> Bool {
  is_allowed_as("curator", :curator, is_recorded: false, make_edit)
}

test "accepting a line, or undoing that, adds to the history" {
  expect is_allowed_only_if_recorded(db => save(edit db, "waiting", decided(:accepted, 1)))
  undone = decided(each(Status.waiting, Status.returned), 2)
  expect is_allowed_only_if_recorded(db => save(edit db, "accepted", undone))
  expect is_allowed_unrecorded(db => save(edit db, "waiting", decided(:returned, 1)))
}

test "a change of synonyms adds to the history" {
  expect is_allowed_only_if_recorded(
    db => add_synonym(edit db.synonyms, "Felis uncia", "Uncia uncia")
  )
}

test "moving a branch adds to the history, however it's done" {
  expect is_allowed_only_if_recorded(db => db.branches.put("g", genus_in("f2", "Felis")))
  expect is_allowed_only_if_recorded(db => db.branches.put("f", family_in("o2", "Felidae")))
  expect is_allowed_only_if_recorded(db => {
    db.branches.remove("g")
    db.branches.put("new", genus_in("f2", "Felis"))
  })

  expect is_allowed_only_if_recorded(db => {
    db.branches.put("g", genus_in("f", "Lynx"))
    db.branches.put("new", genus_in("f2", "Felis"))
  })

  expect is_allowed_unrecorded(db => db.branches.put("new", genus_in("f", "Lynx")))
  expect is_allowed_unrecorded(db => db.branches.put("f", family_in("o", "Felinae")))
  expect is_allowed_unrecorded(db => db.branches.remove("f2"))
}
