// Plays drawn runs on the real server and on model.tests. After each step, the two have to agree on
// whether it was allowed, and on all that's shown of the credit.
import calls { Edit, Seen }
import csv
import random
import extra/data_table { Query }
import server/scenarios { TestClient, kill, move_clock, start }
import ../share/quarter { Quarter }
import ./bare
import ./consortium { Consortium, draft, draft_edit, drafts_of, founded, lines_of, resubmission }
import ./coverage
import ./credit
import ./history
import ./lines { Line }
import ./lists
import ./main { play }
import ./model { Model, Sheet, Slip, Stage }
import ./namesakes { Namesake }
import ./previews { Preview }
import ./queue
import ./register
import ./review
import ./sheets
import ./synonym_edits
import ./synonym_uses
import ./synonyms
import ./tree_edits

const labs: List<Text> = ["Kew", "Sanger"]
const quarters: List<Text> = ["2026-Q4", "2027-Q1"]
const genera: List<Text> = ["Felis", "Lynx", "Canis", "Mus", "Mus [plant]", "Rattus", "Manis"]

const first_tree: List<(Text, Text)> = [
  ("Carnivora", ""), ("Rodentia", ""), ("Sirenia", ""), ("Felidae", "Carnivora"),
  ("Canidae", "Carnivora"), ("Ursidae", "Carnivora"), ("Muridae", "Rodentia"),
  ("Dugongidae", "Sirenia"), ("Felis", "Felidae"), ("Lynx", "Felidae"), ("Canis", "Canidae"),
  ("Ursus", "Ursidae"), ("Mus", "Muridae"), ("Rattus", "Muridae"), ("Dugong", "Dugongidae"),
]

type Action =
  | draft
  | hand_in
  | change
  | withdraw
  | accept
  | accept_all
  | send_back
  | undo
  | move
  | plant
  | prune
  | record
  | record_and_remove
  | remove_synonym
  | set_clock_back
  | restart

// Some come more often, so that a run gathers enough accepted species for them to compete.
const actions: List<Action> = Action.all.map(it => it)
  + [:draft, :hand_in, :hand_in, :hand_in, :hand_in, :change, :accept, :accept, :accept, :move]
  + [:record, :record]

const steps_in_a_run = 72

test "the server agrees with a plain model at each step of a drawn run" (seed: u64) with scenarios {
  set_time_limit(5m)
  play(() => {
    var run = Run {
      all: founded(),
      model: Model { parents: Map.of(first_tree, it => it) },
      rng: random.new(seed),
    }

    run.plant("Mus [plant]", "Dugongidae")
    for _ in 0..steps_in_a_run {
      action = run.one_of(actions) else panic("there are some")
      _ = run.take_step(action)
      run.compare()
      _ = run.search_by_old_name()
    }
  })
}

type Run { all: Consortium, model: Model, rng: random.Rng }

fn Run.one_of<T: Copy + Owned>(edit self, choices: [T]) -> T? {
  if choices.is_empty() { none } else { copy choices[@rng.below(choices.size)] }
}

fn Run.member(self, sheet: Sheet) -> TestClient {
  if sheet.lab == "Kew" { copy @all.ann } else { copy @all.bo }
}

fn quarter_of(text: Str) -> Quarter { Quarter.read(text) else panic("that's a quarter") }

fn Run.line(self, slip: Slip) -> Line {
  shown = lines_of(@member(slip.sheet), quarter_of(slip.sheet.quarter))
  copy (shown.first_where(it => it.species == slip.written()) else panic("it's not listed"))
}

// A refusal has to be the app's own, and not a broken rule or a panic.
fn attempt(is_allowed: Bool, send: fn() fails calls.CallError) -> Bool {
  if is_allowed {
    expect send() succeeds
  } else {
    expect send() fails e and e.kind is :invalid | :forbidden
  }

  is_allowed
}

// ## The steps

// Returns none if there was nothing to take the step on.
fn Run.take_step(edit self, action: Action) -> ()? {
  match action {
    :draft => _ = @add_draft()
    :hand_in => @hand_in(try @add_draft())
    :change => @change(try @one_of(copy @model.pile), try @new_slip())
    :withdraw => @withdraw(try @one_of(copy @model.pile))
    :accept => @decide([try @one_of(@model.at_stage(:waiting))], :accepted)
    :accept_all => @decide(@model.at_stage(:waiting).reversed(), :accepted)
    :send_back => @decide([try @one_of(@model.handed_in())], :returned)
    :undo => @undo(try @one_of(@model.handed_in()))
    :move => {
      depth = try @one_of([2, 3, 3])
      @move(try @one_of(@model.branches_at(depth)), try @one_of(@model.branches_at(depth - 1)))
    }
    :plant => @plant(
      try @one_of(genera.filter(it => not @model.parents.has(it))),
      try @one_of(@model.branches_at(2)),
    )
    :prune => @prune(try @one_of(@model.branches()))
    :record => @record(try @new_rows(1 + @rng.below(3)))
    :record_and_remove => @record_and_remove(try @new_rows(1))
    :remove_synonym => @remove_synonym(try @one_of(@model.synonyms.keys()))
    :set_clock_back => move_clock(-1h)
    :restart => {
      kill()
      start([])
    }
  }

  some(())
}

fn Run.new_slip(edit self) -> Slip? {
  @model.added += 1
  sheet = Sheet { lab: try @one_of(labs), quarter: try @one_of(quarters) }
  epithet: Text = if @rng.below(2) == 0 { "major" } else { "minor" }
  spelling = @perhaps_hyphenated(epithet)
  Slip { number: @model.added, sheet, genus: try @one_of(genera), epithet, spelling }
}

fn Run.perhaps_hyphenated(edit self, name: Str) -> Text {
  at = @rng.below(name.cut(' ').0.size)
  if at == 0 { Text(name) } else { "{name[..at]}-{name[at..]}" }
}

// A hyphen in the genus is never saved, so the model doesn't hear of it.
fn Run.typed(edit self, slip: Slip) -> Text { "{@perhaps_hyphenated(slip.genus)} {slip.spelling}" }

// Returns the list that it was meant for.
fn Run.add_draft(edit self) -> Sheet? {
  slip = try @new_slip()
  (member, quarter, typed) = (@member(slip.sheet), quarter_of(slip.sheet.quarter), @typed(slip))
  if attempt(not @model.would_repeat(slip), () => draft(member, typed, quarter)) {
    @model.put_last(slip)
  }

  slip.sheet
}

fn Run.hand_in(edit self, sheet: Sheet) {
  member = @member(sheet)
  drafts = drafts_of(member, quarter_of(sheet.quarter)).value.reversed()
  member.send(Server.lists.hand_in(Seen.of(drafts)))
  for slip in @model.listed(sheet).filter(it => it.stage is :draft) {
    @model.put_last(Slip { ..slip, stage: :waiting })
  }
}

// Gives the line the species of `other`, or else saves it as it was.
fn Run.change(edit self, slip: Slip, other: Slip) {
  changed = if @rng.below(3) == 0 {
    slip
  } else {
    Slip { ..slip, genus: other.genus, epithet: other.epithet, spelling: other.spelling }
  }

  (member, line) = (@member(slip.sheet), @line(slip))
  species = @typed(changed)
  is_allowed = slip.stage is not :accepted
    and (changed.species() == slip.species() or not @model.would_repeat(changed))
  if slip.stage is :draft {
    if attempt(is_allowed, () => _ = member.send(draft_edit(line, species: species))) {
      @model.put_in_place(changed)
    }
  } else if attempt(is_allowed, () => _ = member.send(resubmission(line, species: species))) {
    if changed != slip or slip.stage is :returned {
      @model.put_last(Slip { ..changed, stage: :waiting })
    }
  }
}

fn Run.withdraw(edit self, slip: Slip) {
  removal = Server.lists.remove(Seen.of([@line(slip)]))
  if attempt(slip.stage is not :accepted, () => @member(slip.sheet).send(removal)) {
    @model.remove(slip)
  }
}

fn Run.decide(edit self, slips: [Slip], stage: Stage) {
  seen = Seen.of(slips.map(slip => @line(slip)))
  (decision, is_placed) = if stage is :accepted {
    (Server.review.accept(seen), slips.all(it => @model.is_placed(it)))
  } else {
    (Server.review.send_back(seen, "It isn't public."), true)
  }

  is_allowed = is_placed and not slips.is_empty() and slips.all(it => it.stage is :waiting)
  if attempt(is_allowed, () => @all.curator.send(decision)) {
    for slip in slips { @model.put_in_place(Slip { ..slip, stage }) }
  }
}

fn Run.undo(edit self, slip: Slip) {
  undoing = Server.review.reopen(Seen.of(@line(slip)))
  if attempt(slip.stage is not :waiting, () => @all.curator.send(undoing)) {
    @model.put_in_place(Slip { ..slip, stage: :waiting })
  }
}

// The preview has to foretell what the move does to each lab.
fn Run.move(edit self, name: Text, parent: Text) {
  (id, parent_id) = (@all.branch(name).id, @all.branch(parent).id)
  (preview, earlier) =
    (@all.curator.send(Server.tree_edits.preview_move(id, parent_id)), copy @model)
  if @model.has_namesake_in(parent, name) {
    expect preview is :refused(_)
    _ = attempt(false, () => @all.move_branch(name, parent))
    return
  }

  :allowed(_, effects) = preview else panic("the move is allowed")
  @all.move_branch(name, parent)
  @model.parents[name] = parent
  for lab in labs {
    expect gain(effects, lab) == @model.earnings(lab).sum() - earlier.earnings(lab).sum()
  }
}

fn gain(effects: [history.Effect], lab: Str) -> Int {
  effects.filter(it => it.lab.name == lab).sum(it => it.points)
}

fn Run.plant(edit self, genus: Text, family: Text) {
  placing = Server.tree_edits.place_genus(genus, @model.parents[family], family)
  if attempt(not @model.has_namesake_in(family, genus), () => @all.curator.send(placing)) {
    @model.parents[genus] = family
  }
}

fn Run.prune(edit self, name: Text) {
  doomed = @model.within(name)
  if attempt(@model.accepted_on(name).is_empty(), () => @all.remove_branch(name)) {
    @model.parents.retain((branch, _) => not doomed.has(branch))
  }
}

// Half of the names are on lines already.
fn Run.new_rows(edit self, count: Int) -> List<(Slip, Slip)>? {
  var rows = List<(Slip, Slip)>()
  for _ in 0..count { rows.push((try @any_name(), try @any_name())) }
  rows
}

fn Run.any_name(edit self) -> Slip? {
  if @rng.below(2) == 0 { @new_slip() } else { @one_of(copy @model.pile) }
}

fn Run.record(edit self, rows: [(Slip, Slip)]) {
  var changed = copy @model, text = "", has_good_rows = true
  for (from, to) in rows {
    text.add("{@typed(from)}, {@typed(to)}\n")
    if not changed.add_synonym(from, to) { has_good_rows = false }
  }

  (all, preview) = (copy @all, @all.curator.send(Server.synonym_edits.preview_record(:paste(text))))
  @change_synonyms(changed, has_good_rows, preview, () => _ = all.paste_synonyms(text))
}

fn Run.remove_synonym(edit self, species: Text) {
  var changed = copy @model
  _ = changed.synonyms.swap_remove(species)
  synonym = copy (@all.synonyms().first_where(it => it.id == species) else panic("it's not listed"))
  (all, preview) = (copy @all, @all.curator.send(Server.synonym_edits.preview_remove(synonym.id)))
  @change_synonyms(changed, true, preview, () => all.remove_synonym(synonym.old_name))
}

// The preview has to foretell the change, and the history has to gain one row if there is any.
fn Run.change_synonyms(
  edit self,
  changed: Model,
  has_good_rows: Bool,
  preview: Preview,
  send: fn() fails calls.CallError,
) {
  (earlier, stories) = (copy @model, whole_history(@all.ann).size)
  is_allowed = has_good_rows and changed.at_stage(:accepted).all(it => changed.is_placed(it))
  if attempt(is_allowed, send) { @model = changed }
  count = (@model.synonyms.size - earlier.synonyms.size).abs()
  expect whole_history(@all.ann).size == stories + min(count, 1)
  expect (preview is :allowed(_, _)) == is_allowed
  if preview is :allowed(foretold, effects) {
    expect foretold == count
    for lab in labs {
      expect gain(effects, lab) == @model.earnings(lab).sum() - earlier.earnings(lab).sum()
    }
  }
}

// This doesn't ask the model. The download has each accepted line's time and credit.
fn Run.record_and_remove(edit self, rows: [(Slip, Slip)]) {
  (download, count) = (@all.bo.send(Server.register.as_csv()), @all.synonyms().size)
  @record(rows)
  if @all.synonyms().size > count { @remove_synonym(rows[0].0.species()) }
  expect @all.bo.send(Server.register.as_csv()) == download and @all.synonyms().size == count
}

// ## What's compared

fn Run.compare(self) {
  compare_standings(@all.bo, @model, none)
  for quarter in quarters { compare_standings(@all.ann, @model, copy quarter) }
  compare_branches(@all.ann, @model)
  compare_register(@all.bo, @model)
  compare_history(@all.ann, @model)
  compare_synonyms(@all.bo, @model)
  compare_counts(@all.ann, @model, Text("Kew"))
  compare_counts(@all.bo, @model, Text("Sanger"))
  compare_counts(@all.curator, @model, none)
  compare_uses(@all.curator, @model)
  compare_queue(@all.curator, @model)
  for lab in labs {
    for quarter in quarters {
      sheet = Sheet { lab, quarter }
      compare_sheet(@member(sheet), @model, sheet)
    }
  }
}

fn Run.search_by_old_name(edit self) -> ()? {
  species = try @one_of(@model.synonyms.keys())
  words = species.words().list().map(word => @perhaps_hyphenated(word))
  typed = words.join(try @one_of([" ", "  ", "\u{a0}"]))
  search = try @one_of([typed.upper_ascii(), typed.lower_ascii(), " {typed} "])
  page = @all.bo.send(Server.register.list(Query { search, sort: "handed_in" })).page
  expect page.rows.map(it => "{it.lab.name} {it.quarter} {it.written}")
    == @model.found_by(species).map(it => "{it.sheet.lab} {it.sheet.quarter} {it.written()}")
  some(())
}

fn compare_standings(reader: TestClient, model: Model, quarter: Text?) {
  rows = reader.send(Server.credit.standings(quarter.map(it => quarter_of(it)))).rows
  expect rows.map(it => it.lab.name) == labs.sorted_by(lab => -model.earnings(lab, quarter).sum())
  for row in rows {
    earnings = model.earnings(row.lab.name, quarter)
    expect row.points == earnings.sum()
    expect row.place == 1 + labs.count(lab => model.earnings(lab, quarter).sum() > earnings.sum())
    expect [row.new_orders, row.new_families, row.new_genera, row.familiar]
      == [100, 30, 10, 3].map(points => earnings.count(it => it == points))
  }
}

fn compare_branches(reader: TestClient, model: Model) {
  expect reader.send(Server.bare.openings()).map(it => it.name) == model.largest_bare_branches()
  nodes = reader.send(Server.coverage.outline())
  expect nodes.map(it => it.branch.name) == model.branches()
  for node in nodes {
    slips = model.accepted_on(node.branch.name)
    expect node.species == Set.of(slips.map(it => it.species())).size
    expect node.opened_by?.name == slips.first()?.sheet.lab
  }
}

fn compare_register(reader: TestClient, model: Model) {
  rows = csv.rows(reader.send(Server.register.as_csv()), ',')
  earned = model.earned()
  expect rows[1..].map(row => "{row[0]} {row[2]} {row[1]} {row[4]} {row[5]} {row[8]} {row[9]}")
    == model.at_stage(:accepted).map(it => {
      current = model.current(it)
      place = "{current.written()} {model.path(current.genus)[1..].join(" ")}"
      "{place} {it.sheet.lab} {it.sheet.quarter} {earned[it.number]} {it.written()}"
    })
}

fn compare_synonyms(reader: TestClient, model: Model) {
  rows = reader.send(Server.synonyms.list(Query {})).rows.map(it => it.synonym)
  expect Map.of(rows, it => (it.old_name.replace("-", ""), it.new_name)) == model.synonyms
}

fn compare_counts(reader: TestClient, model: Model, lab: Text?) {
  rows = reader.send(Server.synonyms.list(Query { sort: "-lines" })).rows
  expect rows.map(it => (Text(it.synonym.id), it.lines))
    == model.synonyms.keys()
      .map(species => (Text(species), Int(model.lines_using(species, lab).size)))
      .sorted_by(((species, count)) => (-count, species[..]))
}

fn compare_uses(curator: TestClient, model: Model) {
  for species, _ in model.synonyms {
    (uses, slips) =
      (curator.send(Server.synonym_uses.lines(species)), model.lines_using(species, none))
    expect uses.count == slips.size
    expect uses.named.map(it => "{it.lab.name} {it.quarter} {it.written} {it.status.name}")
      == slips[..min(slips.size, 10)].map(it => {
        "{it.sheet.lab} {it.sheet.quarter} {it.written()} {it.stage.name}"
      })
  }
}

fn whole_history(reader: TestClient) -> List<history.Story> {
  var stories = List<history.Story>(), cursor: Text? = none
  loop {
    page = reader.send(Server.history.list(cursor))
    stories += page.stories
    cursor = page.next else break
  }

  stories
}

// Since this is true after every step, no change to a lab's credit can be missing from the history.
fn compare_history(reader: TestClient, model: Model) {
  effects = whole_history(reader).flat_map(it => it.effects)
  for lab in labs { expect gain(effects, lab) == model.earnings(lab).sum() }
}

fn compare_queue(curator: TestClient, model: Model) {
  (waiting, forecast) = (model.at_stage(:waiting), model.forecast_for_curator())
  batches = curator.send(Server.queue.waiting())
  sheets = batches.map(it => Sheet { lab: it.lab.name, quarter: "{it.quarter}" })
  expect sheets == Set.of(waiting.map(it => it.sheet)).into_list()
  for i, batch in batches {
    expect batch.rows.map(it => (it.line.species, it.novelty?.points, paths(it.namesakes)))
      == waiting
        .filter(it => it.sheet == sheets[i])
        .map(it => (it.written(), forecast.get(it.number), model.notes_on(it)))
    expect batch.rows.map(it => it.current)
      == waiting.filter(it => it.sheet == sheets[i]).map(it => model.current(it).written())
  }

  expect curator.send(Server.queue.returned()).map(it => (it.line.species, paths(it.namesakes)))
    == model.at_stage(:returned).reversed().map(it => (it.written(), model.notes_on(it)))
}

fn paths(namesakes: [Namesake]) -> List<List<Text>> {
  namesakes.map(it => [it.genus, it.lineage.family, it.lineage.order])
}

fn compare_sheet(member: TestClient, model: Model, sheet: Sheet) {
  (earned, forecast) = (model.earned(), model.forecast_for_lab(sheet.lab))
  rows = member.send(Server.sheets.sheet(quarter_of(sheet.quarter))).rows
  expect rows.map(it => (it.line.species, it.line.status.name, it.novelty?.points))
    == model.listed(sheet).map(it => {
      points = if it.stage is :accepted { earned.get(it.number) } else { forecast.get(it.number) }
      (it.written(), it.stage.name, points)
    })

  expect rows.map(it => it.current) == model.listed(sheet).map(it => model.current(it).written())
  expect rows.map(it => paths(it.namesakes)) == model.listed(sheet).map(it => model.notes_on(it))
}
