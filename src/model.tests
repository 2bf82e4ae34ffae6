// The consortium as it would be kept on paper, for drawn_runs.tests to compare the server with.
// It's written from SPEC.md and NOTES.md, and calls none of the server's code. It has no clock and
// no count of turns, just a pile of lines in the order that they came.

pub type Stage = draft | waiting | accepted | returned

pub data Sheet { lab: Text, quarter: Text }

// `number` tells lines apart, and is lower for one that was added earlier.
// `spelling` is how the lab wrote the epithet.
pub data Slip {
  number: Int,
  sheet: Sheet,
  genus: Text,
  epithet: Text,
  spelling: Text,
  stage: Stage = :draft,
}

pub fn Slip.species(self) -> Text { "{@genus} {@epithet}" }

pub fn Slip.written(self) -> Text { "{@genus} {@spelling}" }

// Every branch has a name of its own here, whatever its rank. An order's parent is "".
// `synonyms` gives each old species its new name, as the curator wrote that.
pub data Model {
  parents: Map<Text, Text>,
  synonyms: Map<Text, Text> = Map(),
  pile: List<Slip> = [],
  added: Int = 0,
}

// ## The synonyms

// The line as it would be if its lab had written the current name.
pub fn Model.current(self, slip: Slip) -> Slip {
  name = @synonyms.get(slip.species()) else return slip
  (genus, some(spelling)) = name.cut_last(' ') else panic("it has two words")
  @current(Slip { ..slip, genus, spelling, epithet: spelling.replace("-", "") })
}

fn Model.leads_to(self, from: Str, to: Str) -> Bool {
  from == to or (@synonyms.get(from) is some(next) and @leads_to(next.replace("-", ""), to))
}

// The lines that use an old species' synonym, of those that a lab or else the curator may see.
pub fn Model.lines_using(self, species: Str, lab: Text?) -> List<Slip> {
  @pile
    .filter(
      it => it.stage is :accepted or lab == it.sheet.lab or (lab is none and it.stage != :draft)
    )
    .filter(it => @leads_to(it.species(), species))
    .sorted_by(it => (it.sheet.lab[..], it.sheet.quarter[..], it.written()))
}

// Returns false if the row is refused.
pub fn Model.add_synonym(edit self, from: Slip, to: Slip) -> Bool {
  if @synonyms.get(from.species()) is some(name) { return name.replace("-", "") == to.species() }
  if @leads_to(to.species(), from.species()) { return false }
  @synonyms[from.species()] = to.written()
  true
}

pub fn Model.is_placed(self, slip: Slip) -> Bool { @parents.has(@current(slip).genus) }

// ## The tree

// From the branch itself up to its order. It's empty if the branch isn't in the tree.
pub fn Model.path(self, name: Str) -> List<Text> {
  parent = @parents.get(name) else return []
  [Text(name)] + @path(parent)
}

// Orders are at depth 1, and genera at 3.
pub fn Model.branches_at(self, depth: Int) -> List<Text> {
  @parents.keys().filter(name => @path(name).size == depth).sorted()
}

pub fn Model.branches(self) -> List<Text> { @branches_at(1) + @branches_at(2) + @branches_at(3) }

// Includes the branch itself.
pub fn Model.within(self, branch: Str) -> List<Text> {
  @branches().filter(name => @path(name).has(branch))
}

// The other genera that differ from this one only by a tag.
fn Model.namesakes(self, genus: Str) -> List<Text> {
  @branches_at(3).filter(name => name != genus and name.cut_text(" [").0 == genus.cut_text(" [").0)
}

pub fn Model.has_namesake_in(self, family: Str, genus: Str) -> Bool {
  @namesakes(genus).any(name => @parents[name] == family)
}

// ## The lines

// The path of each genus that's named beside a line.
pub fn Model.notes_on(self, slip: Slip) -> List<List<Text>> {
  if slip.stage is :accepted { return [] }
  @namesakes(@current(slip).genus).map(name => @path(name))
}

pub fn Model.at_stage(self, stage: Stage) -> List<Slip> { @pile.filter(it => it.stage == stage) }

pub fn Model.handed_in(self) -> List<Slip> { @pile.filter(it => it.stage is not :draft) }

// In the order that they were added.
pub fn Model.listed(self, sheet: Sheet) -> List<Slip> {
  @pile.filter(it => it.sheet == sheet).sorted_by(it => it.number)
}

pub fn Model.would_repeat(self, slip: Slip) -> Bool {
  @listed(slip.sheet).any(it => {
    it.number != slip.number and @current(it).species() == @current(slip).species()
  })
}

pub fn Model.remove(edit self, slip: Slip) { @pile.retain(it => it.number != slip.number) }

pub fn Model.put_last(edit self, slip: Slip) {
  @remove(slip)
  @pile.push(slip)
}

pub fn Model.put_in_place(edit self, slip: Slip) {
  for edit other in @pile {
    if other.number == slip.number { other = slip }
  }
}

// The accepted lines that a search for a synonym's old name finds, earliest first.
pub fn Model.found_by(self, old_species: Str) -> List<Slip> {
  @at_stage(:accepted).filter(slip => {
    current = @current(slip)
    text = "{slip.species()} {current.species()} {@path(current.genus).join(" ")}".lower_ascii()
    @leads_to(old_species, current.species())
      or old_species.lower_ascii().words().list().all(word => text.contains(word))
  })
}

// ## Credit

// Goes through the lines from first to last, ticking off what each reaches. Returns their points by
// their numbers, without those whose genus isn't in the tree.
pub fn Model.points_for(self, slips: [Slip]) -> Map<Int, Int> {
  var reached = Set<Text>(), points = Map<Int, Int>()
  for slip in slips.map(it => @current(it)) {
    if not @parents.has(slip.genus) { continue }
    names = [slip.species()] + @path(slip.genus)
    points[slip.number] = [0, 3, 10, 30, 100][names.count(name => not reached.has(name))]
    for name in names { reached.add(name) }
  }

  points
}

pub fn Model.earned(self) -> Map<Int, Int> { @points_for(@at_stage(:accepted)) }

// What each of a lab's accepted species earns, in one quarter or in all of them.
pub fn Model.earnings(self, lab: Str, quarter: Text? = none) -> List<Int> {
  earned = @earned()
  @at_stage(:accepted)
    .filter(it => it.sheet.lab == lab and (quarter is none or quarter == it.sheet.quarter))
    .map(it => earned[it.number])
}

pub fn Model.forecast_for_lab(self, lab: Str) -> Map<Int, Int> {
  counted =
    @pile.filter(it => it.stage is :accepted or (it.stage is :waiting and it.sheet.lab == lab))
  drafts = @at_stage(:draft).filter(it => it.sheet.lab == lab).sorted_by(it => it.number)
  @points_for(counted + drafts)
}

pub fn Model.forecast_for_curator(self) -> Map<Int, Int> {
  @points_for(@pile.filter(it => it.stage is :accepted | :waiting))
}

// The accepted species on a branch, earliest first, under their current names.
pub fn Model.accepted_on(self, branch: Str) -> List<Slip> {
  @at_stage(:accepted).map(it => @current(it)).filter(it => @path(it.genus).has(branch))
}

pub fn Model.largest_bare_branches(self) -> List<Text> {
  @branches().filter(name => @path(name).count(above => @accepted_on(above).is_empty()) == 1)
}
