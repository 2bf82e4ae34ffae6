// A small consortium, and every helper that scenes of more than one feature use.
import calls { Edit, ExportCall, Seen }
import test_tabs { BrowserTab, css }
import extra/data_table { Query }
import server/scenarios { TestClient }
import ../share/quarter { Quarter }
import ./account { signed_in }
import ./coverage
import ./credit
import ./history
import ./labs
import ./lines { Line }
import ./lists { Details }
import ./people { invited }
import ./review
import ./sheets
import ./synonym_edits
import ./synonyms { Synonym }
import ./tree
import ./tree_edits

// Scenes start in this quarter.
pub const this_quarter = Quarter { year: 2027, number: 1 }

const small_tree = """
  Carnivora, Felidae, Felis
  Carnivora, Felidae, Lynx
  Carnivora, Canidae, Canis
  Carnivora, Ursidae, Ursus
  Rodentia, Muridae, Mus
  Rodentia, Muridae, Rattus
  Sirenia, Dugongidae, Dugong
  """

// Ann works at Kew, and Bo at Sanger.
pub data Consortium {
  curator: TestClient,
  ann: TestClient,
  bo: TestClient,
  kew: Text,
  sanger: Text,
}

// The tree that the tests of synonyms start from.
pub const five_cats = """
  Carnivora, Felidae, Felis
  Carnivora, Felidae, Lynx
  Carnivora, Felidae, Panthera
  Carnivora, Felidae, Puma
  Carnivora, Felidae, Uncia
  """

// Four orders, with a genus and a species that are often written with a hyphen.
pub const four_orders = """
  Sirenia, Dugongidae, Dugong
  Carnivora, Felidae, Felis
  Carnivora, Felidae, Puma
  Poales, Poaceae, Echinochloa
  Bacillariales, Bacillariaceae, Pseudonitzschia
  """

pub fn founded(rows: Str = small_tree) -> Consortium {
  curator = signed_in("curator")
  _ = curator.send(Server.tree_edits.add_rows(rows))
  (kew, sanger) = (curator.send(Server.labs.add("Kew")), curator.send(Server.labs.add("Sanger")))
  (ann, bo) = (invited("ann", :lab(kew)).0, invited("bo", :lab(sanger)).0)
  Consortium { curator, ann, bo, kew, sanger }
}

// Kew has 100 + 3 + 0, and Sanger has 30 + 10 + 100, of which the last is from last year. Sanger's
// dugong is still waiting.
pub fn under_way() -> Consortium {
  all = founded()
  last_year = Quarter { year: 2026, number: 4 }
  hand_in(all.ann, "Felis catus\nFelis chaus")
  hand_in(all.bo, "Canis lupus, GCA_1\nLynx lynx")
  hand_in(all.bo, "Mus musculus", last_year)
  hand_in(all.ann, "Canis lupus")
  lines = lines_of(all.bo) + lines_of(all.bo, last_year) + lines_of(all.ann)
  all.curator.send(Server.review.accept(Seen.of(lines)))
  hand_in(all.bo, "Dugong dugon")
  all
}

// ## The tree

pub fn Consortium.branch(self, name: Str) -> tree.Branch {
  outline = @curator.send(Server.coverage.outline()).map(it => it.branch)
  copy (outline.first_where(branch => branch.name == name) else panic("it's not in the tree"))
}

// A branch and all that's in it, as a curator sees them before removing it.
pub fn Consortium.subtree(self, name: Str) -> Seen<List<tree.Branch>> {
  outline = @curator.send(Server.coverage.outline()).map(it => it.branch)
  var found: List<tree.Branch> = [@branch(name)]
  for branch in outline {
    if found.any(it => branch.parent_id == it.id) { found.push(branch) }
  }

  Seen.of(found.sorted_by(it => it.id[..]))
}

pub fn Consortium.remove_branch(self, name: Str) {
  @curator.send(Server.tree_edits.remove(@branch(name).id, @subtree(name)))
}

pub fn Consortium.move_branch(self, name: Str, parent: Str) {
  @curator.send(Server.tree_edits.move(Seen.of(@branch(name)), @branch(parent).id))
}

// ## A lab's lines

pub fn draft(member: TestClient, text: Str, quarter: Quarter = this_quarter) {
  lab_id = member.send(Server.sheets.sheet(quarter)).lab_id
  member.send(Server.lists.add_drafts(lab_id, quarter, text))
}

pub fn lines_of(member: TestClient, quarter: Quarter = this_quarter) -> List<Line> {
  member.send(Server.sheets.sheet(quarter)).rows.map(it => it.line)
}

pub fn line_of(member: TestClient, species: Str) -> Line {
  copy (lines_of(member).first_where(it => it.species == species) else panic("it's not listed"))
}

pub fn drafts_of(member: TestClient, quarter: Quarter = this_quarter) -> Seen<List<Line>> {
  Seen.of(lines_of(member, quarter).filter(it => it.status is :draft))
}

pub fn hand_in(member: TestClient, text: Str, quarter: Quarter = this_quarter) {
  draft(member, text, quarter)
  member.send(Server.lists.hand_in(drafts_of(member, quarter)))
}

// The calls that a line's editor makes. Whatever isn't given stays as the line has it.
pub fn draft_edit(line: Line, species: Str? = none, assembly: Str? = none) -> ExportCall<Details> {
  Server.lists.edit_draft(line.id, edit_of(line, species, assembly))
}

pub fn resubmission(
  line: Line,
  species: Str? = none,
  assembly: Str? = none,
) -> ExportCall<Details> {
  Server.lists.resubmit(Seen.of(line), edit_of(line, species, assembly))
}

fn edit_of(line: Line, species: Str?, assembly: Str?) -> Edit<Details> {
  was = Details { species: line.species, assembly: line.assembly }
  Edit.of(was, Details { species: species else was.species, assembly: assembly else was.assembly })
}

// ## The curator's decisions

pub fn Consortium.accept(self, member: TestClient, species: Str) {
  @curator.send(Server.review.accept(Seen.of([line_of(member, species)])))
}

pub fn Consortium.send_back(
  self,
  member: TestClient,
  species: Str,
  reason: review.Reason = "It isn't public.",
) {
  @curator.send(Server.review.send_back(Seen.of([line_of(member, species)]), reason))
}

pub fn Consortium.reopen(self, member: TestClient, species: Str) {
  @curator.send(Server.review.reopen(Seen.of(line_of(member, species))))
}

pub fn Consortium.hand_in_and_accept(self, member: TestClient, species: Str) {
  hand_in(member, species)
  @accept(member, species)
}

// ## The synonyms

// Returns how many were new.
pub fn Consortium.paste_synonyms(self, text: Str) -> Int {
  @curator.send(Server.synonym_edits.record(:paste(Text(text))))
}

pub fn Consortium.record_synonym(self, old_name: Str, new_name: Str) {
  _ = @curator.send(Server.synonym_edits.record(:single(Text(old_name), Text(new_name))))
}

pub fn Consortium.synonyms(self) -> List<Synonym> {
  @curator.send(Server.synonyms.list(Query { page_size: 100 })).rows.map(it => it.synonym)
}

pub fn Consortium.synonym(self, old_name: Str) -> Synonym {
  copy (@synonyms().first_where(it => it.old_name == old_name) else panic("it's not recorded"))
}

pub fn Consortium.remove_synonym(self, old_name: Str) {
  @curator.send(Server.synonym_edits.remove(Seen.of(@synonym(old_name))))
}

// ## What's shown

// Returns Kew's credit and then Sanger's.
pub fn points(all: Consortium, quarter: Quarter? = none) -> (Int, Int) {
  rows = all.bo.send(Server.credit.standings(quarter)).rows
  (points_of(rows, all.kew), points_of(rows, all.sanger))
}

fn points_of(rows: [credit.Standing], lab_id: Str) -> Int {
  (rows.first_where(it => it.lab.id == lab_id) else panic("every lab is listed")).points
}

// This counts only the first page.
pub fn history_size(all: Consortium) -> Int { all.bo.send(Server.history.list(none)).stories.size }

// Each line's current name, and then what its lab wrote if that differs.
pub fn names_shown(tab: BrowserTab) -> List<Text> { tab.texts(css("main :is(.latin, .written)")) }
