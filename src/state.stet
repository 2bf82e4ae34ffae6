// What the server saves. Rows are held in memory, and each change is synced to a log on disk before
// the reply is sent.
part rules
part rules_specs
part valid

import server/members
import server/private_rows { Private }
import server/saved_state { Tx }
import server/store
import ../share/latin { BranchName, Rank, Species }
import ../share/novelty { Novelty }
import ../share/quarter { Quarter }
import ./access
import ./history as credit_history
import ./naming { Synonyms }
import ./roles
import ./roles { Role }

// A form shows the message that follows each `where`.
pub type UserName = Text
  where not it.is_blank() and it.char_count() <= 100, "Enter a name of up to 100 characters."

pub type LabName = Text
  where not it.is_blank() and it.char_count() <= 60, "Enter a name of up to 60 characters."

pub data Lab { name: LabName }

// An order, a family or a genus.
pub data Branch { rank: Rank, name: BranchName, parent_id: Text? }
  where (parent_id is none) == (rank is :order)

pub data BranchIndexes { name: store.Index<(Int, Text)>, parent: store.Index<Text> }

pub BranchIndexes is store.Indexes<Text, Branch> {
  fn add_keys(edit self, _id: Text, branch: Branch) {
    @name.add_unique((Int(branch.rank), branch.name))
    if branch.parent_id is some(parent_id) { @parent.add(parent_id) }
  }
}

pub table Status | label: Str {
  draft          | "Draft"
  waiting        | "Waiting"
  accepted       | "Accepted"
  returned       | "Returned"
}

// Where the curator can find the genome, such as its accession. It may be empty. One that an
// earlier release saved may have control characters, which `reading.assembly` now refuses.
pub type Assembly = Text where it.char_count() <= 100

// When a line was last handed in. Priority goes by `turn`, which counts every line that the server
// has received, since two clock readings can tie or go backward.
pub data Stamp { turn: Int, at: Moment }

// One species on a lab's list. `reason` is why a curator last returned it.
pub data Line {
  quarter: Quarter,
  species: Species,
  assembly: Assembly,
  status: Status = :draft,
  stamp: Stamp? = none,
  reason: Text = "",
} where (stamp is none) == (status is :draft)

// How many lines a lab may have that aren't accepted. Its own screen and the curator's each load
// all of those in one request, and neither could clear them away if that ran out of memory.
pub const max_unaccepted = 10_000

// `listed` keeps a species from being twice on one list. It has to stay private, since any code
// that could search it could find out what a lab is working on.
pub type LineIndexes {
  pub lab: store.Index<Text>,
  pub status: store.Index<Int>,
  pub turn: store.Index<Int>,
  listed: store.Index<(Text, Int, Int, Text, Text)>,
}

pub LineIndexes is store.Indexes<Text, Private<Line>> {
  fn add_keys(edit self, _id: Text, stored: Private<Line>) {
    @lab.add(stored.owner)
    line = copy stored.read_for_index(@status)
    @status.add(Int(line.status))
    (quarter, species) = (line.quarter, line.species)
    @listed.add_unique((stored.owner, quarter.year, quarter.number, species.genus, species.epithet))
    if line.stamp is some(stamp) { @turn.add_unique(stamp.turn) }
  }
}

// Something that a curator did, which may have changed the credit.
pub type Deed =
  | accepted(count: Int)
  | unaccepted(species: Text)
  | moved(name: Text, from: Text, to: Text)
  | added_synonyms(old_and_new_names: List<(Text, Text)>)
  | removed_synonym(old_name: Text, new_name: Text)

// A change in what one species earns. It's none while the species isn't accepted.
pub data Shift { species: Text, lab_id: Text, before: Novelty?, after: Novelty? }

pub data Event { at: Moment, curator_id: Text, deed: Deed, shifts: List<Shift> }

pub type State {
  // By user id. Show these to others, and not email addresses.
  pub names: store.Table<Text, UserName> = store.Table(),
  pub labs: store.Table<Text, Lab> = store.Table(),  // by id
  pub seats: store.Table<Text, Text> = store.Table(),  // the id of each person's lab, by user id
  pub branches: store.Table<Text, Branch, store.InMemory, BranchIndexes> = store.Table(),  // by id

  // By id. A line's owner is its lab, since a rival that saw it could hand the species in first.
  pub lines: store.Table<Text, Private<Line>, store.InMemory, LineIndexes> = store.Table(),
  pub last_turn: Int = 0,
  pub synonyms: Synonyms = store.Table(),
  pub history: store.Table<Text, Event> = store.Table(),  // oldest first
}

pub State is store.Tables

// Returns the branch's id too.
pub fn State.branch_named(self, rank: Rank, name: Str) -> (Text, Branch)? {
  @branches.find(it => it.name, (Int(rank), Text(name)))
}

type BranchesByName = store.Iter<Text, Branch, store.InMemory, store.ByIndex<(Int, Text)>>

// The branches that have this name, if every tag is ignored.
pub fn State.branches_with_any_tag(self, rank: Rank, name: Str) -> BranchesByName {
  word = latin.without_tag(name)

  // A tag follows a space, and "!" sorts between that and the letters.
  @branches.all_by(it => it.name).from((Int(rank), Text(word))).before((Int(rank), "{word}!"))
}

// Another branch in the same family or order, whose name is the same but for a tag.
pub fn State.twin_of(self, id: Str, branch: Branch) -> Branch? {
  if branch.rank is :order { return none }
  for row in @branches_with_any_tag(branch.rank, branch.name) {
    if row.key() != id and row.value().parent_id == branch.parent_id { return row.value() }
  }

  none
}

fn State.children_of(self, id: Str) -> List<Text> {
  @branches.all_with_key(it => it.parent, id).keys()
}

pub fn State.descendants_of(self, id: Str) -> List<Text> {
  children = @children_of(id)
  children + children.flat_map(child => @children_of(child))
}

pub fn State.parent_of(self, branch: Branch) -> Branch? { @branches.get(try branch.parent_id) }

pub const database = saved_state.Database<State>.new()

// Users sign in with an email address that they've shown is theirs. Their session is in a cookie.
pub const store_options: saved_state.Options = saved_state.Options {
  members: members.Options {
    token_transport: :cookie,
    names: :confirmed_emails,
    top_role: Role.curator.rank(),  // So that a curator who leaves can be removed by another.
  },
}

// The genera that accepted lines count in, by their current names.
pub fn State.reached_genera(self) -> Set<Text> {
  claim every id: Text {
    if @line(id) is some(line) and line.status is :accepted {
      any current: Species {
        naming.is_current_name(@synonyms, line.species, current) and result.has(current.genus)
      }
    }
  }

  names = naming.names(@synonyms)
  Set.of(access.accepted_lines(self).map(it => Text(names.current(it.line.species).genus)))
}

// A genus that an accepted line counts in, but that isn't in the tree.
pub fn State.missing_genus(self) -> Text? {
  @reached_genera().into_list().first_where(genus => @branch_named(:genus, genus) is none)
}
