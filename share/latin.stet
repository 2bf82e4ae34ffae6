// Latin names. A change of case, spacing or hyphens mustn't make a repeated species look new.
import text_search
import unicode

pub table Rank | title: Str | plural: Str {
  order        | "Order"    | "Orders"
  family       | "Family"   | "Families"
  genus        | "Genus"    | "Genera"
}

pub table Rank.below(self) -> Rank? {
  :order  => :family
  :family => :genus
  :genus  => none
}

// ## What may be saved
// Saved data has to go on opening, so these types can't be made any stricter.

// A capitalized word. A plant and an animal may have the same one, so it can be followed by a tag
// that tells them apart, as in "Morus [plant]".
pub type BranchName = Text where is_branch_name(it), "Enter one Latin word, such as Felidae."

// So hyphens can't make two saved genera differ, and only an epithet's need to be ignored.
pub proof fn no_branch_name_has_a_hyphen(name: BranchName) { claim not name.has('-') }

pub fn without_tag(name: Str) -> Str { name.cut(' ').0 }

pub type Epithet = Text where is_epithet(it)

pub data Species { genus: BranchName, epithet: Epithet }

pub fn Species.name(self) -> Text { "{@genus} {@epithet}" }

// Compare species by this. Authors differ over hyphens, as in crus-galli and crusgalli.
pub fn Species.identity(self) -> Text { "{@genus} {@epithet.replace("-", "")}" }

const max_word_size = 60

fn is_lower_word(word: [u8]) -> Bool {
  1 <= word.size <= max_word_size and word.all(letter => letter is 'a'..='z')
}

fn is_branch_name(name: Str) -> Bool {
  (word, rest) = name.bytes.cut(' ')
  if rest is some(tag) and not is_tag(tag) { return false }
  word.size >= 2 and word[0] is 'A'..='Z' and is_lower_word(word[1..])
}

fn is_tag(tag: [u8]) -> Bool {
  tag.strip_prefix("[")?.strip_suffix("]") is some(word) and is_lower_word(word)
}

// "sp" and its like stand for a species that hasn't been identified.
fn is_epithet(word: Str) -> Bool {
  2 <= word.size <= max_word_size
    and word is not "sp" | "spp" | "cf" | "aff"
    and word.split('-').list().all(piece => is_lower_word(piece))
}

// ## What's searched

// A search compares a name and what's typed in this form, which has no case, accents or hyphens.
pub fn for_search(text: Str) -> Text { text_search.fold(text).replace("-", "") }

// ## What may be typed now

// Gives lower-case words with one space between. Pasted text often has no-break spaces.
pub fn tidy(typed: Str) -> Text {
  unicode.trim(typed).replace("\u{a0}", " ").lower_ascii().words().list().join(" ")
}

// Drops each hyphen that's between two letters, since a branch's name is saved without them.
fn drop_hyphens(typed: Str) -> Text {
  var kept = ""
  for index, piece in typed.split('-') {
    is_inside_word = is_letter(kept.bytes.last()) and is_letter(piece.bytes.first())
    if index > 0 and not is_inside_word { kept.add("-") }
    kept.add(piece)
  }

  kept
}

fn is_letter(byte: u8?) -> Bool { byte is some('a'..='z' | 'A'..='Z') }

pub fn read_branch_name(typed: Str) -> BranchName? {
  lower = drop_hyphens(tidy(typed))
  initial = lower.first_bytes(1)
  BranchName.of("{initial.upper_ascii()}{try lower.strip_prefix(initial)}")
}

pub fn read_species(typed: Str) -> Species? {
  lower = tidy(typed)
  (genus, some(epithet)) = lower.cut_last(' ') else return none
  if not may_be_typed(epithet) { return none }
  Species { genus: try read_branch_name(genus), epithet: try Epithet.of(Text(epithet)) }
}

// These come from a heading or an unnamed species too. Epithet allows them, and such spellings as
// "s-p", only because earlier releases saved them.
const no_longer_allowed: List<Text> = ["name", "species", "ssp", "indet", "nov"]

fn may_be_typed(epithet: Str) -> Bool {
  letters = epithet.replace("-", "")
  is_epithet(letters) and not no_longer_allowed.has(letters)
}
