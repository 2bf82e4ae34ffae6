// Reads a name or an assembly that has just been typed or pasted, or says why it's refused.
//
// This is stricter than the saved types, which still have to open what earlier releases saved, such
// as "Felis indet" or an assembly with a NUL in it. So put a new refusal here, and not in a type.
import calls
import unicode
import ../share/latin { BranchName, Species }
import ./state { Assembly }

pub fn species(typed: Str) -> Species {
  latin.read_species(typed)
    else fail calls.invalid("{quoted(typed)} isn't a genus and a species, such as Lynx pardinus.")
}

pub fn branch_name(typed: Str) -> BranchName {
  latin.read_branch_name(typed)
    else fail calls.invalid("{quoted(typed)} isn't one Latin word, such as Felidae.")
}

// A tab or a line break at either end is trimmed as white space, so it isn't refused.
pub fn assembly(typed: Str) -> Assembly {
  trimmed = unicode.trim(typed)
  if trimmed.has_controls() {
    fail calls.invalid("An assembly can't have a control character in it.")
  }

  Assembly.of(Text(trimmed)) else fail calls.invalid("Keep the assembly to 100 characters.")
}

// Shortens what was typed, to quote it in a message.
fn quoted(typed: Str) -> Text {
  start = typed.first_bytes(60)
  if start.size < typed.size { "“{start}…”" } else { "“{typed}”" }
}
