// Species and synonyms for any test to use, whether or not it starts the server.
import ../share/latin { Species }
import ./naming { Synonym, Synonyms }

pub fn species(name: Str) -> Species { latin.read_species(name) else panic("that's a species") }

// A different species for each number, in the same order.
pub fn numbered(number: Int) -> Text {
  letters = number.zero_pad(5).bytes.map(digit => "{Char(digit - '0' + 'a')}").join("")
  "Felis {letters}"
}

pub fn add_synonym(edit synonyms: Synonyms, old_name: Str, new_name: Str) {
  synonym = Synonym { old_name: species(old_name), new_name: species(new_name) }
  synonyms.put(synonym.old_name.identity(), synonym)
}
