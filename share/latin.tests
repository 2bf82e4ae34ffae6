test "case and spacing make no difference to a species" {
  typed = each("Canis lupus", "canis LUPUS", "  Canis \t lupus ", "Canis\u{a0}lupus")
  expect read_species(typed)?.name() == "Canis lupus"
}

test "an epithet may have a hyphen, and a genus a tag" {
  expect read_species("Polygonia c-album")?.name() == "Polygonia c-album"
  expect read_species("morus [Plant] alba")?.genus == "Morus [plant]"
}

test "a subspecies, an unnamed species or a look-alike letter isn't a species" {
  typed = each(
    "",
    "Canis",
    "Canis lupus dingo",
    "Canis sp.",
    "Canis sp",
    "Canis lupus-",
    "Cаnis lupus",
    "Canis lupus2",
    "Canis [] lupus",
    "É lupus",
  )
  expect read_species(typed) is none
}

test "a species reads back from its name" (genus: List<u8>, epithet: List<u8>) {
  species = read_species("ab{letters(genus)} cd{letters(epithet)}") else {
    expect genus.size > 59 or epithet.size > 58
    return
  }

  expect read_species(species.name()) == species
}

fn letters(numbers: [u8]) -> Text { numbers.map(number => "{Char('a' + number % 26)}").join("") }

test "no text makes reading a name panic" (typed: Text) {
  _ = read_species(typed)
  _ = read_branch_name(typed)
}

test "a name is the same with a hyphen between any two letters, and is refused with one elsewhere" {
  name = "Morus [plant]"
  (first, second) = (each(0..=13), each(0..=13))
  if first > second { return }
  typed: Text = "{name[..first]}-{name[first..second]}-{name[second..]}"
  between_letters = [1, 2, 3, 4, 8, 9, 10, 11]
  if first != second and between_letters.has(first) and between_letters.has(second) {
    expect read_branch_name(typed) == name
    expect read_species("{typed} al-ba")?.name() == "Morus [plant] al-ba"
  } else {
    expect read_branch_name(typed) is none and read_species("{typed} alba") is none
  }
}
