fn entry(turn: Int, path: Str) -> Entry {
  [order, family, genus, epithet] = path.words().list()[..] else panic("a path has four words")
  Entry { turn, order, family, genus, species: "{genus} {epithet}" }
}

test "each species earns for the largest branch that it reached first" {
  entries = [
    entry(5, "Carnivora Felidae Felis catus"),
    entry(4, "Carnivora Felidae Felis chaus"),
    entry(3, "Carnivora Felidae Lynx lynx"),
    entry(2, "Carnivora Felidae Felis catus"),
    entry(1, "Carnivora Canidae Canis lupus"),
    entry(6, "Rodentia Muridae Mus musculus"),
  ]

  expect novelties(entries).map(it => it.points) == [0, 3, 10, 30, 100, 100]
  expect novelties([]).is_empty()
}

// Each number picks one of sixteen species, in a tree where every branch forks in two.
fn numbered(turn: Int, number: u8) -> Entry {
  n = number % 16
  entry(turn, "o{n / 8} f{n / 4} g{n / 2} s{n}")
}

test "each branch that's reached is opened exactly once" (numbers: List<u8>) {
  entries = List.filled_by(numbers.size, i => numbered(numbers.size - i, numbers[i]))
  found = novelties(entries)
  expect found.count(it => it.opens(:order)) == Set.of(entries.map(it => it.order)).size
  expect found.count(it => it.opens(:family)) == Set.of(entries.map(it => it.family)).size
  expect found.count(it => it.opens(:genus)) == Set.of(entries.map(it => it.genus)).size
  expect found.count(it => it.points > 0) == Set.of(entries.map(it => it.species)).size
  expect novelties(entries.reversed()) == found.reversed()
}
