import ./sample_names { add_synonym, numbered, species }

test "a chain is followed to its end, wherever its names have hyphens" {
  var synonyms: Synonyms = store.Table()
  add_synonym(edit synonyms, "Felis un-cia", "Uncia unci-a")
  add_synonym(edit synonyms, "Uncia u-ncia", "Panthera uncia")
  found = names(synonyms)
  expect found.current(species(each("Felis uncia", "Uncia unc-ia", "Panthera uncia"))).name()
    == "Panthera uncia"
  expect found.current(species("Felis ca-tus")).name() == "Felis ca-tus"
}

type Few = Int where 0 <= it < 6

test "any steps are followed as they would be one at a time" (steps: List<(Few, Few)>) {
  var synonyms: Synonyms = store.Table(), next = Map<Int, Int>()
  for (from, to) in steps {
    add_synonym(edit synonyms, numbered(from), numbered(to))
    next[from] = to
    ends = List.filled_by(6, start => {
      var at: Int = start
      for _ in 0..6 { at = next.get(at) else at }
      at
    })

    found = follow_all(synonyms)
    expect (found is none) == ends.any(end => next.has(end))
    for start, end in ends {
      expect found is none or found?.current(species(numbered(start))) == species(numbered(end))
    }
  }
}

test "a chain of 10,000 is followed, whichever way it runs" {
  var synonyms: Synonyms = store.Table()
  (step, end) = each((1, 10_001), (-1, 0))
  for n in 1..=10_000 { add_synonym(edit synonyms, numbered(n), numbered(n + step)) }
  found = names(synonyms)
  for n in 1..=10_000 {
    expect found.current(species(numbered(n))).name() == numbered(end)
  }
}

test "a name counts once for each synonym on its way, wherever its hyphens are" {
  var synonyms: Synonyms = store.Table()
  add_synonym(edit synonyms, "Felis un-cia", "Uncia unci-a")
  add_synonym(edit synonyms, "Irbis uncia", "Uncia uncia")
  add_synonym(edit synonyms, "Uncia u-ncia", "Panthera uncia")
  written = ["Felis uncia", "Felis unc-ia", "Uncia uncia", "Panthera uncia", "Felis catus"]
  counts = count_uses(synonyms, written.map(species))
  expect counts.size == 3
  expect ["Felis uncia", "Irbis uncia", "Uncia uncia"].map(key => counts[key]) == [2, 0, 3]
}

test "any names are counted as if each were followed by itself" (
  steps: List<(Few, Few)>,
  starts: List<Few>,
) {
  var synonyms: Synonyms = store.Table(), next = Map<Int, Int>()
  for (from, to) in steps {
    if way_from(next, to).has(from) { continue }
    add_synonym(edit synonyms, numbered(from), numbered(to))
    next[from] = to
    counts = count_uses(synonyms, starts.map(start => species(numbered(start))))
    for old_name, _ in next {
      expect counts[numbered(old_name)] == starts.count(it => way_from(next, it).has(old_name))
    }
  }
}

fn way_from(next: Map<Int, Int>, start: Int) -> List<Int> {
  to = next.get(start) else return [start]
  [start] + way_from(next, to)
}

test "a chain of 10,000 is counted, whichever way it runs" {
  var synonyms: Synonyms = store.Table()
  step = each(1, -1)
  for n in 1..=10_000 { add_synonym(edit synonyms, numbered(n), numbered(n + step)) }
  counts = count_uses(synonyms, List.filled_by(10_000, n => species(numbered(n + 1))))
  for n in 1..=10_000 {
    expect counts[numbered(n)] == if step == 1 { n } else { 10_001 - n }
  }
}
