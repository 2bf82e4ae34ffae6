import server/private_rows { Private }
import ../share/latin { BranchName }
import ../share/quarter { Quarter }
import ./sample_names
import ./state { Branch, Line, Stamp }

// These are all accepted, and were handed in in this order.
fn cats(names: [Str]) -> State {
  var db = State {}
  db.branches.insert("o", Branch { rank: :order, name: "Carnivora", parent_id: none })
  db.branches.insert("f", Branch { rank: :family, name: "Felidae", parent_id: "o" })
  genera: [BranchName] = ["Felis", "Puma"]
  for name in genera {
    db.branches.insert(name, Branch { rank: :genus, name, parent_id: "f" })
  }

  for turn, name in names {
    line = Line {
      quarter: Quarter { year: 2027, number: 1 },
      species: sample_names.species(name),
      assembly: "",
      status: :accepted,
      stamp: Stamp { turn, at: Moment.epoch() },
    }

    db.lines.insert(name, Private("kew", line))
  }

  db
}

test "a line is placed and paid by its current name" {
  var db = cats(["Felis concolor", "Puma con-color", "Felis catus"])
  expect accepted(db).map(it => it.novelty.points) == [100, 10, 3]
  sample_names.add_synonym(edit db.synonyms, "Felis concolor", "Puma concolor")
  expect accepted(db).map(it => "{it.entry.genus} {it.novelty.points}")
    == ["Puma 100", "Puma 0", "Felis 10"]
}
