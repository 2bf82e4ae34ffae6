// What a lab's paste or edit saves, when its names aren't as plain as "Felis catus".
import server/scenarios
import ./consortium { draft, founded, line_of, lines_of }
import ./lists { renamed }
import ./main { play }

with scenarios

test "a spreadsheet's heading isn't saved as a species" {
  play(() => {
    ann = founded().ann
    heading = each("Scientific name", "Organism Name", "TAXON")
    draft(ann, "{heading}\tAccession\nLynx pardinus\tGCA_900661375.1")
    expect lines_of(ann).map(it => "{it.species}|{it.assembly}")
      == ["Lynx pardinus|GCA_900661375.1"]
  })
}

test "a heading further down, or an unnamed species, is refused" {
  play(() => {
    ann = founded().ann
    expect draft(ann, "Lynx lynx\nLatin name") fails e and e.message.starts_with("Line 2: ")
    expect draft(ann, "Felis indet") fails e and e.kind is :invalid
    expect lines_of(ann).is_empty()

    draft(ann, "Felis nova")
    line = line_of(ann, "Felis nova")
    expect ann.send(Server.lists.edit_draft(line.id, renamed(line, "Felis nov"))) fails e
      and e.kind is :invalid
    expect lines_of(ann) == [line]
  })
}
