// What a paste or an edit saves, when what's typed isn't as plain as "Felis catus".
import calls { Edit, Seen }
import server/scenarios { TestClient, wait }
import ../share/latin
import ./consortium {
  draft, draft_edit, five_cats, founded, hand_in, line_of, lines_of, points, resubmission,
  this_quarter,
}
import ./lists
import ./main { play }
import ./tree_edits

with scenarios

test "a spreadsheet's heading isn't saved as a species" {
  play(() => {
    ann = founded().ann
    heading = each("Scientific name", "Organism Name", "TAXON")
    draft(ann, "{heading}\tAccession\nLynx pardinus\tGCA_900661375.1")
    expect lines_of(ann).map(it => "{it.species}|{it.assembly}")
      == ["Lynx pardinus|GCA_900661375.1"]
  })
}

test "a heading further down, or an unnamed species, is refused" {
  play(() => {
    ann = founded().ann
    expect draft(ann, "Lynx lynx\nLatin name") fails e and e.message.starts_with("Line 2: ")
    expect draft(ann, "Felis indet") fails e and e.kind is :invalid
    expect lines_of(ann).is_empty()

    draft(ann, "Felis nova")
    line = line_of(ann, "Felis nova")
    expect ann.send(draft_edit(line, species: "Felis nov")) fails e and e.kind is :invalid
    expect lines_of(ann) == [line]
  })
}

// As it was written, in capitals, and with the spaces that come from a web page.
fn spellings(text: Str) -> List<Text> {
  [Text(text), text.upper_ascii(), "\u{feff} {text.replace(" ", "\u{a0}")}\u{a0}"]
}

// Pastes the text, and returns the species that were saved, which it then removes.
fn saved_from(member: TestClient, text: Str) -> List<Text> {
  draft(member, text)
  saved = lines_of(member)
  member.send(Server.lists.remove(Seen.of(copy saved)))
  saved.map(it => it.species)
}

test "a heading is skipped as a list's first row, and refused as any other" {
  play(() => {
    ann = founded().ann
    headings = ["Species", "Organism", "Taxon", "Name", "Latin name", "Full scientific name"]
    for heading in headings.flat_map(it => spellings(it)) {
      expect saved_from(ann, "\n{heading}, Accession, Date\nLynx lynx") == ["Lynx lynx"]
      expect draft(ann, heading) fails e and e.message == "Enter at least one species."
      for first in ["Lynx lynx", heading[..]] {
        expect draft(ann, "{first}\n{heading}\nFelis catus") fails e
          and e.message.starts_with("Line 2: ")
      }
    }
  })
}

test "any other first row is saved or refused, and is never left out" {
  play(() => {
    ann = founded().ann
    for species in ["Felis noname", "Felis no-name", "Felis names", "Name alba", "Taxon alba"] {
      expect saved_from(ann, "{species}, Name\nLynx lynx") == [Text(species), "Lynx lynx"]
    }

    for cell in ["Order", "Surname", "Taxonomy", "organism_name", "Felis species", ""] {
      expect draft(ann, "{cell}, Name\nLynx lynx") fails e and e.message.starts_with("Line 1: ")
    }
  })
}

const unnamed_epithets: List<Text> = [
  "sp", "spp", "cf", "aff", "name", "species", "ssp", "indet", "nov",
]

test "no paste or edit saves an epithet that stands for an unnamed species" {
  play(() => {
    all = founded()
    ann = copy all.ann
    hand_in(ann, "Felis catus")
    draft(ann, "Felis chaus")
    [waiting, drafted] = lines_of(ann)[..] else panic("there are two")
    for epithet in unnamed_epithets {
      for typed in spellings("Felis {epithet}") + ["Morus [plant] {epithet}"] {
        for reply in [
          ann.post_call(Server.lists.add_drafts(all.kew, this_quarter, "Lynx lynx\n{typed}")),
          ann.post_call(draft_edit(drafted, species: typed)),
          ann.post_call(resubmission(waiting, species: typed)),
        ] {
          expect reply.status() == 400 and reply.contains("isn't a genus and a species")
        }
      }
    }

    expect lines_of(ann) == [waiting, drafted]
  })
}

test "a hyphen doesn't get an unnamed species past a paste" {
  play(() => {
    ann = founded().ann
    for typed in ["Felis s-p", "Felis in-det"] {
      expect draft(ann, typed) fails e
        and e.message == "Line 1: “{typed}” isn't a genus and a species, such as Lynx pardinus."
    }

    draft(ann, "Echinochloa crus-galli, GCA_900205405.1")
    expect lines_of(ann).map(it => "{it.species}|{it.assembly}")
      == ["Echinochloa crus-galli|GCA_900205405.1"]
  })
}

// A few real genera have a hyphen, which is dropped so that each has just one spelling.
test "a genus may be written with its hyphen, and is the same genus without it" {
  play(() => {
    all = founded()
    rows = "Bacillariales, Bacillariaceae, Pseudo-nitzschia"
    _ = all.curator.send(Server.tree_edits.add_rows(rows))
    expect all.branch("Pseudonitzschia").rank is :genus
    hand_in(all.ann, "Pseudo-nitzschia multistriata")
    hand_in(all.bo, "Pseudonitzschia multistriata")
    all.accept(all.bo, "Pseudonitzschia multistriata")
    all.accept(all.ann, "Pseudonitzschia multistriata")
    expect points(all) == (100, 0)
    for typed in ["Pseudo- multistriata", "Pseudo--nitzschia multistriata"] {
      expect draft(all.ann, typed) fails e
        and e.message == "Line 1: “{typed}” isn't a genus and a species, such as Lynx pardinus."
    }
  })
}

const has_control = "An assembly can't have a control character in it."

test "an assembly with a NUL in it is refused, in a paste or an edit" {
  play(() => {
    ann = founded().ann
    expect draft(ann, "Felis catus\nFelis chaus, GCA\u{0}_1") fails e
      and e.message == "Line 2: {has_control}"
    expect lines_of(ann).is_empty()

    draft(ann, "Felis chaus")
    line = line_of(ann, "Felis chaus")
    expect ann.send(draft_edit(line, assembly: "GCA\u{0}_1")) fails e and e.message == has_control
    expect lines_of(ann) == [line]
  })
}

test "a tab or a line break is dropped from an assembly's end, and refused inside it" {
  play(() => {
    ann = founded(five_cats).ann
    hand_in(ann, "Felis catus, GCA_1")
    line = line_of(ann, "Felis catus")
    wait(1h)
    for assembly in ["GCA_1\t", "GCA_1\n", "GCA_1\r\n"] {
      expect ann.send(resubmission(line, assembly: assembly)).assembly == "GCA_1"
      expect lines_of(ann) == [copy line]
    }

    expect ann.send(resubmission(line, assembly: "GCA\t_1")) fails e and e.message == has_control
  })
}

// With and without a hyphen between each two letters.
fn hyphenations(word: Str) -> List<Text> {
  var found: List<Text> = [word[..1]]
  for at in 1..word.size {
    found = found.flat_map(start => ["", "-"].map(gap => Text("{start}{gap}{word[at..at + 1]}")))
  }

  found
}

// Everything that a lab or a curator types as a species is read by this one function.
test "hyphens never decide whether an epithet is allowed" {
  for epithet in unnamed_epithets + ["spa", "nova", "noname", "affinis"] {
    for spelling in hyphenations(epithet) {
      is_read = latin.read_species("Felis {spelling}") is not none
      expect is_read == not unnamed_epithets.has(epithet)
    }
  }
}

test "no paste or edit saves an assembly with any control character in it" {
  play(() => {
    all = founded()
    ann = copy all.ann
    hand_in(ann, "Felis catus")
    draft(ann, "Felis chaus")
    [waiting, drafted] = lines_of(ann)[..] else panic("there are two")
    for code in u8(0)..=0x9f {
      if 0x20 <= code <= 0x7e { continue }
      assembly: Text = "GCA{Char(code)}1"
      for reply in [
        ann.post_call(Server.lists.add_drafts(all.kew, this_quarter, "Lynx lynx, {assembly}")),
        ann.post_call(draft_edit(drafted, assembly: assembly)),
        ann.post_call(resubmission(waiting, assembly: assembly)),
      ] {
        expect reply.status() == 400
      }
    }

    expect lines_of(ann) == [waiting, drafted]
    draft(ann, "Lynx lynx, mLynx ~1\u{a0}é 🧬")
    expect line_of(ann, "Lynx lynx").assembly == "mLynx ~1\u{a0}é 🧬"
  })
}

expect quoted("x".repeat(61)) == "“{"x".repeat(60)}…”"
