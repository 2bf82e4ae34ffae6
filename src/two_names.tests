// A list mustn't gain one species under two names, though a new synonym may join two of its lines.
import server/scenarios { TestClient }
import ../share/quarter { Quarter }
import ./consortium { draft, draft_edit, drafts_of, five_cats, founded, line_of, lines_of, points }
import ./lists
import ./main { play }
import ./sample_names { numbered }
import ./sheets
import ./synonym_edits

with scenarios

fn forecasts(member: TestClient) -> List<Int?> {
  member.send(Server.sheets.sheet(none)).rows.map(it => it.novelty?.points)
}

fn rename(member: TestClient, from: Str, to: Str) {
  line = line_of(member, from)
  _ = member.send(draft_edit(line, species: to))
}

test "two drafts that a synonym joins both stay, and the later is a repeat" {
  play(() => {
    all = founded(five_cats)
    draft(all.ann, "Felis concolor\nPuma concolor")
    preview = Server.synonym_edits.preview_record(:single("Felis concolor", "Puma concolor"))
    expect all.curator.send(preview) == :allowed(1, [])
    all.record_synonym("Felis concolor", "Puma concolor")
    expect forecasts(all.ann) == [100, 0]
    for line in lines_of(all.ann) { _ = all.ann.send(draft_edit(line, assembly: "GCA_1")) }
    expect lines_of(all.ann).map(it => it.assembly) == ["GCA_1", "GCA_1"]
    all.ann.send(Server.lists.hand_in(drafts_of(all.ann)))
    for species in ["Puma concolor", "Felis concolor"] { all.accept(all.ann, species) }
    expect forecasts(all.ann) == [100, 0] and points(all) == (100, 0)
  })
}

test "a lab can't add a species under a second name, except on another quarter's list" {
  play(() => {
    all = founded(five_cats)
    all.record_synonym("Felis concolor", "Puma concolor")
    draft(all.bo, "Puma concolor")
    expect draft(all.bo, "felis con-color") fails e
      and e.message == "Line 1: Felis con-color is already on this list, as Puma concolor."
    draft(all.bo, "felis con-color", Quarter { year: 2026, number: 4 })
    expect draft(all.ann, "Felis concolor\nPuma concolor") fails e
      and e.message == "Line 2: Puma concolor is already on this list, as Felis concolor."
  })
}

test "a line can't be renamed to another name of a species that another line has" {
  play(() => {
    all = founded(five_cats)
    draft(all.ann, "Felis uncia\nUncia uncia\nLynx lynx")
    _ = all.paste_synonyms("Felis uncia, Panthera uncia\nUncia uncia, Panthera uncia")
    for from in ["Felis uncia", "Uncia uncia", "Lynx lynx"] {
      for to in ["Felis uncia", "Uncia uncia", "Panthera uncia"].filter(it => it != from) {
        expect rename(all.ann, from, to) fails e and e.message.contains("is already on this list")
      }
    }

    rename(all.ann, "Felis uncia", "Felis un-cia")
    rename(all.ann, "Uncia uncia", "Puma concolor")
    rename(all.ann, "Felis un-cia", "Panthera uncia")
  })
}

test "lines that a synonym has joined each count toward a list's limit" {
  set_time_limit(2m)
  play(() => {
    all = founded(five_cats)
    draft(all.ann, List.filled_by(2_000, n => numbered(n)).join("\n"))
    all.record_synonym(numbered(0), numbered(1))
    expect draft(all.ann, "Lynx lynx") fails e and e.message.contains("up to 2,000")
  })
}
