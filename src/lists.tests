import tasks
import server/scenarios { TestClient, kill, start, wait }
import ./account { joined }
import ./consortium {
  draft, draft_edit, drafts_of, five_cats, founded, hand_in, line_of, lines_of, points,
  resubmission, this_quarter,
}
import ./main { play }
import ./people { id_of, invited }
import ./sample_names { numbered }
import ./sheets
import ./synonym_edits

with scenarios

test "a lab's people share its drafts, which are kept by quarter" {
  play(() => {
    all = founded()
    last_quarter = Quarter { year: 2026, number: 4 }
    draft(all.ann, "Species\tAssembly\nfelis CATUS\tGCA_1\n\nMus musculus")
    draft(all.ann, "Felis catus", last_quarter)
    (colleague, _) = invited("cy", :lab(all.kew))
    expect lines_of(colleague).map(it => "{it.species}|{it.assembly}")
      == ["Felis catus|GCA_1", "Mus musculus|"]
    expect lines_of(colleague, last_quarter).size == 1 and lines_of(all.bo).is_empty()
  })
}

test "one bad row refuses them all, and the message says which" {
  play(() => {
    ann = founded().ann
    draft(ann, "Felis catus")
    for (row, message) in [
      ("Lynx", "“Lynx” isn't a genus and a species, such as Lynx pardinus."),
      ("felis catus", "Felis catus is already on this list."),
      ("Mus musculus", "Mus musculus is already on this list."),
      ("Lynx lynx, GCA_1, 2027", "Give just one species, and perhaps its assembly."),
      ("Lynx lynx, {"x".repeat(101)}", "Keep the assembly to 100 characters."),
    ] {
      expect draft(ann, "Mus musculus\n{row}") fails e and e.message == "Line 2: {message}"
    }

    expect draft(ann, "Lynx lynx", Quarter { year: 2027, number: 2 }) fails e
      and e.message == "Q2 2027 hasn't begun yet."
    expect draft(ann, "Lynx lynx\n".repeat(2_000)) fails e
      and e.message == "A quarter's list can have up to 2,000 species."
    expect lines_of(ann).size == 1
  })
}

test "two colleagues add one species at the same moment, and it's listed once" {
  play(() => {
    all = founded()
    colleagues = [copy all.ann, invited("cy", :lab(all.kew)).0]
    adding = Server.lists.add_drafts(all.kew, this_quarter, "Felis catus")
    simulate(only: [], () => {
      replies = tasks.map_index(2, i => colleagues[i].post_call(adding))
      expect replies.count(it => it.status() == 200) == 1
      expect replies.count(it => it.contains("Felis catus is already on this list.")) == 1
      expect lines_of(all.ann).size == 1
    })
  })
}

test "a lab edits and removes its own lines, and nobody else can" {
  play(() => {
    all = founded()
    draft(all.ann, "Felis catus\nMus musculus")
    line = line_of(all.ann, "Felis catus")
    editing = draft_edit(line, species: "Felis chaus")
    for other in [copy all.bo, copy all.curator] {
      expect other.send(editing) fails e and e.kind is :not_found
      expect other.send(Server.lists.remove(Seen.of([copy line]))) fails _
    }

    expect all.ann.send(draft_edit(line, species: "Mus musculus")) fails e
      and e.message == "Mus musculus is already on this list."
    _ = all.ann.send(editing)
    expect all.ann.send(Server.lists.remove(Seen.of([line]))) fails e
      and e.code == "changed_elsewhere"
    all.ann.send(Server.lists.remove(Seen.of([line_of(all.ann, "Felis chaus")])))
    expect lines_of(all.ann).map(it => it.species) == ["Mus musculus"]
  })
}

test "only the drafts that were seen are handed in, and only once" {
  play(() => {
    all = founded()
    draft(all.ann, "Felis catus")
    seen = drafts_of(all.ann)
    draft(all.ann, "Mus musculus")
    expect all.bo.send(Server.lists.hand_in(seen)) fails e and e.kind is :not_found
    all.ann.send(Server.lists.hand_in(seen))
    expect lines_of(all.ann).map(it => it.status.name) == ["waiting", "draft"]
    expect all.ann.send(Server.lists.hand_in(seen)) fails e and e.code == "changed_elsewhere"
    expect all.ann.send(Server.lists.hand_in(Seen.of([line_of(all.ann, "Felis catus")]))) fails e
      and e.message == "Felis catus has already been handed in."
  })
}

test "a waiting line gets a new time if it's changed, and keeps its own if it isn't" {
  play(() => {
    ann = founded().ann
    hand_in(ann, "Felis catus")
    line = line_of(ann, "Felis catus")
    first_time = line.handed_in else panic("it was handed in")
    wait(1h)
    _ = ann.send(resubmission(line, species: "felis  catus"))
    expect line_of(ann, "Felis catus").handed_in == first_time

    // This is what an editor sends if it was opened while the line was a draft.
    expect ann.send(draft_edit(line, species: "Felis chaus")) fails e
      and e.message.contains("would give it a new time")
    _ = ann.send(resubmission(line, species: "Felis chaus"))
    expect line_of(ann, "Felis chaus").handed_in is some(later) and later >= first_time + 1h
  })
}

test "an assembly that's pasted again with a space after it doesn't cost a line its place" {
  play(() => {
    ann = founded().ann
    assembly = "GCA_1{each(" ", "\u{a0}", "\u{3000}", "\u{feff}")}"
    hand_in(ann, "Felis catus, {assembly}")
    line = line_of(ann, "Felis catus")
    wait(1h)
    _ = ann.send(resubmission(line, assembly: assembly))
    expect line.assembly == "GCA_1" and line_of(ann, "Felis catus") == line
  })
}

test "a list that's sent again after a crash is handed in once, at its first time" {
  play(() => {
    ann = founded().ann
    draft(ann, "Felis catus")
    (same_call, seen) = (ann.with_header("idempotency-key", "k1"), drafts_of(ann))
    same_call.send(Server.lists.hand_in(seen))
    handed_in = lines_of(ann)
    kill()
    wait(1m)
    start([])
    same_call.send(Server.lists.hand_in(seen))
    expect lines_of(ann) == handed_in
  })
}

test "naming a lab doesn't let anyone else add to its list, or tell that it exists" {
  play(() => {
    all = founded()
    for other in [copy all.bo, copy all.curator, joined("mal")] {
      for lab_id in [copy all.kew, "nowhere"] {
        expect other.send(Server.lists.add_drafts(lab_id, this_quarter, "Felis catus")) fails e
          and e.kind is :forbidden
          and e.message.starts_with("You're no longer in the lab")
      }
    }

    expect lines_of(all.ann).is_empty() and lines_of(all.bo).is_empty()
  })
}

test "someone who moves to another lab leaves the old lab's lines behind" {
  play(() => {
    all = founded()
    draft(all.ann, "Felis catus")
    (seen, ann_id) = (drafts_of(all.ann), id_of(all.curator, "ann"))
    all.curator.send(Server.people.set_seat(ann_id, :lab(all.sanger)))
    expect lines_of(all.ann).is_empty()
    expect all.ann.send(Server.lists.hand_in(seen)) fails e and e.kind is :not_found

    all.curator.send(Server.people.set_seat(ann_id, :curator))
    expect draft(all.ann, "Mus musculus") fails e
      and e.message == "Only someone in a lab has lists."
  })
}

// ## One species under two names
// A list mustn't gain such a pair, though a new synonym may join two of its lines.

fn forecasts(member: TestClient) -> List<Int?> {
  member.send(Server.sheets.sheet(none)).rows.map(it => it.novelty?.points)
}

fn rename(member: TestClient, from: Str, to: Str) {
  line = line_of(member, from)
  _ = member.send(draft_edit(line, species: to))
}

test "two drafts that a synonym joins both stay, and the later is a repeat" {
  play(() => {
    all = founded(five_cats)
    draft(all.ann, "Felis concolor\nPuma concolor")
    preview = Server.synonym_edits.preview_record(:single("Felis concolor", "Puma concolor"))
    expect all.curator.send(preview) == :allowed(1, [])
    all.record_synonym("Felis concolor", "Puma concolor")
    expect forecasts(all.ann) == [100, 0]
    for line in lines_of(all.ann) { _ = all.ann.send(draft_edit(line, assembly: "GCA_1")) }
    expect lines_of(all.ann).map(it => it.assembly) == ["GCA_1", "GCA_1"]
    all.ann.send(Server.lists.hand_in(drafts_of(all.ann)))
    for species in ["Puma concolor", "Felis concolor"] { all.accept(all.ann, species) }
    expect forecasts(all.ann) == [100, 0] and points(all) == (100, 0)
  })
}

test "a lab can't add a species under a second name, except on another quarter's list" {
  play(() => {
    all = founded(five_cats)
    all.record_synonym("Felis concolor", "Puma concolor")
    draft(all.bo, "Puma concolor")
    expect draft(all.bo, "felis con-color") fails e
      and e.message == "Line 1: Felis con-color is already on this list, as Puma concolor."
    draft(all.bo, "felis con-color", Quarter { year: 2026, number: 4 })
    expect draft(all.ann, "Felis concolor\nPuma concolor") fails e
      and e.message == "Line 2: Puma concolor is already on this list, as Felis concolor."
  })
}

test "a line can't be renamed to another name of a species that another line has" {
  play(() => {
    all = founded(five_cats)
    draft(all.ann, "Felis uncia\nUncia uncia\nLynx lynx")
    _ = all.paste_synonyms("Felis uncia, Panthera uncia\nUncia uncia, Panthera uncia")
    for from in ["Felis uncia", "Uncia uncia", "Lynx lynx"] {
      for to in ["Felis uncia", "Uncia uncia", "Panthera uncia"].filter(it => it != from) {
        expect rename(all.ann, from, to) fails e and e.message.contains("is already on this list")
      }
    }

    rename(all.ann, "Felis uncia", "Felis un-cia")
    rename(all.ann, "Uncia uncia", "Puma concolor")
    rename(all.ann, "Felis un-cia", "Panthera uncia")
  })
}

test "lines that a synonym has joined each count toward a list's limit" {
  set_time_limit(2m)
  play(() => {
    all = founded(five_cats)
    draft(all.ann, List.filled_by(2_000, n => numbered(n)).join("\n"))
    all.record_synonym(numbered(0), numbered(1))
    expect draft(all.ann, "Lynx lynx") fails e and e.message.contains("up to 2,000")
  })
}
