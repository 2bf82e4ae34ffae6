import tasks
import test_tabs { css }
import server/scenarios { wait }
import ./bare
import ./consortium { Consortium, five_cats, founded, hand_in, history_size, lines_of, points }
import ./coverage
import ./main { play }
import ./people { invited }
import ./review
import ./sample_names { numbered }
import ./sheets
import ./tree_edits

with scenarios

fn bare_branches(all: Consortium) -> List<Text> {
  all.bo.send(Server.bare.openings()).map(it => it.name)
}

// The preview has to refuse it in the same words, and nothing may be saved.
fn refusal_of(all: Consortium, text: Str) -> Text {
  before = (all.synonyms(), history_size(all))
  _ = all.paste_synonyms(text) catch refusal {
    preview = Server.synonym_edits.preview_record(:paste(Text(text)))
    expect all.curator.send(preview) == :refused(refusal.message)
    expect refusal.kind is :invalid and (all.synonyms(), history_size(all)) == before
    return refusal.message
  }

  "It was saved."
}

test "a synonym makes two names one species, until it's removed" {
  play(() => {
    all = founded(five_cats)
    all.hand_in_and_accept(all.ann, "Felis concolor")
    for species in ["Puma concolor", "Felis catus"] { all.hand_in_and_accept(all.bo, species) }
    lines = lines_of(all.ann) + lines_of(all.bo)
    wait(1h)
    typed = Typed.single("Felis concolor", "Puma concolor")
    preview = all.curator.send(Server.synonym_edits.preview_record(typed))
    expect preview is :allowed(1, effects)
      and effects.map(it => "{it.lab.name} {it.points}") == ["Sanger -3"]
    expect points(all) == (100, 13) and history_size(all) == 3

    all.record_synonym("Felis concolor", "Puma concolor")
    expect points(all) == (100, 10) and history_size(all) == 4
    expect all.bo.send(Server.sheets.sheet(none)).rows.map(it => it.novelty?.points) == [0, 10]
    summary = all.bo.send(Server.coverage.summary())
    expect summary.drawn.first_where(it => it.branch.name == "Puma")?.opened_by?.name == "Kew"
    expect summary.species == 2 and lines_of(all.ann) + lines_of(all.bo) == lines

    all.remove_synonym("Felis concolor")
    expect points(all) == (100, 13) and history_size(all) == 5
    expect lines_of(all.ann) + lines_of(all.bo) == lines
  })
}

test "pasted synonyms chain, and removing one undoes only that step" with test_tabs {
  play(() => {
    all = founded(five_cats)
    all.hand_in_and_accept(all.ann, "Felis uncia")
    all.hand_in_and_accept(all.bo, "Panthera uncia")
    expect points(all) == (100, 10)
    rows = "Old name, New name\nFelis uncia, Uncia uncia\nUncia uncia, Panthera uncia"
    for added in [2, 0] {
      expect all.paste_synonyms(rows) == added and points(all) == (100, 0)
      expect bare_branches(all) == ["Felis", "Lynx", "Puma", "Uncia"] and history_size(all) == 3
    }

    for (row, why) in [
      ("Panthera uncia, Felis uncia", "That would lead Panthera uncia back to itself."),
      ("Felis uncia, Puma concolor", "Felis uncia already stands for Uncia uncia."),
      ("Felis uncia, Panthera uncia", "Felis uncia already stands for Uncia uncia."),
      ("Felis catus, FELIS ca-tus", "That would lead Felis catus back to itself."),
    ] {
      expect refusal_of(all, row) == "Line 1: {why}"
    }

    all.remove_synonym("Uncia uncia")
    expect points(all) == (100, 10) and bare_branches(all) == ["Felis", "Lynx", "Puma"]

    tab = all.bo.open_tab("/history")
    expect tab.texts(css(".stories h2"))[..2] == [
      "Curator removed the synonym of Uncia uncia for Panthera uncia",
      "Curator recorded 2 synonyms",
    ]
    expect tab.texts(css("summary"))[..3] == ["Sanger +10", "The names", "Sanger −10"]
    tab.click("The names")
    expect tab.texts(css(".effect li"))
      == ["Felis uncia stands for Uncia uncia", "Uncia uncia stands for Panthera uncia"]
  })
}

test "an accepted line has to count in the tree, once the whole paste is in" {
  play(() => {
    all = founded(five_cats)
    all.hand_in_and_accept(all.ann, "Uncia uncia")
    all.record_synonym("Uncia uncia", "Panthera uncia")
    all.remove_branch("Uncia")
    expect all.remove_branch("Panthera") fails e
      and e.message.starts_with("Panthera has accepted species")
    expect all.remove_synonym("Uncia uncia") fails e and e.message.starts_with("Uncia isn't in")

    rows = "Felis concolor, Puma concolor\nPanthera uncia, Irbis uncia"
    expect refusal_of(all, rows)
      == "Irbis isn't in the tree, and an accepted line would count in it."
    expect all.paste_synonyms("{rows}\nIrbis uncia, Lynx uncia") == 3
    expect bare_branches(all) == ["Felis", "Panthera", "Puma"] and points(all) == (100, 0)
  })
}

test "a line that isn't accepted may come to count outside the tree, and then has to wait" {
  play(() => {
    all = founded(five_cats)
    hand_in(all.ann, "Uncia uncia")
    all.record_synonym("Uncia uncia", "Irbis uncia")
    expect all.accept(all.ann, "Uncia uncia") fails e and e.message.starts_with("Irbis isn't in")
  })
}

test "a paste is read as a lab's is, and its first bad row refuses it all" {
  play(() => {
    all = founded(five_cats)
    for (row, why) in [
      ("Lynx lynx", "Give just the old name, and then the new."),
      ("Felis lynx, Lynx lynx, GCA_1", "Give just the old name, and then the new."),
      ("Uncia, Panthera", "“Uncia” isn't a genus and a species, such as Lynx pardinus."),
      (
        "Felis lynx, Lynx indet",
        "“Lynx indet” isn't a genus and a species, such as Lynx pardinus.",
      ),
      ("Felis le-o, Lynx leo", "Felis le-o already stands for Panthera leo."),
      ("Panthera le-o, Felis leo", "That would lead Panthera le-o back to itself."),
    ] {
      expect refusal_of(all, "Species\nFelis leo, Panthera leo\n\n{row}\nPuma") == "Line 4: {why}"
    }

    expect refusal_of(all, each("", "Old name, New name")) == "Enter from 1 to 5,000 rows."
    expect all.paste_synonyms(" fe-lis\u{a0}LEO\tpanthera leo\t\r\nFelis le-o, Panthera l-eo") == 1
    expect all.synonyms().map(it => (it.old_name, it.new_name)) == [("Felis leo", "Panthera leo")]
  })
}

test "an unnamed species is refused wherever its hyphens are, with a line's number only in a paste" {
  play(() => {
    all = founded(five_cats)
    expect refusal_of(all, "Felis concolor, Puma concolor\nFelis s-p, Felis catus")
      == "Line 2: “Felis s-p” isn't a genus and a species, such as Lynx pardinus."

    typed = Typed.single("Felis leo", "Panthera in-det")
    why = "“Panthera in-det” isn't a genus and a species, such as Lynx pardinus."
    expect all.curator.send(Server.synonym_edits.preview_record(typed)) == :refused(why)
    expect all.curator.send(Server.synonym_edits.record(typed)) fails e and e.message == why
    expect all.synonyms().is_empty()
  })
}

test "a paste has up to 5,000 rows, and a loop through all of them is found" {
  set_time_limit(2m)
  play(() => {
    all = founded(five_cats)
    rows = List.filled_by(5_001, n => "{numbered(n)}, {numbered(n + 1)}")
    expect refusal_of(all, rows.join("\n")) == "Enter from 1 to 5,000 rows."
    expect all.paste_synonyms("Old name\n{rows[..5_000].join("\n")}") == 5_000
    expect refusal_of(all, "{numbered(5_000)}, {numbered(0)}").ends_with("back to itself.")
  })
}

test "a synonym that has been replaced since the curator saw it isn't removed" {
  play(() => {
    all = founded(five_cats)
    all.record_synonym("Felis uncia", "Uncia uncia")
    removal = Server.synonym_edits.remove(Seen.of(all.synonym("Felis uncia")))
    all.remove_synonym("Felis uncia")
    expect all.curator.send(removal) fails e and e.kind is :not_found
    all.record_synonym("Felis uncia", "Panthera uncia")
    expect all.curator.send(removal) fails e and e.message.contains("changed since")
    expect all.synonyms().size == 1
  })
}

test "two curators record the two halves of a loop at the same moment, and one is refused" {
  play(() => {
    all = founded(five_cats)
    curators = [copy all.curator, invited("ada", :curator).0]
    names = ["Felis uncia", "Uncia uncia"]
    simulate(only: [], () => {
      replies = tasks.map_index(2, i => {
        curators[i].post_call(Server.synonym_edits.record(:single(names[i], names[1 - i])))
      })

      expect replies.map(it => it.status()).sorted() == [200, 400]
      expect all.synonyms().size == 1 and history_size(all) == 1
    })
  })
}

test "a synonym, an acceptance and the removal of a genus race, and no line is left unplaced" {
  play(() => {
    all = founded(five_cats)
    hand_in(all.ann, "Felis concolor")
    (line, puma, seen) = (Seen.of(lines_of(all.ann)), all.branch("Puma").id, all.subtree("Puma"))
    simulate(only: [], () => {
      replies = tasks.map_index(3, i => match i {
        0 => all.curator.post_call(Server.review.accept(line))
        1 => all.curator.post_call(Server.tree_edits.remove(puma, seen))
        else => all.curator.post_call(
          Server.synonym_edits.record(:single("Felis concolor", "Puma concolor"))
        )
      })

      expect replies.map(it => it.status()).sorted() == [200, 200, 400]
      expect points(all) == if replies[0].status() == 200 { (100, 0) } else { (0, 0) }
    })
  })
}
