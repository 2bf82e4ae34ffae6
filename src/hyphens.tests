// A few real genera have a hyphen, which is dropped so that each has just one spelling.
import server/scenarios
import ./consortium { draft, founded, hand_in }
import ./credit { points }
import ./main { play }
import ./tree_edits

with scenarios

test "a genus may be written with its hyphen, and is the same genus without it" {
  play(() => {
    all = founded()
    rows = "Bacillariales, Bacillariaceae, Pseudo-nitzschia"
    _ = all.curator.send(Server.tree_edits.add_rows(rows))
    expect all.branch("Pseudonitzschia").rank is :genus
    hand_in(all.ann, "Pseudo-nitzschia multistriata")
    hand_in(all.bo, "Pseudonitzschia multistriata")
    all.accept(all.bo, "Pseudonitzschia multistriata")
    all.accept(all.ann, "Pseudonitzschia multistriata")
    expect points(all) == (100, 0)
    for typed in ["Pseudo- multistriata", "Pseudo--nitzschia multistriata"] {
      expect draft(all.ann, typed) fails e
        and e.message == "Line 1: “{typed}” isn't a genus and a species, such as Lynx pardinus."
    }
  })
}
