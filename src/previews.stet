// What a change would do to each lab's credit, without making it. A mutation that has a preview
// has that query beside it, and the two share the code that makes the change.
import calls
import ./history { Effect }
import ./state { State }

// A refusal is an answer here, since a page that follows a query keeps the old result if it fails.
// `count` is how many synonyms or branches would be added, removed or moved.
pub type Preview = refused(why: Text) | allowed(count: Int, effects: List<Effect>)

// Tries the change on a copy. Give `count` if it isn't to just one synonym or branch.
pub fn dry_run(db: State, count: Int = 1, change: fn(edit State) fails calls.CallError) -> Preview {
  var trial = copy db

  // allow(lost-edit): This is a dry run.
  change(edit trial) catch refusal { return :refused(refusal.message) }
  :allowed(count, history.effects_between(db, trial))
}
