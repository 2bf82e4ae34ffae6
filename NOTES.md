# Notes

## Open questions
- **What does a new genus in a familiar family earn?** The brief names a new order, a new family and a familiar genus, and gives no figures. Here a new order earns 100, a new family 30, a new genus 10, and a new species in a familiar genus 3. The figures are in share/novelty.stet, and changing them changes past credit too.
- **Is a quarter a deadline?** Here it only says which list a species is on. A lab may hand in a list late, or in several goes, since only the time of handing in decides priority.
- **May a lab edit a line that's been accepted?** Here it may not, until a curator undoes the acceptance.
- **Are two names for one species a repeat?** The app only compares names. Catching a synonym is left to the curator.

## Rules that always hold
Who may see and do what:
- A visitor sees nothing. Someone who has joined sees nothing until a curator puts them in a lab.
- Everyone in the consortium sees the tree, the accepted species, each lab's credit and its history.
- Only a lab's own people see its drafts. Only they and the curators see what's waiting or was returned, and why.
- Only a lab's own people add, edit, hand in or remove its lines. A curator is in no lab, and can't.
- Only a curator accepts or returns a line, or undoes that. A lab can't change or remove an accepted line.
- Only a curator changes the tree, the labs, or who is in which lab. Only curators see email addresses.

Priority:
- Priority goes to the earliest submission among accepted species, whatever order the curator checks them in.
- A line that's changed or resubmitted gets a new time, behind every line handed in before. Nobody can backdate one.
- Nothing that a curator does changes a line's time.
- No two lines tie. They rank in the order that the server received them, even if its clock is set back, and lines handed in together rank in the order that they were added.

Credit:
- Only accepted species earn credit. Each earns once, for the largest branch that it was the first to reach.
- A repeated species earns nothing, whichever lab repeats it.
- No two species are paid for opening the same branch, and a later submission never takes credit from an earlier one.
- Credit always follows the tree as it is now, so moving a genus or a family recalculates it.

The tree:
- Every genus is in a family, and every family is in an order. No two branches of one rank have the same name.
- Every accepted species has its genus in the tree.
