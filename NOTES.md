# Notes

## Open questions
None.

## Rules that always hold
Who may see and do what:
- A visitor sees nothing. Someone who has joined sees nothing until a curator puts them in a lab.
- Everyone in the consortium sees the tree, the synonyms, the accepted species, each lab's credit and its history. Only curators see email addresses.
- Only a lab's own people see its drafts. Only they and the curators see what's waiting or was returned, and why.
- Only a lab's own people add, edit, hand in or remove its lines. A curator is in no lab, and can't.
- Drafts go only to the lab and quarter that they were typed for.
- Only a curator accepts or returns a line, or undoes that. An accepted line is locked: its lab can't change or remove it unless a curator undoes the acceptance.
- Only a curator changes the tree, the synonyms, the labs, or who is in which lab.

Priority:
- Priority goes to the earliest submission among accepted species, whatever order the curator checks them in.
- A save gives a line a new time, behind every line handed in before, if the line was returned, or was waiting and is changed. That includes a change of only its assembly, or to its current name. A waiting line that's saved unchanged keeps its time. The editor says which applies, and nobody can backdate a line.
- A save never undoes a return that its editor hadn't shown.
- Nothing that a curator does changes a line's time.
- No two lines tie. They rank in the order that the server received them, even if its clock is set back, and lines handed in together rank in the order that they were added.

Credit:
- Only accepted species earn credit. Each earns once, for the largest branch that it was the first to reach: 100 for an order, 30 for a family, 10 for a genus, and otherwise 3.
- A repeated species earns nothing, whichever lab repeats it, and under whichever of its names.
- No two species are paid for opening the same branch, and a later submission never takes credit from an earlier one.
- Credit always follows the tree and the synonyms as they are now.
- Every change to a lab's credit is in the history, which is never rewritten. Each row says which curator really did it, and when.

Names and the tree:
- Case, spacing and hyphens never make two names of one species, so "crus-galli" repeats "crusgalli". Nor do a Latin name's hyphens keep any search or picker from finding it, whether they're typed or saved.
- Every genus is in a family, and every family is in an order. No two branches of one rank have the same name.
- No change gives a family two genera, or an order two families, whose names differ only by a tag.
- Every accepted line has the genus of its current name in the tree.

Synonyms:
- A synonym says that one species name stands for another, and they chain. Each name leads to exactly one current name, so none stands directly for two, or leads back to itself.
- Every line, whenever it was added, counts under its current name. That decides its place in the tree, its credit, repeats, forecasts, namesakes, bare branches and counts of species. The line itself keeps what the lab wrote, and its status.
- Removing a synonym undoes only that step, and removing one just after recording it restores every lab's credit.
- A line uses each synonym on the way from the name that its lab wrote to its current name. A synonym's number of lines counts each line that uses it once, repeats and every quarter included, if its reader may see that line. So a curator's leaves out drafts. The column and the removal dialog agree.

## Other rules
What may be typed:
- A species is two Latin words in plain letters, so a subspecies is refused. So are the epithets sp, spp, cf, aff, name, species, ssp, indet and nov, wherever their hyphens are.
- In a branch's name, a species' genus or a tag, a hyphen between two letters is dropped, and any other is refused. So "Pseudo-nitzschia" is saved and shown as Pseudonitzschia.
- If two genera or other branches of one rank share a name, one takes a tag, as in "Morus [plant]", and its species are written "Morus [plant] alba".
- An assembly is optional, and the curator judges whether a species is finished. The white space at an assembly's ends is dropped, and it's then refused if it has a control character.
- An old line whose name or assembly would now be refused, such as "Felis indet", still opens and earns, and can be handed in or resubmitted as it is. Any edit of it has to correct whatever would be refused, and such a name can't be given a synonym.
- A paste is saved whole or not at all, and a row's refusal gives its number.
- A lab's paste, or one of synonyms, may begin with a heading. Its first row is skipped if the first cell, in any case, is Species, Organism or Taxon, or ends in the word "name", as "Scientific name" does and "organism_name" doesn't. A paste of the tree skips the rows at its top that begin with Order.
- Escape or a click outside a dialog asks before it throws away what was typed. Cancel doesn't ask.

A lab's lists:
- A quarter isn't a deadline, and only says which list a species is on. A lab may hand in a list late, or in several goes, so a past quarter's standings are never final.
- Quarters go by UTC. A list can be for any quarter from 2000 to the present one, and the page offers the last eight.
- A lab can't add a line, or change a line's name, so that a list has one species twice, under one name or two. It may list a species again in another quarter, where it's a repeat.
- If a new synonym joins two lines of one list, both stay, and the later is a repeat. Either can still be handed in, and have its assembly or its hyphens edited.
- While "Add species" is open, it keeps the lab and quarter that it was opened for. If its user has left that lab, it saves nothing and says why. Someone who is left in no lab has no list, so their page says that in its place.
- A lab may hand in a species whose genus isn't in the tree. It keeps its time while the curator places the genus of its current name, or records a synonym.
- A draft, waiting or returned line names every other genus in the tree that differs from its current name's only by a tag, with its order and family. That's on the lab's list and in the curator's queue.
- Returning a line takes a reason. Undoing an acceptance or a return puts the line back in the queue.
- A save that meets a return which its editor hadn't shown is refused, whether or not it changes anything. The editor stays open with what was typed, shows the reason and offers Resubmit, even if it was opened on a draft. A return that has been undone stops no save, and one that's made again with the same reason counts as shown.
- A lab's forecast supposes that all its own drafts and waiting lines are accepted, and leaves out other labs'. The curator's supposes that everything waiting is.

The tree:
- A branch is bare until a species on it is accepted. The list of bare branches leaves out those inside a larger bare one.
- Neither "Move it" nor Enter moves a branch until the preview for the chosen place is showing. If that preview is refused or fails, the dialog says why.
- A genus can't be renamed, since its name is part of its species' names. A branch can be removed, with all that's in it, while no accepted line counts in it, and only if nothing in it has changed since the curator was asked.
- The drawing leaves out the genera if there are over 500, and the families too if there are over 500 of those. Labs' colors repeat after the eighth.

Synonyms:
- A synonym is between two species, and not two genera. A pasted row has the old name and then the new, each read as in a lab's paste. From a line, the old name starts as its current one, since that's the one that can stand for another.
- A row that's already recorded, or is earlier in the paste, is skipped. One is refused if its old name already stands directly for another, even one that leads to the same current name, or if it would lead a name back to itself.
- A change of synonyms is refused if, once complete, it would leave an accepted line counting in a genus that isn't in the tree. The refusal names one such genus.
- The curator is shown what each lab would gain or lose before recording or removing. Each paste, single synonym or removal adds one row to the history, with its new or removed names, even if no credit changes. One with nothing new adds no row.
- Lists, the queue and the accepted species show a line's current name, with the written one beside it if that differs. The download's Species column has the current name, and its last, "Written as", has the lab's. A lab's editor shows what the lab wrote, and says that there's no need to correct a synonym.
- The Synonyms screen opens in order of old name. Sorted by lines, in either direction, equal counts go by old name from A to Z.
- A synonym may be removed while it's in use. Its dialog names the lines that use it, each with its lab, quarter, written name and status, even if the removal is refused. They go by lab name, whatever its case and accents, then oldest quarter, then written name. It names ten at most and says how many more there are, or says that there are none.

Searches:
- A line is found by its current name or its written one. Hyphens count in an assembly or a reason.
- If the whole search of the accepted species is a synonym's old name, however it's spaced, it also finds the accepted lines that count under its current name and pass the filters.
- The search of synonyms looks at each one's own two names, and not at the rest of its chain.
- "Find a branch", and the pickers for moving a branch and placing a genus, ignore the spaces around what's typed. They offer an exact match, then names that begin with it, and then the rest. Within each group, orders come before families and genera, each by name. "Find a branch" offers 30 and the others 50, and each says so when more match.

Labs and their credit:
- A quarter's credit is what the species on that quarter's lists earn now. Labs with the same credit share a place.
- The history names a line as its lab wrote it, and keeps that name even after its acceptance is undone.
- A lab can be renamed, but not removed. Its lines stay with it when someone leaves.
- Curators are trusted with every lab's lines. So nothing stops one from inviting a second address of their own into a lab, or from accepting the lines of a lab that they used to be in.
