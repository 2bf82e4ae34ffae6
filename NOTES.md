# Notes

## Open questions
None.

## Rules that always hold
Who may see and do what:
- A visitor sees nothing. Someone who has joined sees nothing until a curator puts them in a lab.
- Everyone in the consortium sees the tree, the synonyms, the accepted species, each lab's credit and its history. A synonym may hint at a waiting species.
- Only a lab's own people see its drafts. Only they and the curators see what's waiting or was returned, and why.
- Only a lab's own people add, edit, hand in or remove its lines. A curator is in no lab, and can't.
- Drafts go only to the lab and quarter that they were typed for.
- Only a curator accepts or returns a line, or undoes that. An accepted line is locked: its lab can't change or remove it unless a curator undoes the acceptance.
- Only a curator changes the tree, the synonyms, the labs, or who is in which lab. Only curators see email addresses.
- Curators are trusted with every lab's lines. So nothing stops one from inviting a second address of their own into a lab, or from accepting the lines of a lab that they used to be in.

Priority:
- Priority goes to the earliest submission among accepted species, whatever order the curator checks them in.
- A line that's changed or resubmitted gets a new time, behind every line handed in before. Nobody can backdate one.
- A save never undoes a return that its editor hadn't shown.
- Nothing that a curator does changes a line's time, and that includes recording or removing a synonym.
- No two lines tie. They rank in the order that the server received them, even if its clock is set back, and lines handed in together rank in the order that they were added.

Credit:
- Only accepted species earn credit. Each earns once, for the largest branch that it was the first to reach.
- A new order earns 100, a new family 30, a new genus 10, and a new species in a familiar genus 3.
- A repeated species earns nothing, whichever lab repeats it, under whichever of its names, and wherever the hyphens are in its genus or its epithet.
- No two species are paid for opening the same branch, and a later submission never takes credit from an earlier one.
- Credit always follows the tree and the synonyms as they are now, so moving a genus or a family recalculates it, and so does recording or removing a synonym.
- Every change to a lab's credit is in the history, which is never rewritten.
- Each row of the history says which curator really did it, and when.

The tree:
- Every genus is in a family, and every family is in an order. No two branches of one rank have the same name.
- No change gives a family two genera, or an order two families, whose names differ only by a tag.
- Every accepted line has the genus of its current name in the tree.

Searches:
- Hyphens in a Latin name never keep a search from finding it.

Synonyms:
- A synonym says that one species name stands for another, and they chain. Each name leads to exactly one current name, so none stands directly for two, or leads back to itself.
- Every line, whenever it was added, counts under its current name. That decides its place in the tree, its credit, repeats, forecasts, namesakes, bare branches and counts of species.
- The line itself keeps what the lab wrote, its status and its time.
- Removing a synonym undoes only that step, and removing one just after recording it restores every lab's credit.
- A line uses each synonym on the way from the name that its lab wrote to its current name. It counts once for each of those, and for no other.
- A synonym's number of lines counts just those that its reader may see. For a lab, that's every accepted line and all of its own. For a curator, it's every line but the drafts, so the curator isn't told that a draft uses it.
- A synonym's number in the column agrees with its removal dialog.

## Other rules
- A species is two Latin words in plain letters, and case, spacing and hyphens are ignored, so "crus-galli" repeats "crusgalli". Subspecies are refused.
- A paste or an edit refuses the epithets sp, spp, cf, aff, name, species, ssp, indet and nov, wherever their hyphens are. A line that already has one still opens and earns, and can be handed in or resubmitted as it is. Any edit of it, even of its assembly, has to correct the name.
- Wherever a branch's name or a species' genus is entered, a hyphen between two letters is dropped, in a tag too. So "Pseudo-nitzschia" is saved and shown as Pseudonitzschia, and any other hyphen is refused.
- An assembly is optional. The curator judges whether a species is finished.
- A paste or an edit refuses an assembly that has a control character, once the white space at its ends has been dropped. A line that already has one is treated as an old "Felis indet" is, so any edit of it has to correct the assembly.
- If two genera or other branches of one rank share a name, one takes a tag, as in "Morus [plant]", and its species are written "Morus [plant] alba".
- On a lab's list and in the curator's queue, a draft, waiting or returned line names every other genus in the tree that differs from its current name's only by a tag, with its order and family. That stops nobody from handing in or accepting, and changes no forecast.
- A quarter's list has up to 2,000 lines. A lab can't add a line, or change a line's name, so that a list has one species twice, under one name or two. It may list a species again in another quarter, where it's a repeat.
- If a new synonym joins two lines of one list, both stay, and the later is a repeat. Either can still be handed in, and have its assembly or its hyphens edited.
- A lab can have up to 10,000 lines that aren't accepted, over all its lists. To add more, it removes some or waits for the curator.
- A quarter isn't a deadline, and only says which list a species is on. A lab may hand in a list late, or in several goes, so a past quarter's standings are never final.
- While "Add species" is open, it keeps the lab and quarter that it was opened for. If its user has left that lab, it saves nothing and says why. Someone who is left in no lab has no list, so their page says that in its place.
- Quarters go by UTC. A list can be for any quarter from 2000 to the present one, and the page offers the last eight.
- The searches of accepted species, a lab's list, returned lines and bare branches ignore hyphens in Latin names, whether typed or saved. In an assembly or a reason they count.
- If the whole search of the accepted species is a synonym's old name, whatever its case, spacing or hyphens, it also finds the accepted lines that count under its current name. Filters still apply.
- "Find a branch", and the pickers for moving a branch and placing a genus, ignore hyphens and the spaces around what's typed. They offer an exact match, then names that begin with it, and then the rest. Within each group, orders come before families and genera, each by name. "Find a branch" offers 30 and the others 50, and each says so when more match.
- A search of the accepted species or of the synonyms is refused if it's over 20,000 bytes with its filters.
- A paste is saved whole or not at all. The tree and the synonyms each take up to 5,000 rows at a time.
- A synonym is between two species. A whole genus has none, and nothing guesses at spellings.
- The curator records a synonym from a waiting, returned or accepted line, or pastes rows of the old name and then the new. From a line, the old name starts as its current one, since that's the one that can stand for another.
- A synonym's names, cells and heading are read as in a lab's paste, so an old line such as "Felis indet" can't be given one. A row that's already recorded, or is earlier in the paste, is skipped.
- A row is refused, with its number and why, if its old name already stands directly for another, even one that leads to the same current name, or if it would lead a name back to itself.
- A change of synonyms is refused if, once complete, it would leave an accepted line counting in a genus that isn't in the tree. The refusal names that genus, or one of them if there are several.
- The curator is shown what each lab would gain or lose before recording or removing. Each paste, single synonym or removal adds one row to the history, with its new or removed names, even if no credit changes. One with nothing new adds no row.
- Lists, the queue and the accepted species show a line's current name, with the written one beside it if that differs, and their searches find either. The download's Species column has the current name, and its last, "Written as", has the lab's.
- A lab's editor shows what the lab wrote, and says that there's no need to correct a synonym. Changing a handed-in line gives it a new time, even to its current name.
- The search of synonyms looks at each one's own two names, with or without hyphens, and not at the rest of its chain.
- A synonym's "Lines" counts lines and not species, so repeats and every quarter's lists count. The screen opens in order of old name. Sorted by lines, in either direction, equal counts go by old name from A to Z.
- The dialog that removes a synonym names the lines that use it, each with its lab, quarter, written name and status, even if the removal is refused. They go by lab name, whatever its case and accents, then oldest quarter, then written name. It names ten at most and says how many more there are, or says that there are none. Being in use doesn't stop a removal.
- Saving a waiting line without changing it keeps its time. Changing only its assembly gives it a new one, and so does resubmitting a returned line unchanged. The editor says which applies.
- A save that meets a return which its editor hadn't shown is refused, whether or not it changes anything. The editor stays open with what was typed, shows the reason and offers Resubmit, even if it was opened on a draft. A return that has been undone stops no save, and one that's made again with the same reason counts as shown.
- A lab may hand in a species whose genus isn't in the tree. It keeps its time while the curator places the genus of its current name, or records a synonym. Everyone sees a genus as soon as it's placed, though that may hint at a waiting species.
- Returning a line takes a reason. Undoing an acceptance or a return puts the line back in the queue, with its time.
- A lab's forecast supposes that all its own drafts and waiting lines are accepted, and leaves out other labs'. The curator's supposes that everything waiting is.
- A branch is bare until a species on it is accepted. The list of bare branches leaves out those inside a larger bare one.
- Neither "Move it" nor Enter moves a branch until the preview for the chosen place is showing. If that preview is refused or fails, the dialog says why.
- A genus can't be renamed, since its name is part of its species' names. A branch can be removed, with all that's in it, while no accepted line counts in it, and only if nothing in it has changed since the curator was asked.
- A quarter's credit is what the species on that quarter's lists earn now. Labs with the same credit share a place.
- The history shows each curator's present name. It names a line as its lab wrote it, and keeps that name even after its acceptance is undone.
- A lab can be renamed, but not removed. Its lines stay with it when someone leaves.
- Escape or a click outside a dialog asks before it throws away what was typed. Cancel doesn't ask.
- The drawing leaves out the genera if there are over 500, and the families too if there are over 500 of those. Labs' colors repeat after the eighth.
