# Reviews

## 2027-01-09, at 42233d9
I ran the built server, by its calls and in Chromium, and found one bug.

### Bug: an unchanged save can cost a line its priority, though the editor says that it won't
**Input.** The tree has Dugong, in an order that's still bare.
1. Kew hands in Dugong dugon, and then Sanger does.
2. Kew opens its waiting line's editor, which says "A change gives this line a new time, behind everything handed in so far. Saving it unchanged doesn't." Kew changes nothing and presses Resubmit.
3. The curator returns the line, as "Wrong assembly", before that save reaches the server, and before Kew's page has heard of the return.

I saw it with the connection down for 12 seconds round the press. On a good connection it also happens if the press comes within about a second after the return. In a scene, call `tab.set_network(:late_request(5s))`, click Resubmit, and then `send_back`.

**Right answer.** The line keeps its time, and Kew gets to read why it was returned. NOTES.md says that saving a waiting line unchanged keeps its time, and that "the editor says which applies". Kew never chose to resubmit a returned line.

**What it did.** The editor closed with no message, and the line was waiting again with a new time, behind Sanger's. The return was gone, and Kew's page never showed it or its reason. The curator's "Undo return", which would have kept the old time, was then refused. With both lines accepted, Sanger had 100 and Kew 0.

### For the owner to decide
I saw each of these. README.md or NOTES.md names the gap, or it could be meant.
- **The history can seem to blame the wrong curator.** It shows only each one's present name, and two people may have the same. Eve accepted a list, was demoted, and renamed herself "Curator". Her row then read just as the first curator's do.
- **A forgotten tag is paid as another species.** With both Morus (a bird) and Morus [plant] in the tree, one lab's "Morus [plant] alba" and another's "Morus alba" each earned 100. Only the note on the line stands in the way.
- **A search can say that an accepted species isn't there,** so a lab might sequence a repeat. With Lynx crusgalli accepted, a search for "Lynx crus-galli" finds nothing, and nor does the reverse. Nor does a search for its recorded synonym, unless a line was written that way.
- **The review screen's query fails sooner than README.md's example of 108,000 lines.** It ran out of memory with 70,000 of the longest lines waiting, which is seven labs at their limit, and with 190,000 ordinary ones. That screen is the only place to accept or return them.
- **Synonyms can be recorded past the point where their screen loads.** Its query worked with 360,000 and ran out of memory with 410,000, and pastes were still saved at 610,000. That screen is the only place to remove one.
- **A heading can be saved as data.** "Species list" became a draft, and "Original combination, Current combination" a synonym. In the tree, "Orders, Families, Genera" became three branches, and so did "Order, Family, Genus" in the middle of a paste. Also, in a lab's "Homo erectus, Homo habilis", the second species became the first's assembly.
- **A synonym that only a draft uses is removed without a word to its lab.** The dialog's query counted no lines, and the draft then had no place in the tree. This is the open question in NOTES.md.
- **The dialog that returns lines says "try again" when that can't work.** If the lab edits one of the lines while it's open, each press is refused. The curator has to cancel, and type the reason again.
- **Ids count hidden lines.** A curator could tell that two drafts of a paste had been held back. With the clock set back an hour, Sanger could tell from its own ids that three rows had been added between its two drafts. Neither learns a name.

### What held
- **Credit.** I made 4,800 random steps, 16 at a time, as two labs and two curators, and killed the server six times while it was busy. After each round the standings, the branches' counts, the bare branches, the history's totals and each reader's numbers of lines matched a model of my own.
- **Strangers.** A visitor, a newcomer, a rival and a curator couldn't change a lab's draft, and each was refused the queries that I tried and that aren't theirs. A rival's open page was sent nothing when a lab drafted. Someone who was taken out of a lab lost its list.
- **The page.** I tried double clicks, a reload while typing, a colleague's change under an open dialog, sorting and searching, odd addresses and lab names, a formula in the download, and a phone 360 pixels wide.
- **Size.** With 10,000 accepted species and a chain of 10,000 synonyms, Chromium loaded the Synonyms screen in 0.2 s and its dialog in 0.1 s. A tree of 105,000 genera opened in 1.6 s. Accepting was refused at 164,000 species, as README.md says, and the screens' queries still answered.

## 2027-01-09, at cf5cc02
I looked where the review above didn't: accounts and mail, the tree's tools, damaged data, floods and README.md's steps for starting. I found two small bugs, and neither loses data or changes anyone's credit.

### Bug: "Find a branch" can't find some genera, even by their whole name
**Input.** The tree has Mus, and 30 other branches whose names contain "mus" and that are orders or families, or come before it in the alphabet. A tree of 33 real genera was enough:
- The order Musophagiformes, and the families Musaceae, Muscicapidae, Muscidae, Musophagidae and Mustelidae.
- The genera Anastomus, Anostomus, Anthonomus, Apodemus, Aramus, Artamus, Aulostomus, Bromus, Calamus, Callionymus, Carthamus, Catostomus, Chironomus, Dendrocalamus, Elymus, Euonymus, Hippopotamus, Hyoscyamus, Hypostomus, Lagostomus, Leiostomus, Lemmus, Leymus and Mimus.

On the Tree screen, type "Mus" in "Find a branch".

**Right answer.** Mus is offered. NOTES.md says that the tree's pickers find a branch by its name, and there's nothing more to type that would narrow the search.

**What it did.** It offered those 30 and not Mus, with no sign that there were more, so Mus seemed not to be in the tree. Enter opened Musophagiformes. A space after the name gave "No matches", as it does after any name. Mus can still be reached through its order and family.

### Bug: started as README.md says, an invitation's link opens a blank page
**Input.** Start the app with `stet run --watch`, and sign in at port 8081. Add a lab, invite someone to it, and open the link that's printed.

**Right answer.** The form "Choose a password", since README.md gives these steps for setting up a lab.

**What it did.** The link led to port 8080, where Chromium's page was still blank after eight seconds. A link from "Forgot your password?" did the same. With the port changed to 8081 by hand, the invitation worked. Under plain `stet run` the printed link opened the form, so I saw this only with `--watch`.

### For the owner to decide
I saw each of these, and each could be meant.
- **A branch can be moved before its preview has come.** The dialog says "You'll see what this does to each lab's credit before you move it." With replies taking two seconds, it had nothing under "What this would do", and "Move it" worked. Sanger went from 100 to 10. Moving the genus back would undo that, but the history keeps both rows.
- **An open "Add species" dialog can come to add to another list.** It was opened for Q1, midnight UTC passed on March 31, and the species was saved on Q2's list. The browser's Back button changes its quarter too. The dialog's heading does change.
- **It can also add to another lab's list.** Ann typed a species for Kew, the curator moved her to Sanger, and she pressed "Add as drafts". Sanger's people could then read it. The dialog doesn't name the lab.
- **A curator isn't told when an invitation can't be delivered.** The relay refused the address, the call had succeeded, and only the server's log said that it had given up.
- **A changed save that crosses a return also hides the return.** This is the first review's bug, but with the assembly edited. The new time is then expected, but the line is waiting again and its lab never sees the reason.

### What held
- **Accounts.** Inviting an existing member, in any case of letters, was refused. A link stopped working once its invitation was withdrawn or its account disabled. A disabled member's open page was hidden, dialog and all.
- **Mail.** Refused and deferred addresses didn't hold up the rest, and an invitation that was made while the relay was down arrived after a kill and a restart.
- **Saved data.** With DATA_THERE set, and the file that held the data cut short, altered or missing, the server refused to start and said why. Damage to the other files lost no credit, and a second server on the same folder was refused.
- **Floods.** With 10,000 species, one lab kept 256 downloads or 256 refused pastes going at once. A rival's hand-in still took under 0.1 s.
- **Changes under an open dialog.** A removal was refused if its line had been handed in or put back in the queue meanwhile. An unchanged save didn't undo a colleague's edit, and a resubmission that was retried across a return and a restart left the return standing.
- **Size.** In Chromium, 5,000 rows of the tree, 2,000 lines and 5,000 synonyms were each saved in under a second. With 40,000 species, the six screens that I timed as a lab each loaded in under 0.5 s, and the download had every row. A history of several pages added up to the standings. The review screen took 3 s with 80 lists waiting.
