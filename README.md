# New Branches Sequenced

Laboratories hand in the species that they've sequenced, and earn credit for how much of the tree of life each one newly covers. A lab pastes its quarterly list, sees what it would earn, and hands it in. The curator keeps the tree and the synonyms, and accepts or returns each line. A species counts once, under its current name. Everyone sees each lab's credit, why it changed, and the branches that are still bare. NOTES.md has the rules.

## Starting it
It's written in Stet, and needs Node 22.15 or later.

    ADMIN_EMAIL=you@example.com ADMIN_PASSWORD=… stet run --watch    # serves http://127.0.0.1:8081

Sign in with those as the curator. Paste some rows of order, family and genus under **Tree**, and then add labs and invite their people under **Labs**. `stet run` prints the mail that it would send. Anyone can also join by themselves, and then waits to be put in a lab. Curators can demote or disable each other.

To mend a renamed, misspelled or untagged species without costing its lab its priority, record a synonym from its row under **Review** or **Species**, or paste many under **Synonyms**. That screen shows how many lines use each, and the dialog that removes one names them. Both leave out the lines that their reader may not see, so the curator isn't told of drafts.

A lab's paste, or one of synonyms, may begin with a heading. Its first row is skipped if the first cell, in any case, is Species, Organism or Taxon, or ends in the word "name", as "Scientific name" does and "organism_name" doesn't. No other heading is recognized, so one such as "Sequenced taxa" is read as a species.

## What's proved and what's tested
`stet prove` proves the rules below, and each is followed by what its proof leaves out. They all share three gaps:
- They're about the server. What the page shows and sends is only tested.
- They rule out a wrong answer or a forbidden change, but not a refusal. That a screen loads, or that an allowed change goes through, is only tested.
- They take it as given who is signed in and who is a curator, and that the store's tables and indexes work. Signing in and making someone a curator are only tested.

These are the rules:
- **What a species earns** (src/priority.stet, src/ledger.stet, share/novelty.stet). Each accepted line counts once, and no other line does. It's placed by its current name in today's tree, and earns by the accepted species that were handed in before it. A new order is worth more than a new family, that more than a new genus, and that more than a familiar one. No two lines are paid for opening one branch, and a repeat earns nothing, wherever its epithet's hyphens are.
  - Only tested: the points themselves (100, 30, 10 and 3), and that a typed name is always read the same way, whatever its case, its spacing or the hyphens in its genus.
- **Synonyms** (src/naming.stet, src/synonym_edits.stet). A line earns under the name that its synonyms lead to, and no name leads to two. Recording or removing a synonym changes no line. Adding a new one and taking it out again leaves all credit as it was.
  - Only tested: that the synonyms which are added or removed are the ones that the curator asked for, the refusals, the previews, and the names that are shown.
- **How many lines use a synonym** (src/synonyms.stet, src/synonym_uses.stet, src/access.stet). A synonym's number counts each line that uses it once, if the reader may see that line, and counts no other. Its removal dialog gives the curator the same number. The dialog names that many lines, up to ten, and each is a line that uses it, with the right lab, quarter, written name and status.
  - Only tested: which ten are named, that none is named twice, and the screen's order, search and pages.
- **The standings** (src/credit.stet, src/coverage.stet). Each lab is listed once, with its place and the total that its species earn, in all or in one quarter. On the Tree screen, a branch's count takes each species that's put on it once, and leaves out repeats.
  - Only tested: which branches a species is put on for that count, who opened a branch, which are bare, the standings' other figures, and the totals at the top of the first screen. So is each line's own figure on a lab's list, among the accepted species and in the download.
- **No two lines tie** (src/valid.stet). No change makes a tie, whatever the clock says, and a new release doesn't start on data that has one.
  - Only tested: that lines handed in together keep the order that they were added in.
- **Who may change what** (src/rules.stet). Only a line's own lab edits it, and nobody edits or removes it while it's accepted. A line that's resubmitted, or is changed while it's waiting, gets the present time and goes behind all that came before. Only a curator accepts or returns a line, and they change nothing of it but its status and the reason for a return. Only a curator changes the tree, the synonyms, the labs or who is in them.
  - Only tested: that saving a waiting line unchanged keeps its time.
- **A save doesn't hide a return** (src/lists.stet). Resubmitting leaves a returned line as it is, unless the editor says that it showed the line as returned, with that reason and that time.
  - Only tested: that the editor says what it really showed, that it stays open with the reason, and that a draft's Save leaves a returned line alone.
- **Drafts go to the list that they were typed for** (src/lists.stet). A paste only adds drafts, and only for the lab and quarter that it names. By the rule on who may change what, that has to be its sender's lab.
  - Only tested: that the dialog names the lab and quarter that it was opened for, and says why it's refused.
- **The history** (src/rules.stet, src/history.stet). Accepting a line, undoing that, moving a branch or changing the synonyms always adds a row, made by comparing the credit before with the credit after. The row records which curator did it and when, and nobody rewrites or removes it. It's shown with that time and that curator's present name, which they can change, even to someone else's.
  - Only tested: the comparing itself, each lab's gain or loss, the row's words, and that every row is shown.
  - A release that changes how credit is worked out adds no row.
- **A lab's unaccepted lines are secret from its rivals** (src/secrecy.stet). Whatever someone who isn't a curator looks up, the answer or refusal is the same whatever other labs have drafted, have waiting or had returned. That covers each of today's queries, and a new one has to be added to the proof.
  - Only tested: that trying to change something gives no hidden line away, that a rival is sent no id or number by which to count such lines, and that a curator can't tell which species are drafted.
  - Not covered: how long an answer takes, a request that crashes, and hints in the tree, the synonyms or the history, such as a genus that was placed for a waiting line. A curator can count the lines of a paste that weren't handed in, by the gaps between ids. While the server's clock is set back, anyone in the consortium could count the rows added meanwhile in the same way.
- **Who may read a line** (src/access.stet, src/main.stet). Apart from checking and indexing what it saves, the server reads a line only for its own lab, for a curator if it isn't a draft, or for anyone once it's accepted.
  - Not covered: code that counts lines, or tests a guess at one, without reading it.

These are checked on every change, and aren't proved:
- Each genus is in a family and each family in an order, and no two branches of one rank share a name.
- No change puts two branches whose names differ only by a tag in one family or order.
- No name stands directly for two others, or leads back to itself.
- An accepted line has its current name's genus in the tree.
- A species is on a list only once in the same spelling. Refusing it with other hyphens, or under another of its names, is only tested.
- A lab adds no line past 10,000 that aren't accepted.
- A curator is in no lab. Each line and seat has its lab, and no lab is removed.
- Only a curator sets someone else's name.

The rest is only tested, including the forecasts, the searches, which names and assemblies are refused, the notes that name a line's namesakes, keeping outsiders out, hiding email addresses and all of the page. `stet test` does these:
- It plays drawn runs of drafting, handing in, resubmitting, accepting, returning, undoing, editing the tree and changing synonyms, with restarts and with the clock set back. After each step it compares the standings, the bare branches, the lists, the queue, the synonyms, each reader's numbers of lines, the lines in each removal dialog, a search by a synonym and the history with a plain model (src/model.tests).
- It tries every export as each kind of outsider, and plays scenes twice with only a secret changed (src/access.tests).
- It plays scenes with several people, races, lost replies and restarts. Among them are saves that cross returns, changes of lab and quarter under an open dialog, and previews that are late, lost or refused.
- It types drawn parts of names, with hyphens anywhere, into each table's search and each picker of branches.
- With `--scripts`, it also opens the built app in Chromium, runs it with 10,000 species, a chain of 10,000 synonyms and a lab that sends the most that it can, and starts it on data that earlier releases saved. Those last two need Python 3.

## Finding your way
- src/ is the server. Start with state.stet, rules.stet, access.stet and priority.stet. naming.stet follows the synonyms, and ledger.stet joins the lines to the tree. Credit is worked out for each request, and only its history is saved.
- site/src/ is the page, with a file for each screen. share/ has what both sides use.
- The page uses Stet's data table, tree view, zoomable frame, dialogs, menus, tabs, comboboxes, tooltips and toasts. It leaves out the tree view's moving by drag, since a move can shift credit between labs, and so needs a preview first. The ten lines in a synonym's removal dialog are a plain list, since they have one order and no pages. The round drawing is its own, since there's no part for charts.

## How large it can grow
Each request works out all the credit, within 256 MiB. That takes about 30 ms with 10,000 accepted species and 0.5 s with 160,000, and at about that size accepting more is refused. Each request also follows all the synonyms once or a few times, however they chain. With 10,000 of each, every screen loaded in Chromium in under 0.3 s, and with 100,000 synonyms a lab's list took the server 0.2 s. The Synonyms screen and its removal dialog each go through every line that their reader may see. Their calls took the server under 0.1 s with 10,000 of each, in one chain or all leading to one name, and under 0.2 s with 120,000 of the longest returned lines as well. A search of 10,000 accepted species took the server 0.1 s with 100,000 synonyms. The page searches the returned lines itself, and with 10,000 of them a search that has a hyphen took 0.1 s for each key. The review screen loads every waiting and returned line, so it can still fail if many labs are at their limit at once, as it did with 108,000 of the longest lines. Each line carries its namesakes too, so it also failed with 10,000 of those whose genus had 40 namesakes, though not with 20. For more room, raise `memory` in src/routes.stet. Nothing limits how often someone who is signed in may call.

## Putting it online
A release from before synonyms refuses data in which one was ever recorded, so back up before upgrading.

Stet's pages are experimental, and `stet doc KNOWN.pages` lists their known bugs.

For a hosting service, run `stet release --verify --target x86_64-linux-gnu` and then `stet deploy docker`, which adds a Dockerfile and out/backup. Ship everything in out/, and give it these settings. `stet doc DEPLOY BACKUPS` has the rest.
- HOST=0.0.0.0 serves other machines, and PORT is 8080 by default. HOSTS lists the names that people call it by, separated by commas, such as notes.example.com or a router's nas.lan or nas.fritz.box. The server refuses any other, apart from an address or a local name such as localhost.
- STET_BEHIND_PROXY=https says that a proxy in front of it handles TLS. With no proxy, as on a local network, set it to `none`. Passwords and cookies then travel unencrypted.
- DATA is the folder that it saves in, which has to be on a disk that lasts. After the first start, set DATA_THERE=1, so that it won't start empty if that disk is missing. Back it up with `out/backup --from FOLDER --to NEW_FOLDER`, and never with cp.
- ADMIN_EMAIL and ADMIN_PASSWORD add a curator. Use an address that's yours, since its mail can reset the password. If no curator can sign in, a new address adds another.
- SMTP is the mail relay's HOST:PORT, and SMTP_LOGIN is user:password@HOST if it needs a login. MAIL_FROM is the sender's address, and SITE_URL is where a mail's links lead.
