# New Branches Sequenced

Laboratories hand in the species that they've sequenced, and earn credit for how much of the tree of life each one newly covers. A lab pastes its quarterly list, sees what it would earn, and hands it in. The curator keeps the tree and the synonyms, and accepts or returns each line. A species counts once, under its current name. Everyone sees each lab's credit, why it changed, and the branches that are still bare. NOTES.md has the rules.

## Starting it
It's written in Stet, and needs Node 22.15 or later.

    ADMIN_EMAIL=you@example.com ADMIN_PASSWORD=… stet run --watch    # serves http://127.0.0.1:8081

Sign in with those as the curator. Paste some rows of order, family and genus under **Tree**, and then add labs and invite their people under **Labs**. `stet run` prints the mail that it would send. Anyone can also join by themselves, and then waits to be put in a lab. Curators can demote or disable each other.

To mend a renamed, misspelled or untagged species without costing its lab its priority, record a synonym from its row under **Review** or **Species**, or paste many under **Synonyms**. That screen shows how many lines use each, and the dialog that removes one names them. Both leave out the lines that their reader may not see, so the curator isn't told of drafts.

A lab's paste, or one of synonyms, may begin with a heading. Its first row is skipped if the first cell, in any case, is Species, Organism or Taxon, or ends in the word "name", as "Scientific name" does and "organism_name" doesn't. No other heading is recognized, so one such as "Sequenced taxa" is read as a species.

## What's proved and what's tested
`stet prove` proves these, taking the store's word for what its tables and indexes do:
- **What a species earns** (src/priority.stet, src/ledger.stet). Credit is worked out from every accepted line whose current name's genus is in the tree, once each, and from no other line. Each is placed by that name, as the tree is now, and earns by the accepted species that were handed in before it. No two are paid for opening one branch, and of those that share a current name only the earliest earns anything, wherever its epithet's hyphens are. A saved genus has none (share/latin.stet). That a name is always read into one case and spacing, with its genus's hyphens dropped, is only tested.
- **Synonyms** (src/naming.stet, src/synonym_edits.stet). The name that a line counts under is where its saved synonyms lead, and no name leads to two. That each leads to one at all is checked on every change. Recording or removing a synonym changes no line. If a new one is added and then taken out, every accepted line earns what it did before. That the removal goes through, reading a paste, the refusals, the previews and the names on the screens are only tested.
- **How many lines use a synonym** (src/synonyms.stet, src/synonym_uses.stet, src/access.stet). Each number in the column is how many lines have that synonym on the way from their written name, of those that the reader may see. Each such line counts once, and no other does. The removal dialog's query gives the curator the same number, and names that many lines or ten, whichever is fewer. Each of those uses the synonym, and has its own lab, quarter, written name and status. Which ten it names, that none is named twice, the column's order, its search and pages, and that these queries answer at all, are only tested.
- **The standings** (src/credit.stet, src/coverage.stet). Each lab is listed once, with the total that its species earn, in all or in one quarter, and with its place. A branch that's shown has the right count of species. The standings' other columns, who opened a branch, the list of bare branches, and that these queries answer at all, are only tested.
- **No two lines tie** (src/valid.stet). No mutation makes a tie, whatever the clock says, and a new release doesn't start on data that has one. That lines handed in together keep the order that they were added in is only tested.
- **Who may change what,** for every mutation (src/rules.stet). Only a line's own lab edits it, and nobody edits or removes it while it's accepted. A line that's edited and still handed in, or is resubmitted, gets the present time and goes behind all that came before. Only a curator accepts or returns a line, and a curator changes nothing of one but its status and its reason, even if they somehow had a seat in its lab. Only a curator changes the tree, the synonyms, the labs or who is in them. That allowed changes do go through is only tested.
- **The history,** for every mutation (src/rules.stet). One that accepts a line, undoes that, moves a branch or changes the synonyms adds a row, made by comparing the credit before that change with the credit after it. Each new row has the id of the curator who made the change, and the server's time for it. Nobody rewrites a row, and the history's query gives each with its own time and that curator's present name (src/history.stet). The comparing itself, the row's words, and that the query leaves out no row, are only tested. A release that changes how credit is worked out adds no row.
- **A rival's lines are secret from today's queries** (src/secrecy.stet). For anyone but a curator, no query's reply or refusal depends on another lab's drafts, waiting lines or returned lines, or on whether there are any. The proof covers just the queries that it lists, and says nothing of timing or panics. It takes the tree, the synonyms, the history and the ids of the lines that someone may see as given. It's only tested that no mutation gives hidden lines away, that a rival is sent neither a line's turn nor its id, whose gaps would count them, and that a curator can't tell which species are drafted. A curator does get ids, and so can count the lines of a paste that weren't handed in. While the server's clock is set back, all new ids are numbered in a row, so anyone could count the rows added meanwhile.
- **Who may open a saved line** (src/access.stet). Apart from the rules, only three functions can. One opens just the caller's own lab's lines, one opens lines only for a curator and never a draft, and one gives only accepted lines. Other code can still count lines, or test a guess at one.

These are checked on every change, and aren't proved:
- Each genus is in a family and each family in an order, and no two branches of one rank share a name.
- No change puts two branches whose names differ only by a tag in one family or order.
- No name stands directly for two others, or leads back to itself.
- An accepted line has its current name's genus in the tree.
- A species is on a list only once in the same spelling. Refusing it with other hyphens, or under another of its names, is only tested.
- A lab adds no line past 10,000 that aren't accepted.
- A curator is in no lab. Each line and seat has its lab, and no lab is removed.
- Only a curator sets someone else's name.

The rest is only tested, including the forecasts, the notes that name a line's namesakes, keeping outsiders out, hiding email addresses and all of the page. `stet test` does these:
- It plays drawn runs of drafting, handing in, resubmitting, accepting, returning, undoing, editing the tree and changing synonyms, with restarts and with the clock set back. After each step it compares the standings, the bare branches, the lists, the queue, the synonyms, each reader's numbers of lines, the lines in each removal dialog and the history with a plain model (src/model.tests).
- It tries every export as each kind of outsider, and plays scenes twice with only a secret changed (src/access.tests).
- It plays scenes with several people, races, lost replies and restarts.
- With `--scripts`, it also opens the built app in Chromium, runs it with 10,000 species, a chain of 10,000 synonyms and a lab that sends the most that it can, and starts it on data that an earlier release saved. Those last two need Python 3.

## Finding your way
- src/ is the server. Start with state.stet, rules.stet, access.stet and priority.stet. naming.stet follows the synonyms, and ledger.stet joins the lines to the tree. Credit is worked out for each request, and only its history is saved.
- site/src/ is the page, with a file for each screen. share/ has what both sides use.
- The page uses Stet's data table, tree view, zoomable frame, dialogs, menus, tabs, comboboxes, tooltips and toasts. It leaves out the tree view's moving by drag, since a move can shift credit between labs, and so needs a preview first. The ten lines in a synonym's removal dialog are a plain list, since they have one order and no pages. The round drawing is its own, since there's no part for charts.

## How large it can grow
Each request works out all the credit, within 256 MiB. That takes about 30 ms with 10,000 accepted species and 0.5 s with 160,000, and at about that size accepting more is refused. Each request also follows all the synonyms once or a few times, however they chain. With 10,000 of each, every screen loaded in Chromium in under 0.3 s, and with 100,000 synonyms a lab's list took the server 0.2 s. The Synonyms screen and its removal dialog each go through every line that their reader may see. Their calls took the server under 0.1 s with 10,000 of each, in one chain or all leading to one name, and under 0.2 s with 120,000 of the longest returned lines as well. The review screen loads every waiting and returned line, so it can still fail if many labs are at their limit at once, as it did with 108,000 of the longest lines. Each line carries its namesakes too, so it also failed with 10,000 of those whose genus had 40 namesakes, though not with 20. For more room, raise `memory` in src/routes.stet. Nothing limits how often someone who is signed in may call.

## Putting it online
A release from before synonyms refuses data in which one was ever recorded, so back up before upgrading.

Stet's pages are experimental, and `stet doc KNOWN.pages` lists their known bugs.

For a hosting service, run `stet release --verify --target x86_64-linux-gnu` and then `stet deploy docker`, which adds a Dockerfile and out/backup. Ship everything in out/, and give it these settings. `stet doc DEPLOY BACKUPS` has the rest.
- HOST=0.0.0.0 serves other machines, and PORT is 8080 by default. HOSTS lists the names that people call it by, separated by commas, such as notes.example.com or a router's nas.lan or nas.fritz.box. The server refuses any other, apart from an address or a local name such as localhost.
- STET_BEHIND_PROXY=https says that a proxy in front of it handles TLS. With no proxy, as on a local network, set it to `none`. Passwords and cookies then travel unencrypted.
- DATA is the folder that it saves in, which has to be on a disk that lasts. After the first start, set DATA_THERE=1, so that it won't start empty if that disk is missing. Back it up with `out/backup --from FOLDER --to NEW_FOLDER`, and never with cp.
- ADMIN_EMAIL and ADMIN_PASSWORD add a curator. Use an address that's yours, since its mail can reset the password. If no curator can sign in, a new address adds another.
- SMTP is the mail relay's HOST:PORT, and SMTP_LOGIN is user:password@HOST if it needs a login. MAIL_FROM is the sender's address, and SITE_URL is where a mail's links lead.
