# New Branches Sequenced

Laboratories hand in the species that they've sequenced, and earn credit for how much of the tree of life each one newly covers. A lab pastes its quarterly list, sees what it would earn, and hands it in. The curator keeps the tree, and accepts or returns each line. Everyone sees each lab's credit, why it changed, and the branches that are still bare. NOTES.md has the rules.

## Starting it
It's written in Stet, and needs Node 22.15 or later.

    ADMIN_EMAIL=you@example.com ADMIN_PASSWORD=… stet run --watch    # serves http://127.0.0.1:8081

Sign in with those as the curator. Paste some rows of order, family and genus under **Tree**, and then add labs and invite their people under **Labs**. `stet run` prints the mail that it would send. Anyone can also join by themselves, and then waits to be put in a lab. Curators can demote or disable each other.

## What's proved and what's tested
`stet prove` proves these:
- **What a species earns,** given the accepted species, their order of submission and their places in the tree (src/priority.stet). It depends only on the species that were handed in earlier. A repeat earns nothing, and a later species is never paid for opening a branch that an earlier one reached. Gathering those species, placing them and adding up each lab's total is only tested.
- **Who may change what,** for every mutation (src/rules.stet). Only a line's own lab edits it, and never while it's accepted. A line that's edited and still handed in, or is resubmitted, gets the present time and the next place in the order. Only a curator accepts or returns a line, and that changes neither its species nor its time. Only a curator changes the tree, the labs or who is in them, and nobody rewrites the history. That allowed changes do go through is only tested.
- **Who may open a saved line** (src/access.stet). Apart from the rules, only three functions can. One opens just the caller's own lab's lines, one never gives a curator a draft, and one gives only accepted lines. That no screen gives a secret away, or lets an outsider in, is only tested.

These are checked on every change, and aren't proved: each genus is in a family and each family in an order, an accepted species has its genus in the tree, and no two lines tie.

The rest is only tested, including the reading of names, the forecasts, the history's figures and all of the page. `stet test` plays scenes with several people, races, lost replies and restarts. With `--scripts`, it also opens the built app in Chromium, and runs it with 10,000 species, which needs Python 3.

## Finding your way
- src/ is the server. Start with state.stet, rules.stet, access.stet and priority.stet. ledger.stet joins the lines to the tree. Credit is worked out for each request, and only its history is saved.
- site/src/ is the page, with a file for each screen. share/ has what both sides use.
- The page uses Stet's data table, tree view, zoomable frame, dialogs, menus, tabs, comboboxes, tooltips and toasts. It leaves out the tree view's moving by drag, since a move can shift credit between labs, and so needs a preview first. The round drawing is its own, since there's no part for charts.

## Putting it online
Stet's pages are experimental, and `stet doc KNOWN.pages` lists their known bugs.

For a hosting service, run `stet release --verify --target x86_64-linux-gnu` and then `stet deploy docker`, which adds a Dockerfile and out/backup. Ship everything in out/, and give it these settings. `stet doc DEPLOY BACKUPS` has the rest.
- HOST=0.0.0.0 serves other machines, and PORT is 8080 by default. HOSTS lists the names that people call it by, separated by commas, such as notes.example.com or a router's nas.lan or nas.fritz.box. The server refuses any other, apart from an address or a local name such as localhost.
- STET_BEHIND_PROXY=https says that a proxy in front of it handles TLS. With no proxy, as on a local network, set it to `none`. Passwords and cookies then travel unencrypted.
- DATA is the folder that it saves in, which has to be on a disk that lasts. After the first start, set DATA_THERE=1, so that it won't start empty if that disk is missing. Back it up with `out/backup --from FOLDER --to NEW_FOLDER`, and never with cp.
- ADMIN_EMAIL and ADMIN_PASSWORD add a curator. Use an address that's yours, since its mail can reset the password. If no curator can sign in, a new address adds another.
- SMTP is the mail relay's HOST:PORT, and SMTP_LOGIN is user:password@HOST if it needs a login. MAIL_FROM is the sender's address, and SITE_URL is where a mail's links lead.
