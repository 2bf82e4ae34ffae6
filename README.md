# New Branches Sequenced

This is a web app for a consortium that wants genomes from across the tree of life. Its laboratories hand in the species that they've sequenced, and earn credit for how much of the tree each one newly covers.

A curator keeps a tree of orders, families and genera, and accepts or returns each line of a lab's quarterly list. An accepted species earns 100 points if it's the first in its order, 30 if it's the first in its family, 10 if it's the first in its genus, and otherwise 3. A repeated species earns nothing. "First" goes by when a line was handed in, and not by when it was accepted. Everyone in the consortium sees each lab's credit, why it changed, and the branches that are still bare.

SPEC.md is the owner's brief, and NOTES.md has the rest of the rules.

## Trying it
You need Stet, and Node 22.15 or later. Start the app from this folder, and wait for it to say that it's listening.

    ADMIN_EMAIL=curator@example.com ADMIN_PASSWORD=a-long-password stet run

It saves its data in the folder data/, and prints each mail in place of sending it. Don't add `--watch`, since an invitation's link then opens a blank page.

1. Open http://127.0.0.1:8080, and sign in with that address and password. You're the curator.
2. Under **Tree**, press **Add branches**, paste these rows, and press **Add to the tree**.

       Carnivora, Felidae, Felis
       Carnivora, Felidae, Lynx
       Carnivora, Canidae, Canis
       Sirenia, Dugongidae, Dugong

3. Under **Labs**, add the labs Kew and Sanger. With **Invite someone**, invite Ann (ann@example.com) to Kew, and then Bo (bo@example.com) to Sanger. The terminal prints a link for each.
4. Open Ann's link, and choose a password such as `a-long-password`. Press **Sign in with it**, which signs the curator out, and sign in as ann@example.com.
5. Under **Our lists**, press **Add species**, and paste these. Press **Add as drafts**, and then **Hand in 2 species**.

       Felis catus
       Canis lupus

6. Do the same with Bo's link and these three species.

       Lynx lynx
       Felis catus
       Dugong dugon

7. Sign out, and sign in as the curator. Under **Review**, press **Accept all** and then **Accept them**, first on Sanger's list and then on Kew's.
8. Open **Credit**. Kew has **130** points, and Sanger has **110**.

Kew handed in first, so its cat opened an order (100) and its wolf a family (30), even though Sanger's list was accepted first. Sanger's lynx opened a genus (10), its cat is a repeat (0), and its dugong opened an order (100).

People can also join by themselves, and then wait for a curator to put them in a lab. Curators can demote or disable each other.

If a species has been renamed or misspelled, or lacks its genus's tag, the curator can mend that without costing its lab its priority. They record a synonym from its row under **Review** or **Species**, or paste many under **Synonyms**. The line then counts under its current name.

## What's proved and what's tested
`stet prove` proves the rules on the left of these tables. The proofs have three gaps in common:
- They're about the server. What the page shows and sends is only tested.
- They rule out a wrong answer or a forbidden change, but not a refusal. That an allowed change goes through, or that a screen loads, is only tested.
- They take it as given who is signed in, who is a curator, and that the store's tables and indexes work.

### Credit
| This is proved | This is only tested |
|-|-|
| Each accepted line whose genus is in the tree counts once, and no other line does. It's placed by its current name, and earns by the accepted species that were handed in before it. | That a typed name is read the same way, whatever its case, its spacing or the hyphens in its genus. |
| A new order is worth more than a new family, and so on down. No two lines are paid for opening one branch, and a repeat earns nothing, wherever its epithet's hyphens are. | The points themselves. |
| The standings list each lab once, with its place and its total, in all or in one quarter. | Their other figures, the totals above them, and the figure that's shown beside each line or downloaded. |
| A branch's count takes each species that's put on it once, and leaves out repeats. | Which branches a species is put on for that count, who opened each, and which are bare. |

### Synonyms
| This is proved | This is only tested |
|-|-|
| A line earns under the name that its synonyms lead to, and no name leads to two. | The names that are shown. |
| Recording or removing a synonym changes no line. Adding a new one and taking it out again leaves all credit as it was. | That the synonyms which change are the ones that the curator asked for. |
| A synonym's number of lines counts just those that use it and that its reader may see, each once. | The screen's order, search and pages. |
| Its removal dialog has the same number, and names that many lines, up to ten. Each is one that uses it, with the right lab, quarter, written name and status. | Which ten are named, and that none is named twice. |

### Changes
| This is proved | This is only tested |
|-|-|
| Only a line's own lab edits it, and nobody edits or removes it while it's accepted. A paste only adds drafts, to the lab and quarter that it names. | That the dialog names the lab and quarter that it was opened for. |
| Only a curator accepts or returns a line, and they change nothing but its status and the reason. Only a curator changes the tree, the synonyms, the labs or who is in them. | Signing in, and making someone a curator. |
| A line that's resubmitted, or is changed while it's waiting, gets the present time and goes behind all that came before. | That saving a waiting line unchanged keeps its time. |
| No change makes two lines tie, whatever the clock says, and a new release doesn't start on data that has a tie. | That lines handed in together keep their order. |
| Resubmitting leaves a returned line alone, unless the editor says that it showed that return, with its reason and its time. | That the editor says what it really showed, and that a draft's Save leaves a returned line alone. |
| Accepting a line, undoing that, moving a branch or changing the synonyms adds a row to the history, made by comparing the credit before and after. | The comparing itself, each lab's gain or loss, and the row's words. |
| A row of the history records which curator acted and when, and nobody rewrites or removes it. It's shown with that time and their present name. | That every row is shown. |

### Secrets
| This is proved | This is only tested |
|-|-|
| Each of today's queries gives someone who isn't a curator the same answer or refusal, whatever other labs have drafted, have waiting or had returned. | That trying to change something gives no such line away, and that a rival is sent no id by which to count them. |
| Apart from checking and indexing what it saves, the server reads a line only for its own lab, for a curator if it isn't a draft, or for anyone once it's accepted. | That a curator can't tell which species are drafted. The proof doesn't cover code that counts lines, or tests a guess, without reading one. |

The proofs don't cover how long an answer takes, or a request that crashes. See Limits for the hints that remain.

### Checked on every change
These aren't proved, but the server refuses any change that would break one:
- Each genus is in a family and each family in an order, and no two branches of one rank share a name.
- No change puts two branches whose names differ only by a tag in one family or order.
- No name stands directly for two others, or leads back to itself.
- An accepted line has its current name's genus in the tree.
- A species is on a list only once in the same spelling. Refusing it with other hyphens, or under another name, is only tested.
- A lab adds no line past its limit of unaccepted ones.
- A curator is in no lab. Each line and seat has its lab, and no lab is removed.
- Only a curator sets someone else's name.

### Only tested
Everything else is only tested. That includes the forecasts, the previews, the searches, what a paste or an edit refuses, the notes on namesakes, keeping outsiders out, and hiding email addresses.
- `stet test` plays scenes on the real page and server, with several people, races, lost replies and restarts. One is the example above.
- It compares drawn runs with a plain model after each step (src/drawn_runs.tests), and tries every call as each kind of outsider (src/access.tests).
- With `--scripts`, it also opens the built app in Chromium, runs it at a large size, and starts it on data that earlier releases saved. The last two need Python 3.

## Limits
**The app refuses more than this.**
- A quarter's list has up to 2,000 lines. A lab can have up to 10,000 that aren't accepted, over all its lists, and then has to remove some or wait for the curator.
- A paste of the tree or of synonyms has up to 5,000 rows.
- A search of the accepted species or of the synonyms has up to 20,000 bytes, with its filters.

**A request fails if it needs over 256 MiB.** For more room, set `memory` in the `config` of src/routes.stet. With 10,000 species and 10,000 synonyms, the server answers for each screen in well under a second.
- Each request works out all the credit. At about 160,000 accepted species that takes half a second, and no more can be accepted.
- The Review screen loads every waiting and returned line. It fails with 70,000 of the longest lines, which is seven labs at their limit, or with 190,000 ordinary ones. It also failed with 10,000 long lines whose genus had 40 namesakes. It's the only place to accept or return a line.
- The Synonyms screen loads with 360,000 synonyms, and fails at 380,000 to 410,000, depending on their length. More can still be recorded, though that screen is the only place to remove one.

**It can be slow.**
- The Review screen took 3 seconds with 80 lists waiting. With 10,000 returned lines, a search of them that has a hyphen takes 0.1 seconds for each key.
- Nothing limits how often someone who is signed in may call.

**It doesn't catch these mistakes.**
- A heading that it doesn't recognize can be saved as data. "Species list" becomes a draft, "Original combination, Current combination" a synonym, and "Orders, Families, Genera" three branches. So does "Order, Family, Genus" in the middle of a paste.
- If a lab pastes two species in one row, the second is saved as the first one's assembly.
- If the tree has both Morus and Morus [plant], a line that forgets its tag is paid as another species. Only a note on the line warns of that.

**It doesn't always say what has happened.**
- A curator isn't told when an invitation can't be delivered. Only the server's log says so.
- A synonym that only a draft uses is removed without a word to the curator or to that lab.
- If a lab edits a line while the dialog that returns it is open, the dialog says to try again. That can't work, so the curator has to cancel and type the reason afresh.
- The history shows a curator's present name, which they can change to someone else's. It gains no row when a release changes how credit is worked out.

**It gives some hints of hidden lines.**
- Everyone sees a genus or a synonym as soon as it's added, so one that's for a waiting line may hint at it. So may the history.
- By the gaps between ids, a curator can count the lines of a paste that weren't handed in. While the server's clock is set back, anyone in the consortium can count the rows that were added meanwhile.

## Finding your way
- src/ is the server. Start with state.stet, rules.stet, access.stet and priority.stet. naming.stet follows the synonyms, and ledger.stet joins the lines to the tree. Most claims are in the file of the code that they're about, and secrecy.stet has those about what a rival can learn.
- site/src/ is the page, with a file for each screen. share/ has what both sides use. AGENTS.md says what to keep in mind when you change them.
- The page uses Stet's data table, tree view, zoomable frame, dialogs, menus, tabs, comboboxes, tooltips and toasts. It leaves out the tree view's moving by drag, since a move can shift credit between labs, and so needs a preview first. The ten lines in a synonym's removal dialog are a plain list, since they have one order and no pages. The round drawing is its own, since there's no part for charts.

## Putting it online
Stet's pages are still experimental. Back up before upgrading, since a release from before synonyms refuses data in which one was ever recorded.

For a hosting service, run `stet release --verify --target x86_64-linux-gnu` and then `stet deploy docker`, which adds a Dockerfile and out/backup. Ship everything in out/, and give it these settings.
- HOST=0.0.0.0 serves other machines, and PORT is 8080 by default. HOSTS lists the names that people call it by, separated by commas, such as notes.example.com or a router's nas.lan or nas.fritz.box. The server refuses any other, apart from an address or a local name such as localhost.
- STET_BEHIND_PROXY=https says that a proxy in front of it handles TLS. With no proxy, as on a local network, set it to `none`. Passwords and cookies then travel unencrypted.
- DATA is the folder that it saves in, which has to be on a disk that lasts. After the first start, set DATA_THERE=1, so that it won't start empty if that disk is missing. Back it up with `out/backup --from FOLDER --to NEW_FOLDER`, and never with cp.
- ADMIN_EMAIL and ADMIN_PASSWORD add a curator. Use an address that's yours, since its mail can reset the password. If no curator can sign in, a new address adds another.
- SMTP is the mail relay's HOST:PORT, and SMTP_LOGIN is user:password@HOST if it needs a login. MAIL_FROM is the sender's address, and SITE_URL is where a mail's links lead.
