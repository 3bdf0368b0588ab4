# Glaze Book · Sổ Men

A register of the glazes that may go in a pottery village's shared kiln, in Vietnamese and English.

The keeper records the makeup of each batch of ash, clay or stone. Potters write private recipes in grams and hand in test tiles, which the keeper passes or fails. When a new batch moves a glaze too far from its tested tile, everyone's register shows that it needs a retest. Its potter sees which component moved and why, and can ask for weights that bring it back. A glaze also needs a retest if its materials change, or it returns to a mix that failed. The keeper sees what a batch or a new tolerance would do before saving it.

A glaze's standing is for today's recipe and batches, but pots are dipped in buckets that were mixed weeks ago. So a potter records each bucket, which gets a number and a standing of its own. Before a firing, the keeper records a load of approved buckets, and everyone can look back at what was in the kiln.

If a batch turns out to be bad, its material's page shows the buckets that were mixed from it, and the loads that they went into. The keeper sees them all. A potter sees only their own, since a neighbor's would give away an ingredient.

## What it can't tell you
- **The book takes a potter's word for what's in a bucket.** It can't tell if one was mixed differently, topped up or given the wrong number.
- **A tile is always of today's recipe and batches.** So an older bucket can't be tested by itself, and is only approved by a tile that's within the tolerance of it.
- **Correcting a mistyped batch doesn't correct its buckets.** The correction is a new batch. Buckets that recorded the old one keep its figures and their standings, and stay listed under it.
- **A deleted glaze's buckets drop out of a batch's list,** and no longer count toward its loads. So a batch may have gone into more firings than its line gives. The loads keep their lines, but not which batches those were mixed from.
- **The book sees only six components.** A batch that differs in anything else keeps its approvals.
- **A mix that's merely near a failed one can be Approved.** Only the exact makeup of a failed or withdrawn tile needs a retest, and a change of 0.1 g can get past that.
- **Names can be made to look alike,** as with Cyrillic letters, and the book takes those for different names.
- **Accepted invitations need checking when a keeper leaves.** Disabling or demoting a keeper withdraws only their unaccepted ones, and none from before the book kept their senders. So look through People for any account or invitation that might be theirs.

## Starting it

    ADMIN_EMAIL=keeper@example.com ADMIN_PASSWORD=… stet run --watch

Open http://127.0.0.1:8081 and sign in as that keeper. Add the materials, and invite the potters under People. Their links are printed in the terminal until mail is set up. The server also starts with no settings, but then has no keeper. Any keeper can read every recipe, and can demote or disable another keeper.

To check it, run `stet prove --thorough` and `stet test --thorough --scripts`. The tests need Node 22.15 or later, Python 3.9 or later, and Chromium.

## What's proved
The proofs are about the server and the chemistry, and about calls that return. They trust Stet's store, and its word on who is calling. Many assume that the tables agree, as described below.

- **Standing** (src/truth.stet). A glaze is approved exactly when its last verdict is a pass, today's mix has just that tile's materials, no component is past today's tolerance from that tile, and no tile of exactly today's makeup has failed or been withdrawn without one passing since. Today's mix has the recipe's materials and weights, and the number and makeup of each one's newest batch.
  - The register, a glaze's sheet and each summary give that standing, from that glaze's own recipe and verdicts. A sheet's recipe, mix, tile and verdicts are that glaze's too.
  - The register lists every glaze, and working out its standing never panics. A potter's list has just their own glazes, and the keeper's has just those with a tile waiting.
  - A forecast lists just the glazes whose standing would change, each with the one that it would have.
- **A bucket's standing** (share/bucket.stet) is the one that rule 15 in NOTES.md gives. It's never Approved unless a tile like it has passed since the latest withdrawal, and every bucket is Refused while a withdrawal is the last verdict.
  - No edit of a recipe, and no new batch, changes it.
  - The register lists just a glaze's buckets that aren't empty, lowest first, each with that standing, and working it out never panics. A glaze's page is sent all of its buckets, each with its own contents, standing and loads.
  - A tolerance's forecast lists just the buckets that aren't empty and whose standing would change, each with the one that it would have.
- **A load** (src/loads.stet) is accepted exactly when it has at least one number and each is an Approved bucket's. It then has just those buckets, under their glazes' names at that moment.
- **Where a batch went** (src/batches.stet). For each of a material's batches, the server sends just the buckets that recorded it and whose glazes the user may open, each once and lowest first.
  - Each has its glaze's present name, whether it's empty, and the same standing and loads as its glaze's page is sent.
  - The count of those that aren't empty, and the batch's loads, are of just those buckets. Each load comes once, lowest first.
- **Privacy** (src/secrecy.stet). A glaze's sheet and its list of buckets open for its potter and for a keeper, and for nobody else. The compiler checks that a saved recipe, tile, verdict or bucket's contents is only read for one of them, apart from by the store's rules and invariants and the two functions that return a standing. If a glaze's recipe, tile and verdicts, and the day and mix of any one of its buckets, are swapped for any others:
  - the register's answer is the same, as long as the glaze's and the buckets' standings are;
  - a neighbor gets the same answer or refusal when they open any glaze, or ask for its buckets, the loads, their own list, summaries or where a material's batches went;
  - a neighbor gets the same answer when they try to edit it, delete it, hand in its tile, take that back or record a bucket of it.
- **Changes,** for every mutation (src/rules.stet):
  - Only a keeper changes the materials or the tolerance, or gives a verdict.
  - Only its potter changes or deletes a glaze's name and recipe, and a deleted glaze leaves no recipe, tile, verdict or bucket.
  - A name that a judged glaze gives up, by a rename or a deletion, is kept for good, and no other glaze is given it. That covers neither a name that was given up before the book kept them, nor a twin that already bears it.
  - A tile records today's mix as of the moment when it's handed in. It then waits until it's judged, or the approval is withdrawn, or its potter takes it back or deletes the glaze.
  - A new tile's number is higher than any that its potter has had, so a replacement can't pass for the tile in the kiln. Tiles from before the book kept that count aren't covered.
  - A pass or a failure is for the tile that was waiting, and uses it up. A withdrawal is of the latest pass, which only failures have followed. It leaves no tile waiting, and the number of one that it ends stays used. A withdrawal that an earlier release saved isn't covered, and NOTES.md says what becomes of its tile.
  - Only its potter records a bucket or marks it empty. A new bucket has the recipe's materials and weights, from batches that are in the book, and a number higher than any that has been given. Its glaze, day and mix never change, and it goes only when its glaze does.
  - Only a keeper records a load. Each of its buckets was Approved just before it was saved, and no load is changed or removed.
  - An invitation is only ever put down to the keeper who is acting. Withdrawing it when they're removed is only tested.
  - Past batches are never rewritten, and nor are the verdicts on a glaze that's still in the book.
- **The tables agree** in a new book, and after every mutation (src/consistency.stet). Every glaze has a recipe, whose materials are all in the book under their own ids. Every recipe, tile, verdict and bucket has a glaze, and is saved as its potter's.
- **Suggested weights** (share/rebalance.stet) keep each line's material, batch and place, and keep the total. None moves by more than half, and one that's under 5% of the total doesn't move.

## What's checked as it runs
- On every call: a material's components add up to at most 100%, a glaze or a material isn't given a name that another has now, and only a keeper sets someone else's name. People may share a name.
- Suggested weights are only offered if the glaze would be approved with them. The search for them is rough, and misses some that exist: about 1 in 20, in a trial with three ingredients.
- That the tables agree is also checked on rows that an earlier release saved. If they don't, the server won't start, and its log names the rule.

## What's only tested
- Everything on the page: its figures, lists and drawings, the outlook for a recipe or a bucket that's being entered, the search, reading a load's numbers from its field, and putting suggested weights in their fields.
- That an allowed change goes through and saves what was asked for. src/model.tests compares the server with a plain model for that.
- Which reason a card gives for a retest, and which tile it or a bucket names.
- That a bucket gets the batches that its form showed, and is refused if the recipe has changed.
- The day of a bucket or a load, a load's number and keeper, and which numbers a refused load's message names.
- That a book from before buckets opens with the same standings (test/earlier_book.sh). Once a book has a bucket, that earlier release won't open it.
- That a glaze which was never judged frees its name, which names count as the same, and which lines of the register are marked as yours or link to their glaze.
- The order of the other lists, which glazes a material's page lists, firing dates, retired materials, accounts and mail.
- Screens that are out of date, people acting at once, lost replies, crashes and restarts.
- The rest of privacy: that visitors are refused, that potters are refused the keeper's routes, that no other route tells a neighbor anything, and that nothing private is copied elsewhere. Nothing checks what a reply's timing gives away, or what a neighbor can work out from watching standings change.

No native speaker has read the Vietnamese. NOTES.md has the rules.

## Reading the code
- share/ has the chemistry, which both sides use. Start with mix.stet, standing.stet and bucket.stet.
- src/ is the server: state.stet has the data, rules.stet what may change, and access.stet who may see it. truth.stet and secrecy.stet are only for proofs.
- site/src/ is the page. Each file has its English in a table, and site/catalogs/vi.json has the Vietnamese. `stet build` lists what's untranslated, apart from the messages that are passed to `check_unchanged`.

The page uses Stet's look, data tables, combobox, dialogs, menus, toasts and icons. It leaves out tabs, so that no standing is hidden behind one, and tooltips, which a phone can't hover over. A load's buckets use MultiSelect, but ingredients use the plain combobox, since each needs a weight. A glaze's buckets are cards and not a table, since each has a list of its own.

## Putting it online
Stet's pages are experimental.

For a hosting service, run `stet release --verify --target x86_64-linux-gnu` and then `stet deploy docker`, which adds a Dockerfile and out/backup. Ship everything in out/, and give it these settings. `stet doc DEPLOY BACKUPS` has the rest.
- HOST=0.0.0.0 serves other machines, and PORT is 8080 by default. HOSTS lists the names that people call it by, separated by commas, such as notes.example.com or a router's nas.lan or nas.fritz.box. The server refuses any other, apart from an address or a local name such as localhost.
- STET_BEHIND_PROXY=https says that a proxy in front of it handles TLS. With no proxy, as on a local network, set it to `none`. Passwords and cookies then travel unencrypted.
- DATA is the folder that it saves in, which has to be on a disk that lasts. After the first start, set DATA_THERE=1, so that it won't start empty if that disk is missing. Back it up with `out/backup --from FOLDER --to NEW_FOLDER`, and never with cp.
- ADMIN_EMAIL and ADMIN_PASSWORD add the first keeper. Use an address that's yours, since its mail can reset the password. If no keeper can sign in, a new address adds another.
- SMTP is the mail relay's HOST:PORT, and SMTP_LOGIN is user:password@HOST if it needs a login. MAIL_FROM is the sender's address, and SITE_URL is where a mail's links lead.
- Set SMTP, MAIL_FROM and SITE_URL before you invite anyone. Without them the server starts and its keeper can sign in, but an invitation or a password reset is refused with "This site can't send email yet.", and the log says what's missing. Only `stet run` prints mail by itself. The built server prints it if SMTP=log, which it refuses if other machines can reach it.
