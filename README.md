# Glaze Book · Sổ Men

A register of the glazes that may go in a pottery village's shared kiln, in Vietnamese and English.

The keeper records the makeup of each batch of ash, clay or stone. Potters write private recipes in grams and hand in test tiles, which the keeper passes or fails. When a new batch moves a glaze too far from its tested tile, everyone's register shows that it needs a retest. Its potter sees which component moved and why, and can ask for weights that bring it back. A glaze also needs a retest if its materials change, or it returns to a mix that failed. The keeper sees what a batch or a new tolerance would do before saving it.

A glaze's standing is for today's recipe and batches, but pots are dipped in buckets that were mixed weeks ago. So a potter records each bucket, which gets a number and a standing of its own. Before a firing, the keeper records a load of approved buckets, and everyone can look back at what was in the kiln.

If a batch turns out to be bad, its material's page shows the buckets that were mixed from it, and the loads that they went into. The keeper sees them all. A potter sees only their own, since a neighbor's would give away an ingredient.

If a batch's figures were mistyped, the keeper records the right ones as a new batch, and then marks the old one as mistyped on the material's page. While it's marked, no tile that has it approves anything, and no bucket that has it is Approved. The mark can be undone.

## What it can't tell you
- **The book takes a potter's word for what's in a bucket.** It can't tell if one was mixed differently, topped up or given the wrong number.
- **A tile is always of today's recipe and batches.** So an older bucket can't be tested by itself, and is only approved by a tile that's within the tolerance of it.
- **Nothing is worked out again from a mistyped batch's right figures.** So it takes a new tile, and recording the bucket again while the recipe has its weights. The book can't tell a correction from a delivery, so the wrong figures go on counting until the keeper marks them.
- **A deleted glaze's buckets drop out of a batch's list,** and no longer count toward its loads. So a batch may have gone into more firings than its line gives. The loads keep their lines, but not which batches those were mixed from.
- **The book sees only six components.** A batch that differs in anything else keeps its approvals.
- **A mix that's merely near a failed one can be Approved.** Only the exact makeup of a failed or withdrawn tile needs a retest, and a change of 0.1 g can get past that.
- **A bucket that ran can be Approved again.** A withdrawal names the latest pass and not a bucket, so a later tile that's near the bucket approves it.
- **A verdict is on one glaze.** The same mix under another name keeps its own standing, and starts as Untested if it's entered anew.
- **A glaze and a bucket of today's mix can stand differently,** since the glaze goes by its last verdict, and the bucket by the tiles that are like it. A load goes by the bucket.
- **Names can be made to look alike,** as with Cyrillic or full-width letters, and the book takes those for different names. So are "Menlam" and "Men lam".
- **Accepted invitations need checking when a keeper leaves.** Disabling or demoting a keeper withdraws only their unaccepted ones, and none from before the book kept their senders. So look through People for any account or invitation that might be theirs.

## Other limits
- **A neighbor can work out part of a recipe** by watching its standing as batches come or are marked. The page doesn't warn of that.
- **Only the keeper can warn the village of a bad batch,** since nobody else sees all its buckets.
- **The keeper sees what was in a tile only after its verdict.** While it waits, the page shows today's recipe.
- **Nobody can mark a departed potter's buckets empty,** and their waiting tile stays until a verdict or a withdrawal.
- **A half-entered load or new recipe is lost** on Back or a reload.
- **A form can be saved before it's finished.** Enter saves a batch or a material as it stands, and a recipe is saved without a material that was typed and not picked.
- **An old material's page is slow.** With 300 batches of 30 buckets each, the keeper's took about 11 s.

## Starting it

    ADMIN_EMAIL=keeper@example.com ADMIN_PASSWORD=… stet run --watch

Open http://127.0.0.1:8081 and sign in as that keeper. Add the materials, and invite the potters under People. Their links are printed in the terminal until mail is set up. The server also starts with no settings, but then has no keeper. Any keeper can read every recipe, and can demote or disable another keeper.

To check it, run `stet prove --thorough` and `stet test --thorough --scripts`. The tests need Node 22.15 or later, Python 3.9 or later, and Chromium.

## What's proved
The proofs are about what the server saves and sends, and about the chemistry. They don't cover the page, or a call that crashes unless that's said. They trust Stet's store, and its word on who is calling. Who gets to be a keeper is only tested.

- **A glaze's standing** (src/truth.stet) is for today's mix, which is its recipe with the newest batch of each material. It's Approved exactly when all of these hold:
  - its last verdict is a pass, of a tile that has no marked batch;
  - today's mix has just that tile's materials;
  - every component is within today's tolerance of that tile;
  - no tile of exactly today's makeup has failed or been withdrawn, unless one with no marked batch has passed since.
- **A bucket's standing** (share/bucket.stet) follows rules 2 and 3 in NOTES.md.
  - It's never Approved unless a tile with its materials, and within the tolerance of it, has passed since its glaze's latest withdrawal. While a withdrawal is a glaze's last verdict, all its buckets are Refused.
  - No edit of a recipe, and no new batch, changes it.
- **Mistyped batches** (src/proved/marks.stet). No glaze or bucket is Approved by a tile that has a marked batch, and no bucket that has one is Approved, today or in a forecast.
  - Marking a batch makes nothing Approved that wasn't.
  - Marking one, or undoing that, changes just that mark. That it's accepted when it should be, and which marks a material's page shows, are only tested.
- **The lists give those standings.**
  - The register has every glaze, with its buckets that aren't empty, lowest first. Working out a standing can't crash it.
  - A glaze's page has that glaze's own recipe, tile and verdicts, and all its buckets, each with its own contents and loads.
  - "My glazes" has just the potter's own, and the keeper's list of tiles has just those that are waiting.
  - The forecast for a new batch or tolerance has just the glazes whose standing would change, each with its new standing. A tolerance's does the same for buckets that aren't empty. The names beside them are only tested.
- **A load** (src/loads.stet) is accepted exactly when it has at least one number, and each is an Approved bucket's. It's saved with just those buckets, under their glazes' names at that moment. The standings that are shown while it's being entered are only tested.
- **Where a batch went** (src/batches.stet). Each batch lists just the buckets in the book that recorded it, each once and lowest first. A keeper gets everyone's, and a potter their own.
  - Each has its glaze's present name, whether it's empty, and the same standing and loads as on its glaze's page.
  - The batch's loads, and its count of buckets that aren't empty, are of just those buckets. Each load comes once, lowest first.
- **Privacy** (src/proved/secrecy.stet). A glaze's page and its buckets open for its potter and for a keeper, and for nobody else.
  - The compiler checks that a saved recipe, tile, verdict or bucket's contents is read for nobody else, except to work out a standing or to check the rules below.
  - The register gives away nothing of those but the standings.
  - Whatever those hold for a glaze, a neighbor gets the same answer when they open it or any other, ask for its buckets, or list the loads, their own glazes or where a batch went.
  - They also get the same answer when they try to edit or delete it, hand in or take back its tile, or record a bucket of it. So a refusal can't confirm a guess.
  - The rest of privacy is only tested.
- **No change breaks these rules** (src/rules.stet). They say what can't be saved. That a change saves what was asked for is only tested, even that a tile which the keeper fails is saved as failed.
  - Only a keeper changes the materials or the tolerance, gives a verdict or records a load.
  - Only a keeper marks a batch or undoes that, and only a batch that a newer one has replaced is marked.
  - Only its potter changes or deletes a glaze, records a bucket of it, or marks one empty.
  - No past batch or load is changed or removed. Nor is a verdict, or a bucket's glaze, day or mix, until the glaze is deleted. A deleted glaze leaves no recipe, tile, verdict or bucket.
  - A name that a judged glaze gives up, by a rename or a deletion, is never given to another glaze.
  - A tile records the mix as it was when it was handed in. It waits until it's judged, the approval is withdrawn, or its potter takes it back or deletes the glaze.
  - A new tile's number is higher than any that its potter has had, so a replacement can't pass for the tile in the kiln.
  - A pass or a failure is for the tile that was waiting, and a tile is judged only once.
  - A withdrawal is of the latest pass, which only failures have followed. It ends any waiting tile, whose number stays used.
  - A new bucket has the recipe's materials and weights, from batches that are in the book, and a number higher than any before it.
  - An invitation is never put down to anyone but the keeper who sends it. Withdrawing it when they're removed is only tested.
- **The tables agree** in a new book, and after every change (src/consistency.stet). Every glaze has a recipe, of materials that are in the book. Every recipe, tile, verdict and bucket has a glaze, and is saved as its potter's. Many of the proofs above rest on this.
- **Suggested weights** (share/rebalance.stet) change only the grams, and keep the total. None moves by more than half, and one that's under 5% of the total doesn't move.

The rules for changes don't reach back to what an earlier release saved. Such a book may have two glazes of one name, a blank name, given-up names and tile numbers that it didn't keep, or a tile left waiting through a withdrawal. NOTES.md says what becomes of the shared or blank name, and the waiting tile.

## What's checked as it runs
- On every call: a material's components add up to at most 100%, a glaze or a material isn't given a name that another has now, and only a keeper sets someone else's name. People may share a name.
- Suggested weights are only offered if the glaze would be approved with them. The search for them is rough, and misses some that exist: about 1 in 20, in a trial with three ingredients.
- That the tables agree is also checked on rows that an earlier release saved. If they don't, the server won't start, and its log names the rule.

## What's only tested
- Everything on the page: its figures, lists and drawings, the outlook for a recipe or a bucket that's being entered, the search, reading a load's numbers from its field, and putting suggested weights in their fields.
- That weights show whole, which is tried in Chromium at every 20 px from 360 to 1,300, and not on a real phone.
- That an allowed change goes through and saves what was asked for. src/model.tests compares the server with a plain model for that.
- Which reason a card gives for a retest, and which tile or marked batch it or a bucket names.
- That a bucket gets the batches that its form showed, and is refused if the recipe has changed.
- The day of a bucket or a load, a load's number and keeper, and which numbers a refused load's message names.
- That a book from before buckets, or one with blank names, opens with the same standings (test/earlier_book.sh, test/blank_names.sh). Once a book has a bucket or a marked batch, a release from before those won't open it.
- That a glaze which was never judged frees its name, which names count as the same, and which lines of the register are marked as yours or link to their glaze.
- That the lists of loads, materials and people show what was saved.
- The order of the other lists, which glazes a material's page lists, firing dates, retired materials, accounts and mail.
- Screens that are out of date, people acting at once, lost replies, crashes and restarts.
- The rest of privacy: that visitors are refused, that potters are refused the keeper's routes, that no other route tells a neighbor anything, and that nothing private is copied elsewhere. Nothing checks what a reply's timing gives away, or what a neighbor can work out from watching standings change.

No native speaker has read the Vietnamese. NOTES.md has the rules.

## Reading the code
- share/ has the chemistry, which both sides use. Start with mix.stet, standing.stet and bucket.stet.
- src/ is the server: state.stet has the data, rules.stet what may change, and access.stet who may see it. truth.stet and proved/ are only for proofs.
- site/src/ is the page. Each file has its English in a table, and site/catalogs/vi.json has the Vietnamese. `stet build` lists what's untranslated, apart from the messages that are passed to `check_unchanged`.

The page uses Stet's look, data tables, combobox, dialogs, menus, toasts and icons. It leaves out tabs, so that no standing is hidden behind one, and tooltips, which a phone can't hover over. A load's buckets use MultiSelect, but ingredients use the plain combobox, since each needs a weight. A glaze's buckets are cards and not a table, since each has a list of its own.

## Putting it online
Stet's pages are experimental.

For a hosting service, run `stet release --verify --target x86_64-linux-gnu` and then `stet deploy docker`, which adds a Dockerfile and out/backup. Ship everything in out/, and give it these settings. `stet doc DEPLOY BACKUPS` has the rest.
- HOST=0.0.0.0 serves other machines, and PORT is 8080 by default. HOSTS lists the names that people call it by, separated by commas, such as notes.example.com or a router's nas.lan or nas.fritz.box. The server refuses any other, apart from an address or a local name such as localhost.
- STET_BEHIND_PROXY=https says that a proxy in front of it handles TLS. With no proxy, as on a local network, set it to `none`. Passwords and cookies then travel unencrypted.
- DATA is the folder that it saves in, which has to be on a disk that lasts. After the first start, set DATA_THERE=1, so that it won't start empty if that disk is missing. Back it up with `out/backup --from FOLDER --to NEW_FOLDER`, and never with cp.
- ADMIN_EMAIL and ADMIN_PASSWORD add the first keeper. Use an address that's yours, since its mail can reset the password. If no keeper can sign in, a new address adds another.
- SMTP is the mail relay's HOST:PORT, and SMTP_LOGIN is user:password@HOST if it needs a login. MAIL_FROM is the sender's address, and SITE_URL is where a mail's links lead.
- Set SMTP, MAIL_FROM and SITE_URL before you invite anyone. Without them the server starts and its keeper can sign in, but an invitation or a password reset is refused with "This site can't send email yet.", and the log says what's missing. Only `stet run` prints mail by itself. The built server prints it if SMTP=log, which it refuses if other machines can reach it.
