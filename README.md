# Glaze Book · Sổ Men

Potters in a Vietnamese village share a kiln, where one runny glaze can ruin a neighbor's pots. This web app, in Vietnamese and English, tells them which glazes may go in, and keeps their recipes private.

The kiln's keeper records each batch of ash, clay or stone as percentages of six components: silica, alumina, lime, magnesia, alkalis and iron. A potter writes a recipe in grams and hands in a test tile, which the keeper passes or fails. The book works out the glaze's makeup from the newest batch of each material. If a new batch moves that too far from the tile that passed, everyone sees that the glaze needs a retest.

## Try it

    ADMIN_EMAIL=keeper@example.com ADMIN_PASSWORD=fire-the-kiln stet run --watch

Open http://127.0.0.1:8081, and sign in with that address and password. If the page is in Vietnamese, press **English**. A keeper is also a potter, so you can take every step yourself.

1. Under **Materials**, press **Add a material**. Name it Ash, with silica 20, alumina 5 and lime 40, and save it. Add Clay in the same way, with silica 50 and alumina 25.
2. Under **My glazes**, press **New glaze**. Name it Jade, pick Ash and Clay, give each 500 g, and save it. Jade is Untested, with 35.00% silica, 15.00% alumina and 20.00% lime.
3. Press **Hand in a test tile**, and then **Hand it in**. Press **Record the firing**, choose **It passed**, and save the verdict. Jade is Approved.
4. Press **Record a bucket**, and save it. This is bucket 1, and it's Approved too.
5. Under **Materials**, open Ash and press **Record a new batch**. Change the lime to 46, and the form warns that Jade would need a retest. Press **Put this batch in use**.
6. The **Register** now has Jade under Needs retest. Open it to see why: its lime went from 20.00% to 23.00%, and the tolerance is 1 point. Bucket 1 is still Approved, since it was mixed from the old ash.

## What else it does
- **Invitations.** A keeper invites everyone else under People, and a visitor can only sign in. Until mail is set up, the links are printed in the terminal. Any keeper can read every recipe, and can demote or disable another keeper.
- **Suggested weights.** A potter whose makeup has moved can ask for weights that bring it back.
- **Loads.** Before a firing, the keeper records a load of approved buckets. Everyone can look back at what was in the kiln.
- **Bad batches.** A material's page shows the buckets that were mixed from each batch, and the loads that they went into.
- **Mistyped batches.** The keeper records the right figures as a new batch, and then marks the old one on the material's page. It approves nothing until the mark is undone.

NOTES.md has the exact rules.

## What's proved
The proofs are about the chemistry, and about what the server saves and sends. They trust Stet's store and its word on who is calling, and they don't cover a call that crashes.

- **Standings follow rules 1 to 3 in NOTES.md.** So nothing is Approved without a passed tile of the same materials that's within the tolerance, or by a marked batch. A mark approves nothing and changes nothing else. No new batch or edit of a recipe changes a bucket's standing, and working out a standing never crashes.
- **The lists give those standings.**
  - The register has every glaze, with its buckets that aren't empty, lowest first.
  - A glaze's page has its own recipe, tile, verdicts and buckets. "My glazes" has just the potter's own, and the keeper's list of tiles has just those that are waiting.
  - The forecast for a new batch or tolerance has just the glazes whose standing would change. A tolerance's does the same for buckets that aren't empty.
  - A batch lists just the buckets that recorded it and that the reader may open, lowest first, and its totals are of just those.
- **A load is accepted exactly when** it has at least one number, and each is an Approved bucket's. It's saved with just those buckets, under their glazes' names at that moment.
- **A glaze's page and its buckets open only for its potter and a keeper.** The register gives a neighbor nothing of a recipe, tile, verdict or bucket's contents but the standings. Whatever those hold, a neighbor gets the same answer on opening a glaze, listing the loads, their own glazes or where a batch went, or trying to change the glaze, handle its tile or record its bucket. The compiler checks that nothing else opens those rows but the rules and the standings.
- **No change can save what these rules forbid.**
  - Only a keeper changes the materials, the tolerance or a mark, gives a verdict or records a load. Only a batch that has been replaced is marked, and an invitation is put down only to the keeper who sends it.
  - Only its potter changes or deletes a glaze, records a bucket of it or marks one empty.
  - Nobody rewrites a batch, a load, a verdict or a bucket's contents. A deleted glaze leaves no recipe, tile, verdict or bucket.
  - A name that a judged glaze gives up never goes to another glaze.
  - A tile has the mix of the moment that it was handed in, and a bucket has its recipe's weights, from batches in the book. No bucket's number is reused, and nor is a potter's tile number.
  - A tile waits until it's judged, its potter removes it or a withdrawal ends it. It's judged only once, as it was handed in, and a withdrawal is of the latest pass.
  - Every glaze has a recipe, of materials that are in the book, and all its rows are its potter's.
- **Suggested weights change only the grams, and keep the total.** None moves by more than half, and one that's under 5% of the total doesn't move.

Some rules are checked on every call instead. A material's components add up to at most 100%, no glaze or material takes a name that another has now, and only a keeper sets someone else's name. Weights are suggested only if the glaze would be approved with them.

## What's only tested
- The page is only tested, with its figures, searches and warnings, and the reason that a card gives. Its layout is tried in Chromium from 360 px up, and not on a real phone.
- Apart from a load, it's only tested that an allowed change goes through and saves what was asked for, even that a failed tile is saved as failed. src/model.tests compares the server with a plain model for that.
- So are the details that the proofs leave out: dates, a load's number and keeper, messages, the order of most lists, the names in a forecast, and which glazes and marks a material's page has. The lists of loads, materials and people are only tested too.
- So are which names count as the same or are freed, retired materials, and that a bucket gets the batches that its form showed.
- So are accounts, mail, who gets to be a keeper, and the rest of privacy: that visitors are refused, that potters are refused the keeper's routes, and that no other route tells a neighbor anything. Nothing checks what a reply's timing gives away.
- So are screens that are out of date, people acting at once, lost replies, crashes, and opening the books that earlier releases saved.

To check it all, run `stet prove --thorough` and `stet test --thorough --scripts`. The tests need Node 22.15 or later, Python 3.9 or later, and Chromium.

## Limits
- **The book sees only six components.** A batch that differs in anything else keeps its approvals.
- **It takes a potter's word for what's in a bucket.** It can't tell if one was mixed differently, topped up or given the wrong number.
- **A tile is always of today's recipe and batches,** so an older bucket can't be tested by itself.
- **A mix that's merely near a failed one can be Approved.** A change of 0.1 g can be enough.
- **A bucket that ran can be Approved again** by a later tile that's near it, since a withdrawal names a pass and not a bucket.
- **A verdict is on one glaze.** The same mix under another name keeps its own standing, or starts as Untested.
- **A glaze and a bucket of today's mix can stand differently,** since the glaze goes by its last verdict, and the bucket by the tiles that are like it. A load goes by the bucket.
- **Mistyped figures count until the keeper marks them,** and nothing is worked out again from the right ones. It takes a new tile, and recording the bucket again while the recipe has its weights.
- **Only the keeper can warn the village of a bad batch,** since a potter sees only their own buckets under it.
- **A deleted glaze's buckets drop out of a batch's list,** so a batch may have gone into more loads than its line gives.
- **A neighbor can work out part of a recipe** by watching its standing as batches come or are marked. The page doesn't warn of that.
- **The keeper sees what was in a tile only after its verdict.** While it waits, the page shows today's recipe.
- **The search for weights misses some that exist.** It missed about 1 in 20, in a trial with three ingredients.
- **Names that look alike can count as different,** as with Cyrillic or full-width letters, or "Menlam" and "Men lam". People may share a name.
- **Nobody can mark a departed potter's buckets empty,** and their waiting tile stays until a verdict or a withdrawal.
- **When a keeper leaves, look through People.** Invitations of theirs that were accepted stay, and so do those from before the book kept their senders.
- **A half-entered load or new recipe is lost** on Back or a reload.
- **A form can be saved before it's finished.** Enter saves a batch or a material as it stands, and a recipe is saved without a material that was typed and not picked.
- **An old material's page is slow.** With 300 batches of 30 buckets each, the keeper's took about 11 s.
- **The rules for changes don't reach back to an earlier release's book.** It may have shared or blank names, given-up names and tile numbers that it didn't keep, or a tile left waiting through a withdrawal. If its tables disagree, the server won't start, and its log names the rule.
- **Once a book has a bucket or a marked batch,** a release from before those won't open it.
- **No native speaker has read the Vietnamese.**

## Reading the code
- share/ has the chemistry, which both sides use. Start with mix.stet, standing.stet and bucket.stet.
- src/ is the server. state.stet has the data, rules/ says what may change, and access.stet says who may see it. truth.stet and proved/ are only for proofs.
- site/src/ is the page. Each file has its English in a table, and site/catalogs/vi.json has the Vietnamese. `stet build` lists what's untranslated, apart from the messages that are passed to `check_unchanged`.

The page uses Stet's look, data tables, combobox, dialogs, menus, toasts and icons. It leaves out tabs, so that no standing is hidden behind one, and tooltips, which a phone can't hover over. A load's buckets use MultiSelect, but ingredients use the plain combobox, since each needs a weight. A glaze's buckets are cards and not a table, since each has a list of its own.

## Putting it online
Stet's pages are experimental.

For a hosting service, run `stet release --verify --target x86_64-linux-gnu` and then `stet deploy docker`, which adds a Dockerfile and out/backup. Ship everything in out/, and give it these settings. `stet doc DEPLOY BACKUPS` has the rest.
- HOST=0.0.0.0 serves other machines, and PORT is 8080 by default. HOSTS lists the names that people call it by, separated by commas, such as notes.example.com or a router's nas.lan or nas.fritz.box. The server refuses any other, apart from an address or a local name such as localhost.
- STET_BEHIND_PROXY=https says that a proxy in front of it handles TLS. With no proxy, as on a local network, set it to `none`. Passwords and cookies then travel unencrypted.
- DATA is the folder that it saves in, which has to be on a disk that lasts. After the first start, set DATA_THERE=1, so that it won't start empty if that disk is missing. Back it up with `out/backup --from FOLDER --to NEW_FOLDER`, and never with cp.
- ADMIN_EMAIL and ADMIN_PASSWORD add the first keeper, and without them the server starts with none. Choose your own password, and use an address that's yours, since its mail can reset the password. If no keeper can sign in, a new address adds another.
- SMTP is the mail relay's HOST:PORT, and SMTP_LOGIN is user:password@HOST if it needs a login. MAIL_FROM is the sender's address, and SITE_URL is where a mail's links lead.
- Set SMTP, MAIL_FROM and SITE_URL before you invite anyone. Without them the server starts and its keeper can sign in, but an invitation or a password reset is refused with "This site can't send email yet.", and the log says what's missing. Only `stet run` prints mail by itself. The built server prints it if SMTP=log, which it refuses if other machines can reach it.
