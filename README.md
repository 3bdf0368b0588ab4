# Glaze Book · Sổ Men

A register of the glazes that may go in a pottery village's shared kiln, in Vietnamese and English.

The keeper records the makeup of each batch of ash, clay or stone. Potters write private recipes in grams and hand in test tiles, which the keeper passes or fails. When a new batch moves a glaze too far from its tested tile, everyone's register shows that it needs a retest. Its potter sees which component moved and why, and can ask for weights that bring it back. The keeper sees what a batch or a new tolerance would do before saving it.

## Starting it

    ADMIN_EMAIL=keeper@example.com ADMIN_PASSWORD=… stet run --watch

Open http://127.0.0.1:8081 and sign in as that keeper. Add the materials, and invite the potters under People. Their links are printed in the terminal until mail is set up. The server also starts with no settings, but then has no keeper. Any keeper can read every recipe, and can demote or disable another keeper.

To check it, run `stet prove --thorough` and `stet test --thorough --scripts`. The tests need Node 22.15 or later, and Python 3.9 or later.

## What's proved
- **Standing.** Given today's mix, the verdicts and the tolerance, a glaze is approved exactly when its last verdict is a pass and no component has moved past the tolerance from that tile. Today's mix has the recipe's weights and each material's newest batch. That each screen passes in the right glaze's rows is only tested.
- **Privacy.** A saved recipe, tile or verdict opens only for its owner or a keeper. The compiler checks that nothing else reads one, apart from the store's rules and the function that returns a standing. The register's answer is the same for any two recipes that have the same standing. That a verdict is saved as its potter's, and that nothing private is copied elsewhere, are only tested.
- **Changes,** for every mutation (src/rules.stet):
  - Only a keeper changes the materials or the tolerance, or gives a verdict.
  - Only its potter changes or deletes a glaze's name and recipe, and a deleted glaze leaves no recipe, tile or verdict.
  - A tile records the recipe and batches of the moment when it's handed in, and a pass is for the tile that was waiting.
  - Past batches are never rewritten, and nor are the verdicts on a glaze that's still in the book.

## What's checked on every call
A material's components add up to at most 100%, and names are unique. Suggested weights are compared with the tested tile before they're offered. The search for them is rough, and may miss some that exist.

## What's only tested
- Everything on the page, including its figures, lists and drawings, and the keeper's forecasts.
- That allowed changes go through, who may take a tile back, firing dates, retired materials and accounts.
- Screens that are out of date, people acting at once, lost replies, crashes and restarts.
- That no route tells a neighbor or a visitor what's in a recipe, or what the keeper said of it.

No native speaker has read the Vietnamese. NOTES.md has the rules, and the questions that the brief leaves open.

## Reading the code
- share/ has the chemistry, which both sides use. Start with mix.stet and standing.stet.
- src/ is the server: state.stet has the data, rules.stet what may change, and access.stet who may see it.
- site/src/ is the page. Each file has its English in a table, and site/catalogs/vi.json has the Vietnamese. `stet build` lists what's untranslated, apart from the messages that are passed to `check_unchanged`.

The page uses Stet's look, data tables, combobox, dialogs, menus, toasts and icons. It leaves out tabs, so that no standing is hidden behind one, and tooltips, which a phone can't hover over. Ingredients use the plain combobox and not MultiSelect, since each needs a weight.

## Putting it online
Stet's pages are experimental.

For a hosting service, run `stet release --verify --target x86_64-linux-gnu` and then `stet deploy docker`, which adds a Dockerfile and out/backup. Ship everything in out/, and give it these settings. `stet doc DEPLOY BACKUPS` has the rest.
- HOST=0.0.0.0 serves other machines, and PORT is 8080 by default. HOSTS lists the names that people call it by, separated by commas, such as notes.example.com or a router's nas.lan or nas.fritz.box. The server refuses any other, apart from an address or a local name such as localhost.
- STET_BEHIND_PROXY=https says that a proxy in front of it handles TLS. With no proxy, as on a local network, set it to `none`. Passwords and cookies then travel unencrypted.
- DATA is the folder that it saves in, which has to be on a disk that lasts. After the first start, set DATA_THERE=1, so that it won't start empty if that disk is missing. Back it up with `out/backup --from FOLDER --to NEW_FOLDER`, and never with cp.
- ADMIN_EMAIL and ADMIN_PASSWORD add the first keeper. Use an address that's yours, since its mail can reset the password. If no keeper can sign in, a new address adds another.
- SMTP is the mail relay's HOST:PORT, and SMTP_LOGIN is user:password@HOST if it needs a login. MAIL_FROM is the sender's address, and SITE_URL is where a mail's links lead.
- Set SMTP, MAIL_FROM and SITE_URL before you invite anyone. Without them the server starts and its keeper can sign in, but an invitation or a password reset is refused with "This site can't send email yet.", and the log says what's missing. Only `stet run` prints mail by itself. The built server prints it if SMTP=log, which it refuses if other machines can reach it.
