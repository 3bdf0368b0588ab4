# Reviews
The bugs in these two reviews have been fixed, and a keeper can now mark a batch as mistyped. The owner has settled their other questions as the program stands, and README.md gives those limits.

## 2027-01-08, of commit 9938412
Three small bugs were found. I found no wrong standing, leaked recipe, lost data or panic.

### What was tried
Most of this was on the built server, by HTTP and in Chromium, in both languages. Lost replies and midnight were tried in scenes.
- **Callers:** a visitor, a neighbor, a keeper who's demoted with a recipe open, two keepers demoting each other at once, a removed keeper's invitations in five states, and a shared browser after a sign-out.
- **Repeats and restarts:** double clicks, lost replies, a page that's offline, a kill while six callers record buckets, and a data file cut short, which the server reports.
- **Changes under an open form:** a new batch while a tile is handed in, a tile swapped while it's judged, a new pass during a withdrawal, one recipe in two tabs, and midnight.
- **Input:** 19 ways to type a load's numbers, on a fast and a slow line; decimal commas and thousands marks; odd names, weights, batch numbers and dates.
- **Edges:** a shift of exactly the tolerance and just over it, with 20 ingredients of 100,000 g; bucket numbers past 1,000; and 9,000 buckets in 300 loads.

### Bugs, worst first
1. **A list of glazes can stay filtered after its search box has gone.**
   - Input: Lan has 11 glazes with Ash, among them Jade and Milk. The keeper opens Ash, and searches "Glazes that have it" for "Jade". While that page is open, Lan takes the Ash out of Milk. Deleting a glaze does the same.
   - Right: the page lists all ten glazes that have Ash, or still shows the search and lets the keeper clear it. The keeper uses this list to see whom a bad batch affects.
   - Seen: the search box disappears, and the list has only Jade, with no sign that nine are hidden. A reload brings them back.
2. **In Vietnamese, searching a list of glazes for a standing finds nothing.**
   - Input: 11 glazes have Ash, and Jade needs a retest. In Vietnamese, the keeper opens Ash or Firings, and searches the glazes for "Cần thử lại", as Jade's row says.
   - Right: Jade is found, as it is by "Needs retest" in English.
   - Seen: "Không có kết quả" (no results), which reads as if no glaze needs a retest. "Đã duyệt" and "Chưa thử" find nothing either. The English words do find those rows, though they aren't on the screen.
3. **A glaze's name can be wholly invisible.**
   - Input: a new glaze whose name is just U+2800, the blank Braille character that people paste to get an empty name.
   - Right: it's refused. NOTES.md says that a name can't be wholly invisible, and that names which differ only in invisible characters are the same.
   - Seen: it's saved, and the register shows a jar with no name. "Jade" followed by U+2800 is also accepted beside "Jade".

### For the owner to decide
Each of these follows the rules as written, and could hurt someone. All were tried.
1. **A bucket from a mistyped batch can still go in the kiln.** An ash is recorded with lime 40, and a bucket of an approved glaze is mixed from it. The keeper corrects it to 60 with a new batch. The glaze needs a retest, but the bucket is still Approved, and a load of it is saved. The batch's list finds the bucket, but only withdrawing the whole glaze's approval stops it at once. Should a keeper be able to mark a batch as bad?
2. **The bucket that ran can be approved again.** Tile 1 passes at 500 g of Ash to 500 g of Clay, and a bucket is mixed so. Tile 2 passes at 600 to 400. The bucket runs, and the keeper withdraws the approval, which is put down to tile 2. Tile 3 passes at 480 to 520, and the bucket is Approved again. Should a withdrawal be able to name a bucket?
3. **A potter can erase where a batch went.** After a potter deletes a glaze whose bucket was in load 1, the keeper's page has no bucket and no load for that batch, and no sign that any were removed. Should it say so, or keep the load?
4. **A card and a bucket can disagree about the same mix.** Tile 1 passes at 500 to 500, tile 2 fails at 700 to 300, and the recipe goes back to 500 to 500. The card says "Keep a mix made today out of the kiln". A bucket that's mixed today is Approved on the same page, and a load of it is saved. Which is meant?
5. **A potter isn't shown a neighbor's buckets from a bad batch,** or their loads, so only the keeper can warn the village. This is the open question in NOTES.md.
6. **A mix that's 0.1 g from a failed tile can be Approved.** A tile fails at 520 to 480, and one passes at 500 to 500. At 520.1 to 480, the glaze and its bucket are Approved. You've accepted this limit before.
7. **Names can look or sound alike.** "Men lam" and "Menlam" are different names, though NOTES.md says that spacing doesn't count. So are "Jade" and "Ｊａｄｅ". You've accepted look-alikes before.
8. **An old material's page is slow.** With 300 batches of 30 buckets each, the keeper's page took about 11 s to appear on a desktop machine. The other screens took about 2 s or less. Should old batches start closed?

## 2027-01-08, a second review, of commit 75ee923
One small bug was found, in the layout on a phone. I found no standing that breaks the rules, and no leaked recipe, loss of saved data or panic. The code is the same as in the review above, whose findings aren't repeated.

### What was tried
All of this was on the built server, by HTTP and in Chromium. I didn't try a release, a backup or a real phone.
- **Screens:** a glaze's page at widths from 360 to 1,200 px in both languages, and most others at 360 and 412 px in Vietnamese.
- **Half-filled forms:** a reload, Back and a change of language in five forms; Back under an open confirmation; and a note for one potter's tile, followed by another's form.
- **Changes under a form:** another keeper's batch or tolerance, a retired material, a deleted glaze, a forecast while offline, and closing or typing in a form as it's saved.
- **Sessions:** one that ends with a recipe or a bucket's form open, and then the same potter or a neighbor signing in there.
- **Running it:** restarts with ADMIN_EMAIL set to a demoted, disabled, potter's or new address; HOSTS behind a proxy; DATA_THERE; a mail relay that's down, refuses or defers, with a kill meanwhile; and an open register through a restart.
- **Input and size:** a Vietnamese input method, searches with and without tone marks, odd email addresses, a 21st ingredient, and a glaze of 20 ingredients with 300 verdicts and 300 buckets, whose page took about 3 s.

### Bugs
1. **On a phone, a recipe's weights are out of sight.**
   - Input: Jade is 500 g of Ash and 500 g of Clay. Lan opens its page on a screen that's 412 px wide, as many Android phones are. She then types 25000 in "Grams to mix".
   - Right: she sees 500 g beside each material, and then 12,500 g. This is the table that she weighs from.
   - Seen: the recipe has half the screen, beside "Test firings", and reads "Ash 1" and "Clay 1". Those are batch numbers, and no weight shows until the table is scrolled sideways. The table is cut off from 412 to 640 px, and at 820 and 900 px, in both languages.
   - Also seen: at 360 px the recipe fits, but the whole "Weigh out" column is out of sight. So after typing 25000 she still reads 500 g. At 390 px in Vietnamese, 12.500 g is cut to about "12.5". That column is out of sight at 1,024 px too.

### For the owner to decide
Each of these follows the rules as written, and could hurt someone. All were tried.
1. **Correcting a mistyped batch doesn't correct its tiles, so the book can suggest and approve a mix that's past the tolerance.** An ash with lime 40 is recorded as 46. Jade passes at 500 g of Ash to 500 g of Clay, which really has 20% lime, and is put down as 23%. The keeper corrects the ash with a new batch, as NOTES.md says to. The very mix that passed now needs a retest, and its card points to suggested weights. Those are 550 to 450, with 22% lime, which is twice the tolerance from what was really fired. The glaze is then Approved, and a load of its bucket is saved. README.md warns only of buckets, and a batch's list leaves out tiles. Should a keeper be able to mark a batch as mistyped, so that its tiles stop counting?
2. **A mix that ran stays Approved under another name.** Lan's Jade and Pine have the same weights and batches, and both passed. Jade runs, and the keeper withdraws it. Pine and its bucket stay Approved, and a load of it is saved. If she deletes Jade and enters its recipe as Moss, that's Untested, with no sign that the mix ran. Should the keeper be told of other glazes with a withdrawn tile's makeup?
3. **A half-entered load or new recipe is lost by a look at another screen.** The keeper enters "1,2,3," for a load, opens the register, and goes Back. The form is empty, with no notice, and a reload does the same. A new recipe is emptied too, and a notice quotes its name and weights without their materials. The forms for a batch, a material and a recipe's changed weights do come back. Should these two?
4. **A form is easily saved before it's finished.** Enter in "Where this batch came from", the first field, puts a batch in use with the last one's figures, and no batch can be removed. Enter after a new material's name saves it with every component at 0. A recipe is saved without a material that's typed in "Add a material" and not picked, with no warning. Should these ask first?
5. **The keeper can't see what's in a waiting tile.** If its potter changes the recipe, the page says that the glaze no longer matches its tile, and shows only the new recipe. "What was in the tile" appears after the verdict. Should it be shown before the tile goes in the shared kiln?
6. **A potter who has left leaves buckets that nobody can mark empty.** They stay in the register as in use. Their waiting tile also stays on the keeper's list until it's given a verdict or the approval is withdrawn. Should a keeper be able to clear those?
7. **A neighbor can work out part of a recipe from its standing.** Ash goes from lime 40 to 42.2, and Jade stays Approved. At 42.4 it needs a retest. With the usual tolerance, that tells Minh that it's about 42% to 45% Ash, and it has 43.7%. NOTES.md names this limit, but the page tells potters that their recipes stay between them and the keeper. Should it mention this?
