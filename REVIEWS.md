# Reviews

## 2027-01-08, of commit 9938412
Three small bugs were found. I found no wrong standing, leaked recipe, lost data or panic.

### What was tried
Most of this was on the built server, by HTTP and in Chromium, in both languages. Lost replies and midnight were tried in scenes.
- **Callers:** a visitor, a neighbor, a keeper who's demoted with a recipe open, two keepers demoting each other at once, a removed keeper's invitations in five states, and a shared browser after a sign-out.
- **Repeats and restarts:** double clicks, lost replies, a page that's offline, a kill while six callers record buckets, and a data file cut short, which the server reports.
- **Changes under an open form:** a new batch while a tile is handed in, a tile swapped while it's judged, a new pass during a withdrawal, one recipe in two tabs, and midnight.
- **Input:** 19 ways to type a load's numbers, on a fast and a slow line; decimal commas and thousands marks; odd names, weights, batch numbers and dates.
- **Edges:** a shift of exactly the tolerance and just over it, with 20 ingredients of 100,000 g; bucket numbers past 1,000; and 9,000 buckets in 300 loads.

### Bugs, worst first
1. **A list of glazes can stay filtered after its search box has gone.**
   - Input: Lan has 11 glazes with Ash, among them Jade and Milk. The keeper opens Ash, and searches "Glazes that have it" for "Jade". While that page is open, Lan takes the Ash out of Milk. Deleting a glaze does the same.
   - Right: the page lists all ten glazes that have Ash, or still shows the search and lets the keeper clear it. The keeper uses this list to see whom a bad batch affects.
   - Seen: the search box disappears, and the list has only Jade, with no sign that nine are hidden. A reload brings them back.
2. **In Vietnamese, searching a list of glazes for a standing finds nothing.**
   - Input: 11 glazes have Ash, and Jade needs a retest. In Vietnamese, the keeper opens Ash or Firings, and searches the glazes for "Cần thử lại", as Jade's row says.
   - Right: Jade is found, as it is by "Needs retest" in English.
   - Seen: "Không có kết quả" (no results), which reads as if no glaze needs a retest. "Đã duyệt" and "Chưa thử" find nothing either. The English words do find those rows, though they aren't on the screen.
3. **A glaze's name can be wholly invisible.**
   - Input: a new glaze whose name is just U+2800, the blank Braille character that people paste to get an empty name.
   - Right: it's refused. NOTES.md says that a name can't be wholly invisible, and that names which differ only in invisible characters are the same.
   - Seen: it's saved, and the register shows a jar with no name. "Jade" followed by U+2800 is also accepted beside "Jade".

### For the owner to decide
Each of these follows the rules as written, and could hurt someone. All were tried.
1. **A bucket from a mistyped batch can still go in the kiln.** An ash is recorded with lime 40, and a bucket of an approved glaze is mixed from it. The keeper corrects it to 60 with a new batch. The glaze needs a retest, but the bucket is still Approved, and a load of it is saved. The batch's list finds the bucket, but only withdrawing the whole glaze's approval stops it at once. Should a keeper be able to mark a batch as bad?
2. **The bucket that ran can be approved again.** Tile 1 passes at 500 g of Ash to 500 g of Clay, and a bucket is mixed so. Tile 2 passes at 600 to 400. The bucket runs, and the keeper withdraws the approval, which is put down to tile 2. Tile 3 passes at 480 to 520, and the bucket is Approved again. Should a withdrawal be able to name a bucket?
3. **A potter can erase where a batch went.** After a potter deletes a glaze whose bucket was in load 1, the keeper's page has no bucket and no load for that batch, and no sign that any were removed. Should it say so, or keep the load?
4. **A card and a bucket can disagree about the same mix.** Tile 1 passes at 500 to 500, tile 2 fails at 700 to 300, and the recipe goes back to 500 to 500. The card says "Keep a mix made today out of the kiln". A bucket that's mixed today is Approved on the same page, and a load of it is saved. Which is meant?
5. **A potter isn't shown a neighbor's buckets from a bad batch,** or their loads, so only the keeper can warn the village. This is the open question in NOTES.md.
6. **A mix that's 0.1 g from a failed tile can be Approved.** A tile fails at 520 to 480, and one passes at 500 to 500. At 520.1 to 480, the glaze and its bucket are Approved. You've accepted this limit before.
7. **Names can look or sound alike.** "Men lam" and "Menlam" are different names, though NOTES.md says that spacing doesn't count. So are "Jade" and "Ｊａｄｅ". You've accepted look-alikes before.
8. **An old material's page is slow.** With 300 batches of 30 buckets each, the keeper's page took about 11 s to appear on a desktop machine. The other screens took about 2 s or less. Should old batches start closed?
