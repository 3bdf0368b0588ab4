# Notes

## Open questions
None.

## Who may do what
- **A visitor** can only sign in. People join by a keeper's invitation.
- **A potter** sees every glaze's name and standing, but not whose it is. They see the materials, each batch's figures and mark, and the tolerance, though with those they can work out roughly how much of a material a neighbor's glaze has. They write, change and delete their own glazes, hand in test tiles of them, and record their buckets. They see every load.
- **A keeper** is a potter who also reads every recipe and bucket, records materials, batches and loads, marks batches as mistyped, sets the tolerance, judges tiles, withdraws approvals, and invites, promotes and disables people. They may approve their own glaze, and the record says who judged it.

## Rules that must always hold
1. A glaze's standing is for today's recipe and batches. It's approved only while the keeper's last word on it was a pass of a tile with no marked batch, it has exactly that tile's materials, in any order, and every component is within the keeper's tolerance of that tile. It's never approved at a makeup for which its last verdict was a failure or a withdrawal, leaving aside the passes of tiles that have a marked batch.
2. Nobody but its potter and a keeper sees a glaze's ingredients, weights, notes, makeup or test firings. Neighbors see only a bucket's number, its glaze's name, its standing, whether it's empty, and its loads. So a material's page lists and sums up only a potter's own buckets, and everyone's for a keeper.
3. Only its potter can change or delete a glaze, and it never becomes someone else's.
4. Only a keeper can change the materials or the tolerance.
5. Only a keeper can pass or fail a tile, or withdraw an approval.
6. A tile records the recipe and the batches as they were when it was handed in. It waits until it's judged, unless its potter removes it or the glaze's approval is withdrawn. Its number is one that its potter hasn't used.
7. A pass or a failure is for the tile that was handed in, whatever has changed since, and a tile is judged only once. A withdrawal is of the latest pass, even if a tile has failed since, unless a withdrawal has already followed it. After it, only a tile that's handed in later can approve the glaze or its buckets.
8. Nobody rewrites a past batch or a past verdict.
9. A material's components never add up to more than 100%.
10. A glaze is never given another glaze's name, nor a material another material's. From a glaze's first verdict on, each name that it bears is its own for good, even after a rename or deletion.
11. Deleting a glaze deletes its recipe, its tile, its verdicts and its buckets. Loads keep their lines.
12. Every glaze has a recipe, of materials that are in the book. Its recipe, tile, verdicts and buckets are saved as its potter's.
13. Only a glaze's potter records a bucket of it, marks one empty, or undoes that. A bucket keeps its day, the recipe's weights and the batches that its form showed, and those never change.
14. Buckets are numbered from 1 through the whole village, and no number is reused.
15. A bucket has its own standing, which no new batch or edit of a recipe changes. Take its glaze's tiles that passed or failed since the latest withdrawal, have exactly its materials, and are within today's tolerance of it. Leave out the passes of tiles that have a marked batch.
    - The last judged of those decides: Approved if it passed, Refused if it failed.
    - With none, it's Untested or Refused if its glaze is, and otherwise Needs retest.
    - The exact makeup of a failed or withdrawn tile turns Approved into Needs retest, unless that makeup has passed since with no marked batch.
    - A marked batch in the bucket turns Approved into Needs retest.
16. Only a keeper records a load. It holds only buckets that were Approved when it was saved, and at least one. Nobody rewrites it.
17. A bucket is never listed under a batch that it wasn't mixed from. A listed bucket has the same standing and loads as on its glaze's page.
18. Nothing is Approved by a tile that has a batch which is marked as mistyped, and no bucket that has one is Approved.
19. Only a keeper marks a batch or undoes that, and the batch in use is never marked. A mark never makes anything Approved, and rewrites no figure, verdict or load.

## Other rules
- The components are silica, alumina, lime, magnesia, alkalis and iron, each recorded to 0.01%.
- A makeup is before firing, as a share of the dry weight. What burns off counts as "other".
- There's one tolerance for each component, for the whole kiln, in percentage points either way. Until a keeper sets it, it's 2 for silica, 1 for alumina and lime, and 0.5 for the rest.
- A shift of exactly the tolerance is within it. Shifts are judged before any rounding.
- A material's newest batch is the one in use. To correct a mistyped batch, record another, and then mark the mistyped one. Marking the batch in use is refused, with a message to record the right figures first.
- Everyone sees a mark on the material's page, beside the figures. The keeper is asked before it's made or undone. Failures, withdrawals and saved loads count whatever is marked.
- A glaze whose last verdict is a pass of a tile with a marked batch needs a retest. Its card names each such material and batch, and gives that reason before any other. No weights are suggested, and its makeup isn't compared with that tile's.
- A bucket with a marked batch can be recorded. Its form and its card name the material and batch, whatever its standing.
- A waiting tile with a marked batch can be judged. The keeper and its potter are warned that a pass won't approve the glaze.
- A material is never deleted. A retired one stays in the recipes that have it, and can't be added to others.
- A recipe has 1 to 20 different materials, each from 0.1 g to 100,000 g.
- "Grams to mix" rounds to 0.1 g, so an ingredient of a very small mix can show as 0 g.
- From 360 px up, in both languages, every weight shows whole beside its material, and so does each result of the makeup's comparison, with no sideways scrolling. Where that table is narrow, it leaves out its gauges and shifts.
- A glaze has at most one tile waiting. Its potter may take that back. A withdrawal ends it with no verdict, and the withdrawal form says so.
- A tile that an earlier release left waiting through a withdrawal can't be judged if it was handed in on an earlier day, and its potter has to take it back. One from that same day can be judged, and a pass that was already given to one stands.
- Each potter's tiles are numbered from 1, through all their glazes. A tile that's taken back or ended by a withdrawal, or whose glaze is deleted, uses up its number.
- A firing's date is from the day that its tile was handed in to today, by Vietnam's clock.
- With a material added, removed or swapped, a glaze needs a retest. Its card names those materials, and no weights are suggested. A card that says the makeup has moved points its potter to suggested weights.
- A glaze that would be approved needs a retest while its makeup, before rounding, is exactly that of one of its failed or withdrawn tiles, unless a tile of that makeup, with no marked batch, has passed since. Its card names the latest such tile, and such weights are never suggested.
- A lapsed approval comes back as soon as a batch, the recipe, the tolerance or an undone mark meets rule 1 again. A retired material that's been taken out can't be put back, so that takes a new tile.
- After a failed tile or a withdrawn approval, a glaze is refused until a new tile passes.
- Names that differ only in capitals, the kind or number of spaces between or around words, invisible characters, Ð for Đ, or which vowel takes the tone mark (hỏa, hoả) are the same name. The blank Braille character, U+2800, counts as a space. Another tone makes them different, and so does leaving a space out ("Menlam", "Men lam"). Two that are already in the book stay until one is renamed, and neither can return to the name if the other was judged under it.
- A judged glaze may return to a name of its own. Any other glaze is told that the name has been used, and not by whom. A glaze that was never judged frees its name.
- A glaze's or a material's name can't be wholly invisible or blank. One that's already in the book stays, and doesn't stop other edits.
- Suggested weights keep the total, move no weight by more than half, and leave alone any ingredient under 5% of the total. They aren't saved until the potter saves them.
- A disabled potter's glazes keep their names and standings. A keeper can withdraw an approval, but can't delete a glaze.
- Disabling or demoting a keeper withdraws every unaccepted invitation that they were the last to send. Restoring the keeper doesn't restore those. Invitations from before the book kept their senders stay.
- A bucket's day, and a load's, is the one on which it's recorded, by Vietnam's clock.
- A bucket's form keeps the weights and batches that it opened with: the newest batches, unless the potter picks others. Saving is refused if the ingredients or weights have changed since. A new name, new notes or another order isn't such a change.
- A bucket of any standing can be recorded, and so can one with a retired material. One that's recorded by mistake can only be marked empty.
- A glaze's page lists all its buckets, newest first. The register lists those that aren't empty, lowest first. A search for the whole number of one of those finds its glaze, as well as any glaze with that in its name.
- The tables of glazes on a material's page and under Firings have a search box if they have more than ten rows, or a search is on. A row is found if it shows every word, in the page's language, ignoring capitals and tone marks.
- A material's page has its batches newest first, each with the buckets that recorded it, lowest first, under their glazes' present names. That includes empty buckets, and holds even if another batch has the same figures, the material is retired or the recipe no longer has it. Tiles aren't listed.
- A line above a batch's buckets gives how many there are, how many aren't empty, and their loads, each once and lowest first. A long list is in pages, and the line covers them all. A batch with nothing to list says so.
- The advice on a glaze's card speaks of a mix made today.
- A tolerance's forecast lists the buckets whose standing would change, apart from empty ones. A tighter tolerance may turn a Refused bucket Approved.
- A load may have empty buckets, and a repeated number counts once. If any number is unknown or not Approved, the whole load is refused, and the message names every such number. The form also won't save a load with anything in it that isn't a whole number.
- Loads are numbered from 1, and listed newest first. Each keeps its keeper's name and its glazes' names as they were, with its buckets lowest first.
