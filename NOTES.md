# Notes

## Open questions
None.

## Rules that must always hold
1. **A glaze's standing** is for today's recipe and batches. It's Untested until its first verdict, and Refused while its last verdict is a failure or a withdrawal. After a pass it's Approved whenever all of these hold, and otherwise it Needs retest:
    - It has exactly that tile's materials, in any order.
    - Every component is within today's tolerance of that tile.
    - Its makeup isn't exactly that of one of its failed or withdrawn tiles, unless a tile of that makeup has passed since.
2. **A bucket's standing** is its own, and no new batch or edit of a recipe changes it. Take its glaze's tiles that passed or failed since the latest withdrawal, have exactly its materials, and are within today's tolerance of it.
    - The last judged of those decides: Approved if it passed, Refused if it failed.
    - With none, it's Untested or Refused if its glaze is, and otherwise Needs retest.
    - The exact makeup of a failed or withdrawn tile turns Approved into Needs retest, unless that makeup has passed since.
3. **Nothing is Approved by a batch that's marked as mistyped.** This qualifies rules 1 and 2.
    - A pass of a tile that has the batch decides for no bucket, and clears no failed makeup. If it's a glaze's last verdict, the glaze Needs retest.
    - A bucket that has the batch Needs retest where it would be Approved.
    - A mark never makes anything Approved, so failures and withdrawals count whatever is marked.
    - The batch in use is never marked.
4. **Nobody but its potter and a keeper sees** a glaze's ingredients, weights, notes, makeup or test firings. Neighbors see its name and standing, but not whose it is. Of a bucket they see only its number, its glaze's name, its standing, whether it's empty, and its loads.
5. **Only a keeper** invites, promotes or disables people, changes the materials or the tolerance, marks a batch or undoes that, passes or fails a tile, withdraws an approval, or records a load.
6. **Only its potter** changes or deletes a glaze, hands in its tile or takes that back, records a bucket of it, or marks one empty or undoes that. A glaze never becomes someone else's, and its recipe, tile, verdicts and buckets are saved as its potter's.
7. **Nobody rewrites** a past batch, a verdict, a load, or a bucket's glaze, day and contents.
8. **A material** is never deleted, and its components never add up to more than 100%.
9. **A glaze** always has a recipe, of materials that are in the book. Deleting it deletes its recipe, its tile, its verdicts and its buckets, and loads keep their lines.
10. **A name** that one glaze has is never given to another, and the same goes for materials. From a glaze's first verdict on, each name that it bears is its own for good, even after a rename or deletion.
11. **A tile** records the recipe and the batches as they were when it was handed in. It waits until it's judged, unless its potter removes it or the glaze's approval is withdrawn. Each potter's tiles are numbered from 1, through all their glazes, and no number is reused.
12. **A verdict** of passed or failed is for the tile that was handed in, whatever has changed since, and a tile is judged only once. A withdrawal is of the latest pass, even if a tile has failed since, unless a withdrawal has already followed it. After it, only a tile that's handed in later can approve the glaze or its buckets.
13. **A bucket** records the recipe's weights and the batches that its form showed. Buckets are numbered from 1 through the whole village, and no number is reused.
14. **A load** holds only buckets that were Approved when it was saved, and at least one.
15. **A batch's list** never has a bucket that wasn't mixed from it. A listed bucket has the same standing and loads as on its glaze's page.

## Other rules

### People
- A keeper may judge their own glaze. A verdict or a load keeps the name that its keeper had then.
- A disabled potter's glazes and buckets keep their names and standings.
- Disabling or demoting a keeper withdraws every unaccepted invitation that they were the last to send. Restoring the keeper doesn't restore those.

### Materials and the tolerance
- Everyone who is signed in sees the materials, each batch's figures and mark, and the tolerance.
- A component is recorded to 0.01%. A makeup is before firing, as a share of the dry weight, which includes what burns off.
- There's one tolerance for each component, for the whole kiln, in percentage points either way. Until a keeper sets it, it's 2 for silica, 1 for alumina and lime, and 0.5 for the rest.
- A shift of exactly the tolerance is within it. Makeups are compared before any rounding.
- A tolerance's forecast also lists the buckets whose standing would change, apart from empty ones. A tighter tolerance may turn a Refused bucket Approved.
- A retired material stays in the recipes that have it, and can go in their buckets. It can't be added to a recipe, even one that it was taken out of.
- The keeper is asked before a mark is made or undone. Marking the batch in use gets a message to record the right figures first.

### Names
- A name has up to 60 characters. A glaze's or a material's can't be wholly invisible or blank.
- Names that differ only in capitals, the kind or number of spaces between or around words, invisible characters, Ð for Đ, or which vowel takes the tone mark (hỏa, hoả) are the same name. The blank Braille character, U+2800, counts as a space. Another tone makes them different.
- A judged glaze may return to a name of its own. Any other glaze is told that the name has been used, and not by whom. A material, or a glaze that was never judged, frees the name that it gives up. A glaze and a material may share a name.
- A blank or shared name that an earlier release saved stays until it's changed, and doesn't stop other edits. Neither of two such glazes can return to the name if the other was judged under it.

### Recipes and a glaze's page
- A recipe has 1 to 20 different materials, each from 0.1 g to 100,000 g.
- "Grams to mix" rounds to 0.1 g, so an ingredient of a very small mix can show as 0 g.
- From 360 px up, in both languages, every weight shows whole beside its material, and so does each result of the makeup's comparison, with no sideways scrolling. Where that table is narrow, it leaves out its gauges and shifts.
- A glaze's card advises on a mix made today. For a retest, it gives the first of these reasons that applies:
    - The tile that passed has a marked batch. The card names each such material and batch, no weights are suggested, and the makeup isn't compared with that tile's.
    - A material was added, removed or swapped. The card names those materials, and no weights are suggested.
    - The makeup has moved. The card points its potter to suggested weights, which aren't saved until the potter saves them.
    - The makeup is that of a failed or withdrawn tile. The card names the latest such tile.

### Tiles
- A glaze has at most one tile waiting. A withdrawal ends it with no verdict, and the withdrawal form says so.
- The keeper and the potter are warned if a waiting tile's pass wouldn't approve the glaze, and are told if that's for a marked batch. It can still be judged.
- A firing's date is from the day that its tile was handed in to today. That day, and a bucket's or a load's, goes by Vietnam's clock.
- A tile that an earlier release left waiting through a withdrawal can't be judged if it was handed in on an earlier day, and its potter has to take it back. One from that same day can be judged, and a pass that was already given to one stands.

### Buckets and loads
- A bucket or a load is dated the day that it's recorded.
- A bucket's form keeps the weights and batches that it opened with: the newest batches, unless the potter picks others. Saving is refused if the ingredients or weights have changed since. A new name, new notes or another order isn't such a change.
- A bucket of any standing can be recorded, and its form and its card name any marked batch in it. One that's recorded by mistake can only be marked empty.
- A load may have empty buckets, and a repeated number counts once. If any number is unknown or not Approved, the whole load is refused, and the message names every such number. The form also won't save a load with anything in it that isn't a whole number.
- Loads are numbered from 1, and listed newest first. Each keeps its glazes' names as they were, with its buckets lowest first.

### Lists
- A glaze's page lists its buckets newest first. In the register, a search for the whole number of a bucket that isn't empty finds its glaze, as well as any glaze with that in its name.
- The tables of glazes on a material's page and under Firings have a search box if they have more than ten rows, or a search is on. A row is found if it shows every word, in the page's language, ignoring capitals and tone marks.
- A material's page has its batches newest first, each with the buckets that recorded it, under their glazes' present names. That includes empty buckets, and holds even if another batch has the same figures, the material is retired or the recipe no longer has it. Tiles aren't listed.
- A line above a batch's buckets gives how many there are, how many aren't empty, and their loads. A long list is in pages, and the line covers them all. A batch with nothing to list says so.
