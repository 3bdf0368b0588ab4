import test_tabs { BrowserTab, css }
import server/scenarios { TestClient, anonymous, becomes_true }
import ./account { joined }
import ./main { play }
import ./tabs { rows_of }
import ./village { shed }

with scenarios

// The numbers of each batch's buckets, from batch 1 on.
fn numbers(reader: TestClient, material_id: Str) -> List<List<Int>> {
  reader.send(Server.batches.trails(material_id)).map(it => it.buckets.map(bucket => bucket.number))
}

test "a bucket goes by the batch that it recorded, and a tile isn't listed" {
  play(() => {
    (here, jade) = shed()
    here.deliver_ash(40)
    _ = here.hand_in(jade)
    expect numbers(here.keeper, here.ash) == [[1, 3], [2], []]
    _ = here.record_bucket(jade)
    listed = here.keeper.send(Server.batches.trails(here.ash))
    expect numbers(here.keeper, here.ash) == [[1, 3], [2], [4]]
    expect listed[2].buckets[0].standing is :approved
    here.retire_ash()
    expect here.keeper.send(Server.batches.trails(here.ash)) == listed
  })
}

test "a batch's loads are each given once, lowest first, and leave out another batch's" {
  play(() => {
    (here, jade) = shed()
    here.fire(jade)
    for bucket_numbers in [[3, 3], [2, 2], [1, 3], [1, 2]] { _ = here.load(bucket_numbers) }
    trails = here.potter.send(Server.batches.trails(here.ash))
    expect trails.map(it => it.loads) == [[1, 3, 4], [2, 4]]
    expect trails[0].buckets.map(it => it.loads) == [[3, 4], [1, 3]]
  })
}

test "a potter's lists and totals leave out a neighbor's buckets, and a keeper's have them all" {
  play(() => {
    ((here, jade), minh) = (shed(), joined("minh"))
    _ = here.load([1])
    expect minh.send(Server.batches.trails(here.ash))
      == [1, 2].map(batch_number => Trail { batch_number, buckets: [], not_empty: 0, loads: [] })

    next_door = here.with_potter(minh)
    _ = here.load([next_door.record_bucket(next_door.approved_glaze("Milk")), 3])
    _ = here.record_bucket(jade)
    expect numbers(here.potter, here.clay) == [[1, 2, 3, 5]] and numbers(minh, here.clay) == [[4]]
    expect numbers(here.keeper, here.clay) == [[1, 2, 3, 4, 5]]
    expect minh.send(Server.batches.trails(here.clay)).map(it => (it.not_empty, it.loads))
      == [(1, [2])]

    expect numbers(anonymous(), here.ash) fails e and e.kind is :signed_out
    expect numbers(minh, jade) fails e and e.kind is :not_found
  })
}

// ## Through the page

const nothing = "No bucket in the book was mixed from this batch."
const nothing_of_yours = "No bucket of yours in the book was mixed from this batch."

fn open(reader: TestClient, material_id: Str) -> BrowserTab {
  reader.open_tab("/materials/{material_id}")
}

// The line above each batch's buckets, newest batch first.
fn lines(tab: BrowserTab) -> List<Text> { tab.texts(css(".trail hgroup p")) }

fn rows(tab: BrowserTab, batch: Int) -> List<Text> { rows_of(tab, "Buckets from batch {batch}") }

// The row of a bucket that isn't empty and is in no load.
fn unused(number: Int, glaze: Str, standing: Str) -> Text {
  "Bucket {number} | {glaze} | {standing} | Not empty | None"
}

test "a potter and the keeper see each batch's buckets, which lead to their glaze" with test_tabs {
  play(() => {
    ((here, jade), is_keeper) = (shed(), each(false, true))
    (reader, borax) =
      (if is_keeper { copy here.keeper } else { copy here.potter }, here.add_borax())
    tab = open(reader, here.ash)
    expect tab.texts(css(".trail h3")) == ["Batch 2", "Batch 1"]
    expect lines(tab)
      == ["1 bucket, 1 not empty. In no loads.", "2 buckets, 2 not empty. In no loads."]
    expect rows(tab, 2) == [unused(2, "Jade", "Needs retest")]
    expect rows(tab, 1) == [unused(1, "Jade", "Approved"), unused(3, "Jade", "Approved")]
    tab.click(css("table[aria-label='Buckets from batch 2'] a", text: "Jade"))
    expect tab.address() == "/glazes/{jade}"

    tab.visit("/materials/{here.clay}")
    expect rows(tab, 1) == [
      unused(1, "Jade", "Approved"),
      unused(2, "Jade", "Needs retest"),
      unused(3, "Jade", "Approved"),
    ]
    tab.visit("/materials/{borax}")
    expect lines(tab) == [if is_keeper { nothing } else { nothing_of_yours }]
    expect tab.count(css(".trail table")) == 0
  })
}

test "a batch's line counts its empty buckets too, and gives their loads" with test_tabs {
  play(() => {
    (here, _) = shed()
    expect here.load([1, 3]) == 1 and here.load([3]) == 2
    here.potter.send(Server.buckets.set_empty(1, true))
    tab = open(here.keeper, here.ash)
    expect lines(tab)
      == ["1 bucket, 1 not empty. In no loads.", "2 buckets, 1 not empty. In loads 1 and 2."]
    expect rows(tab, 1) == [
      "Bucket 1 | Jade | Approved | Empty | 1",
      "Bucket 3 | Jade | Approved | Not empty | 1 and 2",
    ]
  })
}

test "a bucket stays listed, under the new name, when the recipe drops its material"
    with test_tabs {
  play(() => {
    (here, jade) = shed()
    borax = here.add_borax()
    here.rename(jade, "Pine")
    here.remix(jade, [(borax, 500), (here.clay, 500)])
    _ = here.record_bucket(jade)
    tab = open(here.potter, here.ash)
    expect rows(tab, 1) == [unused(1, "Pine", "Approved"), unused(3, "Pine", "Approved")]
    expect rows(tab, 2) == [unused(2, "Pine", "Needs retest")]
    expect numbers(here.potter, here.clay) == [[1, 2, 3, 4]]
    expect rows(open(here.potter, borax), 1) == [unused(4, "Pine", "Needs retest")]
  })
}

test "a batch with another's figures has its own list, in a retired material too" with test_tabs {
  play(() => {
    (here, jade) = shed()
    here.deliver_ash(40)
    _ = here.hand_in(jade)
    tab = open(here.keeper, here.ash)
    expect lines(tab)[0] == nothing
    _ = here.record_bucket(jade)
    here.retire_ash()
    tab.reload()
    expect rows(tab, 3) == [unused(4, "Jade", "Approved")]
    expect rows(tab, 1) == [unused(1, "Jade", "Approved"), unused(3, "Jade", "Approved")]
  })
}

test "the keeper sees every potter's buckets as they stand today, and a potter only their own"
    with test_tabs {
  play(() => {
    ((here, jade), minh) = (shed(), joined("minh"))
    next_door = here.with_potter(minh)
    _ = next_door.record_bucket(next_door.add_glaze("Milk"), first_batch: 1)
    (tab, milk) = (open(here.keeper, here.ash), unused(4, "Milk", "Untested"))
    expect rows(tab, 1) == [unused(1, "Jade", "Approved"), unused(3, "Jade", "Approved"), milk]
    here.withdraw(jade)
    expect becomes_true(15s, () => rows(tab, 2) == [unused(2, "Jade", "Refused")])
    expect rows(tab, 1) == [unused(1, "Jade", "Refused"), unused(3, "Jade", "Refused"), milk]

    his = open(minh, here.ash)
    expect lines(his) == [nothing_of_yours, "1 bucket, 1 not empty. In no loads."]
    expect rows(his, 1) == [milk] and not his.received_text().contains("Jade")
    expect his.has_text(css("main"), "Only your own buckets are listed and counted")
  })
}

test "a deleted glaze's buckets drop out with their loads, which stay on record" with test_tabs {
  play(() => {
    (here, jade) = shed()
    _ = here.load([1])
    tab = open(here.keeper, here.ash)
    expect lines(tab)[1] == "2 buckets, 2 not empty. In load 1."
    here.delete(jade)
    tab.reload()
    expect lines(tab) == [nothing, nothing] and tab.count(css(".trail table")) == 0
    tab.click("Loads")
    expect rows_of(tab, "Kiln loads") == ["Load 1 | Mar 1, 2027 | Kiln keeper | 1 · Jade"]
  })
}

test "a long list is in pages, lowest first, and its line counts them all" with test_tabs {
  play(() => {
    (here, jade) = shed()
    for _ in 4..=27 { _ = here.record_bucket(jade, first_batch: 1) }
    _ = here.load([27])
    tab = open(here.keeper, here.ash)
    expect lines(tab)[1] == "26 buckets, 26 not empty. In load 1."
    expect rows(tab, 1)
      == List.filled_by(25, i => unused(if i == 0 { 1 } else { i + 2 }, "Jade", "Approved"))
    tab.click("Next page")
    expect rows(tab, 1) == ["Bucket 27 | Jade | Approved | Not empty | 1"]
  })
}
