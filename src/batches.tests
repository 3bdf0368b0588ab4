import server/scenarios { TestClient, anonymous }
import ./account { joined }
import ./main { play }
import ./village { Village, shed }

with scenarios

// The numbers of each batch's buckets, from batch 1 on.
fn numbers(reader: TestClient, material_id: Str) -> List<List<Int>> {
  reader.send(Server.batches.trails(material_id)).map(it => it.buckets.map(bucket => bucket.number))
}

test "a bucket goes by the batch that it recorded, and a tile isn't listed" {
  play(() => {
    (here, jade) = shed()
    here.deliver_ash(40)
    _ = here.hand_in(jade)
    expect numbers(here.keeper, here.ash) == [[1, 3], [2], []]
    _ = here.record_bucket(jade)
    listed = here.keeper.send(Server.batches.trails(here.ash))
    expect numbers(here.keeper, here.ash) == [[1, 3], [2], [4]]
    expect listed[2].buckets[0].standing is :approved
    here.retire_ash()
    expect here.keeper.send(Server.batches.trails(here.ash)) == listed
  })
}

test "a batch's loads are each given once, lowest first, and leave out another batch's" {
  play(() => {
    (here, jade) = shed()
    here.fire(jade)
    for bucket_numbers in [[3, 3], [2, 2], [1, 3], [1, 2]] { _ = here.load(bucket_numbers) }
    trails = here.lan.send(Server.batches.trails(here.ash))
    expect trails.map(it => it.loads) == [[1, 3, 4], [2, 4]]
    expect trails[0].buckets.map(it => it.loads) == [[3, 4], [1, 3]]
  })
}

test "a potter's lists and totals leave out a neighbor's buckets, and a keeper's have them all" {
  play(() => {
    ((here, jade), minh) = (shed(), joined("minh"))
    _ = here.load([1])
    expect minh.send(Server.batches.trails(here.ash))
      == [1, 2].map(batch_number => Trail { batch_number, buckets: [], not_empty: 0, loads: [] })

    next_door = Village { ..here, lan: minh }
    _ = here.load([next_door.record_bucket(next_door.approved_glaze("Milk")), 3])
    _ = here.record_bucket(jade)
    expect numbers(here.lan, here.clay) == [[1, 2, 3, 5]] and numbers(minh, here.clay) == [[4]]
    expect numbers(here.keeper, here.clay) == [[1, 2, 3, 4, 5]]
    expect minh.send(Server.batches.trails(here.clay)).map(it => (it.not_empty, it.loads))
      == [(1, [2])]

    expect numbers(anonymous(), here.ash) fails e and e.kind is :signed_out
    expect numbers(minh, jade) fails e and e.kind is :not_found
  })
}
