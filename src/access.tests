import calls { Edit, Seen }
import server/access_test { Customer }
import server/scenarios { Reply, TestClient, anonymous }
import server/two_worlds
import ../share/standing { Verdict }
import ./account { joined, signed_in }
import ./firings { Judgment }
import ./loads
import ./main { play }
import ./people { invited }
import ./recipes { Written }
import ./village { Village, add_material, ash_analysis, clay_analysis, pass, shed }
import ./buckets { Line }

// This fails if a potter can see or change what's another's, or use what's only for keepers. It
// finds each export by itself.
test "each route keeps users apart" with scenarios {
  set_time_limit(5m)
  access_test.run(play, set_up_users, [
    :shared("/_calls/account/join"),
    :shared("/_calls/reset/*"),
    :shared("/_calls/materials/list"),
    :shared("/_calls/materials/one"),
    :shared("/_calls/materials/mistyped"),
    :shared("/_calls/tolerance/current"),
    :shared("/_calls/register/list"),
    :shared("/_calls/loads/list"),
    :shared_input("/_calls/glazes/summaries", "material_id"),
    :shared_input("/_calls/batches/trails", "material_id"),
    :shared_input("/_calls/recipes/*", "material_id"),
    :shared_input("/_calls/buckets/record", "material_id"),
  ])
}

// The test above lets a `:shared` route send anything. This one plays a scene twice, changing only
// a secret, and fails if any route then sends an outsider something different.
test "only a keeper can tell what a potter's email address is" with scenarios {
  set_time_limit(5m)
  two_worlds.run(play, worlds => {
    (keeper, (bo, _)) = (signed_in("keeper"), invited("bo"))
    for outsider in [bo, anonymous()] { _ = outsider.post_call(Server.loads.record([1])) }
    _ = worlds.secretly_either(
      owner: keeper,
      outsiders: [bo, anonymous()],
      () => keeper.post_call(Server.people.invite("Ann", "ann@example.com", :potter)),
      () => keeper.post_call(Server.people.invite("Ann", "amy@example.com", :potter)),
    )
  })
}

// Either way, the glaze ends up needing a retest.
test "a neighbor can't tell what's in a recipe" with scenarios {
  set_time_limit(5m)
  two_worlds.run(play, worlds => {
    (here, minh) = (Village.six_components(), joined("minh"))
    (id, saved) = (here.approved_glaze("Celadon"), here.recipe("Celadon"))
    only_ash = Written { ..saved, ingredients: [saved.ingredients[0]], notes: "Wash it twice." }
    _ = worlds.secretly_either(
      owner: here.potter,
      outsiders: [minh, anonymous()],
      () => here.potter.post_call(Server.recipes.update(id, Edit.of(saved, only_ash))),
      () => here.potter.post_call(
        Server.recipes.update(id, Edit.of(saved, here.recipe("Celadon", ash: 7)))
      ),
    )
  })
}

test "a neighbor can't tell what the keeper said of a tile" with scenarios {
  set_time_limit(5m)
  two_worlds.run(play, worlds => {
    (here, minh) = (Village.six_components(), joined("minh"))
    id = here.add_glaze("Celadon")
    (tile, remark) = (Seen.of(here.hand_in(id)), Judgment { ..pass, note: "Plenty of ash." })
    _ = worlds.secretly_either(
      owner: here.keeper,
      outsiders: [minh, anonymous()],
      () => here.keeper.post_call(Server.firings.judge(id, tile, remark)),
      () => here.keeper.post_call(Server.firings.judge(id, tile, pass)),
    )

    guess = Seen.of(Verdict { ..here.sheet(id).verdicts[0], note: remark.note })
    for outsider in [minh, anonymous()] {
      _ = outsider.post_call(Server.firings.withdraw(id, guess, "It ran."))
      _ = outsider.post_call(Server.loads.record([1]))
    }
  })
}

test "a neighbor can't tell that a tile is waiting" with scenarios {
  set_time_limit(5m)
  two_worlds.run(play, worlds => {
    (here, minh) = (Village.six_components(), joined("minh"))
    id = here.add_glaze("Celadon")
    mix = Seen.of(here.sheet(id).mix)
    _ = worlds.secretly(
      owner: here.potter,
      outsiders: [minh, anonymous()],
      () => here.potter.post_call(Server.firings.hand_in(id, mix)),
    )
  })
}

// Either way, the bucket needs a retest.
test "a neighbor can't tell what's in a bucket" with scenarios {
  set_time_limit(5m)
  two_worlds.run(play, worlds => {
    ((here, jade), minh) = (shed(), joined("minh"))
    here.deliver_ash(50)
    newest = here.bucket_form(jade)
    earlier = [Line { ..newest[0], batch_number: 2 }, newest[1]]
    _ = worlds.secretly_either(
      owner: here.potter,
      outsiders: [minh, anonymous()],
      () => here.potter.post_call(Server.buckets.record(jade, newest)),
      () => here.potter.post_call(Server.buckets.record(jade, earlier)),
    )
  })
}

// Either way, the bucket needs a retest and the glaze's recipe ends up the same.
test "a neighbor can't tell which materials went into a bucket" with scenarios {
  set_time_limit(5m)
  two_worlds.run(play, worlds => {
    ((here, jade), minh) = (shed(), joined("minh"))
    next_door = here.with_potter(minh)
    _ = next_door.record_bucket(next_door.add_glaze("Milk"))
    _ = worlds.secretly_either(
      owner: here.potter,
      outsiders: [minh, anonymous()],
      () => record_bucket_of(here, jade, here.ash),
      () => record_bucket_of(here, jade, here.clay),
    )

    here.reweigh(jade, 500, 500)
  })
}

fn record_bucket_of(here: Village, id: Str, material_id: Text) -> Reply {
  here.remix(id, [(material_id, 500)])
  here.potter.post_call(Server.buckets.record(id, here.bucket_form(id)))
}

// This is called for each of two potters, on one server.
fn set_up_users(name: Str) -> Customer {
  (potter, signed_out, keeper) = (joined(name), joined("old-{name}"), signed_in("keeper"))
  expect signed_out.post("/_calls/sign_out", "").status() == 204
  (leaver, leaver_id) = invited("left-{name}", :keeper)
  add_glazes(potter, keeper, name)
  Customer {
    people: [potter],
    staff: [copy keeper],
    staff_only: [
      "/_calls/people/*", "/_calls/account/check_keeper", "/_calls/materials/add",
      "/_calls/materials/add_batch", "/_calls/materials/update", "/_calls/materials/set_mistyped",
      "/_calls/tolerance/update",
      "/_calls/forecasts/*", "/_calls/glazes/waiting", "/_calls/firings/judge",
      "/_calls/firings/withdraw", "/_calls/loads/look_up", "/_calls/loads/record",
    ],
    refused: [(signed_out, "/_calls/account/me")],
    leavers: [(leaver, keeper.new_call(Server.people.set_disabled(leaver_id, true)))],
  }
}

// Gives the potter a glaze at each stage.
fn add_glazes(potter: TestClient, keeper: TestClient, name: Str) {
  ash = add_material(keeper, "Ash {name}", ash_analysis)
  clay = add_material(keeper, "Clay {name}", clay_analysis)
  here = Village { keeper, potter, ash, clay, ash_grams: 400, clay_grams: 600 }
  honey = here.add_glaze("Honey {name}")
  potter.send(Server.firings.take_back(honey, Seen.of(here.hand_in(honey))))
  jade = here.approved_glaze("Jade {name}")
  _ = here.hand_in(jade)
  potter.send(Server.buckets.set_empty(here.record_bucket(jade), true))
  _ = here.load([here.record_bucket(jade)])
}
