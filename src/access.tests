import calls { Seen }
import server/access_test { Customer }
import server/scenarios { TestClient, anonymous }
import server/two_worlds
import ./account { joined, signed_in }
import ./main { play }
import ./people { invited }
import ./village { Village, add_material, ash_analysis, clay_analysis }
import ./firings

// This fails if a potter can see or change what's another's, or use what's only for keepers. It
// finds each export by itself.
test "each route keeps users apart" with scenarios {
  set_time_limit(5m)
  access_test.run(play, set_up_users, [
    :shared("/_calls/account/join"),
    :shared("/_calls/reset/*"),
    :shared("/_calls/materials/list"),
    :shared("/_calls/materials/one"),
    :shared("/_calls/tolerance/current"),
    :shared_input("/_calls/recipes/*", "material_id"),
  ])
}

// The test above lets a `:shared` route send anything. This one plays a scene twice, changing only
// a secret, and fails if any route then sends an outsider something different.
test "only a keeper can tell what a potter's email address is" with scenarios {
  set_time_limit(5m)
  two_worlds.run(play, worlds => {
    (keeper, (bo, _)) = (signed_in("keeper"), invited("bo"))
    _ = worlds.secretly_either(
      owner: keeper,
      outsiders: [bo, anonymous()],
      () => keeper.post_call(Server.people.invite("Ann", "ann@example.com", :potter)),
      () => keeper.post_call(Server.people.invite("Ann", "amy@example.com", :potter)),
    )
  })
}

// This is called for each of two potters, on one server.
fn set_up_users(name: Str) -> Customer {
  (potter, signed_out, keeper) = (joined(name), joined("old-{name}"), signed_in("keeper"))
  expect signed_out.post("/_calls/sign_out", "").status() == 204
  (leaver, leaver_id) = invited("left-{name}", :keeper)
  add_glazes(potter, keeper, name)
  Customer {
    people: [potter],
    staff: [copy keeper],
    staff_only: [
      "/_calls/people/*", "/_calls/account/check_keeper", "/_calls/materials/add",
      "/_calls/materials/add_batch", "/_calls/materials/update", "/_calls/tolerance/update",
      "/_calls/firings/judge", "/_calls/firings/withdraw",
    ],
    refused: [(signed_out, "/_calls/account/me")],
    leavers: [(leaver, keeper.new_call(Server.people.set_disabled(leaver_id, true)))],
  }
}

// Gives the potter a glaze at each stage.
fn add_glazes(potter: TestClient, keeper: TestClient, name: Str) {
  ash = add_material(keeper, "Ash {name}", ash_analysis)
  clay = add_material(keeper, "Clay {name}", clay_analysis)
  here = Village { keeper, lan: potter, ash, clay }
  honey = here.add_glaze("Honey {name}")
  potter.send(Server.firings.take_back(honey, Seen.of(here.hand_in(honey))))
  _ = here.hand_in(here.approved_glaze("Jade {name}"))
}
