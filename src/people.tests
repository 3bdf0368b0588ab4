import calls { Seen }
import tasks
import test_tabs { open_tab }
import server/scenarios { TestClient, anonymous, checkpoint, kill, start, wait }
import ../share/standing { Standing }
import ./account { mailed_code, signed_in }
import ./main { play }
import ./people
import ./recipes
import ./register
import ./reset
import ./roles { Role }
import ./village { Village }

// Returns someone whom the keeper has invited, and their account's id.
pub fn invited(name: Str, role: Role = :potter) -> (TestClient, Text) {
  keeper = signed_in("keeper")
  accept(send_invitation(keeper, name, role))
  (signed_in(name), id_of(keeper, name))
}

// Returns the code in their link.
fn send_invitation(keeper: TestClient, name: Str, role: Role = :potter) -> Text {
  since = checkpoint()
  keeper.send(Server.people.invite(name, "{name}@example.com", role))
  mailed_code(name, since)
}

fn accept(code: Str) {
  anonymous().send(Server.reset.set_password(code, "a-password"))
}

fn id_of(keeper: TestClient, name: Str) -> Text {
  everyone = keeper.send(Server.people.list())
  copy (everyone.first_where(it => it.email == "{name}@example.com") else panic("not listed")).id
}

test "a keeper invites someone, and promotes, demotes and disables them" with scenarios, test_tabs {
  play(() => {
    (office, since) = (signed_in("keeper").open_tab("/account"), checkpoint())
    office.click("People")
    office.type("Their name", "ann")
    office.type("Their email", "ann@example.com")
    office.click("Invite")
    anonymous().send(Server.reset.set_password(mailed_code("ann", since), "a-password"))

    office.click("Manage ann@example.com")
    office.click("Make a keeper")
    expect office.is_visible("Make ann a keeper?")
    office.click("Make a keeper")
    ann = signed_in("ann")
    expect ann.send(Server.people.list()).size == 2
    office.click("Manage ann@example.com")
    office.click("Make a potter")
    expect ann.send(Server.people.list()) fails e and e.kind is :forbidden
    office.click("Manage ann@example.com")
    office.click("Disable")
    expect ann.send(Server.people.list()) fails e and e.kind is :signed_out
  })
}

test "a potter can't invite, promote or disable anyone" with scenarios {
  play(() => {
    ((ann, ann_id), (_, bo_id)) = (invited("ann"), invited("bo"))
    inviting = Server.people.invite("cy", "cy@example.com", :potter)
    expect ann.send(inviting) fails e and e.kind is :forbidden
    for id in [ann_id, bo_id, id_of(signed_in("keeper"), "keeper")] {
      expect ann.send(Server.people.set_role(id, :keeper)) fails e and e.kind is :forbidden
      expect ann.send(Server.people.set_disabled(id, true)) fails e and e.kind is :forbidden
    }
  })
}

test "a keeper can disable another, even the first, but not themselves" with scenarios {
  play(() => {
    ((ann, ann_id), first) = (invited("ann", :keeper), signed_in("keeper"))
    ann.send(Server.people.set_disabled(id_of(ann, "keeper"), true))
    expect first.send(Server.people.list()) fails e and e.kind is :signed_out
    expect ann.send(Server.people.set_disabled(ann_id, true)) fails e and e.kind is :forbidden
  })
}

test "a withdrawn invitation's link no longer works" with scenarios {
  play(() => {
    (keeper, since) = (signed_in("keeper"), checkpoint())
    keeper.send(Server.people.invite("ann", "ann@example.com", :keeper))
    code = mailed_code("ann", since)
    keeper.send(Server.people.withdraw(id_of(keeper, "ann")))
    expect anonymous().send(Server.reset.set_password(code, "a-password")) fails _
    expect keeper.send(Server.people.list()).map(it => it.email) == ["keeper@example.com"]
  })
}

// A sheet needs its potter's name, so the keeper's lists would fail without it.
test "a potter who has joined can't be withdrawn or invited again" with scenarios {
  play(() => {
    here = Village.six_components()
    id = here.add_glaze("Celadon")
    expect here.keeper.send(Server.people.invite("Mai", "lan@example.com", :keeper)) fails e
      and e.code == "taken"
    expect here.keeper.send(Server.people.withdraw(id_of(here.keeper, "lan"))) fails e
      and e.kind is :invalid
    expect here.sheet(id).potter == "lan"
  })
}

// Each glaze's name and standing, with its buckets' standings.
fn register_of(reader: TestClient) -> List<(Text, Standing, List<Standing>)> {
  reader.send(Server.register.list())
    .map(it => (it.name, it.standing, it.buckets.map(bucket => bucket.standing)))
}

test "a disabled potter's glaze keeps its name, its standing and its bucket" with scenarios {
  play(() => {
    here = Village.three_components()
    next_door = here.neighbor("minh")
    (jade, lan_id) = (here.approved_glaze("Jade"), id_of(here.keeper, "lan"))
    _ = here.record_bucket(jade)
    here.keeper.send(Server.people.set_disabled(lan_id, true))
    expect register_of(next_door.potter) == [("Jade", :approved, [:approved])]
    expect next_door.add_glaze("Jade") fails e
      and e.message == "The register already has a glaze with that name."

    expect here.load([1]) == 1
    deleting = Server.recipes.delete(jade, Seen.of(here.sheet(jade).written))
    expect here.keeper.send(deleting) fails e and e.kind is :forbidden
    here.withdraw(jade)
    expect register_of(next_door.potter) == [("Jade", :refused, [:refused])]

    here.keeper.send(Server.people.set_disabled(lan_id, false))
    expect here.with_potter(signed_in("lan")).hand_in(jade).number == 2
  })
}

// ## When a keeper is removed

type Removal = disable | demote

fn set_removed(keeper: TestClient, id: Str, removal: Removal, is_removed: Bool) {
  match removal {
    :disable => keeper.send(Server.people.set_disabled(id, is_removed))
    :demote => keeper.send(Server.people.set_role(id, if is_removed { :potter } else { :keeper }))
  }
}

fn listed_names(keeper: TestClient) -> List<Text> {
  keeper.send(Server.people.list()).map(it => it.name).sorted()
}

test "a removed keeper's unaccepted invitations are withdrawn for good" with scenarios {
  play(() => {
    ((hoa, hoa_id), first) = (invited("hoa", :keeper), signed_in("keeper"))
    a_code = send_invitation(hoa, "a", :keeper)
    accept(send_invitation(hoa, "b"))
    _ = send_invitation(hoa, "c")
    c_code = send_invitation(first, "c")
    kill()
    start([])

    removal = each(Removal.disable, Removal.demote)
    for is_removed in [true, false] {
      set_removed(first, hoa_id, removal, is_removed)
      expect listed_names(first) == ["Kiln keeper", "b", "c", "hoa"]
      expect accept(a_code) fails _
      since = checkpoint()
      anonymous().send(Server.reset.send_link("a@example.com"))
      wait(15m)
      expect since.outgoing_calls("MAIL").is_empty()
      if is_removed { accept(c_code) }
    }

    accept(send_invitation(first, "a"))
    for name in ["a", "b", "c"] {
      expect not signed_in(name).send(Server.account.me()).is_keeper
    }
  })
}

test "an invitation that's sent as its keeper is removed doesn't outlast them" with scenarios {
  play(() => {
    ((hoa, hoa_id), first) = (invited("hoa", :keeper), signed_in("keeper"))
    removal = each(Removal.disable, Removal.demote)
    simulate(only: [], () => {
      _ = tasks.map_index(2, i => {
        if i == 0 {
          _ = hoa.post_call(Server.people.invite("a", "a@example.com", :keeper))
        } else {
          set_removed(first, hoa_id, removal, true)
        }
      })

      expect listed_names(first) == ["Kiln keeper", "hoa"]
    })
  })
}

test "a keeper is removed even if their invitation is being accepted" with scenarios {
  play(() => {
    ((hoa, hoa_id), first) = (invited("hoa", :keeper), signed_in("keeper"))
    accepting = Server.reset.set_password(send_invitation(hoa, "a"), "a-password")
    disabling = Server.people.set_disabled(hoa_id, true)
    simulate(only: [], () => {
      won = tasks.map_index(2, i => {
        reply = if i == 0 { anonymous().post_call(accepting) } else { first.post_call(disabling) }
        reply.status() == 200
      })

      expect won == [listed_names(first).has("a"), true]
    })
  })
}

type Sender = hoa | tam
type Guest = ann | bo | cy

// The first keeper takes each step that has no sender. `suspend` disables a guest.
type Step =
  | invite(Sender, Guest, Role)
  | accept(Guest)
  | cancel(Guest)
  | suspend(Guest)
  | set_removed(Sender, Removal, Bool)

type Steps = List<Step> where 6 <= it.size <= 14

data Listed { sender: Sender, code: Text, has_joined: Bool = false, is_suspended: Bool = false }
data Model { guests: Map<Guest, Listed> = Map(), removals: Set<(Sender, Removal)> = Set() }

fn Model.play(edit self, first: TestClient, step: Step) {
  match step {
    :invite(sender, guest, role) => {
      if Removal.all.any(removal => @removals.has((sender, removal))) { return }
      if @guests.get(guest) is some(it) and (it.has_joined or it.is_suspended) { return }
      code = send_invitation(signed_in(sender.name), guest.name, role)
      @guests[guest] = Listed { sender, code }
    }
    :accept(guest) if edit @guests.get(guest) is some(it) and not it.has_joined => {
      if it.is_suspended { return }
      accept(it.code)
      it.has_joined = true
    }
    :cancel(guest) if @guests.get(guest)?.has_joined == false => {
      first.send(Server.people.withdraw(id_of(first, guest.name)))
      _ = @guests.swap_remove(guest)
    }
    :suspend(guest) if edit @guests.get(guest) is some(it) => {
      first.send(Server.people.set_disabled(id_of(first, guest.name), true))
      it.is_suspended = true
    }
    :set_removed(sender, removal, is_removed) => {
      set_removed(first, id_of(first, sender.name), removal, is_removed)
      if is_removed {
        _ = @removals.add((sender, removal))
        @guests.retain((_, it) => it.has_joined or it.sender != sender)
      } else {
        _ = @removals.swap_remove((sender, removal))
      }
    }
    else => {}
  }
}

test "an invitation lasts just until its last sender is removed, unless it's accepted" (
  steps: Steps,
) with scenarios {
  set_time_limit(5m)
  play(() => {
    first = signed_in("keeper")
    for sender in Sender.all { _ = invited(sender.name, :keeper) }
    opening: [Step] = [:invite(:hoa, :ann, :keeper), :invite(:tam, :bo, :potter)]
    closing = Sender.all.map(sender => Step.set_removed(sender, :disable, true))
    var model = Model {}
    for step in opening + steps + closing {
      model.play(first, step)
      guests = listed_names(first).filter_map(name => Guest.from_name(name))
      expect guests == Guest.all.filter(guest => model.guests.has(guest))
    }
  })
}
