// Scenes get their users from `joined` and `signed_in`, and from people.tests.
import test_tabs { BrowserTab, css, open_tab }
import server/scenarios {
  Checkpoint, TestClient, anonymous, as_user, becomes_true, checkpoint, last_as_reply, wait,
}
import ./main { play }
import ./people { invited }
import ./tabs { rows_of }
import ./village { Village }

// `Server.FILE.NAME(…)` makes the call that the page would. A client's `send` sends it and returns
// the result, or fails as it would on the page. `post_call` returns the whole reply.
pub fn joined(name: Str) -> TestClient { invited(name).0 }

// Returns the code that ends the link in the newest mail to them.
pub fn mailed_code(name: Str, since: Checkpoint) -> Text {
  to_them: Text = "MAIL {name.lower_ascii()}@example.com"
  expect becomes_true(20s, () => not since.outgoing_calls(to_them).is_empty())
  line = copy last_as_reply(since.outgoing_calls(to_them)).body.lines()[0]
  Text(line.cut('#').1 else panic("the mail starts with its link"))
}

// The settings in `play` add a keeper, who is `signed_in("keeper")`.
pub fn signed_in(name: Str) -> TestClient {
  signing_in = Server.account.sign_in("{name}@example.com", "a-password")
  as_user(name).with_login(anonymous().post_call(signing_in))
}

pub fn sign_in_by_form(tab: BrowserTab, name: Str, password: Str) {
  tab.type("Email", "{name}@example.com")
  tab.type("Password", password)
  tab.click("Sign in")
}

test "signing in takes the right password, which its owner can change" with scenarios, test_tabs {
  play(() => {
    (_, tab) = (joined("ann"), open_tab("/"))
    sign_in_by_form(tab, "ann", "a-wrong-one")
    expect tab.is_visible("Those details don't match an account.")
    sign_in_by_form(tab, "ann", "a-password")
    tab.visit("/account")
    tab.type("Current password", "a-password")
    tab.type("New password", "another-password")
    tab.click("Change password")
    expect tab.is_visible("Your password has been changed.")
  })
}

test "a visitor is told to ask for an invitation, and can't join without one"
    with scenarios, test_tabs {
  play(() => {
    (tab, since) = (open_tab("/"), checkpoint())
    expect tab.is_visible("New here? Ask the kiln keeper for an invitation.")
    expect tab.texts(css("button, a")) == ["Sign in", "Forgot your password?", "Tiếng Việt"]

    for code in [none, some(""), some("k7qm-2x9d-ht4b")] {
      joining = Server.account.join("Ann", "ann@example.com", "a-password", code)
      expect anonymous().send(joining) fails e
        and e.kind is :forbidden
        and e.message == "You need an invitation to join."
    }

    by_hand = `{"name":"Ann","email":"ann@example.com","password":"a-password"}`
    expect anonymous().post("/_calls/account/join", by_hand).status() == 403
    expect anonymous().send(Server.account.sign_in("ann@example.com", "a-password")) fails _
    wait(15m)
    expect since.outgoing_calls("MAIL").is_empty()
  })
}

test "the first keeper gives their own name" with scenarios, test_tabs {
  play(() => {
    keeper = signed_in("keeper")
    tab = keeper.open_tab("/account")
    tab.type("Your name", "Bác Tâm")
    tab.click("Change name")
    expect keeper.send(Server.account.me()).name == "Bác Tâm"
  })
}

test "a keeper's new name is on their glaze and later loads, and not on earlier records"
    with scenarios, test_tabs {
  play(() => {
    village = Village.three_components()
    here = village.with_potter(village.keeper)
    jade = here.approved_glaze("Jade")
    _ = here.load([here.record_bucket(jade)])
    _ = here.keeper.send(Server.account.rename(Edit.of("Kiln keeper", "Tâm")))
    _ = here.load([1])

    tab = here.keeper.open_tab("/glazes/{jade}")
    expect tab.texts(css(".verdicts small")) == ["Mar 1, 2027 · Kiln keeper"]
    tab.click("Loads")
    expect rows_of(tab, "Kiln loads")
      == ["Load 2 | Mar 1, 2027 | Tâm | 1 · Jade", "Load 1 | Mar 1, 2027 | Kiln keeper | 1 · Jade"]
    tab.click("Firings")
    expect rows_of(tab, "Every glaze") == ["Jade | Tâm | Approved"]
  })
}
