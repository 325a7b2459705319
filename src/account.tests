// Scenes get their users from `joined` and `signed_in`, and from `invited` in people.tests.
import test_tabs { BrowserTab, css, open_tab }
import server/scenarios {
  Checkpoint, TestClient, anonymous, as_user, becomes_true, checkpoint, last_as_reply, wait,
}
import ./main { play }
import ./people { invited }

// `Server.FILE.NAME(…)` makes the call that the page would. A client's `send` sends it and returns
// the result, or fails as it would on the page. `post_call` returns the whole reply.

// A lecturer who has accepted an invitation.
pub fn joined(name: Str) -> TestClient { invited(name).0 }

// Returns the code that ends the link in the newest mail to them.
pub fn mailed_code(name: Str, since: Checkpoint) -> Text {
  to_them: Text = "MAIL {name}@example.com"
  expect becomes_true(20s, () => not since.outgoing_calls(to_them).is_empty())
  line = copy last_as_reply(since.outgoing_calls(to_them)).body.lines()[0]
  Text(line.cut('#').1 else panic("the mail starts with a link"))
}

// The settings in `play` add an admin, who is `signed_in("admin")`.
pub fn signed_in(name: Str) -> TestClient {
  signing_in = Server.account.sign_in("{name}@example.com", "a-password")
  as_user(name).with_login(anonymous().post_call(signing_in))
}

pub fn sign_in_by_form(tab: BrowserTab, name: Str, password: Str) {
  tab.type("Email", "{name}@example.com")
  tab.type("Password", password)
  tab.click("Sign in")
}

// Setting a password in another browser ends all of that account's other sessions.
pub fn end_sessions(name: Str) {
  signed_in(name).send(Server.account.change_password("a-password", "a-password"))
}

test "signing in takes the right password, which its owner can change" with scenarios, test_tabs {
  play(() => {
    (_, tab) = (joined("ann"), open_tab("/"))
    sign_in_by_form(tab, "ann", "a-wrong-one")
    expect tab.is_visible("Those details don't match an account.")
    sign_in_by_form(tab, "ann", "a-password")
    tab.visit("/account")
    tab.type("Current password", "a-password")
    tab.type("New password", "another-password")
    tab.click("Change password")
    expect tab.is_visible("Your password has been changed.")
  })
}

test "a visitor is offered no way to join, and a call to join is refused"
    with scenarios, test_tabs {
  play(() => {
    expect open_tab("/").texts(css("button, a")) == ["Sign in", "Forgot your password?"]

    // This is written out, since `Server.account.join` would follow a change to the call's fields.
    (since, code) = (checkpoint(), each("null", `""`, `"k7qm-2x9d-ht4b"`))
    fields = `"name": "Di", "email": "di@example.com", "password": "a-password"`
    reply = anonymous().post("/_calls/account/join", "\{{fields}, \"code\": {code}}")
    expect reply.status() == 403 and reply.text_at("message") == "You need an invitation to join."
    wait(1m)
    expect since.outgoing_calls("MAIL").is_empty()
    expect anonymous().send(Server.account.sign_in("di@example.com", "a-password")) fails _
  })
}

test "someone changes the name that colleagues see, but not to one of theirs"
    with scenarios, test_tabs {
  play(() => {
    head = signed_in("admin")
    tab = head.open_tab("/account")
    _ = joined("ann")
    tab.type("As colleagues see it", "Ann")
    tab.click("Save name")
    expect tab.is_visible("A colleague already has that name. Add an initial to tell you apart.")
    tab.type("As colleagues see it", "Ruth Marcus")
    tab.click("Save name")
    expect head.send(Server.account.me()).name == "Ruth Marcus"
  })
}
