// Scenes get their users from `joined` and `signed_in`, and from people.tests.
//
// `Server.FILE.NAME(…)` makes the call that the page would. A client's `send` sends it and returns
// the result, or fails as it would on the page. `post_call` returns the whole reply.
import test_tabs { BrowserTab, css, open_tab }
import server/scenarios { TestClient, anonymous, as_user, checkpoint }
import ./main { play }
import ./people { invited }
import ./support/mail { mails }

// A commissioner who has accepted the admin's invitation, and reports from February 2027.
pub fn joined(name: Str) -> TestClient { invited(name).0 }

// The settings in `play` add an admin, who is `signed_in("admin")`.
pub fn signed_in(name: Str) -> TestClient {
  signing_in = Server.account.sign_in("{name}@example.com", "a-password")
  as_user(name).with_login(anonymous().post_call(signing_in))
}

pub fn sign_in_by_form(tab: BrowserTab, name: Str, password: Str) {
  tab.type("Email", "{name}@example.com")
  tab.type("Password", password)
  tab.click("Sign in")
}

test "signing in takes the right password, which its owner can change" with scenarios, test_tabs {
  play(() => {
    (_, tab) = (joined("ann"), open_tab("/"))
    sign_in_by_form(tab, "ann", "a-wrong-one")
    expect tab.is_visible("Those details don't match an account.")
    sign_in_by_form(tab, "ann", "a-password")
    tab.visit("/account")
    tab.type("Current password", "a-password")
    tab.type("New password", "another-password")
    tab.click("Change password")
    expect tab.is_visible("Your password has been changed.")
  })
}

test "a visitor is told to ask for an invitation, and a call to join is refused"
    with scenarios, test_tabs {
  play(() => {
    (tab, since) = (open_tab("/"), checkpoint())
    expect tab.texts(css("main :is(a, button)")) == ["Sign in", "Forgot your password?"]
    expect tab.is_visible("New here? Ask the ward office to invite you.")

    code = each(none, some(Text("")), some(Text("a-code")))
    eve = each(anonymous(), anonymous().with_header("cookie", "s=an-ended-session"))
    reply = eve.post_call(Server.account.join("Eve", "eve@example.com", "a-password", code))
    expect reply.status() == 403 and reply.contains("You need an invitation to join.")
    expect mails(since) == []
    expect anonymous().send(Server.account.sign_in("eve@example.com", "a-password")) fails _
  })
}
