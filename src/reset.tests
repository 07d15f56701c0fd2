import test_tabs { open_tab }
import server/scenarios { anonymous, checkpoint, last_as_reply }
import ./account
import ./helpers { invited, joined, mailed_code, sign_in_by_form }
import ./main { play }

test "a mailed link replaces a forgotten password, and works once" with scenarios, test_tabs {
  play(() => {
    (old_session, tab, since) = (joined("ann"), open_tab("/"), checkpoint())
    tab.click("Forgot your password?")
    tab.type("Email", "ann@example.com")
    tab.click("Send a link")
    code = mailed_code("ann", since)

    tab.visit("/reset#{code}")
    tab.type("Password", "another-password")
    tab.click("Set password")
    tab.click("Sign in with it")
    sign_in_by_form(tab, "ann", "another-password")
    expect tab.is_visible("Sign out")
    expect old_session.send(Server.account.me()) fails e and e.kind is :signed_out
    expect anonymous().send(Server.reset.set_password(code, "a-third-password")) fails _
  })
}

test "a hosted club's invitations and reset links lead to its SITE_URL" with scenarios {
  play(() => {
    since = checkpoint()
    _ = invited("Bo")
    anonymous().send(Server.reset.send_link("admin@example.com"))
    for name in ["bo", "admin"] {
      code = mailed_code(name, since)
      mail = last_as_reply(since.outgoing_calls("MAIL {name}@example.com"))
      expect mail.body.lines()[0] == "https://raku.example.com/reset#{code}"
    }
  })
}
