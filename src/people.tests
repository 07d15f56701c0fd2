import test_tabs { css }
import server/scenarios { anonymous, becomes_true, checkpoint }
import ./account
import ./helpers { id_of, invited, joined, mailed_code, new_member, signed_in }
import ./main { play }
import ./people
import ./reset
import ./firings

test "an admin invites someone as a kiln leader, demotes them, and disables them"
    with scenarios, test_tabs {
  play(() => {
    (office, since) = (signed_in("admin").open_tab("/account"), checkpoint())
    office.click("Your menu")
    office.click("People")
    office.type("Their name", "ann")
    office.type("Their email", "ann@example.com")
    office.type("Their role", "kiln leader")
    office.click("Invite")
    anonymous().send(Server.reset.set_password(mailed_code("ann", since), "a-password"))

    ann = signed_in("ann")
    expect ann.send(Server.people.list()).size == 2
    office.click("Change ann@example.com")
    office.click("Make member")
    expect ann.send(Server.people.list()) fails e and e.kind is :forbidden
    office.click("Change ann@example.com")
    office.click("Disable")
    expect ann.send(Server.people.list()) fails e and e.kind is :signed_out
  })
}

test "a withdrawn invitation ends its link, and its address can be invited again"
    with scenarios, test_tabs {
  play(() => {
    (kim, _) = invited("Kim", :leader)
    since = checkpoint()
    kim.send(Server.people.invite("Ivy", "ivy@example.com", :member))
    (old_code, tab) = (mailed_code("Ivy", since), kim.open_tab("/people"))
    tab.click("Change ivy@example.com")
    tab.click("Withdraw the invitation")
    expect tab.texts(css(".people small")) == ["admin@example.com", "kim@example.com"]
    expect anonymous().send(Server.reset.set_password(old_code, "a-password")) fails e
      and e.message == "This link has been used or has expired."

    again = checkpoint()
    kim.send(Server.people.invite("Ivy", "ivy@example.com", :member))
    anonymous().send(Server.reset.set_password(mailed_code("Ivy", again), "a-password"))
    me = signed_in("Ivy").send(Server.account.me())
    expect me.name == "Ivy" and me.is_member and not me.is_leader
  })
}

test "a kiln leader can't give a role, or change their equals or an admin" with scenarios {
  play(() => {
    ((ann, _), _) = (invited("ann", :leader), invited("bo", :leader))
    inviting = Server.people.invite("cy", "cy@example.com", :leader)
    expect ann.send(inviting) fails e and e.kind is :forbidden
    for person in ann.send(Server.people.list()) {
      expect ann.send(Server.people.set_disabled(person.id, true)) fails e and e.kind is :forbidden
    }
  })
}

test "an admin can disable another, even the first, but not themselves" with scenarios {
  play(() => {
    ((ann, ann_id), first) = (invited("ann", :admin), signed_in("admin"))
    ann.send(Server.people.set_disabled(id_of(ann, "admin"), true))
    expect first.send(Server.people.list()) fails e and e.kind is :signed_out
    expect ann.send(Server.people.set_disabled(ann_id, true)) fails e and e.kind is :forbidden
  })
}

test "a newcomer sees nothing until a kiln leader lets them in" with scenarios, test_tabs {
  play(() => {
    (nia, (kim, _)) = (joined("nia"), invited("kim", :leader))
    expect nia.send(Server.firings.list()) fails e
      and e.message == "A kiln leader hasn't let you in yet."
    for caller in [copy nia, new_member("ann")] {
      expect caller.send(Server.people.let_in(id_of(kim, "nia"))) fails e and e.kind is :forbidden
    }

    tab = nia.open_tab("/")
    expect tab.has_text(css("body"), "Thanks for joining, nia.")
    kim.open_tab("/people").click("Let in nia@example.com")
    expect becomes_true(1m, () => tab.is_visible("Firings"))
    expect nia.send(Server.firings.list()).is_empty()
  })
}

test "a late click on Let in doesn't demote someone who has since become a leader" with scenarios {
  play(() => {
    (kim, kim_id) = invited("kim", :leader)
    signed_in("admin").send(Server.people.let_in(kim_id))
    expect kim.send(Server.account.me()).is_leader
  })
}
