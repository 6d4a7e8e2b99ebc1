import test_tabs { css, role }
import server/scenarios { TestClient, anonymous, checkpoint }
import ../share/shifts { Shift }
import ./account { email_of, mailed_code, signed_in }
import ./desk { editor, objecting, opening, supporting, wait_until }
import ./main { play }
import ./people
import ./reset

// Returns someone whom the chief has invited, and their account's id.
pub fn invited(name: Str, shift: Shift? = none) -> (TestClient, Text) {
  (chief, since) = (signed_in("chief"), checkpoint())
  chief.send(Server.people.invite(name, email_of(name), shift))
  anonymous().send(Server.reset.set_password(mailed_code(name, since), "a-password"))
  (signed_in(name), id_of(chief, name))
}

fn id_of(chief: TestClient, name: Str) -> Text {
  everyone = chief.send(Server.people.list())
  copy (everyone.first_where(it => it.email == email_of(name)) else panic("not listed")).id
}

test "a chief invites an editor, and later moves, promotes and disables them"
    with scenarios, test_tabs {
  play(() => {
    (office, since) = (signed_in("chief").open_tab("/"), checkpoint())
    office.click("People")
    office.type("Their name", "Eve")
    office.type("Their email", "eve@example.com")
    office.type("Their job", "Evening editor")
    office.click("Invite")
    anonymous().send(Server.reset.set_password(mailed_code("eve", since), "a-password"))

    eve = signed_in("eve")
    expect eve.send(Server.account.me()).shift == :evening
    office.click("Job of Eve")
    office.click(role(:menuitemradio, "Reporter"))
    expect eve.send(Server.account.me()).shift is none

    office.click("Account of Eve")
    office.click("Make a chief")
    office.click("Promote")
    expect eve.send(Server.account.me()).is_chief

    office.click("Account of Eve")
    office.click("Disable")
    expect eve.send(Server.account.me()) fails e and e.kind is :signed_out
  })
}

test "an editor who is enabled again has to sign in, and still has her shift and her objection"
    with scenarios, test_tabs {
  play(() => {
    wait_until(15)
    (dana, eve) = (editor("Dana", :day), editor("Eve", :evening))
    town = dana.send(opening("Harbor town", "Varnek", 22))
    eve.send(objecting(town, 1, "The atlas differs."))
    office = signed_in("chief").open_tab("/people")
    for choice in ["Disable", "Enable"] {
      office.click("Account of Eve")
      office.click(choice)
    }

    expect eve.send(Server.account.me()) fails e and e.kind is :signed_out
    tab = signed_in("Eve").open_tab("/terms/{town}")
    expect tab.has_text(css(".me"), "Evening editor")
    expect tab.texts(css(".votes"))
      == ["Object Eve Evening To ratify 2 more from outside the Day shift"]
    expect tab.texts(css(".remark p")) == ["The atlas differs."]
  })
}

test "an editor can't list, invite, move, promote or disable anyone" with scenarios {
  play(() => {
    ((dana, dana_id), (_, eve_id)) = (invited("Dana", :day), invited("Eve", :evening))
    inviting = Server.people.invite("Omar", "omar@example.com", :overnight)
    expect dana.send(inviting) fails e and e.kind is :forbidden
    expect dana.send(Server.people.list()) fails e and e.kind is :forbidden
    expect dana.send(Server.people.set_shift(dana_id, :evening)) fails e and e.kind is :forbidden
    expect dana.send(Server.people.set_role(dana_id, :chief)) fails e and e.kind is :forbidden
    expect dana.send(Server.people.set_disabled(eve_id, true)) fails e and e.kind is :forbidden
  })
}

test "a chief can disable another, even the first, but not themselves" with scenarios {
  play(() => {
    ((ann, ann_id), first) = (invited("ann"), signed_in("chief"))
    first.send(Server.people.set_role(ann_id, :chief))
    ann.send(Server.people.set_disabled(id_of(ann, "chief"), true))
    expect first.send(Server.people.list()) fails e and e.kind is :signed_out
    expect ann.send(Server.people.set_disabled(ann_id, true)) fails e and e.kind is :forbidden
  })
}

test "moving editors to another shift doesn't let them ratify their own shift's ruling"
    with scenarios {
  play(() => {
    ((dana, dana_id), (dev, dev_id)) = (invited("Dana", :day), invited("Dev", :day))
    (town, chief) = (dana.send(opening("The town", "Varnek", 12)), signed_in("chief"))
    for id in [dana_id, dev_id] { chief.send(Server.people.set_shift(id, :evening)) }
    expect dana.send(supporting(town, 1)) fails e and e.message.contains("your own ruling")
    expect dev.send(supporting(town, 1)) fails e and e.message.contains("your shift")
    expect chief.send(supporting(town, 1)) fails e and e.message.contains("Only editors")
  })
}

test "a chief is warned when too few editors are left to ratify a shift's rulings"
    with scenarios, test_tabs {
  play(() => {
    _ = (editor("Dana", :day), editor("Dev", :day), editor("Eve", :evening))
    _ = editor("Omar", :overnight)
    office = signed_in("chief").open_tab("/people")
    expect office.count(css(".alert")) == 0
    office.click("Account of Omar")
    office.click("Disable")
    expect office.count(css(".alert")) == 1 and office.has_text(css(".alert"), "The Day shift's")
  })
}
