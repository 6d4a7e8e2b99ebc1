import test_tabs { open_tab }
import server/scenarios { TestClient, anonymous, checkpoint }
import ../share/shifts { Shift }
import ./account { email_of, mailed_code, signed_in }
import ./main { play }
import ./people
import ./reset

// Returns someone whom the chief has invited, and their account's id.
pub fn invited(name: Str, shift: Shift? = none) -> (TestClient, Text) {
  (chief, since) = (signed_in("chief"), checkpoint())
  chief.send(Server.people.invite(name, email_of(name), shift))
  anonymous().send(Server.reset.set_password(mailed_code(name, since), "a-password"))
  (signed_in(name), id_of(chief, name))
}

fn id_of(chief: TestClient, name: Str) -> Text {
  everyone = chief.send(Server.people.list())
  copy (everyone.first_where(it => it.email == email_of(name)) else panic("not listed")).id
}

test "a chief invites an editor, and later disables them" with scenarios, test_tabs {
  play(() => {
    (office, since) = (signed_in("chief").open_tab("/"), checkpoint())
    office.click("People")
    office.type("Their name", "Eve")
    office.type("Their email", "eve@example.com")
    office.type("Their job", "Evening editor")
    office.click("Invite")
    anonymous().send(Server.reset.set_password(mailed_code("eve", since), "a-password"))

    eve = signed_in("eve")
    expect eve.send(Server.account.me()).shift == :evening
    office.click("Disable eve@example.com")
    expect eve.send(Server.account.me()) fails e and e.kind is :signed_out
  })
}

test "an editor can't list, invite, promote or disable anyone" with scenarios {
  play(() => {
    ((dana, dana_id), (_, eve_id)) = (invited("Dana", :day), invited("Eve", :evening))
    inviting = Server.people.invite("Omar", "omar@example.com", :overnight)
    expect dana.send(inviting) fails e and e.kind is :forbidden
    expect dana.send(Server.people.list()) fails e and e.kind is :forbidden
    expect dana.send(Server.people.set_role(dana_id, :chief)) fails e and e.kind is :forbidden
    expect dana.send(Server.people.set_disabled(eve_id, true)) fails e and e.kind is :forbidden
  })
}

test "a chief can disable another, even the first, but not themselves" with scenarios {
  play(() => {
    ((ann, ann_id), first) = (invited("ann"), signed_in("chief"))
    first.send(Server.people.set_role(ann_id, :chief))
    ann.send(Server.people.set_disabled(id_of(ann, "chief"), true))
    expect first.send(Server.people.list()) fails e and e.kind is :signed_out
    expect ann.send(Server.people.set_disabled(ann_id, true)) fails e and e.kind is :forbidden
  })
}
