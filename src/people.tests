import test_tabs { open_tab }
import server/scenarios { TestClient, anonymous, checkpoint, stored_rows }
import ./account { joined, mailed_code, signed_in }
import ./main { play }
import ./people
import ./reset
import ./roles { Role }

// Returns someone whom the admin has invited, and their account's id.
pub fn invited(name: Str, role: Role = :member) -> (TestClient, Text) {
  (admin, since) = (signed_in("admin"), checkpoint())
  admin.send(Server.people.invite(name, "{name}@example.com", role))
  anonymous().send(Server.reset.set_password(mailed_code(name, since), "a-password"))
  (signed_in(name), id_of(admin, name))
}

pub fn id_of(staff: TestClient, name: Str) -> Text {
  everyone = staff.send(Server.people.list())
  copy (everyone.first_where(it => it.email == "{name}@example.com") else panic("not listed")).id
}

test "an admin invites someone as staff, demotes them, and disables them"
    with scenarios, test_tabs {
  play(() => {
    (office, since) = (signed_in("admin").open_tab("/account"), checkpoint())
    office.click("People")
    office.type("Their name", "ann")
    office.type("Their email", "ann@example.com")
    office.type("Their role", "staff")
    office.click("Invite")
    anonymous().send(Server.reset.set_password(mailed_code("ann", since), "a-password"))

    ann = signed_in("ann")
    expect ann.send(Server.people.list()).size == 2
    office.click("Make ann@example.com member")
    expect ann.send(Server.people.list()) fails e and e.kind is :forbidden
    office.click("Disable ann@example.com")
    expect ann.send(Server.people.list()) fails e and e.kind is :signed_out
  })
}

test "staff can't give a role, or change their equals or an admin" with scenarios {
  play(() => {
    ((ann, _), _) = (invited("ann", :staff), invited("bo", :staff))
    inviting = Server.people.invite("cy", "cy@example.com", :staff)
    expect ann.send(inviting) fails e and e.kind is :forbidden
    for person in ann.send(Server.people.list()) {
      expect ann.send(Server.people.set_disabled(person.id, true)) fails e and e.kind is :forbidden
    }
  })
}

test "an admin can disable another, even the first, but not themselves" with scenarios {
  play(() => {
    ((ann, ann_id), first) = (invited("ann", :admin), signed_in("admin"))
    ann.send(Server.people.set_disabled(id_of(ann, "admin"), true))
    expect first.send(Server.people.list()) fails e and e.kind is :signed_out
    expect ann.send(Server.people.set_disabled(ann_id, true)) fails e and e.kind is :forbidden
  })
}

// The request search seldom gets this to work, since no reply to a write has an invitation's id.
test "only staff withdraw an invitation, which ends its link, and only until it's accepted"
    with scenarios {
  play(() => {
    (admin, (bo, bo_id), since) = (signed_in("admin"), invited("bo"), checkpoint())
    admin.send(Server.people.invite("Ann", "ann@example.com", :member))
    (code, withdrawing) = (mailed_code("ann", since), Server.people.withdraw(id_of(admin, "ann")))
    expect bo.send(withdrawing) fails e and e.kind is :forbidden
    admin.send(withdrawing)
    expect anonymous().send(Server.reset.set_password(code, "a-password")) fails e
      and e.code == "bad-link"

    expect admin.post_call(Server.people.withdraw(bo_id)).status() == 409
    expect admin.send(Server.people.list()).map(it => it.name).sorted() == ["Admin", "bo"]
  })
}

// The list of people only has accounts, so it wouldn't show a name that was left behind.
fn saved_names() -> List<Text> {
  stored_rows("names").map(row => row.value.replace(`"`, "")).sorted()
}

test "staff withdraw an invitation, which deletes its name and no other, and frees its address"
    with scenarios {
  play(() => {
    ((clerk, _), (_, bo_id)) = (invited("clerk", :staff), invited("bo"))
    clerk.send(Server.people.invite("Ann", "ann@example.com", :member))
    clerk.send(Server.people.invite("Cy", "cy@example.com", :member))
    expect clerk.post_call(Server.people.withdraw(bo_id)).status() == 409
    expect saved_names() == ["Admin", "Ann", "Cy", "bo", "clerk"]

    clerk.send(Server.people.withdraw(id_of(clerk, "ann")))
    expect saved_names() == ["Admin", "Cy", "bo", "clerk"]
    expect clerk.send(Server.people.list()).map(it => it.name).sorted() == saved_names()
    expect joined("ann").send(Server.account.my_name()) == "ann"
  })
}
