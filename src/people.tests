import test_tabs { open_tab }
import server/scenarios { TestClient, anonymous, checkpoint }
import ./account { joined, mailed_code, signed_in }
import ./main { play }
import ./people
import ./reset
import ./roles { Role }

// Returns someone whom the admin has invited, and their account's id.
pub fn invited(name: Str, role: Role = :student) -> (TestClient, Text) {
  (admin, since) = (signed_in("admin"), checkpoint())
  admin.send(Server.people.invite(name, "{name.lower_ascii()}@example.com", role))
  anonymous().send(Server.reset.set_password(mailed_code(name, since), "a-password"))
  (signed_in(name), id_of(admin, name))
}

pub fn id_of(staff: TestClient, name: Str) -> Text {
  everyone = staff.send(Server.people.list())
  copy (everyone.first_where(it => it.email == "{name.lower_ascii()}@example.com")
    else panic("not listed")).id
}

test "an admin invites a teacher, demotes them, and disables them" with scenarios, test_tabs {
  play(() => {
    (office, since) = (signed_in("admin").open_tab("/"), checkpoint())
    office.click("People")
    office.click("Invite someone")
    office.type("Their name", "ann")
    office.type("Their email", "ann@example.com")
    office.type("Their role", "teacher")
    office.click("Invite")
    anonymous().send(Server.reset.set_password(mailed_code("ann", since), "a-password"))

    ann = signed_in("ann")
    expect ann.send(Server.account.me()).may_teach
    office.click("Change ann@example.com")
    office.click("Make student")
    expect not ann.send(Server.account.me()).may_teach
    office.click("Change ann@example.com")
    office.click("Disable")
    expect ann.send(Server.account.me()) fails e and e.kind is :signed_out
  })
}

test "a teacher can't list, invite, promote or disable anyone" with scenarios {
  play(() => {
    ((tess, _), (_, bo_id)) = (invited("tess", :teacher), invited("bo"))
    inviting = Server.people.invite("cy", "cy@example.com", :student)
    expect tess.send(Server.people.list()) fails e and e.kind is :forbidden
    expect tess.send(inviting) fails e and e.kind is :forbidden
    expect tess.send(Server.people.set_role(bo_id, :teacher)) fails e and e.kind is :forbidden
    expect tess.send(Server.people.set_disabled(bo_id, true)) fails e and e.kind is :forbidden
  })
}

test "an admin can disable another, even the first, but not themselves" with scenarios {
  play(() => {
    ((ann, ann_id), first) = (invited("ann", :admin), signed_in("admin"))
    ann.send(Server.people.set_disabled(id_of(ann, "admin"), true))
    expect first.send(Server.people.list()) fails e and e.kind is :signed_out
    expect ann.send(Server.people.set_disabled(ann_id, true)) fails e and e.kind is :forbidden
  })
}

test "withdrawing an invitation ends its link, and frees its address" with scenarios, test_tabs {
  play(() => {
    (admin, since) = (signed_in("admin"), checkpoint())
    for name in ["ann", "bo"] {
      admin.send(Server.people.invite(name, "{name}@example.com", :teacher))
    }

    accepting = Server.reset.set_password(mailed_code("ann", since), "a-password")
    office = admin.open_tab("/people")
    office.click("Change ann@example.com")
    office.click("Withdraw invitation")
    expect not office.is_visible("ann@example.com") and office.is_visible("bo@example.com")
    expect anonymous().send(accepting) fails e and e.kind is :invalid

    // The role went with the invitation.
    expect joined("ann").send(Server.account.me()).role is :student
  })
}

test "an invitation can't be withdrawn by a teacher, or once it's accepted" with scenarios {
  play(() => {
    (admin, (tess, tess_id)) = (signed_in("admin"), invited("tess", :teacher))
    admin.send(Server.people.invite("bo", "bo@example.com", :student))
    expect tess.send(Server.people.withdraw(id_of(admin, "bo"))) fails e and e.kind is :forbidden
    expect admin.send(Server.people.withdraw(tess_id)) fails e and e.code == "in_use"
    expect admin.send(Server.people.list()).map(it => it.name).sorted() == ["Admin", "bo", "tess"]
  })
}
