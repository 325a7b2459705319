import calls { Edit }
import test_tabs { css, open_tab }
import server/scenarios { TestClient, anonymous, checkpoint, start }
import ./account { mailed_code, signed_in }
import ./main { play }
import ./people
import ./reset
import ./roles { Role }

// Returns someone whom the admin has invited, and their account's id.
pub fn invited(name: Str, role: Role = :lecturer) -> (TestClient, Text) {
  (admin, since) = (signed_in("admin"), checkpoint())
  admin.send(Server.people.invite(name, "{name}@example.com", role))
  anonymous().send(Server.reset.set_password(mailed_code(name, since), "a-password"))
  (signed_in(name), id_of(admin, name))
}

fn id_of(staff: TestClient, name: Str) -> Text {
  everyone = staff.send(Server.people.list())
  copy (everyone.first_where(it => it.email == "{name}@example.com") else panic("not listed")).id
}

test "an admin invites someone as staff, demotes them, and disables them"
    with scenarios, test_tabs {
  play(() => {
    (office, since) = (signed_in("admin").open_tab("/account"), checkpoint())
    office.click("People")
    office.click("Invite someone")
    office.type("Their name", "ann")
    office.type("Their email", "ann@example.com")
    office.type("Their role", "Office")
    office.click("Invite")
    anonymous().send(Server.reset.set_password(mailed_code("ann", since), "a-password"))

    ann = signed_in("ann")
    expect ann.send(Server.people.list()).size == 2
    office.click("Change ann@example.com")
    office.click("Change role to Lecturer")
    expect ann.send(Server.people.list()) fails e and e.kind is :forbidden
    office.click("Change ann@example.com")
    office.click("Disable account")
    expect ann.send(Server.people.list()) fails e and e.kind is :signed_out
  })
}

test "staff can't give a role, or change their equals or an admin" with scenarios {
  play(() => {
    ((ann, _), _) = (invited("ann", :office), invited("bo", :office))
    inviting = Server.people.invite("cy", "cy@example.com", :office)
    expect ann.send(inviting) fails e and e.kind is :forbidden
    for person in ann.send(Server.people.list()) {
      expect ann.send(Server.people.set_disabled(person.id, true)) fails e and e.kind is :forbidden
    }
  })
}

test "an admin can disable another, even the first, but not themselves" with scenarios {
  play(() => {
    ((ann, ann_id), first) = (invited("ann", :head), signed_in("admin"))
    ann.send(Server.people.set_disabled(id_of(ann, "admin"), true))
    expect first.send(Server.people.list()) fails e and e.kind is :signed_out
    expect ann.send(Server.people.set_disabled(ann_id, true)) fails e and e.kind is :forbidden
  })
}

test "nobody is invited under a colleague's name" with scenarios, test_tabs {
  play(() => {
    ((clerk, _), _) = (invited("clerk", :office), invited("ann"))
    tab = clerk.open_tab("/people")
    tab.click("Invite someone")
    tab.type("Their name", each("Ann", "Head of department"))
    tab.type("Their email", "other@example.com")
    tab.click("Invite")
    expect clerk.send(Server.people.list()).size == 3
    expect tab.is_visible("Someone already has that name. Add an initial to tell them apart.")
    tab.type("Their name", "Ann B")
    tab.click("Invite")
    expect clerk.send(Server.people.list()).size == 4
  })
}

test "someone is invited again under their own name, but not under a colleague's" with scenarios {
  play(() => {
    (head, _) = (signed_in("admin"), invited("ann"))
    for name in ["Bo", "Bo", "BO"] {
      head.send(Server.people.invite(name, "bo@example.com", :lecturer))
    }

    expect head.send(Server.people.invite("Ann", "bo@example.com", :lecturer)) fails e
      and e.field == "name"
  })
}

test "an invitation holds its name until it's withdrawn" with scenarios, test_tabs {
  play(() => {
    (head, (ann, _)) = (signed_in("admin"), invited("Ann"))
    head.send(Server.people.invite("Di", "di@example.com", :lecturer))
    renaming = Server.account.rename(Edit.of("Ann", "Di"))
    expect ann.send(renaming) fails e and e.message.contains("A colleague already has that name")

    tab = head.open_tab("/people")
    tab.click("Change di@example.com")
    tab.click("Withdraw invitation")
    expect tab.texts(css("tbody tr > :first-child")) == ["Ann", "Head of department"]
    expect ann.send(renaming) == "Di"
  })
}

test "each head that the settings add has a name of their own" with scenarios {
  play(() => {
    for name in ["second", "third"] { start(["ADMIN_EMAIL={name}@example.com"]) }
    expect signed_in("third").send(Server.people.list()).map(person => copy person.name)
      == ["Head of department", "Head of department 2", "Head of department 3"]
  })
}
