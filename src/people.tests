import test_tabs { css }
import server/scenarios { TestClient, anonymous, checkpoint }
import ./account { mailed_code, signed_in }
import ./main { play }
import ./people
import ./reset
import ./roles { Role }
import ./setup

// Returns someone whom the admin has invited, and their account's id.
pub fn invited(name: Str, role: Role = :bureau, bureau_id: Text? = none) -> (TestClient, Text) {
  (admin, since) = (signed_in("admin"), checkpoint())
  admin.send(Server.people.invite(name, "{name.lower_ascii()}@example.com", role, bureau_id))
  anonymous().send(Server.reset.set_password(mailed_code(name, since), "a-password"))
  (signed_in(name), id_of(admin, name))
}

fn id_of(staff: TestClient, name: Str) -> Text {
  everyone = staff.send(Server.people.list())
  copy (everyone.first_where(it => it.email == "{name.lower_ascii()}@example.com")
    else panic("not listed")).id
}

test "an admin invites someone as an editor, demotes them, and disables them"
    with scenarios, test_tabs {
  play(() => {
    (office, since) = (signed_in("admin").open_tab("/"), checkpoint())
    office.click("People")
    office.click("Invite someone")
    office.type("Their name", "ann")
    office.type("Their email", "ann@example.com")
    office.type("Their role", "Standards editor")
    office.click("Invite")
    anonymous().send(Server.reset.set_password(mailed_code("ann", since), "a-password"))

    ann = signed_in("ann")
    expect ann.send(Server.people.list()).size == 2
    office.click("Change ann@example.com")
    office.click("Make bureau staff")
    expect ann.send(Server.people.list()) fails e and e.kind is :forbidden
    office.click("Change ann@example.com")
    office.click("Disable account")
    expect ann.send(Server.people.list()) fails e and e.kind is :signed_out
  })
}

test "an editor can't give a role, or change their equals or an admin" with scenarios {
  play(() => {
    ((ann, _), _) = (invited("ann", :editor), invited("bo", :editor))
    inviting = Server.people.invite("cy", "cy@example.com", :editor)
    expect ann.send(inviting) fails e and e.kind is :forbidden
    for person in ann.send(Server.people.list()) {
      expect ann.send(Server.people.set_disabled(person.id, true)) fails e and e.kind is :forbidden
    }
  })
}

test "an admin can disable another, even the first, but not themselves" with scenarios {
  play(() => {
    ((ann, ann_id), first) = (invited("ann", :admin), signed_in("admin"))
    ann.send(Server.people.set_disabled(id_of(ann, "admin"), true))
    expect first.send(Server.people.list()) fails e and e.kind is :signed_out
    expect ann.send(Server.people.set_disabled(ann_id, true)) fails e and e.kind is :forbidden
  })
}

test "an editor invites someone to a bureau, moves them, and takes their posting away"
    with scenarios, test_tabs {
  play(() => {
    (meera, _) = invited("Meera", :editor)
    for name in ["Gaya", "Patna"] { _ = meera.send(Server.setup.add_bureau(name)) }
    (tab, row) = (meera.open_tab("/people"), css("tr", showing: "ravi@example.com"))
    tab.click("Invite someone")
    tab.type("Their name", "Ravi")
    tab.type("Their email", "ravi@example.com")
    tab.type("Their bureau", "Gaya")
    tab.click("Invite")
    expect tab.texts(row) == ["Ravi Invited ravi@example.com Bureau staff Gaya"]

    for (choice, ending) in [("Patna", "Bureau staff Patna"), ("No bureau", "Bureau staff")] {
      tab.click("Change ravi@example.com")
      tab.click("Post to a bureau")
      tab.type("Their bureau", choice)
      tab.click("Save")
      expect tab.texts(row)[0].ends_with(ending)
    }
  })
}
