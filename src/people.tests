import tasks
import test_tabs { css }
import server/scenarios { TestClient, anonymous, checkpoint, wait }
import ./account { Me, mailed_code, signed_in }
import ./main { play }
import ./people
import ./reset
import ./roles { Role }
import ./setup

// Returns someone whom the admin has invited, and their account's id.
pub fn invited(name: Str, role: Role = :bureau, bureau_id: Text? = none) -> (TestClient, Text) {
  (admin, since) = (signed_in("admin"), checkpoint())
  admin.send(Server.people.invite(name, "{name.lower_ascii()}@example.com", role, bureau_id))
  anonymous().send(Server.reset.set_password(mailed_code(name, since), "a-password"))
  (signed_in(name), id_of(admin, name))
}

fn id_of(staff: TestClient, name: Str) -> Text {
  everyone = staff.send(Server.people.list())
  copy (everyone.first_where(it => it.email == "{name.lower_ascii()}@example.com")
    else panic("not listed")).id
}

test "an admin invites someone as an editor, demotes them, and disables them"
    with scenarios, test_tabs {
  play(() => {
    (office, since) = (signed_in("admin").open_tab("/"), checkpoint())
    office.click("People")
    office.click("Invite someone")
    office.type("Their name", "ann")
    office.type("Their email", "ann@example.com")
    office.type("Their role", "Standards editor")
    office.click("Invite")
    anonymous().send(Server.reset.set_password(mailed_code("ann", since), "a-password"))

    ann = signed_in("ann")
    expect ann.send(Server.people.list()).size == 2
    office.click("Change ann@example.com")
    office.click("Make bureau staff")
    expect ann.send(Server.people.list()) fails e and e.kind is :forbidden
    office.click("Change ann@example.com")
    office.click("Disable account")
    expect ann.send(Server.people.list()) fails e and e.kind is :signed_out
  })
}

test "an editor can't give a role, or change their equals or an admin" with scenarios {
  play(() => {
    ((ann, _), _) = (invited("ann", :editor), invited("bo", :editor))
    inviting = Server.people.invite("cy", "cy@example.com", :editor)
    expect ann.send(inviting) fails e and e.kind is :forbidden
    for person in ann.send(Server.people.list()) {
      expect ann.send(Server.people.set_disabled(person.id, true)) fails e and e.kind is :forbidden
    }
  })
}

test "an admin can disable another, even the first, but not themselves" with scenarios {
  play(() => {
    ((ann, ann_id), first) = (invited("ann", :admin), signed_in("admin"))
    ann.send(Server.people.set_disabled(id_of(ann, "admin"), true))
    expect first.send(Server.people.list()) fails e and e.kind is :signed_out
    expect ann.send(Server.people.set_disabled(ann_id, true)) fails e and e.kind is :forbidden
  })
}

test "an editor invites someone to a bureau, moves them, and takes their posting away"
    with scenarios, test_tabs {
  play(() => {
    (meera, _) = invited("Meera", :editor)
    for name in ["Gaya", "Patna"] { _ = meera.send(Server.setup.add_bureau(name)) }
    (tab, row) = (meera.open_tab("/people"), css("tr", showing: "ravi@example.com"))
    tab.click("Invite someone")
    tab.type("Their name", "Ravi")
    tab.type("Their email", "ravi@example.com")
    tab.type("Their bureau", "Gaya")
    tab.click("Invite")
    expect tab.texts(row) == ["Ravi Invited ravi@example.com Bureau staff Gaya"]

    for (choice, ending) in [("Patna", "Bureau staff Patna"), ("No bureau", "Bureau staff")] {
      tab.click("Change ravi@example.com")
      tab.click("Post to a bureau")
      tab.type("Their bureau", choice)
      tab.click("Save")
      expect tab.texts(row)[0].ends_with(ending)
    }
  })
}

// ## Invitations

// Returns the id of someone who hasn't accepted yet, and the code in their link.
pub fn send_invitation(
  staff: TestClient,
  name: Str,
  role: Role = :bureau,
  bureau_id: Text? = none,
) -> (Text, Text) {
  since = checkpoint()
  staff.send(Server.people.invite(name, "{name.lower_ascii()}@example.com", role, bureau_id))
  (id_of(staff, name), mailed_code(name, since))
}

fn accept(code: Str) {
  anonymous().send(Server.reset.set_password(code, "a-password"))
}

fn can_sign_in(name: Str) -> Bool {
  anonymous().post_call(Server.account.sign_in("{name}@example.com", "a-password")).status() == 200
}

fn emails(staff: TestClient) -> List<Text> {
  staff.send(Server.people.list()).map(it => it.email).sorted()
}

test "withdrawing an invitation ends its link, and leaves other people's alone"
    with scenarios, test_tabs {
  play(() => {
    (meera, _) = invited("Meera", :editor)
    gaya = meera.send(Server.setup.add_bureau("Gaya"))
    ((id, code), (_, other_code)) = (
      send_invitation(meera, "ann", bureau_id: gaya),
      send_invitation(meera, "bo", bureau_id: gaya),
    )
    tab = meera.open_tab("/people")
    tab.click("Change ann@example.com")
    tab.click("Withdraw invitation")
    expect tab.texts(css("tbody small")).sorted()
      == ["admin@example.com", "bo@example.com", "meera@example.com"]

    expect accept(code) fails _
    expect not can_sign_in("ann")
    expect meera.send(Server.people.withdraw(id)) fails e and e.kind is :not_found
    expect meera.send(Server.people.post(id, Edit.of(none, some(gaya)))) fails e
      and e.message == "That person's invitation has been withdrawn."

    accept(other_code)
    expect signed_in("bo").send(Server.account.me()).bureau == "Gaya"
  })
}

test "someone who is invited again gets neither the old link, role nor bureau" with scenarios {
  play(() => {
    admin = signed_in("admin")
    gaya = admin.send(Server.setup.add_bureau("Gaya"))
    (id, old_code) = send_invitation(admin, "ann", :editor, gaya)
    if each(true, false) { admin.send(Server.people.withdraw(id)) }
    (_, code) = send_invitation(admin, "ann")
    expect accept(old_code) fails _
    accept(code)
    expect signed_in("ann").send(Server.account.me())
      == Me { name: "ann", role: :bureau, is_editor: false, bureau: none }
  })
}

test "someone who has accepted can't be withdrawn, or invited over" with scenarios {
  play(() => {
    admin = signed_in("admin")
    gaya = admin.send(Server.setup.add_bureau("Gaya"))
    (ann, id) = invited("ann", bureau_id: gaya)
    expect admin.send(Server.people.withdraw(id)) fails e and e.code == "in_use"
    expect admin.send(Server.people.invite("Amy", "ann@example.com", :editor)) fails e
      and e.code == "taken"
    expect ann.send(Server.account.me())
      == Me { name: "ann", role: :bureau, is_editor: false, bureau: "Gaya" }
  })
}

test "only someone of a higher rank withdraws an invitation, or replaces it" with scenarios {
  role = each(Role.editor, :admin)
  play(() => {
    ((meera, _), (ravi, _)) = (invited("Meera", :editor), invited("Ravi"))
    ((ann_id, code), (bo_id, _)) =
      (send_invitation(signed_in("admin"), "ann", role), send_invitation(meera, "bo"))
    before = emails(meera)
    expect ravi.send(Server.people.withdraw(bo_id)) fails e and e.kind is :forbidden
    expect meera.send(Server.people.withdraw(ann_id)) fails e and e.kind is :forbidden
    expect meera.send(Server.people.invite("ann", "ann@example.com", :bureau)) fails e
      and e.kind is :forbidden
    expect emails(meera) == before
    accept(code)
    expect signed_in("ann").send(Server.account.me()).role == role
  })
}

test "an invitation that's withdrawn just as it's accepted is one or the other" with scenarios {
  // Accepting takes longer, so it only wins if it has a start.
  head_start = each(0ms, 10ms, 100ms, 1s)
  play(() => {
    simulate(only: [], () => {
      admin = signed_in("admin")
      (id, code) =
        send_invitation(admin, "ann", bureau_id: admin.send(Server.setup.add_bureau("Gaya")))
      sends = [
        (admin, Server.people.withdraw(id)),
        (anonymous(), Server.reset.set_password(code, "a-password")),
      ]
      replies = tasks.map_index(2, i => {
        if i == 0 { wait(head_start) }
        sends[i].0.post_call(sends[i].1)
      })

      is_accepted = replies[1].status() == 200
      expect (replies[0].status() == 200) != is_accepted and can_sign_in("ann") == is_accepted
      if is_accepted {
        expect signed_in("ann").send(Server.account.me()).bureau == "Gaya"
      }
    })
  })
}

test "an invitation's link doesn't work once its account is disabled, or after a week"
    with scenarios {
  play(() => {
    admin = signed_in("admin")
    (id, code) = send_invitation(admin, "ann")
    if each(true, false) { admin.send(Server.people.set_disabled(id, true)) } else { wait(169h) }
    expect accept(code) fails e and e.code == "bad-link"
    expect not can_sign_in("ann")
  })
}

test "nobody gets in without an invitation" with scenarios {
  play(() => {
    since = checkpoint()
    for code in [none, some(Text("")), some(Text("123456"))] {
      signing_up = Server.account.join("ann", "ann@example.com", "a-password", code)
      expect anonymous().send(signing_up) fails e
        and e.kind is :forbidden
        and e.message == "You need an invitation to join."
    }

    anonymous().send(Server.reset.send_link("ann@example.com"))
    wait(1m)
    expect since.outgoing_calls("MAIL ann@example.com").is_empty() and not can_sign_in("ann")
    expect emails(signed_in("admin")) == ["admin@example.com"]
  })
}

// ## When the sender is removed

test "a disabled admin can't get back in by an invitation that he sent" with scenarios {
  play(() => {
    ((vikram, vikram_id), (meera, _)) = (invited("Vikram", :admin), invited("Meera", :editor))
    (_, to_anil) = send_invitation(vikram, "anil", :admin)
    accept(send_invitation(vikram, "bina").1)
    _ = send_invitation(vikram, "chand")
    (_, to_chand) = send_invitation(meera, "chand")

    admin = signed_in("admin")
    for is_disabled in [true, false] {
      admin.send(Server.people.set_disabled(vikram_id, is_disabled))
      expect accept(to_anil) fails e and e.code == "bad-link"
      expect not emails(admin).has("anil@example.com")
    }

    accept(to_chand)
    expect can_sign_in("bina") and can_sign_in("chand") and not can_sign_in("anil")
    accept(send_invitation(meera, "anil").1)
    expect signed_in("anil").send(Server.account.me()).role is :bureau
  })
}

test "an invitation outlasts its sender's promotion, but not their demotion" with scenarios {
  play(() => {
    ((meera, meera_id), admin) = (invited("Meera", :editor), signed_in("admin"))
    (_, code) = send_invitation(meera, "dev")
    admin.send(Server.people.set_role(meera_id, :admin))
    expect emails(admin).has("dev@example.com")
    admin.send(Server.people.set_role(meera_id, :editor))
    expect accept(code) fails e and e.code == "bad-link"
    expect not emails(admin).has("dev@example.com")
  })
}

type Who = ann | bo | cy | di

type Step =
  | invite(sender: Who, invitee: Who, role: Role)
  | accept(Who)
  | withdraw(Who)
  | set_role(Who, Role)
  | set_disabled(Who, Bool)

type Steps = List<Step> where it.size <= 16

// `sender` is none once they've accepted. `code` is none once they've been disabled, which ends it.
data Account {
  id: Text,
  role: Role,
  sender: Who? = none,
  code: Text? = none,
  is_disabled: Bool = false,
}

fn may_invite(sender: Account?, invitee: Account?, role: Role) -> Bool {
  some(Account { role: own_role, sender: none, is_disabled: false, .. }) = sender else return false
  if invitee is some(it) and (it.sender is none or it.is_disabled) { return false }
  is_for_bureau = role is :bureau and (invitee is none or invitee?.role == :bureau)
  own_role is :admin or (own_role is :editor and is_for_bureau)
}

// Takes the step on the server and in the model, if it's one that can be taken.
fn take_step(admin: TestClient, edit accounts: Map<Who, Account>, step: Step) {
  match step {
    :invite(sender, invitee, role) => if may_invite(
      accounts.get(sender),
      accounts.get(invitee),
      role,
    ) {
      (id, code) = send_invitation(signed_in(sender.name), invitee.name, role)
      accounts[invitee] = Account { id, role, sender, code }
    }
    :accept(who) => if edit accounts.get(who) is some(it)
        and it.sender is not none
        and it.code is some(code) {
      accept(code)
      it.sender = none
    }
    :withdraw(who) => if accounts.get(who) is some(it) and it.sender is not none {
      admin.send(Server.people.withdraw(it.id))
      accounts.swap_remove(who)
    }
    :set_role(who, role) => if edit accounts.get(who) is some(it) {
      admin.send(Server.people.set_role(it.id, role))
      is_lowered = role.rank() < replace(edit it.role, role).rank()
      if is_lowered { expect_links_to_end(edit accounts, who) }
    }
    :set_disabled(who, is_disabled) => if edit accounts.get(who) is some(it) {
      admin.send(Server.people.set_disabled(it.id, is_disabled))
      it.is_disabled = is_disabled
      if is_disabled {
        it.code = none
        expect_links_to_end(edit accounts, who)
      }
    }
  }
}

fn expect_links_to_end(edit accounts: Map<Who, Account>, sender: Who) {
  for _, it in accounts {
    if it.sender == sender and it.code is some(code) {
      expect accept(code) fails e and e.code == "bad-link"
    }
  }

  accounts.retain((_, it) => it.sender != sender)
}

test "whatever is done to people, only the invitations of a removed sender end" (steps: Steps)
    with scenarios {
  set_time_limit(2m)
  play(() => {
    var accounts = Map<Who, Account>()
    for who in [Who.ann, :bo] {
      accounts[who] = Account { id: invited(who.name, :admin).1, role: :admin }
    }

    admin = signed_in("admin")
    opening: List<Step> = [:invite(:ann, :cy, :admin), :invite(:bo, :di, :bureau)]
    for step in opening + steps {
      take_step(admin, edit accounts, step)
      listed = admin.send(Server.people.list()).filter(it => it.name != "Admin")
      expect listed.map(it => (copy it.id, it.is_invited)).sorted()
        == accounts.values().map(it => (copy it.id, it.sender is not none)).sorted()
    }
  })
}

test "an invitation that's sent just as its sender is removed doesn't outlast them" with scenarios {
  (head_start, is_demoted) = (each(0ms, 100ms), each(false, true))
  play(() => {
    simulate(only: [], () => {
      ((vikram, id), admin) = (invited("Vikram", :admin), signed_in("admin"))
      removing = if is_demoted {
        Server.people.set_role(id, :editor)
      } else {
        Server.people.set_disabled(id, true)
      }

      sends = [
        (copy admin, removing),
        (vikram, Server.people.invite("Anil", "anil@example.com", :admin)),
      ]
      replies = tasks.map_index(2, i => {
        if i == 0 { wait(head_start) }
        sends[i].0.post_call(sends[i].1)
      })

      expect replies[0].status() == 200
      expect emails(admin) == ["admin@example.com", "vikram@example.com"]
    })
  })
}
