import test_tabs { open_tab }
import server/scenarios { TestClient, anonymous, checkpoint, wait }
import ./account { mailed_code, signed_in }
import ./main { play }
import ./office { table_rows }
import ./people
import ./reset
import ./roles { Role }

// Returns someone whom the admin has invited, and their account's id.
pub fn invited(name: Str, role: Role = :owner) -> (TestClient, Text) {
  (admin, since) = (signed_in("admin"), checkpoint())
  admin.send(Server.people.invite(name, "{name}@example.com", role))
  anonymous().send(Server.reset.set_password(mailed_code(name, since), "a-password"))
  (signed_in(name), id_of(admin, name))
}

fn id_of(staff: TestClient, name: Str) -> Text {
  everyone = staff.send(Server.people.list())
  copy (everyone.first_where(it => it.email == "{name}@example.com") else panic("not listed")).id
}

test "an admin invites someone as a manager, demotes them, and disables them"
    with scenarios, test_tabs {
  play(() => {
    (tab, since) = (signed_in("admin").open_tab("/account"), checkpoint())
    tab.click("People")
    tab.click("Invite someone")
    tab.type("Their name", "ann")
    tab.type("Their email", "ann@example.com")
    tab.type("Their role", "manager")
    tab.click("Invite")
    anonymous().send(Server.reset.set_password(mailed_code("ann", since), "a-password"))

    ann = signed_in("ann")
    expect ann.send(Server.people.list()).size == 2
    tab.click("Change ann@example.com")
    tab.click("Make owner")
    expect ann.send(Server.people.list()) fails e and e.kind is :forbidden
    tab.click("Change ann@example.com")
    tab.click("Disable")
    expect table_rows(tab)[1] == "ann | ann@example.com | Owner | Disabled"
    expect ann.send(Server.people.list()) fails e and e.kind is :signed_out
  })
}

test "a manager can't give a role, or change their equals or an admin" with scenarios {
  play(() => {
    ((ann, _), _) = (invited("ann", :manager), invited("bo", :manager))
    inviting = Server.people.invite("cy", "cy@example.com", :manager)
    expect ann.send(inviting) fails e and e.kind is :forbidden
    for person in ann.send(Server.people.list()) {
      expect ann.send(Server.people.set_disabled(person.id, true)) fails e and e.kind is :forbidden
    }
  })
}

test "a manager can send a new link to an owner, and not to another manager" with scenarios {
  play(() => {
    (admin, (meg, _)) = (signed_in("admin"), invited("meg", :manager))
    role: Role = each(:owner, :manager)
    admin.send(Server.people.invite("Cy", "cy@example.com", role))
    reply = meg.post_call(Server.people.invite_again(id_of(admin, "cy")))
    expect reply.status() == if role is :owner { 200 } else { 403 }
  })
}

test "an admin can disable another, even the first, but not themselves" with scenarios {
  play(() => {
    ((ann, ann_id), first) = (invited("ann", :admin), signed_in("admin"))
    ann.send(Server.people.set_disabled(id_of(ann, "admin"), true))
    expect first.send(Server.people.list()) fails e and e.kind is :signed_out
    expect ann.send(Server.people.set_disabled(ann_id, true)) fails e and e.kind is :forbidden
  })
}

test "a manager sends a new link, and then deletes the invitation" with scenarios, test_tabs {
  play(() => {
    (admin, first) = (signed_in("admin"), checkpoint())
    admin.send(Server.people.invite("Ann", "ann@example.com", :owner))
    old_code = mailed_code("ann", first)
    (tab, since) = (admin.open_tab("/people"), checkpoint())
    tab.click("Change ann@example.com")
    tab.click("Send a new link")
    expect tab.is_visible("A new link is on its way to ann@example.com.")
    expect mailed_code("ann", since) != old_code
    tab.click("Change ann@example.com")
    tab.click("Delete invitation")
    expect table_rows(tab) == ["Admin | admin@example.com | Admin | Active"]
  })
}

test "sending a new link doesn't give back a role that was taken away" with scenarios, test_tabs {
  play(() => {
    admin = signed_in("admin")
    admin.send(Server.people.invite("Cy", "cy@example.com", :admin))
    tab = admin.open_tab("/people")
    tab.click("Change cy@example.com")
    tab.set_network(:late_request(1s))
    tab.click("Send a new link")
    admin.send(Server.people.set_role(id_of(admin, "cy"), :owner))
    wait(5s)
    expect table_rows(tab)[1] == "Cy | cy@example.com | Owner | Invited"
  })
}

type Meanwhile = demote | rename | disable | delete | accept

test "a new link that's sent late undoes no change to the invitation" with scenarios, test_tabs {
  change = each(Meanwhile.all)
  play(() => {
    (admin, since) = (signed_in("admin"), checkpoint())
    admin.send(Server.people.invite("Cy", "cy@example.com", :manager))
    (id, code, tab) = (id_of(admin, "cy"), mailed_code("cy", since), admin.open_tab("/people"))
    tab.click("Change cy@example.com")
    tab.set_network(:late_request(1s))
    tab.click("Send a new link")
    match change {
      :demote => admin.send(Server.people.set_role(id, :owner))
      :rename => admin.send(Server.people.invite("Cyrus", "cy@example.com", :manager))
      :disable => admin.send(Server.people.set_disabled(id, true))
      :delete => admin.send(Server.people.withdraw(id))
      :accept => anonymous().send(Server.reset.set_password(code, "a-password"))
    }

    changed = admin.send(Server.people.list())
    wait(5s)
    expect admin.send(Server.people.list()) == changed
  })
}
