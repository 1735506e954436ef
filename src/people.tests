import tasks
import test_tabs { BrowserTab, css }
import server/scenarios { TestClient, anonymous, checkpoint, wait }
import ./account { mailed_code, signed_in }
import ./main { play, play_with_family }
import ./people
import ./reset
import ./roles { Role }

// Returns someone whom the admin has invited, and their account as it's then shown.
pub fn invited(name: Str, role: Role = :breeder) -> (TestClient, Seen<Version>) {
  (admin, since) = (signed_in("admin"), checkpoint())
  admin.send(Server.people.invite([], name, "{name}@example.com", role))
  anonymous().send(Server.reset.set_password(mailed_code(name, since), "a-password"))
  (signed_in(name), as_shown(admin, name))
}

fn listed(staff: TestClient, name: Str) -> Person {
  everyone = staff.send(Server.people.list())
  copy (everyone.first_where(it => it.email == "{name}@example.com") else panic("not listed"))
}

pub fn as_shown(staff: TestClient, name: Str) -> Seen<Version> {
  Seen.of(listed(staff, name).version)
}

test "an admin invites someone as a registrar, demotes them, and disables them"
    with scenarios, test_tabs {
  play(() => {
    (office, since) = (signed_in("admin").open_tab("/"), checkpoint())
    office.click("People")
    office.type("Their name", "ann")
    office.type("Their email", "ann@example.com")
    office.type("Their role", "registrar")
    office.click("Invite")
    anonymous().send(Server.reset.set_password(mailed_code("ann", since), "a-password"))

    ann = signed_in("ann")
    expect ann.send(Server.people.list()).size == 2
    office.click("Make ann@example.com breeder")
    expect ann.send(Server.people.list()) fails e and e.kind is :forbidden
    office.click("Disable ann@example.com")
    expect ann.send(Server.people.list()) fails e and e.kind is :signed_out
  })
}

test "a registrar can't give a role, or change their equals or an admin" with scenarios {
  play(() => {
    ((ann, _), _) = (invited("ann", :registrar), invited("bo", :registrar))
    inviting = Server.people.invite([], "cy", "cy@example.com", :registrar)
    expect ann.send(inviting) fails e and e.kind is :forbidden
    for person in ann.send(Server.people.list()) {
      expect ann.send(Server.people.set_disabled(Seen.of(person.version), true)) fails e
        and e.kind is :forbidden
    }
  })
}

test "an admin can disable another, even the first, but not themselves" with scenarios {
  play(() => {
    ((ann, own_account), first) = (invited("ann", :admin), signed_in("admin"))
    ann.send(Server.people.set_disabled(as_shown(ann, "admin"), true))
    expect first.send(Server.people.list()) fails e and e.kind is :signed_out
    expect ann.send(Server.people.set_disabled(own_account, true)) fails e and e.kind is :forbidden
  })
}

test "a late Make admin is refused after another device has given a role, even the old one again"
    with scenarios, test_tabs {
  play(() => {
    (admin, _) = (signed_in("admin"), invited("ana"))
    (office, phone) = (admin.open_tab("/people"), admin.open_tab("/people", browser: "phone"))
    office.set_network(:late_request(5s))
    office.click("Make ana@example.com admin")
    phone.click("Make ana@example.com registrar")
    wanted = each(Role.registrar, Role.breeder)
    if wanted is :breeder { phone.click("Make ana@example.com breeder") }
    wait(10s)
    expect listed(admin, "ana").role == wanted
    expect office.has_text(css("body"), "has changed since")

    office.click("Make ana@example.com admin")
    expect listed(admin, "ana").role is :admin
  })
}

test "a late Enable is refused after another device has enabled and disabled the account"
    with scenarios, test_tabs {
  play(() => {
    (admin, _) = (signed_in("admin"), invited("ana"))
    office = admin.open_tab("/people")
    office.click("Disable ana@example.com")
    phone = admin.open_tab("/people", browser: "phone")
    office.set_network(:late_request(5s))
    office.click("Enable ana@example.com")
    phone.click("Enable ana@example.com")
    phone.click("Disable ana@example.com")
    wait(10s)
    expect listed(admin, "ana").is_disabled
    expect office.has_text(css("body"), "has changed since")
  })
}

fn invite_by_form(tab: BrowserTab, name: Str, role: Role) {
  tab.type("Their name", name)
  tab.type("Their email", "{name}@example.com")
  tab.type("Their role", role.name)
  tab.click("Invite")
}

test "a deleted invitation's link stops working, and they can be invited again"
    with scenarios, test_tabs {
  play_with_family((rita, _, _) => {
    (tab, since) = (rita.open_tab("/people"), checkpoint())
    invite_by_form(tab, "cy", :breeder)
    code = mailed_code("cy", since)
    tab.click("Delete cy@example.com")
    expect not tab.screen().contains("cy@example.com")
    expect anonymous().send(Server.reset.set_password(code, "a-password")) fails e
      and e.message == "This link has been used or has expired."

    since_deletion = checkpoint()
    invite_by_form(tab, "cy", :breeder)
    anonymous().send(Server.reset.set_password(mailed_code("cy", since_deletion), "a-password"))
    expect signed_in("cy").send(Server.account.me()).role is :breeder
  })
}

// Inviting someone again gives them the role that's in the form.
test "a late invitation as an admin doesn't override a later one as a registrar"
    with scenarios, test_tabs {
  play(() => {
    admin = signed_in("admin")
    office = admin.open_tab("/people")
    if each(false, true) { invite_by_form(office, "ana", :breeder) }
    phone = admin.open_tab("/people", browser: "phone")
    office.set_network(:late_request(5s))
    invite_by_form(office, "ana", :admin)
    invite_by_form(phone, "ana", :registrar)
    wait(10s)
    expect listed(admin, "ana").role is :registrar
    expect office.has_text(css("body"), "has changed since")

    office.click("Invite")
    expect listed(admin, "ana").role is :admin
  })
}

test "of several changes that were made from one reading of an account, just one is saved"
    with scenarios {
  play(() => {
    (admin, (rita, _), (_, seen)) = (signed_in("admin"), invited("rita", :admin), invited("ana"))
    replies = simulate(only: [], () => {
      tasks.map_index(3, i => match i {
        0 => admin.post_call(Server.people.set_role(seen, :admin))
        1 => rita.post_call(Server.people.set_role(seen, :registrar))
        else => rita.post_call(Server.people.set_disabled(seen, true))
      })
    })

    ana = listed(admin, "ana")
    expect replies.count(reply => reply.contains("changed_elsewhere")) == 2
    expect replies.map(reply => reply.status() < 300)
      == [ana.role is :admin, ana.role is :registrar, ana.is_disabled]
  })
}
