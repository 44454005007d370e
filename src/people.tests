import test_tabs { css, open_tab }
import server/scenarios { TestClient, anonymous, checkpoint, wait }
import ./account { mailed_code, signed_in }
import ./agreements
import ./balances
import ./main { play }
import ./navigation
import ./office { Colleague, colleague, full_time, lea_and_ann }
import ./people
import ./reset
import ./roles { Role }

// Returns someone whom the admin has invited, and their account's id.
pub fn invited(name: Str, role: Role = :employee) -> (TestClient, Text) {
  (admin, since) = (signed_in("admin"), checkpoint())
  admin.send(Server.people.invite(name, "{name.lower_ascii()}@example.com", role))
  anonymous().send(Server.reset.set_password(mailed_code(name, since), "a-password"))
  (signed_in(name), id_of(admin, name))
}

pub fn id_of(staff: TestClient, name: Str) -> Text {
  everyone = staff.send(Server.people.list())
  copy (everyone.first_where(it => it.email == "{name.lower_ascii()}@example.com")
    else panic("not listed")).id
}

test "an admin invites someone as a lead, demotes them, and disables them"
    with scenarios, test_tabs {
  play(() => {
    (office, since) = (signed_in("admin").open_tab("/account"), checkpoint())
    office.click("People")
    office.type("Their name", "ann")
    office.type("Their email", "ann@example.com")
    office.type("Their role", "lead")
    office.click("Invite")
    anonymous().send(Server.reset.set_password(mailed_code("ann", since), "a-password"))

    ann = signed_in("ann")
    expect ann.send(Server.people.list()).size == 2
    office.click("Make ann@example.com employee")
    expect ann.send(Server.people.list()) fails e and e.kind is :forbidden
    office.click("Disable ann@example.com")
    expect ann.send(Server.people.list()) fails e and e.kind is :signed_out
  })
}

test "leads can't give a role, or change their equals or an admin" with scenarios {
  play(() => {
    ((ann, _), _) = (invited("ann", :lead), invited("bo", :lead))
    inviting = Server.people.invite("cy", "cy@example.com", :lead)
    expect ann.send(inviting) fails e and e.kind is :forbidden
    for person in ann.send(Server.people.list()) {
      expect not (person.may_set_role or person.may_set_disabled or person.may_delete)
      expect ann.send(Server.people.set_disabled(person.id, true)) fails e and e.kind is :forbidden
    }
  })
}

test "an admin can disable another, even the first, but not themselves" with scenarios {
  play(() => {
    ((ann, ann_id), first) = (invited("ann", :admin), signed_in("admin"))
    ann.send(Server.people.set_disabled(id_of(ann, "admin"), true))
    expect first.send(Server.people.list()) fails e and e.kind is :signed_out
    expect ann.send(Server.people.set_disabled(ann_id, true)) fails e and e.kind is :forbidden
  })
}

test "a lead disables only their own people and newcomers, and only an admin enables anyone"
    with scenarios, test_tabs {
  play(() => {
    ((lea, ann), otto, _) = (lea_and_ann(), colleague("Otto", :lead), colleague("Cy"))
    ottos = otto.client.open_tab("/people")
    expect not ottos.is_visible("Disable ann@example.com")
    expect otto.client.send(Server.people.set_disabled(ann.id, true)) fails e
      and e.message == "Only their own lead or an admin can disable them."
    ottos.click("Disable cy@example.com")
    expect ottos.is_visible("cy@example.com · employee, disabled")

    lea.client.open_tab("/people").click("Disable ann@example.com")
    expect ann.week("2027-02-01") fails e and e.kind is :signed_out
    for lead in [lea, otto] {
      expect not lead.client.open_tab("/people").is_visible("Enable ann@example.com")
      expect lead.client.send(Server.people.set_disabled(ann.id, false)) fails e
        and e.message == "Only an admin can enable someone."
    }

    signed_in("admin").open_tab("/people").click("Enable ann@example.com")
    expect not signed_in("Ann").send(Server.account.is_admin())
  })
}

test "a lead can't let a disabled invitee in by deleting them, or by inviting them again"
    with scenarios, test_tabs {
  play(() => {
    (admin, lea) = (signed_in("admin"), colleague("Lea", :lead))
    inviting = Server.people.invite("Cy", "cy@example.com", :employee)
    lea.client.send(inviting)
    id = id_of(admin, "Cy")
    expect lea.client.open_tab("/people").is_visible("Delete cy@example.com")
    admin.send(Server.people.set_disabled(id, true))

    expect lea.client.post_call(inviting).status() == 409
    expect lea.client.send(Server.people.withdraw(id)) fails e and e.kind is :forbidden
    expect not lea.client.open_tab("/people").is_visible("Delete cy@example.com")
    admin.open_tab("/people").click("Delete cy@example.com")
    lea.client.send(inviting)
  })
}

fn invite_cy(staff: TestClient, name: Str = "Cy") {
  staff.send(Server.people.invite(name, "cy@example.com", :employee))
}

fn names_under_team(lead: Colleague) -> List<Text> {
  lead.client.open_tab("/team").texts(css(".balances .row-link"))
}

test "a lead can't invite another team's invitee again, and isn't offered Delete"
    with scenarios, test_tabs {
  play(() => {
    (lea, otto, at_first) = (colleague("Lea", :lead), colleague("Otto", :lead), checkpoint())
    invite_cy(lea.client)
    code = mailed_code("Cy", at_first)
    lea.client.send(Server.agreements.set_up(id_of(lea.client, "Cy"), full_time(lea.id)))

    (ottos, since) = (otto.client.open_tab("/people"), checkpoint())
    ottos.type("Their name", "Somebody Else")
    ottos.type("Their email", each("cy@example.com", "CY@Example.com"))
    ottos.click("Invite")
    wait(1m)
    expect names_under_team(lea) == ["Cy"]
    expect ottos.is_visible("Only their own lead or an admin can invite them again.")
    expect since.outgoing_calls("MAIL cy@example.com").is_empty()
    expect not ottos.is_visible("Delete cy@example.com")
    expect lea.client.open_tab("/people").is_visible("Delete cy@example.com")

    anonymous().send(Server.reset.set_password(code, "a-password"))
    expect signed_in("Cy").send(Server.balances.mine())?.name == "Cy"
  })
}

test "their own lead or an admin invites someone again, and so does any lead before they're set up"
    with scenarios {
  play(() => {
    (lea, otto, at_first) = (colleague("Lea", :lead), colleague("Otto", :lead), checkpoint())
    invite_cy(lea.client)
    _ = mailed_code("Cy", at_first)
    inviter = each("Lea", "admin", "Otto")
    if inviter != "Otto" {
      lea.client.send(Server.agreements.set_up(id_of(otto.client, "Cy"), full_time(lea.id)))
    }

    (staff, since) = (signed_in(inviter), checkpoint())
    invite_cy(staff, name: "Cyril")
    anonymous().send(Server.reset.set_password(mailed_code("Cy", since), "a-password"))
    expect signed_in("Cy").send(Server.navigation.show()).name == "Cyril"
  })
}

test "a refused Delete leaves the link good, and nobody deletes someone who has used it"
    with scenarios, test_tabs {
  play(() => {
    (lea, otto, at_first) = (colleague("Lea", :lead), colleague("Otto", :lead), checkpoint())
    invite_cy(lea.client)
    (code, id) = (mailed_code("Cy", at_first), id_of(lea.client, "Cy"))
    lea.client.send(Server.agreements.set_up(id, full_time(lea.id, "2027-03-01")))
    expect otto.client.send(Server.people.withdraw(id)) fails e
      and e.message == "Only their own lead or an admin can remove them."

    anonymous().send(Server.reset.set_password(code, "a-password"))
    for lead in [otto, lea] {
      expect lead.client.send(Server.people.withdraw(id)) fails e
        and e.message == "That account may be in use, so it can't be withdrawn."
    }

    expect names_under_team(lea) == ["Cy"]
    leas = lea.client.open_tab("/people")
    expect leas.is_visible("Disable cy@example.com")
      and not leas.is_visible("Delete cy@example.com")
  })
}

// Each button's label has its person's address.
fn buttons_for(staff: TestClient, name: Str) -> Text {
  tab = staff.open_tab("/people")
  labels = tab.texts(css("button[aria-label*=' {name}@example.com']")).join(", ")
  tab.close()
  labels
}

test "People offers each button to just those who may use it" with scenarios, test_tabs {
  play(() => {
    ((lea, _), otto, admin) = (lea_and_ann(), colleague("Otto", :lead), signed_in("admin"))
    invite_cy(lea.client)
    admin.send(Server.people.invite("Max", "max@example.com", :lead))
    for (name, leas, ottos, admins) in [
      ("admin", "", "", ""),
      ("lea", "", "", "Make employee, Make admin, Disable"),
      ("max", "", "", "Make employee, Make admin, Disable, Delete"),
      ("ann", "Disable", "", "Make lead, Make admin, Disable"),
      ("cy", "Disable, Delete", "Disable, Delete", "Make lead, Make admin, Disable, Delete"),
    ] {
      expect buttons_for(lea.client, name) == leas and buttons_for(otto.client, name) == ottos
      expect buttons_for(admin, name) == admins
    }

    admin.send(Server.people.set_disabled(id_of(admin, "Cy"), true))
    expect buttons_for(lea.client, "cy") == ""
    expect buttons_for(admin, "cy") == "Make lead, Make admin, Enable, Delete"
  })
}
