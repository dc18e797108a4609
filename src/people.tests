import test_tabs { css }
import server/scenarios { TestClient, anonymous, checkpoint, wait }
import ./account { signed_in }
import ./diary { february, january, march }
import ./main { play }
import ./people
import ./reset
import ./roles { Role }
import ./support/mail { mailed_code }
import ./support/screens { rows_of }

// Returns someone whom the admin has invited, and their account's id. A commissioner reports from
// `first_month`.
pub fn invited(
  name: Str,
  role: Role = :commissioner,
  first_month: ReturnMonth = february,
) -> (TestClient, Text) {
  (admin, since) = (signed_in("admin"), checkpoint())
  details = Details { name, first_month: if role is :commissioner { first_month } else { none } }
  admin.send(Server.people.invite(role, "{name}@example.com", details))
  anonymous().send(Server.reset.set_password(mailed_code(name, since), "a-password"))
  (signed_in(name), id_of(admin, name))
}

// A commissioner who reports from January 2027.
pub fn appointed(name: Str) -> (TestClient, Text) { invited(name, first_month: january) }

// Invites commissioners, who don't accept.
pub fn invite_all(names: [Text]) {
  admin = signed_in("admin")
  for name in names {
    admin.send(Server.people.invite(:commissioner, "{name}@example.com", Details { name }))
  }
}

pub fn id_of(staff: TestClient, name: Str) -> Text {
  everyone = staff.send(Server.people.list())
  copy (everyone.first_where(it => it.email == "{name}@example.com") else panic("not listed")).id
}

pub fn edit_details(staff: TestClient, id: Str, change: fn(edit Details)) {
  was = copy (staff.send(Server.people.list()).first_where(it => it.id == id) else never).details
  var typed = copy was
  change(edit typed)
  _ = staff.send(Server.people.update(id, Edit.of(was, typed)))
}

test "an admin invites someone as a clerk, demotes them, and disables them"
    with scenarios, test_tabs {
  play(() => {
    (office, since) = (signed_in("admin").open_tab("/"), checkpoint())
    office.click("People")
    office.click("Invite someone")
    office.type("Their name", "ann")
    office.type("Their email", "ann@example.com")
    office.type("Their role", "clerk")
    office.click("Invite")
    anonymous().send(Server.reset.set_password(mailed_code("ann", since), "a-password"))

    ann = signed_in("ann")
    expect ann.send(Server.people.list()).size == 2
    office.click("Manage ann@example.com")
    office.click("Make commissioner")
    office.click("Change role")
    expect ann.send(Server.people.list()) fails e and e.kind is :forbidden
    office.click("Manage ann@example.com")
    office.click("Disable")
    expect ann.send(Server.people.list()) fails e and e.kind is :signed_out
  })
}

test "clerks can't give a role, or change their equals or an admin" with scenarios {
  play(() => {
    ((ann, _), _) = (invited("ann", :clerk), invited("bo", :clerk))
    inviting = Server.people.invite(:clerk, "cy@example.com", Details { name: "cy" })
    expect ann.send(inviting) fails e and e.kind is :forbidden
    for person in ann.send(Server.people.list()) {
      expect ann.send(Server.people.set_disabled(person.id, true)) fails e and e.kind is :forbidden
    }
  })
}

test "an admin can disable another, even the first, but not themselves" with scenarios {
  play(() => {
    ((ann, ann_id), first) = (invited("ann", :admin), signed_in("admin"))
    ann.send(Server.people.set_disabled(id_of(ann, "admin"), true))
    expect first.send(Server.people.list()) fails e and e.kind is :signed_out
    expect ann.send(Server.people.set_disabled(ann_id, true)) fails e and e.kind is :forbidden
  })
}

test "a clerk invites a commissioner, moves them to another district, and withdraws the invitation"
    with scenarios, test_tabs {
  play(() => {
    office = invited("cy", :clerk).0.open_tab("/people")
    office.click("Invite someone")
    office.type("Their name", "Keiko Sato")
    office.type("Their email", "keiko@example.com")
    office.type("Their district", "Honcho 1")
    office.click("Invite")
    row = css("tbody tr", showing: "Keiko Sato")
    expect office.has_text(row, "Honcho 1") and office.has_text(row, "March 2027")

    office.click("Manage keiko@example.com")
    office.click("Edit details")
    office.type("Their district", "Sakuragaoka")
    office.type("First month to report", "December 2026")
    office.click("Save")
    expect office.has_text(row, "Sakuragaoka") and office.has_text(row, "December 2026")

    office.click("Manage keiko@example.com")
    office.click("Withdraw invitation")
    expect office.count(css("tbody tr")) == 2 and not office.is_visible("Manage admin@example.com")
  })
}

test "a clerk can edit their own details, but not an admin's" with scenarios {
  play(() => {
    (cy, cy_id) = invited("cy", :clerk)
    renamed = Details { name: "Chiyo" }
    _ = cy.send(Server.people.update(cy_id, Edit.of(Details { name: "cy" }, renamed)))
    expect cy.send(Server.account.me()).name == "Chiyo"
    expect cy.send(
      Server.people.update(id_of(cy, "admin"), Edit.of(Details { name: "Admin" }, renamed))
    ) fails e and e.kind is :forbidden
  })
}

test "a clerk can't take over a commissioner's account by inviting them again" with scenarios {
  play(() => {
    ((ann, _), (cy, _)) = (invited("ann"), invited("cy", :clerk))
    expect cy.send(Server.people.invite(:commissioner, "ann@example.com", Details {
      name: "cy",
    })) fails e and e.kind is :invalid

    expect ann.send(Server.account.me()).name == "ann"
  })
}

test "an invitation saves a district and its months only if the form shows them"
    with scenarios, test_tabs {
  play(() => {
    admin = signed_in("admin")
    office = admin.open_tab("/people")
    office.click("Invite someone")
    office.type("Their name", "ann")
    office.type("Their email", "ann@example.com")
    office.type("Their district", "Honcho 1")
    office.type("Last month to report", "June 2027")
    for _ in 0..2 { office.type("Their role", each(Role.all).name) }
    shown = ["Their district", "First month to report", "Last month to report"].map(
      field => if office.is_visible(field) { office.value(field) } else { "" }
    )

    office.click("Invite")
    saved = copy admin.send(Server.people.list())[1].details
    months = [saved.first_month, saved.last_month].map(it => it.map(month => "{month}") else "")
    expect shown == [Text(saved.district)] + months
  })
}

test "inviting someone again replaces their details and their link" with scenarios, test_tabs {
  play(() => {
    (admin, since) = (signed_in("admin"), checkpoint())
    details = Details { name: "Emi", district: "Honcho 1", first_month: january }
    admin.send(Server.people.invite(:commissioner, "emi@example.com", details))
    first_code = mailed_code("emi", since)
    wait(20m)

    (office, later) = (admin.open_tab("/people"), checkpoint())
    office.click("Invite someone")
    office.type("Their name", "Emi")
    office.type("Their email", "emi@example.com")
    office.click("Invite")
    second_code = mailed_code("emi", later)
    listed = admin.send(Server.people.list()).filter(it => it.email == "emi@example.com")
    expect listed.map(it => it.details) == [Details { name: "Emi", first_month: march }]

    expect anonymous().send(Server.reset.set_password(first_code, "a-password")) fails _
    anonymous().send(Server.reset.set_password(second_code, "a-password"))
    expect signed_in("emi").send(Server.account.me()).name == "Emi"
  })
}

test "a clerk who is made a commissioner owes nothing until a first month is set"
    with scenarios, test_tabs {
  play(() => {
    (_, (_, cy_id), admin) = (invited("ann"), invited("cy", :clerk), signed_in("admin"))
    admin.send(Server.people.set_role(cy_id, :commissioner))
    expect rows_of(admin.open_tab("/ward")) == ["ann Not handed in"]
    edit_details(admin, cy_id, it => { it.first_month = february })
    expect rows_of(admin.open_tab("/ward")) == ["ann Not handed in", "cy Not handed in"]
  })
}
