import test_tabs { css, open_tab }
import server/scenarios { anonymous, checkpoint, start, wait }
import ./account
import ./helpers { add_person, code_mailed_to, follow_link, id_of, invite, signed_in }
import ./main { play }
import ./roles { Role }

test "an admin invites someone as a lead, demotes them, and disables them"
    with scenarios, test_tabs {
  play(() => {
    (office, since) = (signed_in("admin").open_tab("/account"), checkpoint())
    office.click("People")
    office.type("Their name", "ann")
    office.type("Their email", "ann@example.com")
    office.type("Their role", "lead")
    office.click("Invite")
    follow_link(code_mailed_to("ann@example.com", since))

    ann = signed_in("ann")
    expect ann.send(Server.people.list()).size == 2
    office.click("Make ann@example.com engineer")
    expect ann.send(Server.people.list()) fails e and e.kind is :forbidden
    office.click("Disable ann@example.com")
    expect ann.send(Server.people.list()) fails e and e.kind is :signed_out
  })
}

test "a lead can't give a role, or change their equals or an admin" with scenarios {
  play(() => {
    ((ann, _), _) = (add_person("ann", :lead), add_person("bo", :lead))
    inviting = Server.people.invite("cy", "cy@example.com", :lead)
    expect ann.send(inviting) fails e and e.kind is :forbidden
    for person in ann.send(Server.people.list()) {
      expect ann.send(Server.people.set_disabled(person.id, true)) fails e and e.kind is :forbidden
    }
  })
}

test "an admin can disable another, even the first, but not themselves" with scenarios {
  play(() => {
    ((ann, ann_id), first) = (add_person("ann", :admin), signed_in("admin"))
    ann.send(Server.people.set_disabled(id_of(ann, "admin"), true))
    expect first.send(Server.people.list()) fails e and e.kind is :signed_out
    expect ann.send(Server.people.set_disabled(ann_id, true)) fails e and e.kind is :forbidden
  })
}

test "a lead invites, disables and enables an engineer, and can withdraw an invitation"
    with scenarios {
  play(() => {
    ((lena, _), (_, bo_id)) = (add_person("lena", :lead), add_person("bo"))
    lena.send(Server.people.set_disabled(bo_id, true))
    expect anonymous().send(Server.account.sign_in("bo@example.com", "a-password")) fails _
    lena.send(Server.people.set_disabled(bo_id, false))
    expect signed_in("bo").send(Server.account.my_name()) == "bo"
    expect lena.send(Server.people.set_role(bo_id, :lead)) fails e and e.kind is :forbidden

    code = invite(lena, "cy")
    lena.send(Server.people.withdraw(id_of(lena, "cy")))
    expect follow_link(code) fails _
    expect lena.send(Server.people.list()).map(it => it.name).sorted() == ["Admin", "bo", "lena"]
  })
}

test "a lead can't take over an invitation to an equal or an admin, or rename an engineer"
    with scenarios {
  play(() => {
    ((lena, _), _, admin) = (add_person("lena", :lead), add_person("bo"), signed_in("admin"))
    _ = invite(admin, "cy", each(Role.lead, Role.admin))
    before = admin.send(Server.people.list())
    expect lena.send(Server.people.invite("Mal", "cy@example.com", :engineer)) fails _
    expect lena.send(Server.people.withdraw(id_of(admin, "cy"))) fails e and e.kind is :forbidden
    expect lena.send(Server.people.invite("Mal", "bo@example.com", :engineer)) fails _
    expect admin.send(Server.people.list()) == before
  })
}

const name_is_taken = "Someone else has that name."

test "a second Ann isn't invited, even once the first is disabled" with scenarios, test_tabs {
  play(() => {
    ((lena, _), (_, ann_id)) = (add_person("lena", :lead), add_person("ann"))
    lena.send(Server.people.set_disabled(ann_id, each(false, true)))
    (before, since) = (lena.send(Server.people.list()), checkpoint())
    tab = lena.open_tab("/people")
    tab.type("Their name", each("Ann", " ANN "))
    tab.type("Their email", "other@example.com")
    tab.click("Invite")
    expect tab.texts(css(".field-error")) == [name_is_taken]
    expect tab.attribute("Their name", "aria-invalid") == "true"
    wait(1m)
    expect since.outgoing_calls("MAIL").is_empty() and lena.send(Server.people.list()) == before
  })
}

test "an invitation holds its name until it's withdrawn, and can be sent again" with scenarios {
  play(() => {
    ((lena, _), _) = (add_person("lena", :lead), add_person("ann"))
    for _ in 0..2 {
      expect not invite(lena, "Ann K", address: "annk@example.com").is_empty()
    }

    // Sending it again is no way to take a name.
    expect lena.send(Server.people.invite("Ann", "annk@example.com", :engineer)) fails e
      and e.message == name_is_taken

    another = Server.people.invite("ann  k", "other@example.com", :engineer)
    expect lena.send(another) fails e and e.message == name_is_taken
    lena.send(Server.people.withdraw(id_of(lena, "annk")))
    lena.send(another)
    expect lena.send(Server.people.list()).map(it => it.name).sorted()
      == ["Admin", "ann", "ann  k", "lena"]
  })
}

test "each admin who's added from the settings gets the first name that's free" with scenarios {
  play(() => {
    _ = invite(signed_in("admin"), "admin  3", address: "cy@example.com")
    for (address, name) in [("second", "Admin 2"), ("third", "Admin 4"), ("second", "Admin 2")] {
      start(["ADMIN_EMAIL={address}@example.com"])
      expect signed_in(address).send(Server.account.my_name()) == name
    }
  })
}
