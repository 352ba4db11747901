// What becomes of an invitation when its sender is disabled or demoted.
import server/scenarios { TestClient, anonymous, checkpoint, kill, start, wait }
import ./account { code_mailed_to, signed_in }
import ./main { play }
import ./people { Person, invited }
import ./reset
import ./roles { Role }

with scenarios

const long_address = "catherine.nguyen@westernminerals.example"

// Returns the code in their link.
fn invite(sender: TestClient, name: Str, role: Role, address: Str? = none) -> Text {
  (email, since) = (Text(address else "{name.lower_ascii()}@example.com"), checkpoint())
  sender.send(Server.people.invite(name, email, role))
  code_mailed_to(email, since)
}

fn link_works(code: Str) -> Bool {
  anonymous().send(Server.reset.set_password(code, "a-password")) catch e {
    expect e.code == "bad-link"
    return false
  }

  true
}

fn listed(staff: TestClient, name: Str) -> Person? {
  staff.send(Server.people.list()).first_where(it => it.name == name)
}

fn still_invited(staff: TestClient) -> List<Text> {
  staff.send(Server.people.list()).filter(it => it.is_invited).map(it => copy it.name).sorted()
}

test "disabling someone ends the invitations of theirs that haven't been accepted, for good" {
  play(() => {
    ((eve, eve_id), (lena, _)) = (invited("eve", :admin), invited("lena", :lead))
    evas_code = invite(eve, "Eva", :admin, long_address)
    expect link_works(invite(eve, "Cy", :engineer))
    dis_code = invite(lena, "Di", :engineer)
    kill()
    start([])

    admin = signed_in("admin")
    for is_disabled in [true, false] {
      admin.send(Server.people.set_disabled(eve_id, is_disabled))
      expect listed(admin, "Eva") is none and not link_works(evas_code)

      // An address is mailed at most once in ten minutes.
      wait(11m)
      since = checkpoint()
      anonymous().send(Server.reset.send_link(long_address))
      wait(1m)
      expect since.outgoing_calls("MAIL").is_empty()
    }

    expect signed_in("cy").send(Server.account.my_name()) == "Cy"
    expect link_works(dis_code)
    expect link_works(invite(lena, "Eva", :engineer, long_address))
  })
}

test "lowering someone's role ends the invitations that they could no longer send" {
  play(() => {
    ((eve, eve_id), (lena, _)) = (invited("eve", :admin), invited("lena", :lead))
    codes = [invite(eve, "Eva", :admin), invite(eve, "Lu", :lead), invite(eve, "Fay", :engineer)]
    (cys_code, _) = (invite(eve, "Cy", :engineer), invite(eve, "Di", :engineer))
    eve.send(Server.people.set_role(listed(eve, "Fay")?.id else panic("she's invited"), :admin))
    dis_code = invite(lena, "Di", :engineer)

    admin = signed_in("admin")
    admin.send(Server.people.set_role(eve_id, :lead))
    expect still_invited(admin) == ["Cy", "Di"]
    for role in [Role.engineer, Role.admin] {
      admin.send(Server.people.set_role(eve_id, role))
      expect still_invited(admin) == ["Di"]
    }

    for code in codes { expect not link_works(code) }
    expect not link_works(cys_code) and link_works(dis_code)
  })
}
