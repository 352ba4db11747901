// What becomes of an invitation when its sender is disabled or demoted.
import random
import test_tabs { css }
import server/scenarios { TestClient, anonymous, checkpoint, kill, start, wait }
import ./helpers { add_person, follow_link, id_of, invite, pick, signed_in }
import ./main { play }
import ./people { Person }
import ./reset
import ./roles { Role }
import ./account

with scenarios

const long_address = "catherine.nguyen@westernminerals.example"

fn link_works(code: Str) -> Bool {
  follow_link(code) catch e {
    expect e.code == "bad-link"
    return false
  }

  true
}

fn listed(staff: TestClient, name: Str) -> Person? {
  staff.send(Server.people.list()).first_where(it => it.name == name)
}

fn still_invited(staff: TestClient) -> List<Text> {
  staff.send(Server.people.list()).filter(it => it.is_invited).map(it => copy it.name).sorted()
}

test "disabling someone ends the invitations of theirs that haven't been accepted, for good" {
  play(() => {
    ((eve, eve_id), (lena, _)) = (add_person("eve", :admin), add_person("lena", :lead))
    evas_code = invite(eve, "Eva", :admin, long_address)
    expect link_works(invite(eve, "Cy", :engineer))
    dis_code = invite(lena, "Di", :engineer)
    kill()
    start([])

    admin = signed_in("admin")
    for is_disabled in [true, false] {
      admin.send(Server.people.set_disabled(eve_id, is_disabled))
      expect listed(admin, "Eva") is none and not link_works(evas_code)

      // An address is mailed at most once in ten minutes.
      wait(11m)
      since = checkpoint()
      anonymous().send(Server.reset.send_link(long_address))
      wait(1m)
      expect since.outgoing_calls("MAIL").is_empty()
    }

    expect signed_in("cy").send(Server.account.my_name()) == "Cy"
    expect link_works(dis_code)
    expect link_works(invite(lena, "Eva", :engineer, long_address))
  })
}

test "lowering someone's role ends the invitations that they could no longer send" {
  play(() => {
    ((eve, eve_id), (lena, _)) = (add_person("eve", :admin), add_person("lena", :lead))
    codes = [invite(eve, "Eva", :admin), invite(eve, "Lu", :lead), invite(eve, "Fay", :engineer)]
    (cys_code, _) = (invite(eve, "Cy", :engineer), invite(eve, "Di", :engineer))
    eve.send(Server.people.set_role(id_of(eve, "Fay"), :admin))
    dis_code = invite(lena, "Di", :engineer)

    admin = signed_in("admin")
    admin.send(Server.people.set_role(eve_id, :lead))
    expect still_invited(admin) == ["Cy", "Di"]
    for role in [Role.engineer, Role.admin] {
      admin.send(Server.people.set_role(eve_id, role))
      expect still_invited(admin) == ["Di"]
    }

    for code in codes { expect not link_works(code) }
    expect not link_works(cys_code) and link_works(dis_code)
  })
}

test "an invitation stays its sender's when someone else changes its role" with test_tabs {
  play(() => {
    ((eve, eve_id), (lena, lena_id)) = (add_person("eve", :admin), add_person("lena", :lead))
    code = invite(lena, "Di", :engineer)
    eve.send(Server.people.set_role(id_of(eve, "Di"), :lead))

    admin = signed_in("admin")
    admin.send(Server.people.set_disabled(eve_id, true))
    expect admin.open_tab("/people").is_visible("di@example.com · lead, invited by lena")
    admin.send(Server.people.set_role(lena_id, :admin))
    expect still_invited(admin) == ["Di"]
    admin.send(Server.people.set_role(lena_id, :lead))
    expect listed(admin, "Di") is none and not link_works(code)
  })
}

test "People shows an invitation's role and sender in full, however long its address"
    with test_tabs {
  play(() => {
    (eve, _) = add_person("eve", :admin)
    longest = "{"a".repeat(64)}@{"b".repeat(60)}.{"c".repeat(60)}.example"
    expect link_works(invite(eve, "Cy", :engineer))
    _ = (invite(eve, "Eva", :admin, long_address), invite(eve, "W".repeat(100), :lead, longest))

    tab = signed_in("admin").open_tab("/people")
    for width in [1280, 390] {
      tab.resize(width, 800)
      expect not tab.overflows_horizontally(css("html, .list li, .list li > div, .list small"))
      expect tab.texts(css(".list small")) == [
        "admin@example.com · admin",
        "eve@example.com · admin",
        "cy@example.com · engineer",
        "{long_address} · admin, invited by eve",
        "{longest} · lead, invited by eve",
      ]
    }
  })
}

// ## Any order of events

// `sender` is there until they accept. `code` is that of their latest link, while it should work.
data Account { role: Role, sender: Text? = none, code: Text? = none, is_disabled: Bool = false }

data Model {
  accounts: Map<Text, Account>,
  clients: Map<Text, TestClient>,
  dead_codes: List<Text> = [],
}

type Step = invite | invite_again | accept | set_role | disable | enable | withdraw

const steps: List<Step> = [:invite, :invite, :invite_again, :set_role, :set_role] + Step.all

fn Model.names(self, is_wanted: fn(Account) -> Bool) -> List<Text> {
  @accounts.keys().filter(name => is_wanted(@accounts[name]))
}

fn Model.end_link(edit self, name: Str) {
  if @accounts[name].code.take() is some(code) { @dead_codes.push(code) }
}

fn Model.end_invitations(edit self, names: [Text]) {
  for name in names {
    @end_link(name)
    _ = @accounts.swap_remove(name)
  }
}

// What's refused is left to people.tests.
fn Model.allows(self, by: Str, step: Step, name: Str, role: Role) -> Bool {
  other = @accounts.get(name) else Account { role: :engineer }
  is_inviting = step is :invite | :invite_again
  if name == by or (is_inviting and other.is_disabled) { return false }
  @accounts[by].role is :admin
    or (other.role is :engineer
      and step is not :set_role
      and (role is :engineer or not is_inviting))
}

fn Model.take_step(edit self, new_name: Str, edit rng: random.Rng) {
  senders = @names(it => it.sender is none and not it.is_disabled and it.role is not :engineer)
  if senders.is_empty() { return }
  by = pick(senders, edit rng)
  (staff, role, step) = (copy @clients[by], Role.all[rng.below(3)], steps[rng.below(steps.size)])
  is_to_invitee = step is :invite_again | :accept | :withdraw or rng.below(4) == 0
  others = @names(it => (it.sender is not none) == is_to_invitee).filter(it => it != "Admin")
  if step is not :invite and others.is_empty() { return }
  name = if step is :invite { Text(new_name) } else { pick(others, edit rng) }
  if not @allows(by, step, name, role) { return }
  id = listed(staff, name)?.id else ""
  match step {
    :invite | :invite_again => {
      code = invite(staff, name, role)
      if @accounts.has(name) { @end_link(name) }
      @accounts[name] = Account { role, sender: by, code }
    }
    :accept => if @accounts[name].code is some(code) {
      expect link_works(code)
      @accounts[name] = Account { role: @accounts[name].role }
      @clients[name] = signed_in(name)
    }
    :set_role => {
      staff.send(Server.people.set_role(id, role))
      if role.rank() < @accounts[name].role.rank() {
        @end_invitations(@names(it => it.sender == name and (role, it.role) != (:lead, :engineer)))
      }

      @accounts[name].role = role
    }
    :disable => {
      staff.send(Server.people.set_disabled(id, true))
      @accounts[name].is_disabled = true
      @end_link(name)
      @end_invitations(@names(it => it.sender == name))
    }
    :enable => {
      staff.send(Server.people.set_disabled(id, false))
      @accounts[name].is_disabled = false
      if not is_to_invitee { @clients[name] = signed_in(name) }
    }
    :withdraw => {
      staff.send(Server.people.withdraw(id))
      @end_invitations([name])
    }
  }
}

test "an invitation lasts until it's used or withdrawn, or its sender loses the right" (seed: u32) {
  set_time_limit(5m)
  play(() => {
    admin = signed_in("admin")
    var model = Model { accounts: Map(), clients: Map() }, rng = random.new(seed)
    (model.accounts["Admin"], model.clients["Admin"]) = (Account { role: :admin }, copy admin)
    for name in ["eve", "fay", "gus"] {
      (model.accounts[name], model.clients[name]) =
        (Account { role: :admin }, add_person(name, :admin).0)
    }

    for i in 0..120 {
      model.take_step("new{i}", edit rng)
      found =
        admin.send(Server.people.list()).map(it => (copy it.name, it.role.name, it.is_invited))
      expected = model.accounts.map((name, it) => (copy name, it.role.name, it.sender is not none))
      expect found.sorted() == expected.sorted()
    }

    for code in model.dead_codes {
      wait(5m)  // Only so many links may be tried in an hour.
      expect not link_works(code)
    }
  })
}
