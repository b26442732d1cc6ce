// What becomes of an invitation when its sender is disabled or given a lower role.
import tasks
import server/scenarios { TestClient, anonymous, checkpoint, kill }
import ./account
import ./helpers/accounts { id_of, invited, mailed_code, signed_in }
import ./main { play }
import ./people
import ./reset
import ./roles { Role }

with scenarios

// Returns the code in their link.
fn invite(sender: TestClient, name: Str, role: Role) -> Text {
  since = checkpoint()
  _ = sender.send(Server.people.invite(name, "{name}@example.com", role))
  mailed_code(name, since)
}

// Uses a link, and returns whether it worked.
fn lets_in(code: Str) -> Bool {
  anonymous().send(Server.reset.set_password(code, "a-password")) catch refusal {
    expect refusal.kind is :invalid
    return false
  }

  true
}

fn names_under_people(staff: TestClient) -> List<Text> {
  staff.send(Server.people.list()).map(person => Text(person.name)).sorted()
}

test "disabling an admin withdraws their unused invitations, and enabling brings none back" {
  play(() => {
    (lee, max) = (invited("lee", :admin), invited("max", :admin))
    expect lets_in(invite(lee.client, "oz", :student))
    (second, kit) = (invite(lee.client, "lee2", :admin), invite(lee.client, "kit", :student))
    nia = invite(max.client, "nia", :student)
    kill()
    scenarios.start([])

    max.client.send(Server.people.set_disabled(lee.id, true))
    expect not lets_in(second) and not lets_in(kit)
    expect names_under_people(max.client) == ["Admin", "lee", "max", "nia", "oz"]
    expect signed_in("oz").send(Server.account.me()).name == "oz"
    expect lets_in(nia)

    max.client.send(Server.people.set_disabled(lee.id, false))
    expect not lets_in(second) and not lets_in(kit)
    expect lets_in(invite(max.client, "kit", :student))
  })
}

test "a lower role withdraws the invitations that someone sent last, and a higher one none" {
  play(() => {
    (lee, max) = (invited("lee", :admin), invited("max", :admin))
    (_, pat) = (invite(lee.client, "kit", :student), invite(lee.client, "pat", :leader))
    kit = invite(max.client, "kit", :student)
    max.client.send(Server.people.set_role(lee.id, :leader))
    expect not lets_in(pat)
    expect lets_in(kit)

    sam = invite(signed_in("lee"), "sam", :student)
    max.client.send(Server.people.set_role(lee.id, :admin))
    expect lets_in(sam) and not lets_in(pat)
  })
}

test "an invitation is withdrawn even if its account has been changed, and no reset revives it" {
  play(() => {
    (admin, lee) = (signed_in("admin"), invited("lee", :admin))
    code = invite(lee.client, "kit", :student)
    kit_id = id_of(admin, "kit")
    admin.send(
      each(Server.people.set_role(kit_id, :admin), Server.people.set_disabled(kit_id, true))
    )
    admin.send(Server.people.set_role(lee.id, :student))
    expect names_under_people(admin) == ["Admin", "lee"] and not lets_in(code)

    since = checkpoint()
    anonymous().send(Server.reset.send_link("kit@example.com"))
    anonymous().send(Server.reset.send_link("admin@example.com"))
    _ = mailed_code("admin", since)
    expect since.outgoing_calls("MAIL kit@example.com").is_empty()
  })
}

// ## Any history

type Sender = lee | max
type Guest = kit | pat | sam

type Step =
  | invite(by: Sender, guest: Guest, role: Role)
  | accept(Guest)
  | withdraw(Guest)
  | set_role(Sender, Role)
  | disable(Sender)
  | enable(Sender)

data Link { sender: Sender, code: Text }

// `out` has the links that should work, and `joined` those who have used theirs.
data Model {
  roles: [Role; 2] = [:admin, :admin],
  is_disabled: [Bool; 2] = [false, false],
  out: Map<Guest, Link> = Map(),
  joined: Set<Guest> = Set(),
  every_code: List<Text> = [],
}

// The first admin makes every change to an account. `ids` are Lee's and Max's.
fn Model.take_step(edit self, admin: TestClient, ids: [Text], step: Step) {
  match step {
    :invite(by, guest, role) => {
      if @is_disabled[Int(by)] { return }
      code = invite(signed_in(by.name), guest.name, role) catch _ {
        // Other tests say whom a lower role may invite. A refusal has to change nothing.
        expect @roles[Int(by)] is not :admin or @joined.has(guest)
        return
      }

      @every_code.push(code)
      @out[guest] = Link { sender: by, code }
    }
    :accept(guest) => if @out.swap_remove(guest) is some(link) {
      expect lets_in(link.code)
      @joined.add(guest)
    }
    :withdraw(guest) => if @out.swap_remove(guest) is not none {
      admin.send(Server.people.withdraw(id_of(admin, guest.name)))
    }
    :set_role(sender, role) => {
      admin.send(Server.people.set_role(ids[Int(sender)], role))
      was = replace(edit @roles[Int(sender)], role)
      if Int(role) < Int(was) { @out.retain((_, link) => link.sender != sender) }
    }
    :disable(sender) => {
      admin.send(Server.people.set_disabled(ids[Int(sender)], true))
      @is_disabled[Int(sender)] = true
      @out.retain((_, link) => link.sender != sender)
    }
    :enable(sender) => {
      admin.send(Server.people.set_disabled(ids[Int(sender)], false))
      @is_disabled[Int(sender)] = false
    }
  }
}

test "a link works just if its last sender has been neither disabled nor lowered since" (
  first_roles: [Role; 3],
  steps: [Step; 10],
) {
  set_time_limit(3m)
  play(() => {
    (admin, ids) = (signed_in("admin"), Sender.all.map(it => invited(it.name, :admin).id))
    opening = Guest.all.map(it => Step.invite(Sender.all[Int(it) % 2], it, first_roles[Int(it)]))
    var model = Model {}
    for step in opening + steps {
      model.take_step(admin, ids, step)
      listed = names_under_people(admin)
      expect Guest.all.filter(it => listed.has(it.name))
        == Guest.all.filter(it => model.out.has(it) or model.joined.has(it))
    }

    for code in model.every_code {
      expect lets_in(code) == model.out.any((_, link) => link.code == code)
    }
  })
}

test "an admin who invites and accepts just as they're removed leaves no invitation behind" {
  set_time_limit(3m)
  play(() => {
    (admin, lee) = (signed_in("admin"), invited("lee", :admin))
    removal =
      each(Server.people.set_disabled(lee.id, true), Server.people.set_role(lee.id, :student))
    code = invite(lee.client, "kit", :admin)
    (removed, _, has_joined) = simulate(
      only: [],
      () => tasks.all(
        () => admin.post_call(removal),
        () => lee.client.post_call(Server.people.invite("pat", "pat@example.com", :admin)),
        () => lets_in(code),
      ),
    )

    expect removed.status() == 200
    expect names_under_people(admin).filter(name => name != "kit") == ["Admin", "lee"]
    expect names_under_people(admin).has("kit") == has_joined
  })
}
