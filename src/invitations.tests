// What becomes of an invitation when its sender is disabled or given a lower role.
import server/scenarios { TestClient, anonymous, checkpoint, kill }
import ./account { mailed_code, signed_in }
import ./main { play }
import ./people { invited }
import ./reset
import ./roles { Role }

with scenarios

// Returns the code in their link.
fn invite(sender: TestClient, name: Str, role: Role) -> Text {
  since = checkpoint()
  _ = sender.send(Server.people.invite(name, "{name}@example.com", role))
  mailed_code(name, since)
}

// Uses a link, and returns whether it worked.
fn lets_in(code: Str) -> Bool {
  anonymous().send(Server.reset.set_password(code, "a-password")) catch refusal {
    expect refusal.kind is :invalid
    return false
  }

  true
}

fn names_under_people(staff: TestClient) -> List<Text> {
  staff.send(Server.people.list()).map(person => Text(person.name)).sorted()
}

test "disabling an admin withdraws their unused invitations, and enabling brings none back" {
  play(() => {
    ((lee, lee_id), (max, _)) = (invited("lee", :admin), invited("max", :admin))
    expect lets_in(invite(lee, "oz", :student))
    (second, kit) = (invite(lee, "lee2", :admin), invite(lee, "kit", :student))
    nia = invite(max, "nia", :student)
    kill()
    scenarios.start([])

    max.send(Server.people.set_disabled(lee_id, true))
    expect not lets_in(second) and not lets_in(kit)
    expect names_under_people(max) == ["Admin", "lee", "max", "nia", "oz"]
    expect signed_in("oz").send(Server.account.me()).name == "oz"
    expect lets_in(nia)

    max.send(Server.people.set_disabled(lee_id, false))
    expect not lets_in(second) and not lets_in(kit)
    expect lets_in(invite(max, "kit", :student))
  })
}

test "a lower role withdraws the invitations that someone sent last, and a higher one none" {
  play(() => {
    ((lee, lee_id), (max, _)) = (invited("lee", :admin), invited("max", :admin))
    (_, pat) = (invite(lee, "kit", :student), invite(lee, "pat", :leader))
    kit = invite(max, "kit", :student)
    max.send(Server.people.set_role(lee_id, :leader))
    expect not lets_in(pat)
    expect lets_in(kit)

    sam = invite(signed_in("lee"), "sam", :student)
    max.send(Server.people.set_role(lee_id, :admin))
    expect lets_in(sam) and not lets_in(pat)
  })
}
